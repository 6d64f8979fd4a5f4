// The routes for the council's protected areas. Everyone is shown where they are, so that crews can
// keep out, but only access.stet can read why.
import error
import json { Json }
import server/http { Created, Reply, Request, Response, SignedIn }
import server/verbs { Verbs }
import ./access
import ./drainage { Cell }
import ./records { ProtectedArea, Reason, Recorded, SentCells, Wanted }
import ./state { database, State }

pub fn add_routes(edit router: http.Router<Text>) {
  router.read("GET /protected-areas", list)
  router.read("GET /protected-areas/:id", show)
  router.write("POST /protected-areas", protect)
  router.write("DELETE /protected-areas/:id", lift)
}

data NewArea is Json { cells: SentCells, reason: Reason }

fn protect(caller: SignedIn<Text>, request: Request, new: NewArea) -> Response {
  database.write(request, caller, (state, tx) => {
    access.permit(tx.role, :govern)
    state.drainage().check_on_grid(new.cells)
    id = tx.new_id()
    area = ProtectedArea {
      cells: Frozen.of(records.distinct(new.cells)),
      reason: access.hide_reason(new.reason),
    }

    state.protected_areas.insert(id, area)
    Created(Recorded { id }).respond()
  })
}

fn lift(caller: SignedIn<Text>, request: Request, id: Str) -> Response {
  database.write(request, caller, (state, tx) => {
    access.permit(tx.role, :govern)
    if not state.protected_areas.has(id) { fail error.not_found() }
    state.protected_areas.remove(id)
    http.empty(204)
  })
}

// A list leaves out `cells`.
data AreaView is Json { id: Text, reason: Text?, cell_count: Int, cells: List<Cell>? = none }

fn view(caller: SignedIn<Text>, id: Str, area: ProtectedArea) -> AreaView {
  AreaView { id, reason: access.reason_shown_to(caller, area.reason), cell_count: area.cells.size }
}

data Areas { protected_areas: List<AreaView>, next: Text? }
Areas is Json { writes_null = true }

fn list(caller: SignedIn<Text>, request: Request, wanted: Wanted) -> Areas {
  database.read(request, state => {
    page = state.protected_areas.all().page<AreaView>(
      wanted.from,
      wanted.limit,
      (id, area) => view(caller, id, area),
    )
    Areas { protected_areas: page.items, next: page.next }
  })
}

fn show(caller: SignedIn<Text>, request: Request, id: Str) -> AreaView {
  database.read(request, state => {
    area = error.found(state.protected_areas.get(id))
    AreaView { ..view(caller, id, area), cells: area.cells.value }
  })
}
