// The routes for the council's protected areas. Everyone is shown where they are, so that crews can
// keep out, but only access.stet can read why.
import error
import json { Json }
import server/http { Created, Reply, Request, Response, SignedIn }
import server/saved_state { Tx }
import server/verbs { Verbs }
import ./access
import ./area_search { Search }
import ./drainage { Cell }
import ./records { ProtectedArea, Reason, Recorded, SentCells, Wanted }
import ./roles { Role }
import ./state { database, State }

pub fn add_routes(edit router: http.Router<Text>) {
  router.read("GET /protected-areas", list)
  router.read("GET /protected-areas/:id", show)
  router.write("POST /protected-areas", protect)
  router.write("DELETE /protected-areas/:id", lift)
}

data NewArea is Json { cells: SentCells, reason: Reason }

fn protect(caller: SignedIn<Text>, request: Request, new: NewArea) -> Response {
  database.write(request, caller, (state, tx) => {
    Created(save_area(edit state, edit tx, new)).respond()
  })
}

fn save_area(edit state: State, edit tx: Tx, new: NewArea) -> Recorded {
  // The reason has no part in whether the area is saved, or in anything of it that others can see.
  claim succeeds
    == (old tx.role == Role.council.rank
      and new.cells.all(cell => (old state).drainage().has(cell)))
  claim if succeeds {
    (any Tx.new_id returned id { id == result.id })
      and state.protected_areas.row(result.id) is some(area)
      and area.cells.value == records.distinct(new.cells)
      and state.protected_areas.differs_only_at(old state.protected_areas, result.id)
  }

  access.permit(tx.role, :govern)
  state.drainage().check_on_grid(new.cells)
  id = tx.new_id()
  area = ProtectedArea {
    cells: Frozen.of(records.distinct(new.cells)),
    reason: access.hide_reason(new.reason),
  }

  state.protected_areas.insert(id, area)
  Recorded { id }
}

fn lift(caller: SignedIn<Text>, request: Request, id: Str) -> Response {
  database.write(request, caller, (state, tx) => {
    access.permit(tx.role, :govern)
    if not state.protected_areas.has(id) { fail error.not_found() }
    state.protected_areas.remove(id)
    http.empty(204)
  })
}

// A list leaves out `cells`.
pub data AreaView is Json { id: Text, reason: Text?, cell_count: Int, cells: List<Cell>? = none }

fn view(caller: SignedIn<Text>, id: Str, area: ProtectedArea) -> AreaView {
  AreaView { id, reason: access.reason_shown_to(caller, area.reason), cell_count: area.cells.size }
}

// Returns the area's row in this caller's list, or none if their search leaves it out.
pub fn listed(caller: SignedIn<Text>, id: Str, area: ProtectedArea, search: Search?) -> AreaView? {
  claim if result is some(row) { row.id == id }
  spec row = view(caller, id, area)
  claim if search is some(asked) and not asked.matches(row.reason, area.cells.value) {
    result is none
  } else {
    result == row
  }

  shown = view(caller, id, area)

  // Only a reason that's shown is searched, or a contractor could learn one by guessing at it.
  if search is some(asked) and not asked.finds(shown.reason, area.cells.value) { return none }
  shown
}

data Filter is http.Query { q: Text = "" }
data Areas { protected_areas: List<AreaView>, next: Text? }
Areas is Json { writes_null = true }

fn list(caller: SignedIn<Text>, request: Request, wanted: Wanted, filter: Filter) -> Areas {
  database.read(request, state => page_of_areas(state, caller, wanted, Search.of(state, filter.q)))
}

fn page_of_areas(state: State, caller: SignedIn<Text>, wanted: Wanted, search: Search?) -> Areas {
  // Each row is the caller's view of a stored area, whatever they searched for.
  claim every shown in result.protected_areas {
    state.protected_areas.row(shown.id) is some(area)
      and shown == view(caller, shown.id, area)
      and if search is some(asked) { asked.matches(shown.reason, area.cells.value) }
  }

  page = state.protected_areas.all().page<AreaView>(
    wanted.from,
    wanted.limit,
    (id, area) => listed(caller, id, area, search),
  )
  prove every shown in page.items {
    any id: Text {
      state.protected_areas.row(id) is some(area)
        and identical(listed(caller, id, area, search), some(shown))
    }
  }

  Areas { protected_areas: page.items, next: page.next }
}

fn show(caller: SignedIn<Text>, request: Request, id: Str) -> AreaView {
  database.read(request, state => full_view(state, caller, id))
}

pub fn full_view(state: State, caller: SignedIn<Text>, id: Str) -> AreaView {
  area = error.found(state.protected_areas.get(id))
  AreaView { ..view(caller, id, area), cells: area.cells.value }
}
