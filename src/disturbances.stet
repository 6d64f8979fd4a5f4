// The routes that record what has happened on the ground, and that list and withdraw disturbances.
import error
import json { Json }
import server/http { Created, Reply, Request, Response, SignedIn }
import server/saved_state { Tx }
import server/verbs { Verbs }
import ./access
import ./drainage { Cell }
import ./records { Basis, Disturbance, Recorded, SentCells, Signature, Wanted }
import ./regrowth { Kind, Mark, Year }
import ./state { database, State }

pub fn add_routes(edit router: http.Router<Text>) {
  router.read("GET /disturbances", list)
  router.read("GET /disturbances/:id", show)
  router.write("POST /fires", record_fire)
  router.write("POST /history", record_past_work)
  router.write("POST /disturbances/:id/withdraw", withdraw)
}

data NewFire is Json { year: Year, cells: SentCells }

fn record_fire(caller: SignedIn<Text>, request: Request, fire: NewFire) -> Response {
  database.write(request, caller, (state, tx) => {
    access.permit(tx.role, :record_fires)
    record(edit state, edit tx, Mark { kind: :fire, year: fire.year }, fire.cells)
  })
}

data PastWork is Json { kind: Kind, year: Year, cells: SentCells }

// Foresters can't use this, or it would be a way around the caps.
fn record_past_work(caller: SignedIn<Text>, request: Request, past: PastWork) -> Response {
  database.write(request, caller, (state, tx) => {
    access.permit(tx.role, :correct_history)
    record(edit state, edit tx, Mark { kind: past.kind, year: past.year }, past.cells)
  })
}

// This doesn't look at the caps or the protected areas, so nothing about them can refuse a fire.
fn record(edit state: State, edit tx: Tx, mark: Mark, cells: [Cell]) -> Response {
  error.check(mark.year <= records.year_of(tx.now), "that year is still to come", code: "bad_year")
  state.drainage().check_on_grid(cells)
  id = tx.new_id()
  state.add_observed(id, mark, records.distinct(cells), records.signature(tx))
  Created(Recorded { id }).respond()
}

fn withdraw(caller: SignedIn<Text>, request: Request, id: Str) -> Response {
  database.write(request, caller, (state, tx) => {
    disturbance = error.found(state.disturbances.get(id))
    access.permit(tx.role, disturbance.action_to_withdraw(tx.now))
    if disturbance.withdrawn is not none {
      fail error.conflict("it's already withdrawn", code: "withdrawn")
    }

    state.withdraw(id, records.signature(tx))
    http.empty(204)
  })
}

// A list leaves out `cells`.
data Entry is Json {
  id: Text,
  kind: Kind,
  year: Year,
  basis: Basis,
  recorded: Signature,
  withdrawn: Signature?,
  cell_count: Int,
  cells: List<Cell>? = none,
}

fn entry(id: Str, disturbance: Disturbance) -> Entry {
  Disturbance { mark, cells, basis, recorded, withdrawn } = disturbance
  Entry { id, kind: mark.kind, year: mark.year, basis, recorded, withdrawn, cell_count: cells.size }
}

data Entries { disturbances: List<Entry>, next: Text? }
Entries is Json { writes_null = true }

fn list(_: SignedIn<Text>, request: Request, wanted: Wanted) -> Entries {
  database.read(request, state => {
    page =
      state.disturbances.all().page<Entry>(wanted.from, wanted.limit, (id, row) => entry(id, row))
    Entries { disturbances: page.items, next: page.next }
  })
}

fn show(_: SignedIn<Text>, request: Request, id: Str) -> Entry {
  database.read(request, state => {
    disturbance = error.found(state.disturbances.get(id))
    Entry { ..entry(id, disturbance), cells: disturbance.cells.value }
  })
}
