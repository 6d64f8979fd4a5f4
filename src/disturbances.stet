// The routes that record what has happened on the ground, and that list and withdraw disturbances.
import error
import json { Json }
import server/http { Created, Reply, Request, Response, SignedIn }
import server/saved_state { Tx }
import server/verbs { Verbs }
import ./access
import ./drainage { Cell }
import ./holds { Hold, Holds }
import ./records { Disturbance, Recorded, SentCells, Signature, Wanted }
import ./regrowth { Kind, Mark, Year }
import ./state { database, State }

pub fn add_routes(edit router: http.Router<Text>) {
  router.read("GET /disturbances", list)
  router.read("GET /disturbances/:id", show)
  router.write("POST /fires", record_fire)
  router.write("POST /history", record_past_work)
  router.write("POST /disturbances/:id/withdraw", withdraw)
}

data NewFire is Json { year: Year, cells: SentCells }

fn record_fire(caller: SignedIn<Text>, request: Request, fire: NewFire) -> Response {
  database.write(request, caller, (state, tx) => {
    access.permit(tx.role, :record_fires)
    record(edit state, edit tx, Mark { kind: :fire, year: fire.year }, fire.cells)
  })
}

data PastWork is Json { kind: Kind, year: Year, cells: SentCells }

// Foresters can't use this, or it would be a way around the caps.
fn record_past_work(caller: SignedIn<Text>, request: Request, past: PastWork) -> Response {
  database.write(request, caller, (state, tx) => {
    access.permit(tx.role, :correct_history)
    record(edit state, edit tx, Mark { kind: past.kind, year: past.year }, past.cells)
  })
}

// This doesn't look at the caps or the protected areas, so nothing about them can refuse a fire.
fn record(edit state: State, edit tx: Tx, mark: Mark, cells: [Cell]) -> Response {
  error.check(mark.year <= records.year_of(tx.now), "that year is still to come", code: "bad_year")
  state.drainage().check_on_grid(cells)
  id = tx.new_id()
  state.add_observed(id, mark, records.distinct(cells), records.signature(tx))
  Created(Recorded { id }).respond()
}

fn withdraw(caller: SignedIn<Text>, request: Request, id: Str) -> Response {
  database.write(request, caller, (state, tx) => {
    disturbance = error.found(state.disturbances.get(id))
    access.permit(tx.role, disturbance.action_to_withdraw(tx.now))
    if disturbance.withdrawn is not none {
      fail error.conflict("it's already withdrawn", code: "withdrawn")
    }

    state.withdraw(id, records.signature(tx))
    http.empty(204)
  })
}

// Only work that is `approved` may go ahead. Once its year is over it's `past`, and counts as done.
type Status = approved | on_hold | past | observed | withdrawn

// A list leaves out `cells`.
data Entry is Json {
  id: Text,
  kind: Kind,
  year: Year,
  status: Status,
  hold: Hold?,
  recorded: Signature,
  withdrawn: Signature?,
  cell_count: Int,
  cells: List<Cell>? = none,
}

fn standing(disturbance: Disturbance, holds: Holds, this_year: Year) -> (Status, Hold?) {
  if disturbance.withdrawn is not none { return (:withdrawn, none) }
  if disturbance.basis is :observed { return (:observed, none) }
  if disturbance.mark.year < this_year { return (:past, none) }
  hold = holds.on(disturbance.mark.year, disturbance.cells.value)
  (if hold is none { :approved } else { :on_hold }, hold)
}

fn entry(id: Str, disturbance: Disturbance, holds: Holds, this_year: Year) -> Entry {
  Disturbance { mark, cells, recorded, withdrawn, .. } = disturbance
  (status, hold) = standing(disturbance, holds, this_year)
  Entry {
    id,
    kind: mark.kind,
    year: mark.year,
    status,
    hold,
    recorded,
    withdrawn,
    cell_count: cells.size,
  }
}

data Filter is http.Query { status: Status? = none }
data Entries { disturbances: List<Entry>, next: Text? }
Entries is Json { writes_null = true }

fn list(_: SignedIn<Text>, request: Request, wanted: Wanted, filter: Filter) -> Entries {
  this_year = records.year_of(Clock.now())
  database.read(request, state => {
    forest = state.forest()
    holds = Holds.of(forest, this_year)
    page = state.disturbances.all().page<Entry>(wanted.from, wanted.limit, (id, row) => {
      found = entry(id, row, holds, this_year)
      if filter.status is none or filter.status == found.status { found } else { none }
    })

    Entries { disturbances: page.items, next: page.next }
  })
}

fn show(_: SignedIn<Text>, request: Request, id: Str) -> Entry {
  this_year = records.year_of(Clock.now())
  database.read(request, state => {
    disturbance = error.found(state.disturbances.get(id))
    forest = state.forest()
    Entry {
      ..entry(id, disturbance, Holds.of(forest, this_year), this_year),
      cells: disturbance.cells.value,
    }
  })
}
