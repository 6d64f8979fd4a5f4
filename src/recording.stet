// The routes that record what has happened on the ground, and that withdraw any disturbance.
import error
import json { Json }
import server/http { Created, Reply, Request, Response, SignedIn }
import server/saved_state { Tx }
import server/verbs { Verbs }
import ./access
import ./drainage { Cell }
import ./records { Disturbance, Recorded, SentCells }
import ./regrowth { Kind, Mark }
import ./roles { Role }
import ./state { database, State }

pub fn add_routes(edit router: http.Router<Text>) {
  router.write("POST /fires", record_fire)
  router.write("POST /history", record_past_work)
  router.write("POST /disturbances/:id/withdraw", withdraw)
}

// A year before this is taken to be mistyped, as 27 for 2027. Saved records may still have one.
const earliest_year = 1800

// This has no lower bound, so that `record` refuses every year that's too early in the same words.
type SentYear = Int where it <= 9999

data NewFire is Json { year: SentYear, cells: SentCells }

fn record_fire(caller: SignedIn<Text>, request: Request, fire: NewFire) -> Response {
  database.write(request, caller, (state, tx) => save_fire(edit state, edit tx, fire))
}

fn save_fire(edit state: State, edit tx: Tx, fire: NewFire) -> Response {
  // These are the only grounds for refusing a fire, so no cap or protected area is one.
  claim succeeds
    == ([Role.council.rank, Role.ecologist.rank, Role.forester.rank].has(old tx.role)
      and 1800 <= fire.year <= records.year_of(old tx.now)
      and fire.cells.all(cell => (old state).drainage().has(cell)))
  claim if succeeds {
    result.status == 201
      and state.has_observed(old state, Mark { kind: :fire, year: fire.year }, fire.cells)
  }

  // Nor can it run out of time or memory in projecting them.
  claim never uses State.forest
  claim never uses State.forest_without

  access.permit(tx.role, :record_fires)
  record(edit state, edit tx, :fire, fire.year, fire.cells)
}

data PastWork is Json { kind: Kind, year: SentYear, cells: SentCells }

// Foresters can't use this, or it would be a way around the caps.
fn record_past_work(caller: SignedIn<Text>, request: Request, past: PastWork) -> Response {
  database.write(request, caller, (state, tx) => {
    access.permit(tx.role, :correct_history)
    record(edit state, edit tx, past.kind, past.year, past.cells)
  })
}

fn record(edit state: State, edit tx: Tx, kind: Kind, year: SentYear, cells: [Cell]) -> Response {
  error.check(year >= earliest_year, "the year can't be before {earliest_year}", code: "bad_year")
  error.check(year <= records.year_of(tx.now), "that year is still to come", code: "bad_year")
  state.drainage().check_on_grid(cells)
  id = tx.new_id()
  state.add_observed(id, Mark { kind, year }, records.distinct(cells), records.signature(tx))
  Created(Recorded { id }).respond()
}

fn withdraw(caller: SignedIn<Text>, request: Request, id: Str) -> Response {
  database.write(request, caller, (state, tx) => save_withdrawal(edit state, edit tx, id))
}

fn save_withdrawal(edit state: State, edit tx: Tx, id: Str) -> Response {
  // These are the only grounds for refusing, so nothing else that's on record is one.
  claim succeeds
    == ((old state).disturbances.row(id) is some(row)
      and row.withdrawn is none
      and old tx.role
        == if row.mark.year > records.year_of(old tx.now) {
          Role.forester.rank
        } else {
          Role.ecologist.rank
        })

  claim if succeeds {
    state.disturbances.row(id) is some(row) and row.withdrawn is not none
  }

  // This is the way back when the records are too many to project.
  claim never uses State.forest
  claim never uses State.forest_without

  _ = withdrawable(state, tx.role, tx.now, id)
  state.withdraw(id, records.signature(tx))
  http.empty(204)
}

// Returns the disturbance, or fails unless someone of this rank may withdraw it now.
pub fn withdrawable(state: State, rank: Int, now: Moment, id: Str) -> Disturbance {
  disturbance = error.found(state.disturbances.get(id))
  access.permit(rank, disturbance.action_to_withdraw(now))
  if disturbance.withdrawn is not none {
    fail error.conflict("it's already withdrawn", code: "withdrawn")
  }

  disturbance
}
