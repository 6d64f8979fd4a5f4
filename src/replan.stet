// Suggests a revision that moves or withdraws the plans that are on hold for being over a cap.
part proofs/replan

import json { Json }
import server/http { Request, SignedIn }
import server/saved_state { Tx }
import server/verbs { Verbs }
import ./disturbances
import ./forest { Forest }
import ./holds { Hold, Holds, hold_due }
import ./planning
import ./records
import ./regrowth { Mark, Year }
import ./revisions { Change, ids_in, is_revised, versions_in }
import ./roles { Role }
import ./state { database, State, footprints_without }
import ./survey { Footprint }

pub fn add_routes(edit router: http.Router<Text>) { router.read("GET /replan", show) }

pub data Suggestion is Json { changes: List<Change>, still_on_hold: List<Text> }

fn show(_: SignedIn<Text>, request: Request) -> Suggestion {
  this_year = records.year_of(Clock.now())
  database.read(request, state => suggest(state, this_year, planning.planning_limit(this_year)))
}

// Work that's approved or on hold.
data Plan { id: Text, work: Footprint }

fn Plan.hold(self, holds: Holds) -> Hold? { holds.on(@work.mark.year, @work.cells.value) }

// No plan is put off past `last_year`.
pub fn suggest(state: State, this_year: Year, last_year: Year) -> Suggestion {
  claim result.changes.all_distinct(change => change.id)
  claim every change in result.changes {
    puts_off_a_plan(change, state, state.forest(), this_year, last_year)
  }

  claim state.forest_without(ids_in(result.changes)) returns _
  claim state.forest_without(ids_in(result.changes))
    .allows_in_turn(versions_in(state, result.changes))
  claim every after: Forest {
    if after.has_setting_of(state.forest()) and is_revised(after, state, result.changes) {
      every id: Text {
        result.still_on_hold.has(id)
          == (not ids_in(result.changes).has(id) and is_on_hold(state, after, id, this_year))
      }
    }
  }

  plans = plans_of(state, this_year)
  taken_off = movable(plans, state.forest(), this_year)
  displaced = keep_in_place(state.forest_without(ids_of(taken_off)), taken_off)

  // From here on, the forest is the one that a revision of those plans would be judged in.
  var forest = state.forest_without(ids_of(displaced))
  changes = put_off(edit forest, displaced, last_year)
  proof moved_are_the_versions(state, changes, displaced, last_year)
  prove ids_in(changes) == ids_of(displaced)

  spec rest = footprints_without(state.disturbances.entries(), ids_of(displaced))
  prove every plan in plans { ids_of(displaced).has(plan.id) or rest.has(plan.work) } by {
    plan.counts_unless_left_out(state, ids_of(displaced), this_year)
  }

  // A new version is approved, so only the plans that don't change can still be on hold.
  still_on_hold = held_besides(ids_of(displaced), plans, forest, this_year)
  prove every after: Forest {
    if after.has_setting_of(forest) and is_revised(after, state, changes) {
      every plan in plans { plan.hold_due(after) == plan.hold_due(forest) }
    }
  } by {
    holds.order_changes_no_hold(after, forest)
  }

  Suggestion { changes, still_on_hold }
}

fn plans_of(state: State, this_year: Year) -> List<Plan> {
  claim result.all_distinct(plan => plan.id)
  claim every plan in result {
    plan.is_row_of(state) and is_planned(state, plan.id, this_year)
  }

  claim every id: Text {
    if is_planned(state, id, this_year) { result.any(plan => plan.id == id) }
  }

  state.disturbances.all()
    .to_list()
    .filter(((_, row)) => disturbances.status_on_record(row, this_year) is :planned)
    .map(((id, row)) => Plan { id, work: row.footprint() })
}

fn ids_of(plans: [Plan]) -> List<Text> { plans.map<Text>(plan => plan.id) }

// Returns the plans for later years that are over a cap, by year and then in the order given.
fn movable(plans: [Plan], forest: Forest, this_year: Year) -> List<Plan> {
  proved require plans.all_distinct(plan => plan.id),
    every plan in plans { forest.footprints.has(plan.work) }
  claim result.all_distinct(plan => plan.id)
  claim every plan: Plan {
    result.has(plan)
      == (plans.has(plan)
        and plan.work.mark.year > this_year
        and plan.hold_due(forest) == Hold.over_cap)
  }

  holds = Holds.of(forest, this_year)
  plans
    .filter(plan => plan.work.mark.year > this_year and plan.hold(holds) == Hold.over_cap)
    .sorted_by(plan => plan.work.mark.year)
}

// The first round puts back each plan that fits in its own year. It returns the rest.
fn keep_in_place(take forest: Forest, plans: [Plan]) -> List<Plan> {
  proved require plans.all_distinct(plan => plan.id)
  claim result.all_distinct(plan => plan.id) and every plan in result { plans.has(plan) }

  var displaced = List<Plan>()
  for at, plan in plans {
    invariant every each in displaced { plans[..at].has(each) }

    if not forest.add_if_allowed(plan.work) { displaced.push(plan) }
  }

  displaced
}

// The second round puts each plan in the first later year that fits, if there is one.
fn put_off(edit forest: Forest, plans: [Plan], last_year: Year) -> List<Change> {
  proved require every plan in plans {
    every cell in plan.work.cells.value { not forest.protected.has(cell) }
  }

  claim result.size == plans.size
    and every at, plan in plans { plan.is_put_off_by(result[at], last_year) }
  claim (old forest).allows_in_turn(moved_by(result, plans))
  claim forest.extends(old forest, moved_by(result, plans))

  var changes = List<Change>()
  for at, plan in plans {
    invariant changes.size == at
      and every done in 0..at { plans[done].is_put_off_by(changes[done], last_year) }

    // Each plan is judged with those that have already been moved.
    invariant forest.extends(old forest, moved_by(changes, plans))

    // A revision judges the same versions in the same order, which is why it accepts them.
    invariant (old forest).allows_in_turn(moved_by(changes, plans))

    if first_later_year(forest, plan.work, last_year) is some(year) {
      version = Footprint { ..plan.work, mark: Mark { ..plan.work.mark, year } }
      proof forest.allows_as_next(old forest, moved_by(changes, plans), version)
      forest.footprints.push(version)
      changes.push(Change { id: plan.id, year })
    } else {
      changes.push(Change { id: plan.id, withdraw: true })
    }
  }

  changes
}

fn first_later_year(forest: Forest, work: Footprint, last_year: Year) -> Year? {
  claim if result is some(year) {
    work.mark.year < year <= last_year
      and forest.fits_caps(Mark { ..work.mark, year }, work.cells.value)
  }

  claim every year: Year {
    if work.mark.year < year <= last_year
        and forest.fits_caps(Mark { ..work.mark, year }, work.cells.value) {
      result is some(first) and first <= year
    }
  }

  if work.mark.year >= last_year { return none }
  next = Mark { ..work.mark, year: work.mark.year + 1 }
  forest.first_year_under_caps(next, work.cells.value, last_year)
}

// Returns the ids of the plans that are on hold, other than those that have changed.
fn held_besides(changed: [Text], plans: [Plan], forest: Forest, this_year: Year) -> List<Text> {
  proved require every plan in plans {
    plan.work.mark.year >= this_year and (changed.has(plan.id) or forest.footprints.has(plan.work))
  }

  claim every id: Text {
    result.has(id)
      == (not changed.has(id)
        and plans.any(plan => plan.id == id and plan.hold_due(forest) is not none))
  }

  (left_out, holds) = (Set.of(changed), Holds.of(forest, this_year))
  ids_of(plans.filter(plan => not left_out.has(plan.id) and plan.hold(holds) is not none))
}

// Whether the record is work that's approved or on hold.
spec fn is_planned(state: State, id: Text, this_year: Year) -> Bool {
  state.disturbances.row(id) is some(row)
    and row.withdrawn is none
    and row.basis is :approved
    and row.mark.year >= this_year
}

spec fn is_on_hold(state: State, forest: Forest, id: Text, this_year: Year) -> Bool {
  is_planned(state, id, this_year)
    and state.disturbances.row(id) is some(row)
    and hold_due(forest, row.mark.year, row.cells.value) is not none
}

// If nothing has changed meanwhile, a forester's revision with the suggested changes is accepted,
// and leaves on hold just the plans that the suggestion named. Nothing calls this: `stet prove`
// proves it.
pub fn a_suggestion_comes_true(edit state: State, edit tx: Tx) -> ProofOnly<Bool> {
  // `State.rules` lets no fire be approved.
  proved require every id: Text {
    if state.disturbances.row(id) is some(row) and row.basis is :approved {
      row.mark.kind is not :fire
    }
  }

  proved require tx.role == Role.forester.rank
  claim succeeds and result

  (this_year, was, before) = (records.year_of(tx.now), copy state, state.forest())
  Suggestion { changes, still_on_hold } =
    suggest(state, this_year, planning.planning_limit(this_year))
  prove every change in changes { change.can_be_made(state, this_year) }

  is_accepted = changes.is_empty() or revisions.decide(edit state, edit tx, changes) is :accepted(_)
  after = state.forest()
  prove is_accepted
  prove after.has_setting_of(before)
  prove is_revised(after, was, changes)
  prove every id: Text {
    is_on_hold(state, after, id, this_year)
      == (not ids_in(changes).has(id) and is_on_hold(was, after, id, this_year))
  }

  proof_only(
    is_accepted and every id: Text {
      still_on_hold.has(id) == is_on_hold(state, after, id, this_year)
    }
  )
}
