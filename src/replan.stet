// Suggests a revision that moves or withdraws the plans that are on hold for being over a cap.
import json { Json }
import server/http { Request, SignedIn }
import server/verbs { Verbs }
import ./disturbances
import ./forest { Forest }
import ./holds { Hold, Holds }
import ./proposals
import ./records
import ./regrowth { Mark, Year }
import ./revisions { Change }
import ./state { database, State }
import ./survey { Footprint }

pub fn add_routes(edit router: http.Router<Text>) { router.read("GET /replan", show) }

pub data Suggestion is Json { changes: List<Change>, still_on_hold: List<Text> }

fn show(_: SignedIn<Text>, request: Request) -> Suggestion {
  this_year = records.year_of(Clock.now())
  database.read(request, state => suggest(state, this_year, proposals.planning_limit(this_year)))
}

// Work that's approved or on hold.
data Plan { id: Text, work: Footprint }

fn Plan.hold(self, holds: Holds) -> Hold? { holds.on(@work.mark.year, @work.cells.value) }

// No plan is put off past `last_year`.
pub fn suggest(state: State, this_year: Year, last_year: Year) -> Suggestion {
  plans = state.disturbances.all()
    .to_list()
    .filter(((_, row)) => disturbances.status_on_record(row, this_year) is :planned)
    .map(((id, row)) => Plan { id, work: row.footprint() })

  taken_off = movable(plans, state.forest(), this_year)
  var forest = state.forest_without(ids_of(taken_off))
  displaced = keep_in_place(edit forest, taken_off)
  changes = put_off(edit forest, displaced, last_year)

  // A new version is approved, so only the plans that don't change can still be on hold.
  (changed, holds) = (Set.of(ids_of(displaced)), Holds.of(forest, this_year))
  held = plans.filter(plan => not changed.has(plan.id) and plan.hold(holds) is not none)
  Suggestion { changes, still_on_hold: held.map(plan => plan.id) }
}

fn ids_of(plans: [Plan]) -> List<Text> { plans.map<Text>(plan => plan.id) }

// Returns the plans for later years that are over a cap, by year and then in the order given.
fn movable(plans: [Plan], forest: Forest, this_year: Year) -> List<Plan> {
  holds = Holds.of(forest, this_year)
  plans
    .filter(plan => plan.work.mark.year > this_year and plan.hold(holds) == Hold.over_cap)
    .sorted_by(plan => plan.work.mark.year)
}

// The first round puts back each plan that fits in its own year. It returns the rest.
fn keep_in_place(edit forest: Forest, plans: [Plan]) -> List<Plan> {
  var displaced = List<Plan>()
  for plan in plans {
    if not forest.add_if_allowed(plan.work) { displaced.push(plan) }
  }

  displaced
}

// The second round puts each plan in the first later year that fits, if there is one.
fn put_off(edit forest: Forest, plans: [Plan], last_year: Year) -> List<Change> {
  var changes = List<Change>()
  for plan in plans {
    if first_later_year(forest, plan.work, last_year) is some(year) {
      forest.footprints.push(Footprint { ..plan.work, mark: Mark { ..plan.work.mark, year } })
      changes.push(Change { id: plan.id, year })
    } else {
      changes.push(Change { id: plan.id, withdraw: true })
    }
  }

  changes
}

fn first_later_year(forest: Forest, work: Footprint, last_year: Year) -> Year? {
  if work.mark.year >= last_year { return none }
  next = Mark { ..work.mark, year: work.mark.year + 1 }
  forest.first_year_under_caps(next, work.cells.value, last_year)
}
