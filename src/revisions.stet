// The route by which foresters move, reshape and withdraw several plans at once.
import error
import json { Json }
import server/http { Request, Response, SignedIn }
import server/saved_state { Tx }
import server/verbs { Verbs }
import ./access
import ./disturbances
import ./proposals { AnswerView }
import ./records { Disturbance, Replacement, SentCells, Version }
import ./regrowth { Mark, Year }
import ./state { database, State }
import ./survey { Footprint }

pub fn add_routes(edit router: http.Router<Text>) { router.write("POST /revisions", revise) }

// What's left out is kept.
pub data Change { id: Text, year: Year? = none, cells: SentCells? = none, withdraw: Bool? = none }
pub Change is Json { null_is_none = false }

fn Change.is_well_formed(self) -> Bool {
  has_version = @year is not none or @cells is not none
  if @withdraw is some(withdraws) { withdraws and not has_version } else { has_version }
}

data Revision is Json { changes: List<Change> }

pub data Changed is Json { id: Text, replaced_by: Text? }
data Revised is Json { changes: List<Changed> }

pub type Outcome = accepted(List<Changed>) | refused(AnswerView)

fn revise(caller: SignedIn<Text>, request: Request, revision: Revision) -> Response {
  database.write(request, caller, (state, tx) => {
    match decide(edit state, edit tx, revision.changes) {
      :accepted(changes) => http.json_of(201, Revised { changes })
      :refused(reply) => http.json(409, json.encode(reply))
    }
  })
}

pub fn decide(edit state: State, edit tx: Tx, changes: [Change]) -> Outcome {
  access.permit(tx.role, :plan_work)
  check_form(changes)

  var replacements = List<Replacement>()
  for change in changes { replacements.push(change.checked(state, edit tx)) }

  last_year = proposals.planning_limit(records.year_of(tx.now))
  if state.revise_if_it_fits(replacements, last_year, records.signature(tx)) is some(misfit) {
    reply = proposals.view(misfit.answer, misfit.year)
    return :refused(AnswerView { ..reply, error: reply.verdict, plan: misfit.plan })
  }

  :accepted(replacements.map(each => Changed { id: each.plan, replaced_by: each.version?.id }))
}

fn check_form(changes: [Change]) {
  error.check(not changes.is_empty(), "there must be at least one change")
  error.check(
    changes.all(change => change.is_well_formed()),
    "each change must have either withdraw set to true, or a year, cells or both",
  )

  ids = Set.of(changes.map<Text>(change => change.id))
  error.check(ids.size == changes.size, "a plan may only be named once")
}

// Fails as withdrawing the plan would, or as proposing its new version would before that's judged.
fn Change.checked(self, state: State, edit tx: Tx) -> Replacement {
  plan = disturbances.withdrawable(state, tx.role, tx.now, @id)
  if @withdraw is not none { return Replacement { plan: @id, version: none } }

  // A forester can only withdraw a fire if the clock has been set back since it was recorded.
  error.check(plan.mark.kind is not :fire, "a fire can't be revised")
  work = @applied_to(plan)
  proposals.check_can_be_judged(state, tx.now, work.mark.year, work.cells.value)
  Replacement { plan: @id, version: Version { id: tx.new_id(), work } }
}

fn Change.applied_to(self, plan: Disturbance) -> Footprint {
  Footprint {
    mark: Mark { ..plan.mark, year: @year else plan.mark.year },
    cells: if @cells is some(sent) { Frozen.of(records.distinct(sent)) } else { plan.cells },
  }
}
