// The route by which foresters move, reshape and withdraw several plans at once.
part proofs/revisions

import error
import json { Json }
import server/http { Request, Response, SignedIn }
import server/saved_state { Tx }
import server/verbs { Verbs }
import ./access
import ./answers { AnswerView }
import ./drainage { Cell }
import ./forest { Forest }
import ./holds { hold_due }
import ./planning
import ./recording
import ./records { Disturbance, Replacement, SentCells, Signature, Version, new_work_in }
import ./regrowth { Mark, Year }
import ./roles { Role }
import ./state { database, State, footprints_without }
import ./survey { Footprint }

pub fn add_routes(edit router: http.Router<Text>) { router.write("POST /revisions", revise) }

// What's left out is kept.
pub data Change { id: Text, year: Year? = none, cells: SentCells? = none, withdraw: Bool? = none }
pub Change is Json { null_is_none = false }

fn Change.is_well_formed(self) -> Bool {
  has_version = @year is not none or @cells is not none
  if @withdraw is some(withdraws) { withdraws and not has_version } else { has_version }
}

data Revision is Json { changes: List<Change> }

pub data Changed is Json { id: Text, replaced_by: Text? }
data Revised is Json { changes: List<Changed> }

pub type Outcome = accepted(List<Changed>) | refused(AnswerView)

fn revise(caller: SignedIn<Text>, request: Request, revision: Revision) -> Response {
  database.write(request, caller, (state, tx) => {
    match decide(edit state, edit tx, revision.changes) {
      :accepted(changes) => http.json_of(201, Revised { changes })
      :refused(reply) => http.json(409, json.encode(reply))
    }
  })
}

pub fn decide(edit state: State, edit tx: Tx, changes: [Change]) -> Outcome {
  // These are the only grounds for refusing a revision before it's judged.
  claim succeeds
    == (old tx.role == Role.forester.rank
      and have_good_form(changes)
      and every change in changes { change.can_be_made(old state, records.year_of(old tx.now)) })
  claim if succeeds {
    (result is :accepted(_))
      == (old state).forest_without(ids_in(changes)).allows_in_turn(versions_in(old state, changes))
  }

  // It happens whole or not at all.
  claim if succeeds and result is :accepted(replies) {
    replies.size == changes.size
      and every at, change in changes { change.was_made(old state, state, replies[at]) }
  } else {
    identical(state, old state)
  }

  // It changes no other record, and each new version is approved.
  claim if succeeds and result is :accepted(_) {
    every id: Text {
      row_follows(old state, state, id, ids_in(changes), records.year_of(old tx.now))
    }
  }

  claim if succeeds and result is :accepted(_) and state.forest() returns now {
    is_revised(now, old state, changes)
  }

  claim if state.forest() returns now {
    every id: Text {
      if (old state).disturbances.row(id) is none and state.disturbances.row(id) is some(added) {
        hold_due(now, added.mark.year, added.cells.value) is none
      }
    }
  }

  access.permit(tx.role, :plan_work)
  check_form(changes)
  replacements = check_each(state, edit tx, changes)

  (this_year, signed) = (records.year_of(tx.now), records.signature(tx))
  last_year = planning.planning_limit(this_year)
  if state.revise_if_it_fits(replacements, last_year, signed) is some(misfit) {
    reply = answers.view(misfit.answer, misfit.year)
    return :refused(AnswerView { ..reply, error: reply.verdict, plan: misfit.plan })
  }

  prove every id: Text {
    row_follows(old state, state, id, ids_in(changes), this_year)
  } by {
    revised_row_follows(old state, state, id, changes, replacements, signed, this_year)
  }

  :accepted(replacements.map(each => Changed { id: each.plan, replaced_by: each.version?.id }))
}

// What the claims above are about.

pub spec fn have_good_form(changes: [Change]) -> Bool {
  not changes.is_empty() and changes.all_distinct(change => change.id) and every change in changes {
    change.withdraw == if change.year is none and change.cells is none { some(true) } else { none }
  }
}

// Whether a forester could withdraw the plan, and could propose any new version.
pub spec fn Change.can_be_made(self, state: State, this_year: Year) -> Bool {
  plan = state.disturbances.row(@id) else return false
  plan.withdrawn is none
    and plan.mark.year > this_year
    and if @withdraw is none {
      plan.mark.kind is not :fire
        and 0 <= (@year else plan.mark.year) - this_year <= 100
        and (@cells else plan.cells.value).all(cell => state.drainage().entry_for(cell) is not none)
    }
}

pub spec fn ids_in(changes: [Change]) -> [Text] { changes.map(change => change.id) }

pub spec fn versions_in(state: State, changes: [Change]) -> [Footprint] {
  last = changes.last() else return []
  earlier = versions_in(state, changes[..changes.size - 1])
  if last.withdraw is none and state.disturbances.row(last.id) is some(plan) {
    earlier + [last.applied_to(plan)]
  } else {
    earlier
  }
}

// Whether the forest has just the records that would count after these changes, in any order.
pub spec fn is_revised(forest: Forest, was: State, changes: [Change]) -> Bool {
  is_permutation(
    forest.footprints,
    footprints_without(was.disturbances.entries(), ids_in(changes)) + versions_in(was, changes),
  )
}

// Whether the plan is withdrawn, any new version is saved, and the reply has both of their ids.
spec fn Change.was_made(self, was: State, now: State, reply: Changed) -> Bool {
  reply.id == @id
    and was.disturbances.row(@id) is some(plan)
    and now.disturbances.row(@id) is some(gone)
    and gone.withdrawn is not none
    and gone.replaced_by == reply.replaced_by
    and match reply.replaced_by {
      none => @withdraw is not none
      some(id) => @withdraw is none
        and now.disturbances.row(id) is some(saved)
        and saved.footprint() == @applied_to(plan)
        and saved.basis is :approved
        and saved.withdrawn is none
        and saved.replaces == @id
    }
}

// Whether the row is as it was, or is one of these plans and has only been withdrawn, or is the new
// version of one.
spec fn row_follows(was: State, now: State, id: Text, plans: [Text], this_year: Year) -> Bool {
  row = now.disturbances.row(id) else return was.disturbances.row(id) is none
  match was.disturbances.row(id) {
    some(earlier) => row == earlier
      or (plans.has(id)
        and earlier.mark.year > this_year
        and row.withdrawn is not none
        and Disturbance { ..row, withdrawn: none, replaced_by: earlier.replaced_by } == earlier
        and if row.replaced_by is some(later) { now.disturbances.row(later)?.replaces == id })
    none => row.replaces is some(plan)
      and plans.has(plan)
      and now.disturbances.row(plan)?.replaced_by == id
      and row.replaced_by is none
      and row.basis is :approved
      and row.mark.kind is not :fire
      and row.mark.year >= this_year
      and row.cells.all(cell => was.drainage().entry_for(cell) is not none)
  }
}

fn check_form(changes: [Change]) {
  claim succeeds == have_good_form(changes)

  error.check(not changes.is_empty(), "there must be at least one change")
  var named = Set<Text>()
  for at, change in changes {
    invariant every id: Text { named.has(id) == changes[..at].any(each => each.id == id) }
    invariant changes[..at].all_distinct(each => each.id)

    error.check(
      change.is_well_formed(),
      "each change must have either withdraw set to true, or a year, cells or both",
    )
    error.check(not named.has(change.id), "a plan may only be named once")
    named.add(change.id)
  }
}

fn check_each(state: State, edit tx: Tx, changes: [Change]) -> List<Replacement> {
  proved require tx.role == Role.forester.rank
  claim succeeds
    == every change in changes { change.can_be_made(state, records.year_of(old tx.now)) }
  claim if succeeds {
    result.size == changes.size
      and new_work_in(result) == versions_in(state, changes)
      and every at, change in changes { change.stands_for(state, result[at]) }
  }

  var replacements = List<Replacement>()
  for at, change in changes {
    invariant new_work_in(replacements) == versions_in(state, changes[..at])
    invariant replacements.size == at and every done in 0..at {
      changes[done].can_be_made(state, records.year_of(old tx.now))
        and changes[done].stands_for(state, replacements[done])
    }

    replacements.push(change.checked(state, edit tx))
  }

  replacements
}

// Fails as withdrawing the plan would, or as proposing its new version would before that's judged.
fn Change.checked(self, state: State, edit tx: Tx) -> Replacement {
  proved require tx.role == Role.forester.rank
  claim succeeds == @can_be_made(state, records.year_of(old tx.now))
  claim if succeeds { @stands_for(state, result) }

  plan = recording.withdrawable(state, tx.role, tx.now, @id)
  if @withdraw is not none { return Replacement { plan: @id, version: none } }

  // A forester can only withdraw a fire if the clock has been set back since it was recorded.
  error.check(plan.mark.kind is not :fire, "a fire can't be revised")
  work = @applied_to(plan)
  planning.check_can_be_judged(state, tx.now, work.mark.year, work.cells.value)
  Replacement { plan: @id, version: Version { id: tx.new_id(), work } }
}

fn Change.applied_to(self, plan: Disturbance) -> Footprint {
  claim result.mark.kind == plan.mark.kind and result.mark.year == (@year else plan.mark.year)
  claim every cell: Cell {
    result.cells.has(cell) == (@cells else plan.cells.value).has(cell)
  }

  Footprint {
    mark: Mark { ..plan.mark, year: @year else plan.mark.year },
    cells: if @cells is some(sent) { Frozen.of(records.distinct(sent)) } else { plan.cells },
  }
}
