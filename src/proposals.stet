// The routes by which foresters propose harvests and roads, and by which anyone checks one.
import json { Json }
import server/http { Request, Response, SignedIn }
import server/saved_state { Tx }
import server/verbs { Verbs }
import ./access
import ./answers { AnswerView }
import ./planning
import ./records { SentCells }
import ./regrowth { Kind, Mark, Year }
import ./roles { Role }
import ./state { database, State }

pub fn add_routes(edit router: http.Router<Text>) {
  router.read("POST /checks", check_proposal)
  router.write("POST /proposals", propose)
}

pub type WorkKind = Kind where it is not :fire, "must be a harvest or a road"

pub data Proposal is Json { kind: WorkKind = :harvest, year: Year, cells: SentCells }

fn Proposal.work(self) -> Mark {
  claim result.kind == @kind and result.year == @year

  Mark { kind: @kind, year: @year }
}

spec fn Proposal.can_be_judged(self, state: State, now: Moment) -> Bool {
  0 <= @year - records.year_of(now) <= 100
    and @cells.all(cell => state.drainage().entry_for(cell) is not none)
}

// Fails with 400 if the proposal can't be judged. Returns the last year that it could be moved to.
fn Proposal.validate(self, state: State, now: Moment) -> Year {
  claim succeeds == @can_be_judged(state, now)
  claim if succeeds { result == records.year_of(now) + 100 }

  planning.check_can_be_judged(state, now, @year, @cells)
  planning.planning_limit(records.year_of(now))
}

fn check_proposal(_: SignedIn<Text>, request: Request, proposal: Proposal) -> AnswerView {
  now = Clock.now()
  database.read(request, state => dry_run(state, now, proposal))
}

// Gives the answer that a proposal would get, and saves nothing.
pub fn dry_run(state: State, now: Moment, proposal: Proposal) -> AnswerView {
  claim succeeds == proposal.can_be_judged(state, now)
  claim if succeeds {
    result.shows(
      state.forest()
        .judge(proposal.work(), records.distinct(proposal.cells), proposal.validate(state, now)),
      proposal.year,
    )
  }

  last_year = proposal.validate(state, now)
  answers.view(
    state.forest().judge(proposal.work(), records.distinct(proposal.cells), last_year),
    proposal.year,
  )
}

fn propose(caller: SignedIn<Text>, request: Request, proposal: Proposal) -> Response {
  database.write(request, caller, (state, tx) => {
    reply = decide(edit state, edit tx, proposal)
    if reply.id is none { http.json(409, json.encode(reply)) } else { http.json_of(201, reply) }
  })
}

fn decide(edit state: State, edit tx: Tx, proposal: Proposal) -> AnswerView {
  claim succeeds
    == (old tx.role == Role.forester.rank and proposal.can_be_judged(old state, old tx.now))

  // A forester is told just what a dry run would have told them.
  claim if succeeds {
    AnswerView { ..result, id: none, error: none } == dry_run(old state, old tx.now, proposal)
  }

  // The work is saved as it was proposed if it fits, and otherwise nothing is.
  claim if succeeds {
    if result.id is some(id) {
      result.verdict == "fits"
        and state.disturbances.row(id) is some(saved)
        and saved.mark == proposal.work()
        and saved.cells.value == records.distinct(proposal.cells)
        and saved.basis is :approved
        and saved.withdrawn is none
    } else {
      result.verdict != "fits" and identical(state, old state)
    }
  }

  access.permit(tx.role, :plan_work)
  last_year = proposal.validate(state, tx.now)
  id = tx.new_id()
  answer = state.approve_if_it_fits(
    id,
    proposal.work(),
    records.distinct(proposal.cells),
    last_year,
    records.signature(tx),
  )
  reply = answers.view(answer, proposal.year)
  if answer.verdict is :fits {
    AnswerView { ..reply, id }
  } else {
    AnswerView { ..reply, error: reply.verdict }
  }
}
