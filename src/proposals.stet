// The routes by which foresters propose harvests and roads.
import error
import json { Json }
import server/http { Request, Response, SignedIn }
import server/saved_state { Tx }
import server/verbs { Verbs }
import ./access
import ./basins { Cells }
import ./caps { Room }
import ./drainage { Cell }
import ./forest { Answer }
import ./records { SentCells }
import ./regrowth { Kind, Mark, Percent, Year }
import ./roles { Role }
import ./state { database, State }

// How far ahead work may be planned.
const planning_years = 100

pub fn add_routes(edit router: http.Router<Text>) {
  router.read("POST /checks", check_proposal)
  router.write("POST /proposals", propose)
}

pub type WorkKind = Kind where it is not :fire, "must be a harvest or a road"

pub data Proposal is Json { kind: WorkKind = :harvest, year: Year, cells: SentCells }

fn Proposal.work(self) -> Mark {
  claim result.kind == @kind and result.year == @year

  Mark { kind: @kind, year: @year }
}

spec fn Proposal.can_be_judged(self, state: State, now: Moment) -> Bool {
  0 <= @year - records.year_of(now) <= 100
    and @cells.all(cell => state.drainage().entry_for(cell) is not none)
}

// Fails with 400 if the proposal can't be judged. Returns the last year that it could be moved to.
fn Proposal.validate(self, state: State, now: Moment) -> Year {
  claim succeeds == @can_be_judged(state, now)
  claim if succeeds { result == records.year_of(now) + 100 }

  check_can_be_judged(state, now, @year, @cells)
  planning_limit(records.year_of(now))
}

pub fn planning_limit(this_year: Year) -> Year {
  Year.of(this_year + planning_years) else panic("the clock is before the year 9900")
}

pub fn check_can_be_judged(state: State, now: Moment, year: Year, cells: [Cell]) {
  this_year = records.year_of(now)
  last_year = planning_limit(this_year)
  error.check(
    this_year <= year <= last_year,
    "the year must be from {this_year} to {last_year}",
    code: "bad_year",
  )
  state.drainage().check_in_watersheds(cells)
}

fn check_proposal(_: SignedIn<Text>, request: Request, proposal: Proposal) -> AnswerView {
  now = Clock.now()
  database.read(request, state => dry_run(state, now, proposal))
}

// Gives the answer that a proposal would get, and saves nothing.
pub fn dry_run(state: State, now: Moment, proposal: Proposal) -> AnswerView {
  claim succeeds == proposal.can_be_judged(state, now)
  claim if succeeds {
    result.shows(
      state.forest()
        .judge(proposal.work(), records.distinct(proposal.cells), proposal.validate(state, now)),
      proposal.year,
    )
  }

  last_year = proposal.validate(state, now)
  view(
    state.forest().judge(proposal.work(), records.distinct(proposal.cells), last_year),
    proposal.year,
  )
}

fn propose(caller: SignedIn<Text>, request: Request, proposal: Proposal) -> Response {
  database.write(request, caller, (state, tx) => {
    reply = decide(edit state, edit tx, proposal)
    if reply.id is none { http.json(409, json.encode(reply)) } else { http.json_of(201, reply) }
  })
}

fn decide(edit state: State, edit tx: Tx, proposal: Proposal) -> AnswerView {
  claim succeeds
    == (old tx.role == Role.forester.rank and proposal.can_be_judged(old state, old tx.now))

  // A forester is told just what a dry run would have told them.
  claim if succeeds {
    AnswerView { ..result, id: none, error: none } == dry_run(old state, old tx.now, proposal)
  }

  // The work is saved as it was proposed if it fits, and otherwise nothing is.
  claim if succeeds {
    if result.id is some(id) {
      result.verdict == "fits"
        and state.disturbances.row(id) is some(saved)
        and saved.mark == proposal.work()
        and saved.cells.value == records.distinct(proposal.cells)
        and saved.basis is :approved
        and saved.withdrawn is none
    } else {
      result.verdict != "fits" and identical(state, old state)
    }
  }

  access.permit(tx.role, :plan_work)
  last_year = proposal.validate(state, tx.now)
  id = tx.new_id()
  answer = state.approve_if_it_fits(
    id,
    proposal.work(),
    records.distinct(proposal.cells),
    last_year,
    records.signature(tx),
  )
  reply = view(answer, proposal.year)
  if answer.verdict is :fits {
    AnswerView { ..reply, id }
  } else {
    AnswerView { ..reply, error: reply.verdict }
  }
}

pub data RoomView is Json {
  stream: Text,
  cap_percent: Percent,
  tightest_year: Year,
  room_cells: Cells,
}

// Whether these views say all that the rooms do, in the same order.
pub spec fn show_rooms(views: [RoomView], rooms: [Room]) -> Bool {
  views.size == rooms.size and every at, room in rooms {
    views[at].stream == room.cap.basin.stream.name
      and views[at].cap_percent == room.cap.percent
      and views[at].tightest_year == room.tightest_year
      and views[at].room_cells.units == room.parts
  }
}

pub fn room_views(rooms: [Room]) -> List<RoomView> {
  claim show_rooms(result, rooms)

  rooms.map(room => RoomView {
    stream: room.cap.basin.stream.name,
    cap_percent: room.cap.percent,
    tightest_year: room.tightest_year,
    room_cells: Cells.units(room.parts),
  })
}

// `id` is there once the work is approved, and `error` if it's refused, as in any other refusal.
// `first_year` is always there, and is null if no year fits. `plan` is the one for which a revision
// is refused.
pub data AnswerView is Json {
  id: Text? = none,
  error: Text? = none,
  plan: Text? = none,
  verdict: Text,
  first_year: Year??,
  protected_cells: List<Cell>? = none,
  basins: List<RoomView>,
}

// Whether this reply says all that the answer does, for work that was proposed for `year`.
spec fn AnswerView.shows(self, answer: Answer, year: Year) -> Bool {
  show_rooms(@basins, answer.rooms) and match answer.verdict {
    :fits => @verdict == "fits" and @first_year == some(year)
    :over_cap(first_year) => @verdict == "over_cap" and @first_year == some(first_year)
    :protected(cells) =>
      @verdict == "protected" and @first_year is some(none) and @protected_cells == cells
  }
}

pub fn view(answer: Answer, year: Year) -> AnswerView {
  claim result.shows(answer, year) and result.id is none and result.error is none

  basins = room_views(answer.rooms)
  match answer.verdict {
    :fits => AnswerView { verdict: "fits", first_year: some(year), basins }
    :over_cap(first_year) => AnswerView {
      verdict: "over_cap",
      first_year: some(first_year),
      basins,
    }
    :protected(cells) => AnswerView {
      verdict: "protected",
      first_year: some(none),
      protected_cells: cells,
      basins,
    }
  }
}
