// The routes by which foresters propose harvests and roads.
import error
import json { Json }
import server/http { Request, Response, SignedIn }
import server/verbs { Verbs }
import ./access
import ./basins { Cells }
import ./drainage { Cell }
import ./forest { Answer }
import ./records { SentCells }
import ./regrowth { Kind, Mark, Percent, Year }
import ./state { database, State }

// How far ahead work may be planned.
const planning_years = 100

pub fn add_routes(edit router: http.Router<Text>) {
  router.read("POST /checks", check_proposal)
  router.write("POST /proposals", propose)
}

type WorkKind = Kind where it is not :fire, "must be a harvest or a road"

data Proposal is Json { kind: WorkKind = :harvest, year: Year, cells: SentCells }

fn Proposal.work(self) -> Mark { Mark { kind: @kind, year: @year } }

// Fails with 400 if the proposal can't be judged. Returns the last year that it could be moved to.
fn Proposal.validate(self, state: State, now: Moment) -> Year {
  this_year = records.year_of(now)
  last_year = Year.of(this_year + planning_years) else panic("the clock is before the year 9900")
  error.check(
    this_year <= @year <= last_year,
    "the year must be from {this_year} to {last_year}",
    code: "bad_year",
  )
  state.drainage().check_in_watersheds(@cells)
  last_year
}

// Gives the answer that a proposal would get, and saves nothing.
fn check_proposal(_: SignedIn<Text>, request: Request, proposal: Proposal) -> AnswerView {
  now = Clock.now()
  database.read(request, state => {
    last_year = proposal.validate(state, now)
    view(
      state.forest().judge(proposal.work(), records.distinct(proposal.cells), last_year),
      proposal.year,
    )
  })
}

fn propose(caller: SignedIn<Text>, request: Request, proposal: Proposal) -> Response {
  database.write(request, caller, (state, tx) => {
    access.permit(tx.role, :plan_work)
    last_year = proposal.validate(state, tx.now)
    id = tx.new_id()
    answer = state.approve_if_it_fits(
      id,
      proposal.work(),
      records.distinct(proposal.cells),
      last_year,
      records.signature(tx),
    )
    reply = view(answer, proposal.year)
    if answer.verdict is :fits {
      http.json_of(201, AnswerView { ..reply, id })
    } else {
      http.json(409, json.encode(AnswerView { ..reply, error: reply.verdict }))
    }
  })
}

data RoomView is Json { stream: Text, cap_percent: Percent, tightest_year: Year, room_cells: Cells }

// `id` is there once the work is approved, and `error` if it's refused, as in any other refusal.
// `first_year` is always there, and is null if no year fits.
data AnswerView is Json {
  id: Text? = none,
  error: Text? = none,
  verdict: Text,
  first_year: Year??,
  protected_cells: List<Cell>? = none,
  basins: List<RoomView>,
}

fn view(answer: Answer, year: Year) -> AnswerView {
  basins = answer.rooms.map(room => RoomView {
    stream: room.cap.basin.stream.name,
    cap_percent: room.cap.percent,
    tightest_year: room.tightest_year,
    room_cells: Cells.units(room.parts),
  })

  match answer.verdict {
    :fits => AnswerView { verdict: "fits", first_year: some(year), basins }
    :over_cap(first_year) => AnswerView {
      verdict: "over_cap",
      first_year: some(first_year),
      basins,
    }
    :protected(cells) => AnswerView {
      verdict: "protected",
      first_year: some(none),
      protected_cells: cells,
      basins,
    }
  }
}
