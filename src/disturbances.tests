import ./drainage { Drainage, Stream, StreamGrid }
import ./records { Basis, PageSize }
import ./regrowth { Mark }

const this_year = 2030

type NearYear = Int where this_year - 2 <= it <= this_year + 2
type FewRows = Int where 1 <= it <= 4

// A plan that's off the map is on hold.
data Drawn { basis: Basis, year: NearYear, is_off_map: Bool, is_withdrawn: Bool }

fn state_with(drawn: [Drawn]) -> State {
  var state = State.empty()
  streams: List<Stream> = [Stream { code: 1, name: "River", flows_into: none }]
  state.set_drainage(Drainage.of(StreamGrid { streams, grid: [[1, none]] }))

  signed = Signature { by: "ann", at: Moment.epoch() }
  for number, record in drawn {
    (id, mark) = ("{number}", Mark { kind: :harvest, year: record.year })
    cells: List<Cell> = [(0, if record.is_off_map { 1 } else { 0 })]
    match record.basis {
      :approved => _ = state.approve_if_it_fits(id, mark, cells, record.year, signed)
      :observed => state.add_observed(id, mark, cells, signed)
    }

    if record.is_withdrawn { state.withdraw(id, signed) }
  }

  state
}

// Follows a list through all of its pages.
fn whole_list(state: State, status: Status?, limit: PageSize) -> List<Entry> {
  var entries = List<Entry>(), from = ""
  loop {
    page = page_of_entries(state, this_year, Wanted { from, limit }, Filter { status })
    entries.extend(page.disturbances)
    from = page.next else return entries
  }
}

// `page_of_entries` claims that these lists take no projection.
test "every record is found once in the lists that take no projection" (
  drawn: List<Drawn>,
  limit: FewRows,
) {
  state = state_with(drawn)
  statuses = Status.all.filter(status => status is not :approved | :on_hold)
  found = statuses.flat_map(status => whole_list(state, status, limit))
  expect found.map<Text>(shown => shown.id).sorted()
    == List.filled_by(drawn.size, number => "{number}").sorted()
}

test "the list of plans is the work that's approved or on hold, without saying which" (
  drawn: List<Drawn>,
  limit: FewRows,
) {
  state = state_with(drawn)
  plans = whole_list(state, none, 1000).filter(shown => shown.status is :approved | :on_hold)
  expect whole_list(state, :planned, limit)
    == plans.map(plan => Entry { ..plan, status: :planned, hold: none })
}
