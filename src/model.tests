// Compares the service's answers with a slow model, which is written from SPEC.md and NOTES.md. It
// goes cell by cell and year by year, and calls none of the code that it checks.
import ./drainage { Cell, Drainage, Stream, StreamGrid }
import ./forest { Verdict }
import ./holds { Hold, Holds }
import ./records { ProtectedArea, Signature }
import ./regrowth { Curve, Hundredths, Kind, Mark, Percent, Tables }
import ./state { State }
import ./access

// The world is small, so that things overlap: four streams, a grid of 2 by 4, and ten years.
const this_year = 2030
const last_year = 2039

// By this year every table has reached its last entry.
const settled_year = 2046

type StreamNumber = Int where 0 <= it <= 3
type Place = Int where 0 <= it <= 7
type Offset = Int where 0 <= it <= 9
type Tenths = Int where 0 <= it <= 10
type Few<T> = List<T> where it.size <= 3

// Stream n flows into `below[n]` if that's a lower number, and otherwise into the sea. Each stream
// has the cell at its own number, and `others` has the remaining four.
data Layout { below: [StreamNumber; 4], others: [StreamNumber?; 4] }

type Step =
  | remap(Layout)
  | regrow(Kind, [Tenths; 4])
  | cap(StreamNumber, Tenths)
  | protect(Place)
  | observe(Kind, Offset, Place, Few<Place>)
  | withdraw(Place)
  | harvest(Offset, Place, Few<Place>)
  | road(Offset, Place)

data Event { id: Text, kind: Kind, year: Int, places: List<Int>, is_approved: Bool }

data Model {
  layout: Layout,
  percents: List<List<Int>> = [[100, 70, 30, 0], [100], [100, 100, 50, 20, 0]],  // by kind
  caps: List<Int>,  // in percent, by stream
  protected: List<Int> = [],
  events: List<Event> = [],
}

fn Model.feeds(self, place: Int) -> Int? {
  if place < 4 { place } else { Int(try @layout.others[place - 4]) }
}

fn Model.drains_into(self, place: Int, basin: Int) -> Bool {
  var stream = @feeds(place) else return false
  while stream != basin and @layout.below[stream] < stream { stream = @layout.below[stream] }
  stream == basin
}

// Returns the room that's left in a basin, in percent of a cell.
fn Model.room(self, events: [Event], basin: Int, year: Int) -> Int {
  var room = 0
  for place in 0..8 {
    if not @drains_into(place, basin) { continue }
    var open = 0
    for event in events {
      percents = @percents[Int(event.kind)]
      if event.places.has(place) and event.year <= year {
        open += percents.get(year - event.year) else percents[percents.size - 1]
      }
    }

    room += @caps[basin] - min(open, 100)
  }

  room
}

// Returns each capped basin downstream of the work, with its least room and the year of that.
fn Model.rooms(self, events: [Event], work: Event) -> List<(Text, Int, Int)> {
  var rooms = List<(Text, Int, Int)>()
  for basin in 0..4 {
    if @caps[basin] == no_cap or not work.places.any(place => @drains_into(place, basin)) {
      continue
    }

    by_year = List.filled_by(
      settled_year - work.year,
      age => (@room(events, basin, work.year + age), work.year + age),
    )
    (room, year) = by_year.min() else panic("there are years to look at")
    rooms.push(("{basin}", room, year))
  }

  rooms
}

const no_cap = 100

fn Model.verdict(self, work: Event) -> Verdict {
  closed = work.places.filter(place => @protected.has(place))
  if not closed.is_empty() { return :protected(cells_at(closed)) }
  for year in work.year..=last_year {
    moved = Event { ..work, year }
    if @rooms(@events + [moved], moved).all(((_, room, _)) => room >= 0) {
      return if year == work.year { :fits } else { :over_cap(year) }
    }
  }

  :over_cap(none)
}

fn Model.hold(self, work: Event) -> Hold? {
  if work.places.any(place => @protected.has(place)) { return :protected }
  if work.places.any(place => @feeds(place) is none) { return :off_map }
  if @rooms(@events, work).any(((_, room, _)) => room < 0) { :over_cap } else { none }
}

fn cells_at(places: [Int]) -> List<Cell> { places.map<Cell>(place => (place / 4, place % 4)) }

fn signed() -> Signature { Signature { by: "ann", at: Moment.epoch() } }

// Gives the real state the model's map, tables and caps.
fn Model.supply(self, edit state: State) {
  streams = [2, 0, 3, 1].map<Stream>(number => {
    below = @layout.below[number]
    Stream {
      code: number,
      name: "{number}",
      flows_into: if below < number { "{below}" } else { none },
    }
  })

  grid = List.filled_by(2, row => List.filled_by(4, column => @feeds(row * 4 + column)))
  state.set_drainage(Drainage.of(StreamGrid { streams, grid }))

  curves = @percents.map<Curve>(percents => percents.map<Percent>(percent => as_percent(percent)))
  state.set_regrowth_tables(Tables { harvest: curves[0], road: curves[1], fire: curves[2] })
  for basin, cap in @caps {
    if cap == no_cap {
      state.caps.remove("{basin}")
    } else {
      state.caps.put("{basin}", as_percent(cap))
    }
  }
}

fn as_percent(percent: Int) -> Percent {
  Percent.of(Hundredths.units(percent * 100)) else panic("it's from 0 to 100")
}

fn Model.propose(edit self, edit state: State, work: Event) {
  if work.places.any(place => @feeds(place) is none) { return }  // The route refuses these.
  mark = Mark { kind: work.kind, year: work.year }
  answer = state.approve_if_it_fits(work.id, mark, cells_at(work.places), last_year, signed())
  expect answer.verdict == @verdict(work)

  rooms = answer.rooms.map<(Text, Int, Int)>(
    room => (room.cap.basin.stream.name, room.parts, room.tightest_year)
  )
  expect rooms.sorted()
    == @rooms(@events + [work], work).map(((name, room, year)) => (name, room * 100, year))
  if answer.verdict is :fits { @events.push(work) }
}

fn Model.take_step(edit self, edit state: State, id: Str, step: Step) {
  match step {
    :remap(layout) => @layout = layout
    :regrow(kind, tenths) =>
      @percents[Int(kind)] = tenths.sorted().reversed().map(each => each * 10)
    :cap(stream, tenths) => @caps[stream] = tenths * 10
    :protect(place) => {
      @protected.push(place)
      area = ProtectedArea {
        cells: Frozen.of(cells_at([place])),
        reason: access.hide_reason("camas"),
      }

      state.protected_areas.put(id, area)
    }
    :observe(kind, ago, place, more) => {
      event = Event {
        id,
        kind,
        year: this_year - ago,
        places: places_of(place, more),
        is_approved: false,
      }

      state.add_observed(id, Mark { kind, year: event.year }, cells_at(event.places), signed())
      @events.push(event)
    }
    :withdraw(at) => if at < @events.size { state.withdraw(@events.remove(at).id, signed()) }
    :harvest(ahead, place, more) => {
      places = places_of(place, more)
      @propose(edit state, Event {
        id,
        kind: :harvest,
        year: this_year + ahead,
        places,
        is_approved: true,
      })
    }
    :road(ahead, place) => {
      @propose(edit state, Event {
        id,
        kind: :road,
        year: this_year + ahead,
        places: [place],
        is_approved: true,
      })
    }
  }
}

fn places_of(place: Place, more: [Place]) -> List<Int> { more.map(each => Int(each)) + [place] }

// Each step is followed by a harvest, since those are what's being compared.
test "verdicts, rooms and holds agree with the model" (
  layout: Layout,
  caps: [Tenths; 4],
  steps: List<(Step, Offset, Place)>,
) {
  var model = Model { layout, caps: caps.map(tenths => 20 + tenths * 8) }, state = State.empty()
  model.supply(edit state)
  for number, (step, ahead, place) in steps {
    model.take_step(edit state, "{number}", step)
    model.supply(edit state)
    model.take_step(edit state, "after {number}", :harvest(ahead, place, []))

    forest = state.forest()
    holds = Holds.of(forest, this_year)
    for event in model.events {
      if event.is_approved {
        expect holds.on(event.year, cells_at(event.places)) == model.hold(event)
      }
    }
  }
}
