// Compares the service's answers with a slow model, which is written from SPEC.md and NOTES.md. It
// goes cell by cell and year by year, and calls none of the code that it checks.
import ./caps { Room }
import ./drainage { Cell, Drainage, Stream, StreamGrid }
import ./forest { Verdict }
import ./holds { Hold, Holds }
import ./records { ProtectedArea, Replacement, Signature, Version }
import ./regrowth { Curve, Hundredths, Kind, Mark, Percent, Tables }
import ./replan
import ./revisions
import ./state { State }
import ./survey { Footprint }
import ./access

// The world is small, so that things overlap: six streams, a grid of 3 by 4, and ten years.
const stream_count = 6
const place_count = 12
const this_year = 2030
const last_year = 2039

// By this year every table has reached its last entry.
const settled_year = 2046

type StreamNumber = Int where 0 <= it < stream_count
type Place = Int where 0 <= it < place_count
type Offset = Int where 0 <= it <= 9
type Few<T> = List<T> where it.size <= 3

// A share of a cell or a basin is counted in 10,000ths. Round ones often meet a cap exactly, and a
// hair from round just misses it.
const whole = 10_000

type Tenths = Int where 0 <= it <= 10
type Parts = Int where 0 <= it <= whole
type Share = round(Tenths) | just_under(Tenths) | just_over(Tenths) | exactly(Parts)

fn Share.parts(self) -> Int {
  match self {
    :round(tenths) => tenths * 1000
    :just_under(tenths) => max(tenths * 1000 - 1, 0)
    :just_over(tenths) => min(tenths * 1000 + 1, whole)
    :exactly(parts) => parts
  }
}

// Stream n flows into `below[n]` if that's a lower number, and otherwise into the sea. Each stream
// has the cell at its own number, and `others` has the rest.
data Layout { below: [StreamNumber; 6], others: [StreamNumber?; 6] }

type Step =
  | remap(Layout)
  | regrow(Kind, [Share; 4])
  | cap(StreamNumber, Share?)
  | protect(Place)
  | observe(Kind, Offset, Place, Few<Place>)
  | withdraw(Place)
  | harvest(Offset, Place, Few<Place>)
  | road(Offset, Place)
  | revise(List<Edit>)
  | replan

type Edit = keep | withdraw | move(Offset) | reshape(Place, Few<Place>)

data Event { id: Text, kind: Kind, year: Int, places: List<Int>, is_approved: Bool }

data Model {
  layout: Layout,
  // by kind
  curves: List<List<Int>> = [[whole, 7000, 3000, 0], [whole], [whole, whole, 5000, 2000, 0]],
  caps: List<Int?>,  // by stream
  protected: List<Int> = [],
  events: List<Event> = [],
}

fn Model.feeds(self, place: Int) -> Int? {
  if place < stream_count { place } else { Int(try @layout.others[place - stream_count]) }
}

fn Model.drains_into(self, place: Int, basin: Int) -> Bool {
  var stream = @feeds(place) else return false
  while stream != basin and @layout.below[stream] < stream { stream = @layout.below[stream] }
  stream == basin
}

// Returns the room that's left in a basin, in parts of a cell.
fn Model.room(self, events: [Event], basin: Int, cap: Int, year: Int) -> Int {
  var room = 0
  for place in 0..place_count {
    if not @drains_into(place, basin) { continue }
    var open = 0
    for event in events {
      curve = @curves[Int(event.kind)]
      if event.places.has(place) and event.year <= year {
        open += curve.get(year - event.year) else curve[curve.size - 1]
      }
    }

    room += cap - min(open, whole)
  }

  room
}

// Returns each capped basin downstream of the work, with its least room and the year of that.
fn Model.rooms(self, events: [Event], work: Event) -> List<(Text, Int, Int)> {
  var rooms = List<(Text, Int, Int)>()
  for basin in 0..stream_count {
    cap = @caps[basin] else continue
    if not work.places.any(place => @drains_into(place, basin)) { continue }

    by_year = List.filled_by(
      settled_year - work.year,
      age => (@room(events, basin, cap, work.year + age), work.year + age),
    )
    (room, year) = by_year.min() else panic("there are years to look at")
    rooms.push(("{basin}", room, year))
  }

  rooms
}

fn Model.verdict(self, work: Event) -> Verdict {
  closed = work.places.filter(place => @protected.has(place))
  if not closed.is_empty() { return :protected(cells_at(closed)) }
  for year in work.year..=last_year {
    moved = Event { ..work, year }
    if @rooms(@events + [moved], moved).all(((_, room, _)) => room >= 0) {
      return if year == work.year { :fits } else { :over_cap(year) }
    }
  }

  :over_cap(none)
}

fn Model.hold(self, work: Event) -> Hold? {
  if work.places.any(place => @protected.has(place)) { return :protected }
  if work.places.any(place => @feeds(place) is none) { return :off_map }
  if @rooms(@events, work).any(((_, room, _)) => room < 0) { :over_cap } else { none }
}

fn cells_at(places: [Int]) -> List<Cell> { places.map<Cell>(place => (place / 4, place % 4)) }

fn signed() -> Signature { Signature { by: "ann", at: Moment.epoch() } }

// Gives the real state the model's map, tables and caps.
fn Model.supply(self, edit state: State) {
  streams = [2, 5, 0, 3, 1, 4].map<Stream>(number => {
    below = @layout.below[number]
    Stream {
      code: number,
      name: "{number}",
      flows_into: if below < number { "{below}" } else { none },
    }
  })

  grid = List.filled_by(3, row => List.filled_by(4, column => @feeds(row * 4 + column)))
  state.set_drainage(Drainage.of(StreamGrid { streams, grid }))

  curves = @curves.map<Curve>(curve => curve.map<Percent>(parts => as_percent(parts)))
  state.set_regrowth_tables(Tables { harvest: curves[0], road: curves[1], fire: curves[2] })
  for basin, cap in @caps {
    if cap is some(parts) {
      state.caps.put("{basin}", as_percent(parts))
    } else {
      state.caps.remove("{basin}")
    }
  }
}

fn as_percent(parts: Int) -> Percent {
  Percent.of(Hundredths.units(parts)) else panic("it's from 0 to 100")
}

fn by_stream(rooms: [Room]) -> List<(Text, Int, Int)> {
  rooms.map<(Text, Int, Int)>(room => (room.cap.basin.stream.name, room.parts, room.tightest_year))
    .sorted()
}

fn Model.propose(edit self, edit state: State, work: Event) {
  if work.places.any(place => @feeds(place) is none) { return }  // The route refuses these.
  mark = Mark { kind: work.kind, year: work.year }
  answer = state.approve_if_it_fits(work.id, mark, cells_at(work.places), last_year, signed())
  expect answer.verdict == @verdict(work)

  expect by_stream(answer.rooms) == @rooms(@events + [work], work)
  if answer.verdict is :fits { @events.push(work) }
}

// A plan, and any version that's to take its place.
data Change { plan: Event, version: Event? }

fn Event.version_in(self, year: Int) -> Event { Event { ..self, id: "{@id}'", year } }

fn Event.footprint(self) -> Footprint {
  Footprint { mark: Mark { kind: @kind, year: @year }, cells: Frozen.of(cells_at(@places)) }
}

// Returns the work that was approved, in the order of the list of disturbances.
fn Model.plans(self) -> List<Event> {
  @events.filter(event => event.is_approved).sorted_by(event => event.id[..])
}

// Returns whether the revision was accepted.
fn Model.revise(edit self, edit state: State, changes: [Change]) -> Bool {
  saved = state.disturbances.all().to_list()
  replacements = changes.map(change => Replacement {
    plan: change.plan.id,
    version: change.version.map(new => Version { id: new.id, work: new.footprint() }),
  })

  misfit = state.revise_if_it_fits(replacements, last_year, signed())
  var revised = copy self
  revised.events.retain(event => not changes.any(change => change.plan.id == event.id))
  for change in changes {
    version = change.version else continue
    verdict = revised.verdict(version)
    revised.events.push(version)
    if verdict is :fits { continue }

    expect misfit?.plan == change.plan.id and misfit?.answer.verdict == verdict
    expect misfit.map(it => by_stream(it.answer.rooms)) == revised.rooms(revised.events, version)
    expect state.disturbances.all().to_list() == saved
    return false
  }

  // Each new version is approved, and so is each plan that was.
  expect misfit is none
  for plan in revised.plans() {
    if not @events.has(plan) or @hold(plan) is none { expect revised.hold(plan) is none }
  }

  self = revised
  true
}

fn Model.suggestion(self) -> List<Change> {
  held = @plans().filter(plan => plan.year > this_year and @hold(plan) == Hold.over_cap)
  var trial = Model { ..self, events: @events.filter(event => not held.has(event)) }
  var rest = List<Event>(), changes = List<Change>()
  for plan in held.sorted_by(plan => plan.year) {
    if trial.verdict(plan) is :fits { trial.events.push(plan) } else { rest.push(plan) }
  }

  for plan in rest {
    var version: Event? = none
    for year in reverse plan.year + 1..=last_year {
      if trial.verdict(plan.version_in(year)) is :fits { version = plan.version_in(year) }
    }

    if version is some(found) { trial.events.push(found) }
    changes.push(Change { plan, version })
  }

  changes
}

fn Model.replan(edit self, edit state: State) {
  (suggested, changes) = (replan.suggest(state, this_year, last_year), @suggestion())
  expect suggested.changes == changes.map(change => match change.version {
    some(version) => revisions.Change { id: change.plan.id, year: version.year }
    none => revisions.Change { id: change.plan.id, withdraw: true }
  })

  expect @revise(edit state, changes)
  expect suggested.still_on_hold
    == @plans().filter(plan => @hold(plan) is not none).map(plan => plan.id)
}

// Changes those of the first plans that something is drawn for, from the last to the first.
fn Model.changes_of(self, drawn: [Edit]) -> List<Change> {
  plans = @plans().filter(plan => plan.year > this_year)
  var changes = List<Change>()
  for at, plan in reverse plans.first_items(drawn.size) {
    version: Event? = match drawn[at] {
      :keep => continue
      :withdraw => none
      :move(ahead) => plan.version_in(this_year + ahead)
      :reshape(place, more) => Event {
        ..plan.version_in(plan.year),
        places: places_of(place, more),
      }
    }

    // The route refuses a version that's off the map.
    if version is some(new) and new.places.any(place => @feeds(place) is none) { continue }
    changes.push(Change { plan, version })
  }

  changes
}

fn Model.take_step(edit self, edit state: State, id: Str, step: Step) {
  match step {
    :remap(layout) => @layout = layout
    :regrow(kind, shares) =>
      @curves[Int(kind)] = shares.map(share => share.parts()).sorted().reversed()
    :cap(stream, share) => @caps[stream] = share.map(each => each.parts())
    :protect(place) => {
      @protected.push(place)
      area = ProtectedArea {
        cells: Frozen.of(cells_at([place])),
        reason: access.hide_reason("camas"),
      }

      state.protected_areas.put(id, area)
    }
    :observe(kind, ago, place, more) => {
      event = Event {
        id,
        kind,
        year: this_year - ago,
        places: places_of(place, more),
        is_approved: false,
      }

      state.add_observed(id, Mark { kind, year: event.year }, cells_at(event.places), signed())
      @events.push(event)
    }
    :withdraw(at) => if at < @events.size { state.withdraw(@events.remove(at).id, signed()) }
    :revise(drawn) => _ = @revise(edit state, @changes_of(drawn))
    :replan => @replan(edit state)
    :harvest(ahead, place, more) => {
      places = places_of(place, more)
      @propose(edit state, Event {
        id,
        kind: :harvest,
        year: this_year + ahead,
        places,
        is_approved: true,
      })
    }
    :road(ahead, place) => {
      @propose(edit state, Event {
        id,
        kind: :road,
        year: this_year + ahead,
        places: [place],
        is_approved: true,
      })
    }
  }
}

fn places_of(place: Place, more: [Place]) -> List<Int> { more.map(each => Int(each)) + [place] }

// Each step is followed by a harvest, since those are what's being compared.
test "verdicts, rooms and holds agree with the model" (
  layout: Layout,
  caps: [Tenths; 6],
  steps: List<(Step, Offset, Place)>,
) {
  first_caps = caps.map<Int?>(tenths => if tenths < 10 { 2000 + tenths * 800 } else { none })
  var model = Model { layout, caps: first_caps }, state = State.empty()
  model.supply(edit state)
  for number, (step, ahead, place) in steps {
    model.take_step(edit state, "{number}", step)
    model.supply(edit state)
    model.take_step(edit state, "after {number}", :harvest(ahead, place, []))

    forest = state.forest()
    holds = Holds.of(forest, this_year)
    for event in model.events {
      if event.is_approved {
        expect holds.on(event.year, cells_at(event.places)) == model.hold(event)

        mark = Mark { kind: event.kind, year: event.year }
        expect by_stream(forest.rooms_left(mark, cells_at(event.places)))
          == model.rooms(model.events, event)
      }
    }
  }
}

// Steps that are drawn freely seldom put several plans on hold at once. So here the plans come
// first, and then a fire and the caps.
test "suggestions and revisions agree with the model when many plans are on hold" (
  layout: Layout,
  plans: [(Offset, Place, Few<Place>); 8],
  burned: (Place, Few<Place>),
  caps: [Tenths; 6],
  steps: Few<Step>,
  edits: List<Edit>,
) {
  var model = Model { layout, caps: List<Int?>.filled(stream_count, none) }, state = State.empty()
  model.supply(edit state)
  for number, (ahead, place, more) in plans {
    model.take_step(edit state, "plan {number}", :harvest(ahead, place, more))
  }

  model.take_step(edit state, "fire", :observe(:fire, 0, burned.0, burned.1))
  model.caps = caps.map<Int?>(tenths => if tenths < 8 { 3000 + tenths * 1000 } else { none })
  for number, step in steps + [:replan, :revise(edits), :replan] {
    model.supply(edit state)
    model.take_step(edit state, "{number}", step)
  }

  expect state.forest().footprints.size == model.events.size
}
