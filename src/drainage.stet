// Which stream each cell feeds, and which streams make up each basin.
part proofs/drainage

import error
import json { Json }
import server/store
import web/paths

const max_streams = 10_000
const max_cells = 1_000_000

pub type Coordinate = Int where 0 <= it < max_cells

// A row and a column of the grid, counted from 0.
pub type Cell = (Coordinate, Coordinate)

pub type StreamName = Text
  where 1 <= it.char_count() <= 100, "must have 1 to 100 characters",
    it == it.trim(), "can't have spaces around it",
    not it.bytes.any(byte => byte < 0x20 or byte == 0x7f), "can't have a control character"

// `code` stands for the stream in the grid. Everything else knows it by name, so a new survey may
// number the streams differently without moving a cap.
pub data Stream is Json { code: Int, name: StreamName, flows_into: StreamName? }

// The map as the ecologists supply it. A cell is none if it isn't part of any watershed.
pub data StreamGrid is Json { streams: List<Stream>, grid: List<List<Int?>> }

// All the land that drains into a stream, directly or through its tributaries. Basins are listed
// with each stream just ahead of its tributaries, so this one is made of the streams at positions
// `first..end`, and `first` is its own position.
pub data Basin { stream: Stream, first: Size, end: Size, cells: Size }

pub type Drainage {
  pub readonly basins: List<Basin> = [],
  pub readonly rows: Size = 0,
  pub readonly columns: Size = 0,
  pub readonly stream_of: List<u16?> = [],  // the position of the stream that each cell feeds
}

pub Drainage is store.Row
pub Drainage is Equal

// Returns the position of the stream that the one at `from` names in its `flows_into`.
pub spec fn next_below(basins: [Basin], from: Int) -> Int? {
  name = try (try basins.get(from)).stream.flows_into
  basins.find_where(basin => basin.stream.name == name)
}

// What "downstream" means: following `flows_into` from the stream at `from` leads to the one at
// `to`, in any number of steps or none.
pub spec fn flows_to(basins: [Basin], from: Int, to: Int) -> Bool {
  decreases from

  from == to
    or (next_below(basins, from) is some(next) and 0 <= next < from and flows_to(basins, next, to))
}

pub spec fn Drainage.position_of(self, name: Str) -> Int? {
  @basins.find_where(basin => basin.stream.name == name)
}

// Whether both streams are on the map, and the first is in the basin of the second.
pub spec fn Drainage.leads(self, stream: Str, below: Str) -> Bool {
  @position_of(stream) is some(from)
    and @position_of(below) is some(to)
    and flows_to(@basins, from, to)
}

// Each name stands for one stream, and `flows_to` never stops short of the sea.
pub spec fn are_linked(basins: [Basin]) -> Bool {
  basins.all_distinct(basin => basin.stream.name) and every at, basin in basins {
    basin.stream.flows_into is none or (next_below(basins, at) is some(next) and next < at)
  }
}

// Each basin is made of just the streams that flow to its own.
pub spec fn span_all_upstream(basins: [Basin]) -> Bool {
  every at, basin in basins {
    basin.first == at
      and at < basin.end <= basins.size
      and every from in 0..basins.size { (at <= from < basin.end) == flows_to(basins, from, at) }
  }
}

pub spec fn cells_feeding(stream_of: [u16?], first: Int, end: Int) -> Int {
  stream_of.count(position => position is some(stream) and first <= stream < end)
}

// Whether the basins' `first`, `end` and `cells` say what the streams and the grid do.
pub spec fn Drainage.is_sound(self) -> Bool {
  are_linked(@basins)
    and span_all_upstream(@basins)
    and (every basin in @basins {
      basin.cells == cells_feeding(@stream_of, basin.first, basin.end)
    })
    and @stream_of.size == @rows * @columns
    and every position in @stream_of {
      if position is some(stream) { stream < @basins.size }
    }
}

pub fn Drainage.empty() -> Drainage {
  claim result.is_sound()

  Drainage {}
}

// Fails with 400 unless the streams form trees, and every basin has some land.
pub fn Drainage.of(supplied: StreamGrid) -> Drainage {
  claim if succeeds {
    result.is_sound() and result.basins.all(basin => basin.cells > 0)
  }

  // It has the streams that were supplied, and no others.
  claim if succeeds {
    (every stream in supplied.streams { result.basins.any(basin => basin.stream == stream) })
      and every basin in result.basins { supplied.streams.has(basin.stream) }
  }

  // Each cell feeds the one stream that has its code, or none if it has no code.
  claim if succeeds {
    result.basins.all_distinct(basin => basin.stream.code)
      and result.rows == supplied.grid.size
      and every row, codes in supplied.grid {
        codes.size == result.columns and every column, code in codes {
          stands_for(result.basins, result.stream_of[row * result.columns + column], code)
        }
      }
  }

  StreamGrid { streams, grid } = supplied
  error.check(1 <= streams.size <= max_streams, "there must be 1 to {max_streams} streams")
  check_names(streams)
  columns = grid.first()?.size else 0
  error.check(grid.all(row => row.size == columns), "the grid's rows must all be the same length")
  error.check(grid.size * columns <= max_cells, "the grid may have at most {max_cells} cells")

  ordered = outlets_first(streams)
  var basins = basins_without_land(ordered)
  stream_of = positions_of_codes(basins, grid, columns)
  add_land(edit basins, stream_of)
  if basins.first_where(basin => basin.cells == 0) is some(dry) {
    fail error.bad_request("no cell drains into the stream with code {dry.stream.code}")
  }

  // There are as many basins as streams and no two are alike, so no stream is left out.
  proof pigeonhole(basins, basin => basin.stream, streams)
  proof spans_follow_the_flow(ordered, basins)
  Drainage { basins, rows: grid.size, columns, stream_of }
}

// The council names a stream in a URL to cap it, and the server refuses paths that are ambiguous.
// This isn't a rule of StreamName, since a saved map with such a name has to stay readable.
fn check_names(streams: [Stream]) {
  for stream in streams {
    error.check(
      paths.is_safe_target("/{stream.name.percent_encode()}"),
      "the name of the stream with code {stream.code} has a part that's . or ..",
    )
  }
}

// `below` is the position of the stream that this one flows into, or `sea`.
data Placed { stream: Stream, below: Int }

const sea = -1

// Orders the streams so that each is followed at once by everything upstream of it.
fn outlets_first(streams: [Stream]) -> List<Placed> {
  claim if succeeds { result.size == streams.size and is_outlets_first(result) }
  claim if succeeds {
    every placed in result { streams.has(placed.stream) }
  }

  claim if succeeds { streams.all_distinct(stream => stream.name) }

  var tributaries = Map.of(streams, stream => (stream.name, List<Stream>()))
  error.check(tributaries.size == streams.size, "two streams have the same name")

  var waiting = List<Placed>()
  for stream in reverse streams {
    invariant are_tributaries(tributaries, streams)

    // The search starts from just the streams that reach the sea.
    invariant every next in waiting {
      streams.has(next.stream) and next.below == sea and next.stream.flows_into is none
    }

    if stream.flows_into is some(name) {
      edit siblings = tributaries.get(name)
        else fail error.bad_request("the stream with code {stream.code} flows into an unknown one")
      siblings.push(stream)
    } else {
      waiting.push(Placed { stream, below: sea })
    }
  }

  var ordered = List<Placed>()
  while waiting.pop() is some(placed) {
    invariant is_outlets_first(ordered)
    invariant every done in ordered { streams.has(done.stream) }
    invariant every next in waiting {
      streams.has(next.stream) and can_follow(ordered, ordered.size, next)
    }

    // The stack is in order of what its streams flow into, so a basin is finished before the next.
    invariant every later in 0..waiting.size {
      every earlier in 0..later { waiting[earlier].below <= waiting[later].below }
    }

    waiting.append(tributaries[placed.stream.name].map(stream => Placed {
      stream,
      below: ordered.size,
    }))

    ordered.push(placed)
  }

  error.check(ordered.size == streams.size, "some streams flow in a circle")
  ordered
}

// Gives each stream the run of streams that's upstream of it. `add_land` counts their cells.
fn basins_without_land(ordered: [Placed]) -> List<Basin> {
  proved require is_outlets_first(ordered)
  claim result.size == ordered.size
  claim every at, basin in result {
    basin.stream == ordered[at].stream and basin.first == at and at < basin.end <= ordered.size
  }

  claim are_ends(ordered, result.map(basin => basin.end), 0)

  var ends = List.filled_by<Size>(ordered.size, at => at + 1)
  for at in reverse 0..ordered.size {
    invariant are_ends(ordered, ends, at)

    below = ordered[at].below
    if below != sea { ends[below] = max(ends[below], ends[at]) }
  }

  List.filled_by(ordered.size, at => Basin {
    stream: ordered[at].stream,
    first: at,
    end: ends[at],
    cells: 0,
  })
}

pub spec fn stands_for(basins: [Basin], position: u16?, code: Int?) -> Bool {
  match position {
    some(at) => at < basins.size and code == basins[at].stream.code
    none => code is none
  }
}

// Returns the grid as one list, with each code replaced by its stream's position.
fn positions_of_codes(basins: [Basin], grid: [List<Int?>], columns: Size) -> List<u16?> {
  proved require grid.all(row => row.size == columns)
  claim if succeeds {
    basins.all_distinct(basin => basin.stream.code) and result.size == grid.size * columns
  }

  claim if succeeds {
    every position in result {
      if position is some(stream) { stream < basins.size }
    }
  }

  claim if succeeds {
    every row, codes in grid {
      every column, code in codes { stands_for(basins, result[row * columns + column], code) }
    }
  }

  position_of = Map.of_pairs(List.filled_by(basins.size, at => (basins[at].stream.code, u16(at))))
  error.check(position_of.size == basins.size, "two streams have the same code")

  var stream_of = List<u16?>()
  for row, codes in grid {
    invariant stream_of.size == row * columns

    stream_of.append(codes.map<u16?>(entry => {
      code = try entry
      position_of.get(code) else fail error.bad_request("no stream has the code {code}")
    }))
  }

  stream_of
}

// Gives each basin its count of cells. Running totals mean that a cell is visited once, however
// many basins it's in.
fn add_land(edit basins: List<Basin>, stream_of: [u16?]) {
  claim basins.size == (old basins).size
  claim every at, basin in basins { basin == Basin { ..(old basins)[at], cells: basin.cells } }
  claim every basin in basins {
    if basin.first <= basin.end {
      basin.cells == cells_feeding(stream_of, basin.first, basin.end)
    }
  }

  own = cells_by_stream(stream_of, basins.size)
  var running: List<Int> = [0]
  for at, cells in own {
    invariant running.size == at + 1
    invariant every end in 0..=at { running[end] == cells_feeding(stream_of, 0, end) }

    running.push(running[at] + cells)
  }

  prove every basin in basins {
    if basin.first <= basin.end {
      cells_feeding(stream_of, 0, basin.end)
        == cells_feeding(stream_of, 0, basin.first)
          + cells_feeding(stream_of, basin.first, basin.end)
    }
  }

  for edit basin in basins { basin.cells = running[basin.end] - running[basin.first] }
}

// Returns the number of cells that feed each stream directly.
pub fn cells_by_stream(stream_of: [u16?], streams: Size) -> List<Size> {
  claim every position in stream_of {
    if position is some(stream) { stream < streams }
  }

  claim result.size == streams
  claim every stream, cells in result { cells == cells_feeding(stream_of, stream, stream + 1) }

  var counts = List<Size>.filled(streams, 0)
  for position in stream_of {
    if position is some(stream) { counts[stream] += 1 }
  }

  counts
}

// Whether this is the cell whose entry in `stream_of` is at `index`.
pub spec fn Drainage.is_at(self, cell: Cell, index: Int) -> Bool {
  (row, column) = cell
  row < @rows and column < @columns and index == row * @columns + column
}

// Returns the cell's index in `stream_of`, or none if it feeds no stream.
pub fn Drainage.index_of(self, cell: Cell) -> Size? {
  claim every index, position in @stream_of {
    (result == index) == (@is_at(cell, index) and position is not none)
  }

  (row, column) = cell
  if row >= @rows or column >= @columns { return none }
  index = row * @columns + column
  if @stream_of[index] is none { none } else { index }
}

// Returns this cell's entry in `stream_of`, or none if it's outside the grid.
pub spec fn Drainage.entry_for(self, cell: Cell) -> Size? {
  (row, column) = cell
  if row >= @rows or column >= @columns { return none }
  Int(try (try @stream_of.get(row * @columns + column)))
}

// Returns the position in `basins` of the stream that this cell feeds directly.
pub fn Drainage.stream_fed_by(self, cell: Cell) -> Size? {
  claim result == @entry_for(cell)

  Int(try @stream_of[try @index_of(cell)])
}

// Fails with 400 if a cell feeds no stream, since no cap could then be checked for it.
pub fn Drainage.check_in_watersheds(self, cells: [Cell]) {
  claim succeeds == cells.all(cell => @entry_for(cell) is not none)

  for (row, column) in cells {
    if @index_of((row, column)) is none {
      fail error.bad_request(
        "the cell [{row},{column}] feeds no stream on the map",
        code: "off_map",
      )
    }
  }
}

pub spec fn Drainage.has(self, cell: Cell) -> Bool { cell.0 < @rows and cell.1 < @columns }

// Fails with 400 if a cell is outside the grid. One that's inside it needn't feed a stream.
pub fn Drainage.check_on_grid(self, cells: [Cell]) {
  for (row, column) in cells {
    if row >= @rows or column >= @columns {
      fail error.bad_request("the cell [{row},{column}] is outside the grid", code: "off_map")
    }
  }
}

pub fn Drainage.basin_named(self, name: Str) -> read Basin? {
  @basins.first_where(basin => basin.stream.name == name)
}

pub fn Drainage.stream_grid(self) -> StreamGrid {
  codes = @stream_of.map(position => position.map(at => @basins[at].stream.code))
  StreamGrid {
    streams: @basins.map(basin => basin.stream),
    grid: List.filled_by(@rows, row => copy codes[row * @columns..(row + 1) * @columns]),
  }
}
