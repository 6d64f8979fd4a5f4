// Which stream each cell feeds, and which streams make up each basin.
import error
import json { Json }
import server/store

const max_streams = 10_000
const max_cells = 1_000_000

pub type Coordinate = Int where 0 <= it < max_cells

// A row and a column of the grid, counted from 0.
pub type Cell = (Coordinate, Coordinate)

pub type StreamName = Text
  where 1 <= it.char_count() <= 100, "must have 1 to 100 characters",
    it == it.trim(), "can't have spaces around it",
    suits_a_path(it), "can't have a control character, or a part that's . or .."

// The council names a stream in a URL to cap it, and the server refuses paths that are ambiguous.
fn suits_a_path(name: Str) -> Bool {
  not name.bytes.any(byte => byte < 0x20 or byte == 0x7f)
    and not name.replace("\\", "/").split('/').any(part => part == "." or part == "..")
}

// `code` stands for the stream in the grid. Everything else knows it by name, so a new survey may
// number the streams differently without moving a cap.
pub data Stream is Json { code: Int, name: StreamName, flows_into: StreamName? }

// The map as the ecologists supply it. A cell is none if it isn't part of any watershed.
pub data StreamGrid is Json { streams: List<Stream>, grid: List<List<Int?>> }

// All the land that drains into a stream, directly or through its tributaries. Basins are listed
// with each stream just ahead of its tributaries, so this one is made of the streams at positions
// `first..end`, and `first` is its own position.
pub data Basin { stream: Stream, first: Size, end: Size, cells: Size }

pub type Drainage {
  pub readonly basins: List<Basin> = [],
  pub readonly rows: Size = 0,
  pub readonly columns: Size = 0,
  pub readonly stream_of: List<u16?> = [],  // the position of the stream that each cell feeds
}

pub Drainage is store.Row
pub Drainage is Equal

pub fn Drainage.empty() -> Drainage { Drainage {} }

// Fails with 400 unless the streams form trees, and every basin has some land.
pub fn Drainage.of(supplied: StreamGrid) -> Drainage {
  StreamGrid { streams, grid } = supplied
  error.check(1 <= streams.size <= max_streams, "there must be 1 to {max_streams} streams")
  columns = grid.first()?.size else 0
  error.check(grid.all(row => row.size == columns), "the grid's rows must all be the same length")
  error.check(grid.size * columns <= max_cells, "the grid may have at most {max_cells} cells")

  ordered = outlets_first(streams)
  position_of = Map.of_pairs(List.filled_by(ordered.size, at => (ordered[at].code, u16(at))))
  error.check(position_of.size == ordered.size, "two streams have the same code")

  var basins = List.filled_by(ordered.size, at => {
    Basin { stream: ordered[at], first: at, end: at + 1, cells: 0 }
  })

  var stream_of = List<u16?>()
  for row in grid {
    for entry in row {
      code = entry else {
        stream_of.push(none)
        continue
      }

      at = position_of.get(code) else fail error.bad_request("no stream has the code {code}")
      stream_of.push(at)
      basins[at].cells += 1
    }
  }

  add_tributaries(edit basins)
  if basins.first_where(basin => basin.cells == 0) is some(dry) {
    fail error.bad_request("no cell drains into the stream with code {dry.stream.code}")
  }

  Drainage { basins, rows: grid.size, columns, stream_of }
}

// Orders the streams so that each is followed at once by everything upstream of it.
fn outlets_first(streams: [Stream]) -> List<Stream> {
  var tributaries = Map.of(streams, stream => (stream.name, List<Stream>()))
  error.check(tributaries.size == streams.size, "two streams have the same name")

  var waiting = List<Stream>()
  for stream in reverse streams {
    if stream.flows_into is some(name) {
      edit siblings = tributaries.get(name)
        else fail error.bad_request("the stream with code {stream.code} flows into an unknown one")
      siblings.push(stream)
    } else {
      waiting.push(stream)
    }
  }

  var ordered = List<Stream>()
  while waiting.pop() is some(stream) {
    waiting.extend(tributaries[stream.name])
    ordered.push(stream)
  }

  error.check(ordered.size == streams.size, "some streams flow in a circle")
  ordered
}

// Grows each basin from its own stream's land to include its tributaries'.
fn add_tributaries(edit basins: List<Basin>) {
  position_of = Map.of(basins, basin => (basin.stream.name, basin.first))
  for at in reverse 0..basins.size {
    below = position_of[basins[at].stream.flows_into else continue]
    basins[below].cells += basins[at].cells
    basins[below].end = max(basins[below].end, basins[at].end)
  }
}

// Returns the cell's index in `stream_of`, or none if it feeds no stream.
pub fn Drainage.index_of(self, cell: Cell) -> Size? {
  (row, column) = cell
  if row >= @rows or column >= @columns { return none }
  index = row * @columns + column
  if @stream_of[index] is none { none } else { index }
}

// Returns the position in `basins` of the stream that this cell feeds directly.
pub fn Drainage.stream_fed_by(self, cell: Cell) -> Size? {
  Int(try @stream_of[try @index_of(cell)])
}

// Fails with 400 if a cell feeds no stream, since no cap could then be checked for it.
pub fn Drainage.check_in_watersheds(self, cells: [Cell]) {
  for (row, column) in cells {
    if @index_of((row, column)) is none {
      fail error.bad_request(
        "the cell [{row},{column}] feeds no stream on the map",
        code: "off_map",
      )
    }
  }
}

// Fails with 400 if a cell is outside the grid. One that's inside it needn't feed a stream.
pub fn Drainage.check_on_grid(self, cells: [Cell]) {
  for (row, column) in cells {
    if row >= @rows or column >= @columns {
      fail error.bad_request("the cell [{row},{column}] is outside the grid", code: "off_map")
    }
  }
}

pub fn Drainage.basin_named(self, name: Str) -> read Basin? {
  @basins.first_where(basin => basin.stream.name == name)
}

pub fn Drainage.stream_grid(self) -> StreamGrid {
  codes = @stream_of.map(position => position.map(at => @basins[at].stream.code))
  StreamGrid {
    streams: @basins.map(basin => basin.stream),
    grid: List.filled_by(@rows, row => copy codes[row * @columns..(row + 1) * @columns]),
  }
}
