import ./drainage { Stream, StreamGrid }

// The grid has a fourth column that feeds nothing, and no third row.
fn two_streams() -> Drainage {
  Drainage.of(StreamGrid {
    streams: [
      Stream { code: 0, name: "River", flows_into: none },
      Stream { code: 1, name: "Creek", flows_into: "River" },
    ],
    grid: [[0, 0, 1, none], [0, 1, 1, none]],
  })
}

type Row = Int where 0 <= it <= 2
type Column = Int where 0 <= it <= 3

fn cells_at(places: [(Row, Column)]) -> List<Cell> {
  places.map<Cell>(((row, column)) => (row, column))
}

test "each cell is in one patch, which has just what happened to that cell" (
  disturbances: List<(Mark, List<(Row, Column)>)>,
  places: List<(Row, Column)>,
) {
  footprints =
    disturbances.map(((mark, covered)) => Footprint { mark, cells: Frozen.of(cells_at(covered)) })
  proposed = cells_at(places)
  streams = patches(two_streams(), footprints, proposed)

  feeding: List<List<Cell>> = [[(0, 0), (0, 1), (1, 0)], [(0, 2), (1, 1), (1, 2)]]
  for stream, cells in feeding {
    expected = cells.map(cell => {
      marks = footprints.filter(each => each.cells.has(cell)).map(each => each.mark)
      "{marks.reversed()} {proposed.has(cell)}"
    })

    found = streams[stream].flat_map(
      patch => List.filled(patch.cells, "{patch.marks} {patch.is_proposed}")
    )
    expect found.sorted() == expected.sorted()
  }
}

test "cells with the same history share a patch" {
  fire = Footprint {
    mark: Mark { kind: :fire, year: 2020 },
    cells: Frozen.of(cells_at([(0, 0), (1, 0)])),
  }

  sizes = patches(two_streams(), [fire], []).map(stream => stream.map(patch => patch.cells))
  expect sizes == [[1, 2], [3]]
}
