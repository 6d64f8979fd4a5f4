import ./drainage { Stream }
import ./projection { Patch }
import ./regrowth { Tables }

const tables = Tables { harvest: [100, 60, 20, 0], road: [100], fire: [100, 100, 50, 0] }

// A basin of ten cells, in which two may be open.
const caps: List<Cap> = [
  Cap {
    basin: Basin {
      stream: Stream { code: 1, name: "Creek", flows_into: none },
      first: 0,
      end: 1,
      cells: 10,
    },
    percent: 20,
  },
]

// Two cells are proposed, and each of `others` has disturbed one more.
fn land_with(others: [(Kind, Year)]) -> Land {
  var patches = others.map(((kind, year)) => Patch {
    cells: 1,
    marks: [Mark { kind, year }],
    is_proposed: false,
  })

  patches.push(Patch { cells: 2, marks: [], is_proposed: true })
  Land { tables, streams: [patches] }
}

fn first_harvest(others: [(Kind, Year)], from: Year) -> Year? {
  first_year_that_fits(land_with(others), caps, :harvest, from, 2130)
}

test "work that reaches the cap exactly fits, and leaves no room" {
  expect first_harvest([], 2030) == 2030
  expect rooms(land_with([]), caps, Mark { kind: :harvest, year: 2030 })[0].parts == 0
}

test "work waits for a fire to regrow" { expect first_harvest([(:fire, 2029)], 2030) == 2032 }

test "work that fits today is put off if it would crowd out a later harvest" {
  expect first_harvest([(:harvest, 2031)], 2029) == 2029
  expect first_harvest([(:harvest, 2031)], 2030) == 2034

  room = rooms(land_with([(:harvest, 2031)]), caps, Mark { kind: :harvest, year: 2030 })[0]
  expect (room.tightest_year, room.parts) == (2031, -2000)
}

test "there may be no year that fits" {
  expect first_harvest([(:road, 1950)], 2030) is none
  expect first_harvest([(:fire, 2127)], 2128) == 2130
  expect first_harvest([(:fire, 2128)], 2128) is none
  expect first_year_that_fits(land_with([(:fire, 9999)]), caps, :harvest, 9998, 9999) is none
}
