import ./drainage { Stream }

const tables = Tables { harvest: [100, 60, 20, 0], road: [10], fire: [70, 30, 0] }

fn basin(first: Size, end: Size) -> Basin {
  Basin { stream: Stream { code: 1, name: "any", flows_into: none }, first, end, cells: 10 }
}

test "overlapping disturbances add up, to a whole cell at most" {
  marks: List<Mark> = [Mark { kind: :harvest, year: 2030 }, Mark { kind: :fire, year: 2031 }]
  land = Land { tables, streams: [[Patch { cells: 1, marks, is_proposed: false }]] }
  open = [2029, 2030, 2031, 2032, 2033].map(year => land.open_areas([basin(0, 1)], none, year)[0])
  expect open == [0, 10_000, 10_000, 5000, 0]
}

test "a basin counts its tributaries, and a proposal counts only on its own cells" {
  road = Patch { cells: 2, marks: [Mark { kind: :road, year: 2000 }], is_proposed: false }
  stand = Patch { cells: 3, marks: [], is_proposed: true }
  land = Land { tables, streams: [[road], [road, stand], [road]] }
  basins = [basin(0, 3), basin(1, 2), basin(2, 3)]
  expect land.open_areas(basins, none, 2031) == [6000, 2000, 2000]
  expect land.open_areas(basins, Mark { kind: :harvest, year: 2030 }, 2031)
    == [24_000, 20_000, 2000]
}

test "a peak may come long after the first year, and of equal years it's the first" {
  planned = Patch { cells: 2, marks: [Mark { kind: :harvest, year: 2090 }], is_proposed: false }
  road = Patch { cells: 1, marks: [Mark { kind: :road, year: 2040 }], is_proposed: false }
  land = Land { tables, streams: [[planned], [road]] }
  basins = [basin(0, 2), basin(1, 2)]
  expect land.peaks(basins, none, 2030)
    == [Peak { year: 2090, open: 21_000 }, Peak { year: 2040, open: 1000 }]
  expect land.peaks(basins, none, 2091)
    == [Peak { year: 2091, open: 13_000 }, Peak { year: 2091, open: 1000 }]
}
