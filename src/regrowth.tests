const tables = Tables { harvest: [100, 60, 20.5, 0], road: [100], fire: [80, 40] }

fn by_year(kind: Kind) -> List<Int> {
  [2029, 2030, 2031, 2032, 2033, 9999].map(
    year => tables.open_parts(Mark { kind, year: 2030 }, year)
  )
}

test "a disturbance counts from its year on, by its kind's table, whose last entry holds" {
  expect by_year(:harvest) == [0, 10_000, 6000, 2050, 0, 0]
  expect by_year(:road) == [0, 10_000, 10_000, 10_000, 10_000, 10_000]
  expect by_year(:fire) == [0, 8000, 4000, 4000, 4000, 4000]
}
