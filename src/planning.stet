// The years and the cells for which work may be planned, by a proposal, a revision or a suggestion.
import error
import ./drainage { Cell }
import ./records
import ./regrowth { Year }
import ./state { State }

// How far ahead work may be planned.
const planning_years = 100

pub fn planning_limit(this_year: Year) -> Year {
  Year.of(this_year + planning_years) else panic("the clock is before the year 9900")
}

pub fn check_can_be_judged(state: State, now: Moment, year: Year, cells: [Cell]) {
  this_year = records.year_of(now)
  last_year = planning_limit(this_year)
  error.check(
    this_year <= year <= last_year,
    "the year must be from {this_year} to {last_year}",
    code: "bad_year",
  )
  state.drainage().check_in_watersheds(cells)
}
