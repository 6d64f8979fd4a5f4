// The terms in which replan.stet's helpers say what they do.
part of replan

spec fn Plan.is_row_of(self, state: State) -> Bool {
  state.disturbances.row(@id) is some(row) and row.mark == @work.mark and row.cells == @work.cells
}

spec fn Plan.hold_due(self, forest: Forest) -> Hold? {
  holds.hold_due(forest, @work.mark.year, @work.cells.value)
}

spec fn Plan.is_put_off_by(self, change: Change, last_year: Year) -> Bool {
  change.id == @id and change.cells is none and match change.year {
    some(year) => @work.mark.year < year <= last_year and change.withdraw is none
    none => change.withdraw == true
  }
}

// Whether the change withdraws, or moves to a later year, a plan for a later year that's over a
// cap.
spec fn puts_off_a_plan(
  change: Change,
  state: State,
  forest: Forest,
  this_year: Year,
  last_year: Year,
) -> Bool {
  is_planned(state, change.id, this_year)
    and state.disturbances.row(change.id) is some(row)
    and row.mark.year > this_year
    and hold_due(forest, row.mark.year, row.cells.value) == Hold.over_cap
    and Plan { id: change.id, work: Footprint { mark: row.mark, cells: row.cells } }.is_put_off_by(
      change, last_year,
    )
}

proof fn Plan.counts_unless_left_out(self, state: State, ids: [Text], this_year: Year) {
  require @is_row_of(state), is_planned(state, @id, this_year)
  claim ids.has(@id) or footprints_without(state.disturbances.entries(), ids).has(@work)
}

// Returns the new versions, where each change is of the plan at the same position.
spec fn moved_by(changes: [Change], plans: [Plan]) -> [Footprint] {
  last = changes.last() else return []
  earlier = moved_by(changes[..changes.size - 1], plans)
  if last.year is some(year) and plans.get(changes.size - 1) is some(plan) {
    earlier + [Footprint { ..plan.work, mark: Mark { ..plan.work.mark, year } }]
  } else {
    earlier
  }
}

proof fn moved_are_the_versions(state: State, changes: [Change], plans: [Plan], last_year: Year) {
  require changes.size <= plans.size,
    every at, change in changes {
      plans[at].is_row_of(state) and plans[at].is_put_off_by(change, last_year)
    }

  claim moved_by(changes, plans) == versions_in(state, changes)

  if changes.size > 0 {
    moved_are_the_versions(state, changes[..changes.size - 1], plans, last_year)
  }
}
