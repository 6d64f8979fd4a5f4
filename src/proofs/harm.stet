// Why work that's allowed does no harm once it's on record.
part of harm

spec fn adds_only(before: Forest, after: Forest, added: Footprint) -> Bool {
  identical(after.drainage, before.drainage)
    and identical(after.tables, before.tables)
    and is_permutation(after.footprints, before.footprints + [added])
}

proof fn upstream_is_the_basin(forest: Forest, stream: Int, year: Year) {
  require forest.drainage.is_sound(), 0 <= stream < forest.drainage.basins.size
  claim open_upstream(forest, stream, year)
    == forest.open_in_basin(forest.drainage.basins[stream], none, [], year)
  claim cells_upstream(forest.drainage, stream) == forest.drainage.basins[stream].cells
}

proof fn basin_counts_as_proposed(
  before: Forest,
  after: Forest,
  added: Footprint,
  basin: Basin,
  year: Year,
) {
  require adds_only(before, after, added)
  claim after.open_in_basin(basin, none, [], year)
    == before.open_in_basin(basin, added.mark, added.cells.value, year)

  prove every index in 0..before.drainage.stream_of.size {
    survey.open_at(after.drainage, after.footprints, [], index, Outlook {
      tables: after.tables,
      proposal: none,
      year,
    })
      == survey.open_at(before.drainage, before.footprints, added.cells.value, index, Outlook {
        tables: before.tables,
        proposal: added.mark,
        year,
      })
  }
}

// Work opens nothing before its year, or in a basin that none of its cells drains into.
proof fn opens_nothing_elsewhere(
  forest: Forest,
  work: Mark,
  cells: [Cell],
  basin: Basin,
  year: Year,
) {
  require year < work.year or not cells.any(cell => forest.drains_into(cell, basin))
  claim forest.open_in_basin(basin, work, cells, year)
    == forest.open_in_basin(basin, none, [], year)

  Forest { drainage, tables, footprints, .. } = forest
  prove every index, entry in drainage.stream_of {
    if entry is some(stream) and basin.first <= stream < basin.end {
      survey.open_at(drainage, footprints, cells, index, Outlook { tables, proposal: work, year })
        == survey.open_at(drainage, footprints, [], index, Outlook { tables, proposal: none, year })
    }
  }
}

proof fn allowed_work_does_no_harm(before: Forest, after: Forest, added: Footprint) {
  require before.drainage.is_sound(),
    adds_only(before, after, added),
    before.fits_caps(added.mark, added.cells.value)
  claim not harms_a_stream(before, after)

  prove every stream, basin in before.drainage.basins {
    every year: Year {
      if before.caps.get(basin.stream.name) is some(percent) {
        open_upstream(after, stream, year)
            <= cells_upstream(before.drainage, stream) * percent.units
          or open_upstream(after, stream, year) == open_upstream(before, stream, year)
      }
    }
  } by {
    upstream_is_the_basin(before, stream, year)
    upstream_is_the_basin(after, stream, year)
    basin_counts_as_proposed(before, after, added, basin, year)
    if year < added.mark.year or not added.cells.any(cell => before.drains_into(cell, basin)) {
      opens_nothing_elsewhere(before, added.mark, added.cells.value, basin, year)
    }
  }
}

// Each capped basin, in each year, is within its cap or no more open than it was.
spec fn adds_no_excess(before: Forest, after: Forest) -> Bool {
  after.has_setting_of(before) and every basin in before.drainage.basins {
    every year: Year {
      if holds.is_over_cap(after, basin, year) {
        after.open_in_basin(basin, none, [], year) <= before.open_in_basin(basin, none, [], year)
      }
    }
  }
}

proof fn fewer_records_open_less(
  drainage: Drainage,
  entries: [(Text, records.Disturbance)],
  ids: [Text],
  index: Int,
  outlook: Outlook,
) {
  claim footprints_without(entries, ids)
      .sum(each => if survey.covers(drainage, each.cells.value, index) {
        outlook.tables.open_parts(each.mark, outlook.year)
      } else {
        0
      })
    <= footprints_in(entries).sum(each => if survey.covers(drainage, each.cells.value, index) {
      outlook.tables.open_parts(each.mark, outlook.year)
    } else {
      0
    })

  if entries.size > 0 {
    fewer_records_open_less(drainage, entries[..entries.size - 1], ids, index, outlook)
  }
}

proof fn taking_off_opens_less(
  before: Forest,
  rest: Forest,
  entries: [(Text, records.Disturbance)],
  ids: [Text],
  basin: Basin,
  year: Year,
) {
  require before.footprints == footprints_in(entries), rest.has_setting_of(before)
  require rest.footprints == footprints_without(entries, ids)
  claim rest.open_in_basin(basin, none, [], year) <= before.open_in_basin(basin, none, [], year)

  outlook = Outlook { tables: before.tables, proposal: none, year }
  prove every index in 0..before.drainage.stream_of.size {
    survey.open_at(before.drainage, rest.footprints, [], index, outlook)
      <= survey.open_at(before.drainage, before.footprints, [], index, outlook)
  } by {
    fewer_records_open_less(before.drainage, entries, ids, index, outlook)
  }
}

proof fn allowed_revision_adds_no_excess(
  before: Forest,
  rest: Forest,
  after: Forest,
  entries: [(Text, records.Disturbance)],
  ids: [Text],
  works: [Footprint],
) {
  require before.footprints == footprints_in(entries), rest.has_setting_of(before)
  require rest.footprints == footprints_without(entries, ids), rest.allows_in_turn(works)
  require after.has_setting_of(before), is_permutation(after.footprints, rest.footprints + works)
  claim adds_no_excess(before, after)

  prove every basin in before.drainage.basins {
    every year: Year {
      if holds.is_over_cap(after, basin, year) {
        after.open_in_basin(basin, none, [], year) <= before.open_in_basin(basin, none, [], year)
      }
    }
  } by {
    taking_off_opens_less(before, rest, entries, ids, basin, year)
    rest.keeps_cap_in_turn(works, basin, year)
    after.opens_as(rest, works, basin, year)
  }
}

proof fn no_excess_no_holds(before: Forest, after: Forest) {
  require adds_no_excess(before, after)
  claim not puts_work_on_hold(before, after)
}

proof fn no_excess_no_harm(before: Forest, after: Forest) {
  require before.drainage.is_sound(), adds_no_excess(before, after)
  claim not harms_a_stream(before, after)

  prove every stream, basin in before.drainage.basins {
    every year: Year {
      if before.caps.get(basin.stream.name) is some(percent) {
        open_upstream(after, stream, year)
            <= cells_upstream(before.drainage, stream) * percent.units
          or open_upstream(after, stream, year) <= open_upstream(before, stream, year)
      }
    }
  } by {
    upstream_is_the_basin(before, stream, year)
    upstream_is_the_basin(after, stream, year)
  }
}
