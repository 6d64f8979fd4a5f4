// Why work that's allowed does no harm once it's on record.
part of harm

proof fn one_more_footprint(
  was: [(Text, records.Disturbance)],
  now: [(Text, records.Disturbance)],
  id: Text,
  added: records.Disturbance,
) {
  require added.withdrawn is none, is_permutation(now, was + [(id, added)])
  claim is_permutation(footprints_in(now), footprints_in(was) + [added.footprint()])
}

spec fn adds_only(before: Forest, after: Forest, added: Footprint) -> Bool {
  identical(after.drainage, before.drainage)
    and identical(after.tables, before.tables)
    and is_permutation(after.footprints, before.footprints + [added])
}

proof fn upstream_is_the_basin(forest: Forest, stream: Int, year: Year) {
  require forest.drainage.is_sound(), 0 <= stream < forest.drainage.basins.size
  claim open_upstream(forest, stream, year)
    == forest.open_in_basin(forest.drainage.basins[stream], none, [], year)
  claim cells_upstream(forest.drainage, stream) == forest.drainage.basins[stream].cells
}

proof fn basin_counts_as_proposed(
  before: Forest,
  after: Forest,
  added: Footprint,
  basin: Basin,
  year: Year,
) {
  require adds_only(before, after, added)
  claim after.open_in_basin(basin, none, [], year)
    == before.open_in_basin(basin, added.mark, added.cells.value, year)

  prove every index in 0..before.drainage.stream_of.size {
    survey.open_at(after.drainage, after.footprints, [], index, Outlook {
      tables: after.tables,
      proposal: none,
      year,
    })
      == survey.open_at(before.drainage, before.footprints, added.cells.value, index, Outlook {
        tables: before.tables,
        proposal: added.mark,
        year,
      })
  }
}

// Work opens nothing before its year, or in a basin that none of its cells drains into.
proof fn opens_nothing_elsewhere(
  forest: Forest,
  work: Mark,
  cells: [Cell],
  basin: Basin,
  year: Year,
) {
  require year < work.year or not cells.any(cell => forest.drains_into(cell, basin))
  claim forest.open_in_basin(basin, work, cells, year)
    == forest.open_in_basin(basin, none, [], year)

  Forest { drainage, tables, footprints, .. } = forest
  prove every index, entry in drainage.stream_of {
    if entry is some(stream) and basin.first <= stream < basin.end {
      survey.open_at(drainage, footprints, cells, index, Outlook { tables, proposal: work, year })
        == survey.open_at(drainage, footprints, [], index, Outlook { tables, proposal: none, year })
    }
  }
}

proof fn allowed_work_does_no_harm(before: Forest, after: Forest, added: Footprint) {
  require before.drainage.is_sound(),
    adds_only(before, after, added),
    before.fits_caps(added.mark, added.cells.value)
  claim not harms_a_stream(before, after)

  prove every stream, basin in before.drainage.basins {
    every year: Year {
      if before.caps.get(basin.stream.name) is some(percent) {
        open_upstream(after, stream, year)
            <= cells_upstream(before.drainage, stream) * percent.units
          or open_upstream(after, stream, year) == open_upstream(before, stream, year)
      }
    }
  } by {
    upstream_is_the_basin(before, stream, year)
    upstream_is_the_basin(after, stream, year)
    basin_counts_as_proposed(before, after, added, basin, year)
    if year < added.mark.year or not added.cells.any(cell => before.drains_into(cell, basin)) {
      opens_nothing_elsewhere(before, added.mark, added.cells.value, basin, year)
    }
  }
}
