// Why an answer that's worked out from patches holds cell by cell.
part of forest

proof fn Forest.regrown_adds_nothing(
  self,
  counting: [Footprint],
  cells: [Cell],
  from: Year,
  outlook: Outlook,
) {
  require counting == @footprints.filter(each => @tables.still_counts(each.mark, from))
  require outlook.tables == @tables, outlook.year >= from
  claim every stream in 0..@drainage.basins.size {
    survey.open_in_streams(@drainage, counting, cells, stream, stream + 1, outlook)
      == survey.open_in_streams(@drainage, @footprints, cells, stream, stream + 1, outlook)
  }

  prove every index in 0..@drainage.stream_of.size {
    survey.open_at(@drainage, counting, cells, index, outlook)
      == survey.open_at(@drainage, @footprints, cells, index, outlook)
  }
}

proof fn Forest.streams_add_up(
  self,
  streams: [List<projection.Patch>],
  cells: [Cell],
  first: Size,
  end: Size,
  outlook: Outlook,
) {
  require first <= end <= streams.size
  require every stream, patches in streams {
    projection.open_in_stream(outlook.tables, patches, outlook.proposal, outlook.year)
      == survey.open_in_streams(@drainage, @footprints, cells, stream, stream + 1, outlook)
  }

  decreases end
  claim streams[first..end].sum(
    patches => projection.open_in_stream(outlook.tables, patches, outlook.proposal, outlook.year)
  ) == survey.open_in_streams(@drainage, @footprints, cells, first, end, outlook)

  if first < end { @streams_add_up(streams, cells, first, end - 1, outlook) }
}

proof fn Forest.land_fits_as_cells_do(
  self,
  land: Land,
  below: [Cap],
  from: Year,
  work: Mark,
  cells: [Cell],
) {
  require @is_mapped_by(land, cells, from), from <= work.year, @are_caps_below(below, cells)
  require every cap in below { cap.basin.first <= cap.basin.end <= land.streams.size }
  claim caps.fits(land, below, work) == @fits_caps(work, cells)
}

// Work that's put on record opens just what it did as a proposal.
proof fn Forest.counts_as_proposed(
  self,
  base: Forest,
  earlier: [Footprint],
  work: Footprint,
  basin: Basin,
  year: Year,
) {
  require @extends(base, earlier)
  claim base.open_with(earlier + [work], basin, year)
    == @open_in_basin(basin, work.mark, work.cells.value, year)

  recorded = Outlook { tables: @tables, proposal: none, year }
  proposed = Outlook { tables: @tables, proposal: work.mark, year }
  prove every index in 0..@drainage.stream_of.size {
    survey.open_at(@drainage, base.footprints + (earlier + [work]), [], index, recorded)
      == survey.open_at(@drainage, @footprints, work.cells.value, index, proposed)
  }
}

pub proof fn Forest.allows_as_next(self, base: Forest, earlier: [Footprint], work: Footprint) {
  require @extends(base, earlier)
  claim @allows(work.mark, work.cells.value) == base.allows_after(earlier, work)
  claim base.allows_in_turn(earlier + [work])
    == (base.allows_in_turn(earlier) and base.allows_after(earlier, work))

  prove every basin in @drainage.basins {
    every year: Year {
      base.open_with(earlier + [work], basin, year)
        == @open_in_basin(basin, work.mark, work.cells.value, year)
    }
  } by {
    @counts_as_proposed(base, earlier, work, basin, year)
  }
}

proof fn Forest.opens_nothing_else(
  self,
  earlier: [Footprint],
  work: Footprint,
  basin: Basin,
  year: Year,
) {
  require not @bears_on(work, basin, year)
  claim @open_with(earlier + [work], basin, year) == @open_with(earlier, basin, year)

  outlook = Outlook { tables: @tables, proposal: none, year }
  prove every index, entry in @drainage.stream_of {
    if entry is some(stream) and basin.first <= stream < basin.end {
      survey.open_at(@drainage, @footprints + (earlier + [work]), [], index, outlook)
        == survey.open_at(@drainage, @footprints + earlier, [], index, outlook)
    }
  }
}

// The last work that bears on a basin in some year was judged with all that's open there then.
pub proof fn Forest.keeps_cap_in_turn(self, works: [Footprint], basin: Basin, year: Year) {
  require @allows_in_turn(works), @drainage.basins.has(basin)
  claim if works.any(work => @bears_on(work, basin, year)) {
    if @caps.get(basin.stream.name) is some(percent) {
      @open_with(works, basin, year) <= basin.cells * percent.units
    }
  } else {
    @open_with(works, basin, year) == @open_in_basin(basin, none, [], year)
  }

  if works.last() is some(last) {
    earlier = works[..works.size - 1]
    prove works == earlier + [last]
    @keeps_cap_in_turn(earlier, basin, year)
    if not @bears_on(last, basin, year) { @opens_nothing_else(earlier, last, basin, year) }
  }
}

// The order of the records doesn't matter.
pub proof fn Forest.opens_as(self, base: Forest, added: [Footprint], basin: Basin, year: Year) {
  require @has_setting_of(base), is_permutation(@footprints, base.footprints + added)
  claim @open_in_basin(basin, none, [], year) == base.open_with(added, basin, year)
}
