// Why an answer that's worked out from patches holds cell by cell.
part of forest

proof fn Forest.regrown_adds_nothing(
  self,
  counting: [Footprint],
  cells: [Cell],
  from: Year,
  outlook: Outlook,
) {
  require counting == @footprints.filter(each => @tables.still_counts(each.mark, from))
  require outlook.tables == @tables, outlook.year >= from
  claim every stream in 0..@drainage.basins.size {
    survey.open_in_streams(@drainage, counting, cells, stream, stream + 1, outlook)
      == survey.open_in_streams(@drainage, @footprints, cells, stream, stream + 1, outlook)
  }

  prove every index in 0..@drainage.stream_of.size {
    survey.open_at(@drainage, counting, cells, index, outlook)
      == survey.open_at(@drainage, @footprints, cells, index, outlook)
  }
}

proof fn Forest.streams_add_up(
  self,
  streams: [List<projection.Patch>],
  cells: [Cell],
  first: Size,
  end: Size,
  outlook: Outlook,
) {
  require first <= end <= streams.size
  require every stream, patches in streams {
    projection.open_in_stream(outlook.tables, patches, outlook.proposal, outlook.year)
      == survey.open_in_streams(@drainage, @footprints, cells, stream, stream + 1, outlook)
  }

  decreases end
  claim streams[first..end].sum(
    patches => projection.open_in_stream(outlook.tables, patches, outlook.proposal, outlook.year)
  ) == survey.open_in_streams(@drainage, @footprints, cells, first, end, outlook)

  if first < end { @streams_add_up(streams, cells, first, end - 1, outlook) }
}

proof fn Forest.land_fits_as_cells_do(
  self,
  land: Land,
  below: [Cap],
  from: Year,
  work: Mark,
  cells: [Cell],
) {
  require @is_mapped_by(land, cells, from), from <= work.year, @are_caps_below(below, cells)
  require every cap in below { cap.basin.first <= cap.basin.end <= land.streams.size }
  claim caps.fits(land, below, work) == @fits_caps(work, cells)
}
