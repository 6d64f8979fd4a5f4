// Why comparing the basins' runs of streams finds every reroute.
part of reroutes

spec fn stays_together(was: Basin, now: Basin, moved_to: [Int?]) -> Bool {
  every from, moved in moved_to {
    if was.first <= from < was.end and moved is some(position) { now.first <= position < now.end }
  }
}

proof fn stays_in_basin(was: Drainage, now: Drainage, moved_to: [Int?], stream: Str, below: Str) {
  require span_all_upstream(was.basins), span_all_upstream(now.basins)
  require moved_to.size == was.basins.size
  require every at, basin in was.basins { moved_to[at] == now.position_of(basin.stream.name) }
  require if was.position_of(below) is some(to) and moved_to[to] is some(position) {
    stays_together(was.basins[to], now.basins[position], moved_to)
  }

  claim not is_rerouted(was, now, stream, below)
}
