// Finds approved work that wouldn't be approved now, since a fire, the council or the ecologists
// have changed something. It keeps its room, and people decide what to withdraw.
import json { Json }
import ./drainage { Cell }
import ./forest { Forest }
import ./regrowth { Year }

pub type Hold = protected | off_map | over_cap
pub Hold is Json

// For each stream, `over_until` is the last year in which a basin that it's part of is over its
// cap. That's only looked for up to the last disturbance, since no work begins later.
pub type Holds { forest: read Forest, over_until: List<Year?> }

pub fn Holds.of(forest: Forest, this_year: Year) -> Holds {
  land = forest.land([])
  caps = forest.drainage.basins.filter_map(basin => forest.cap_on(basin))
  basins = caps.map(cap => cap.basin)

  var last_over = List<Year?>.filled(caps.size, none)
  for year in this_year..=land.last_disturbed(this_year) {
    for at, open in land.open_areas(basins, none, year) {
      if open > caps[at].allowance() { last_over[at] = year }
    }
  }

  var over_until = List<Year?>.filled(forest.drainage.basins.size, none)
  for at, basin in basins {
    year = last_over[at] else continue
    for edit until in over_until[basin.first..basin.end] { until = max(until else year, year) }
  }

  Holds { forest, over_until }
}

// Returns why approved work shouldn't go ahead, if it shouldn't. Its year can't be a past one.
pub fn Holds.on(self, year: Year, cells: [Cell]) -> Hold? {
  claim (result == Hold.protected) == cells.any(cell => @forest.protected.has(cell))

  if cells.any(cell => @forest.protected.has(cell)) { return :protected }
  streams = cells.filter_map(cell => @forest.drainage.stream_fed_by(cell))
  if streams.size < cells.size { return :off_map }
  if streams.any(stream => @over_until[stream] is some(until) and until >= year) {
    :over_cap
  } else {
    none
  }
}
