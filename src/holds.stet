// Finds approved work that wouldn't be approved now, since a fire, the council or the ecologists
// have changed something. It keeps its room, and people decide what to revise or withdraw.
part proofs/holds

import json { Json }
import ./caps { Cap }
import ./drainage { Basin, Cell }
import ./forest { Forest }
import ./projection { Land }
import ./regrowth { Year }
import ./survey { Footprint, Outlook }

pub type Hold = protected | off_map | over_cap
pub Hold is Json

// Whether what's on record leaves more of this basin open in `year` than its cap allows.
pub spec fn is_over_cap(forest: Forest, basin: Basin, year: Year) -> Bool {
  forest.caps.get(basin.stream.name) is some(percent)
    and forest.open_in_basin(basin, none, [], year) > basin.cells * percent.units
}

// Whether any basin that this stream is part of is over its cap in `from` or a later year.
pub spec fn is_over_downstream(forest: Forest, stream: Int, from: Year) -> Bool {
  any basin in forest.drainage.basins {
    basin.first <= stream < basin.end
      and any year: Year { year >= from and is_over_cap(forest, basin, year) }
  }
}

// The rule itself, for work that's on record.
pub spec fn hold_due(forest: Forest, year: Year, cells: [Cell]) -> Hold? {
  if cells.any(cell => forest.protected.has(cell)) { return :protected }
  if cells.any(cell => forest.drainage.entry_for(cell) is none) { return :off_map }
  if cells.any(
    cell => forest.drainage.entry_for(cell) is some(stream)
      and is_over_downstream(forest, stream, year)
  ) {
    return :over_cap
  }

  none
}

// Whether work that's on record has no hold, so long as it's on the map.
pub spec fn stands_clear(forest: Forest, work: Footprint) -> Bool {
  hold_due(forest, work.mark.year, work.cells.value) is none | some(:off_map)
}

// For each stream, `over_until` is the last year in which a basin that it's part of is over its
// cap. That's only looked for up to the last disturbance, since no work begins later.
pub type Holds {
  pub readonly forest: read Forest,
  pub readonly this_year: Year,
  over_until: List<Year?>,
}
  claim every stream, until in @over_until {
    every year: Year {
      if @this_year <= year and @forest.footprints.any(each => each.mark.year >= year) {
        reaches(until, year) == is_over_downstream(@forest, stream, year)
      }
    }
  }

pub fn Holds.of(forest: Forest, this_year: Year) -> Holds {
  claim identical(result.forest, forest) and result.this_year == this_year

  caps = forest.drainage.basins.filter_map(basin => forest.cap_on(basin))
  var last_year = this_year
  for footprint in forest.footprints { last_year = max(last_year, footprint.mark.year) }

  last_over = last_years_over(forest, caps, this_year, last_year)
  over_until = latest_by_stream(forest.drainage.basins.size, caps, last_over)
  prove every stream, until in over_until {
    every year: Year {
      if this_year <= year <= last_year {
        reaches(until, year) == is_over_downstream(forest, stream, year)
      }
    }
  } by {
    finds_every_hold(forest, caps, last_over, stream, until, this_year, year, last_year)
  }

  Holds { forest, this_year, over_until }
}

// Returns, for each cap, the last of the years `from..=last` in which its basin is over it.
fn last_years_over(forest: Forest, caps: [Cap], from: Year, last: Year) -> List<Year?> {
  proved require from <= last, are_caps_of(forest, caps)
  claim result.size == caps.size
  claim every at, cap in caps { is_last_over(forest, cap.basin, result[at], from, last + 1) }

  (land, basins) = (forest.land([], from), caps.map(cap => cap.basin))
  var last_over = List<Year?>.filled(caps.size, none)
  for year in from..last + 1 {
    areas = land.open_areas(basins, none, year)
    last_over = List<Year?>.filled_by(caps.size, at => if areas[at] > caps[at].allowance() {
      year
    } else {
      last_over[at]
    })
  }

  last_over
}

// Gives each stream the latest of the years of the capped basins that it's part of.
fn latest_by_stream(streams: Size, caps: [Cap], years: [Year?]) -> List<Year?> {
  proved require years.size == caps.size
  claim every stream, until in result { is_latest(until, stream, caps, years, caps.size) }

  var latest = List<Year?>.filled(streams, none)
  for at, cap in caps {
    year = years[at] else continue
    for edit until in latest[cap.basin.first..cap.basin.end] { until = max(until else year, year) }
  }

  latest
}

// Returns why approved work shouldn't go ahead, if it shouldn't. Its year can't be a past one.
pub fn Holds.on(self, year: Year, cells: [Cell]) -> Hold? {
  claim (result == Hold.protected) == cells.any(cell => @forest.protected.has(cell))
  claim if year >= @this_year and @forest.footprints.any(each => each.mark.year == year) {
    result == hold_due(@forest, year, cells)
  }

  if cells.any(cell => @forest.protected.has(cell)) { return :protected }
  streams = cells.filter_map(cell => @forest.drainage.stream_fed_by(cell))
  if streams.size < cells.size { return :off_map }
  if streams.any(stream => @over_until[stream] is some(until) and until >= year) {
    :over_cap
  } else {
    none
  }
}
