// Everything that an answer depends on, as it is at one moment.
import ./caps { Cap, Room }
import ./drainage { Basin, Cell, Drainage }
import ./projection { Land }
import ./regrowth { Mark, Percent, Tables, Year }
import ./survey { Footprint }

// `caps` is by the stream's name.
pub data Forest {
  drainage: Drainage,
  tables: Tables,
  footprints: List<Footprint>,
  caps: Map<Text, Percent>,
  protected: Set<Cell>,
}

// Returns the land with every disturbance on it, and with these cells marked as proposed.
pub fn Forest.land(self, proposed: [Cell]) -> Land {
  Land { tables: @tables, streams: survey.patches(@drainage, @footprints, proposed) }
}

pub fn Forest.cap_on(self, basin: Basin) -> Cap? {
  Cap { basin, percent: try @caps.get(basin.stream.name) }
}

pub spec fn Forest.drains_into(self, cell: Cell, basin: Basin) -> Bool {
  @drainage.stream_fed_by(cell) is some(stream) and basin.first <= stream < basin.end
}

// Returns the cap of each basin that any of these cells drains into.
pub fn Forest.caps_below(self, cells: [Cell]) -> List<Cap> {
  claim every basin in @drainage.basins {
    if @cap_on(basin) is some(cap) and cells.any(cell => @drains_into(cell, basin)) {
      result.has(cap)
    }
  }

  claim every cap in result {
    @cap_on(cap.basin) == cap and cells.any(cell => @drains_into(cell, cap.basin))
  }

  fed = cells.filter_map(cell => @drainage.stream_fed_by(cell)).sorted()
  @drainage.basins.filter_map(basin => if has_between(fed, basin.first, basin.end) {
    @cap_on(basin)
  } else {
    none
  })
}

fn has_between(sorted: [Size], first: Size, end: Size) -> Bool {
  proved require sorted.is_sorted()
  claim result == sorted.any(each => first <= each < end)

  sorted.get(sorted.partition_point(each => each < first)) is some(lowest) and lowest < end
}

// `first_year` is the first later one that fits, or none if there's none up to the planning limit.
pub type Verdict = fits | over_cap(first_year: Year?) | protected(cells: List<Cell>)

pub data Answer { verdict: Verdict, rooms: List<Room> }

pub spec fn Forest.fits_caps(self, work: Mark, cells: [Cell]) -> Bool {
  caps.fits(@land(cells), @caps_below(cells), work)
}

pub spec fn Forest.allows(self, work: Mark, cells: [Cell]) -> Bool {
  @fits_caps(work, cells) and every cell in cells { not @protected.has(cell) }
}

// Judges a harvest or a road on these cells, which could be put off until `last_year` at most.
pub fn Forest.judge(self, work: Mark, cells: [Cell], last_year: Year) -> Answer {
  require work.year <= last_year
  claim (result.verdict is :fits) == @allows(work, cells)
  claim (result.verdict is :protected(_)) == cells.any(cell => @protected.has(cell))
  claim if result.verdict is :over_cap(first_year) {
    (first_year is none
        or (first_year is some(first)
          and first > work.year
          and @fits_caps(Mark { ..work, year: first }, cells)))
      and every year: Year {
        if work.year <= year <= last_year and @fits_caps(Mark { ..work, year }, cells) {
          first_year is some(first) and first <= year
        }
      }
  }

  claim result.rooms.map(room => room.cap) == @caps_below(cells)
  claim every room in result.rooms { caps.is_true_room(@land(cells), work, room) }

  // A forester is never told both that the work fits and that it overdraws a basin.
  claim if result.verdict is :fits { result.rooms.all(room => room.parts >= 0) }

  (land, below) = (@land(cells), @caps_below(cells))
  rooms = caps.rooms(land, below, work)
  protected = cells.filter(cell => @protected.has(cell))
  if not protected.is_empty() { return Answer { verdict: :protected(protected), rooms } }

  first_year = caps.first_year_that_fits(land, below, work.kind, work.year, last_year)
  Answer { verdict: if first_year == work.year { :fits } else { :over_cap(first_year) }, rooms }
}
