// Everything that an answer depends on, as it is at one moment.
part proofs/forest

import ./caps { Cap, Room }
import ./drainage { Basin, Cell, Drainage }
import ./projection { Land }
import ./regrowth { Mark, Percent, Tables, Year }
import ./survey { Footprint, Outlook }

// `caps` is by the stream's name.
pub data Forest {
  drainage: Drainage,
  tables: Tables,
  footprints: List<Footprint>,
  caps: Map<Text, Percent>,
  protected: Set<Cell>,
}

// The rules, stated cell by cell from the records. `Drainage.is_sound` says what a basin is.

pub spec fn Forest.drains_into(self, cell: Cell, basin: Basin) -> Bool {
  @drainage.entry_for(cell) is some(stream) and basin.first <= stream < basin.end
}

// How much of a basin is open in `year`, if the proposal, where there is one, clears these cells.
pub spec fn Forest.open_in_basin(
  self,
  basin: Basin,
  proposal: Mark?,
  cells: [Cell],
  year: Year,
) -> Int {
  outlook = Outlook { tables: @tables, proposal, year }
  survey.open_in_streams(@drainage, @footprints, cells, basin.first, basin.end, outlook)
}

// With the work done, every cap downstream of it holds in its year and in every year after.
pub spec fn Forest.fits_caps(self, work: Mark, cells: [Cell]) -> Bool {
  every basin in @drainage.basins {
    if @caps.get(basin.stream.name) is some(percent)
        and cells.any(cell => @drains_into(cell, basin)) {
      every year: Year {
        if year >= work.year {
          @open_in_basin(basin, work, cells, year) <= basin.cells * percent.units
        }
      }
    }
  }
}

pub spec fn Forest.allows(self, work: Mark, cells: [Cell]) -> Bool {
  @fits_caps(work, cells) and every cell in cells { not @protected.has(cell) }
}

// How much of a basin would be open in `year`, with these on record too.
pub spec fn Forest.open_with(self, added: [Footprint], basin: Basin, year: Year) -> Int {
  outlook = Outlook { tables: @tables, proposal: none, year }
  survey.open_in_streams(@drainage, @footprints + added, [], basin.first, basin.end, outlook)
}

// Whether the work is upstream of this basin, and has begun by `year`.
pub spec fn Forest.bears_on(self, work: Footprint, basin: Basin, year: Year) -> Bool {
  year >= work.mark.year and work.cells.any(cell => @drains_into(cell, basin))
}

// What `allows` would say of the work, with the earlier ones on record.
pub spec fn Forest.allows_after(self, earlier: [Footprint], work: Footprint) -> Bool {
  (every cell in work.cells.value { not @protected.has(cell) })
    and every basin in @drainage.basins {
      every year: Year {
        if @caps.get(basin.stream.name) is some(percent) and @bears_on(work, basin, year) {
          @open_with(earlier + [work], basin, year) <= basin.cells * percent.units
        }
      }
    }
}

// Each is allowed, counting those before it.
pub spec fn Forest.allows_in_turn(self, works: [Footprint]) -> Bool {
  every at, work in works { @allows_after(works[..at], work) }
}

// Whether this is `base` with these on record too, in this order.
pub spec fn Forest.extends(self, base: Forest, added: [Footprint]) -> Bool {
  @has_setting_of(base) and @footprints == base.footprints + added
}

// Whether only the records differ.
pub spec fn Forest.has_setting_of(self, other: Forest) -> Bool {
  identical(self, Forest { ..other, footprints: @footprints })
}

// That much more could be open in any year from the work's on, and no more in the tightest.
pub spec fn Forest.is_true_room(self, work: Mark, cells: [Cell], room: Room) -> Bool {
  Cap { basin, percent } = room.cap
  allowed = basin.cells * percent.units
  room.tightest_year >= work.year
    and @open_in_basin(basin, work, cells, room.tightest_year) + room.parts == allowed
    and every year: Year {
      if year >= work.year {
        @open_in_basin(basin, work, cells, year) + room.parts <= allowed
      }
    }
}

// Whether this land has the open area of each basin right, from that year on, for any proposal.
pub spec fn Forest.is_mapped_by(self, land: Land, cells: [Cell], from: Year) -> Bool {
  land.streams.size == @drainage.basins.size and every basin in @drainage.basins {
    every proposal: Mark? {
      every year: Year {
        if year >= from and basin.first <= basin.end <= land.streams.size {
          land.open_in_basin(basin, proposal, year) == @open_in_basin(basin, proposal, cells, year)
        }
      }
    }
  }
}

// Returns the land for a projection that begins in `from`, with these cells marked as proposed.
pub fn Forest.land(self, proposed: [Cell], from: Year) -> Land {
  claim @is_mapped_by(result, proposed, from)

  // The records only ever grow, so no time or memory may go to surveying those that have regrown.
  claim before survey.patches(_, surveyed, _) {
    every each in surveyed {
      any year: Year { year >= from and @tables.open_parts(each.mark, year) > 0 }
    }
  }

  counting = @footprints.filter(each => @tables.still_counts(each.mark, from))
  streams = survey.patches(@drainage, counting, proposed)
  prove every basin in @drainage.basins {
    every proposal: Mark? {
      every year: Year {
        if year >= from and basin.first <= basin.end <= streams.size {
          streams[basin.first..basin.end].sum(
            patches => projection.open_in_stream(@tables, patches, proposal, year)
          ) == @open_in_basin(basin, proposal, proposed, year)
        }
      }
    }
  } by {
    outlook = Outlook { tables: @tables, proposal, year }
    @regrown_adds_nothing(counting, proposed, from, outlook)
    @streams_add_up(streams, proposed, basin.first, basin.end, outlook)
  }

  Land { tables: @tables, streams }
}

pub fn Forest.cap_on(self, basin: Basin) -> Cap? {
  claim result?.percent == @caps.get(basin.stream.name)
  claim if result is some(cap) { cap.basin == basin }

  Cap { basin, percent: try @caps.get(basin.stream.name) }
}

// Whether these are the caps of just the basins that any of these cells drains into.
pub spec fn Forest.are_caps_below(self, below: [Cap], cells: [Cell]) -> Bool {
  (every basin in @drainage.basins {
    if @caps.get(basin.stream.name) is some(percent)
        and cells.any(cell => @drains_into(cell, basin)) {
      below.has(Cap { basin, percent })
    }
  })
    and every cap in below {
      @drainage.basins.has(cap.basin)
        and @caps.get(cap.basin.stream.name) == cap.percent
        and cells.any(cell => @drains_into(cell, cap.basin))
    }
}

pub fn Forest.caps_below(self, cells: [Cell]) -> List<Cap> {
  claim @are_caps_below(result, cells)

  fed = cells.filter_map(cell => @drainage.stream_fed_by(cell)).sorted()
  prove every basin in @drainage.basins {
    fed.any(stream => basin.first <= stream < basin.end)
      == cells.any(cell => @drains_into(cell, basin))
  }

  @drainage.basins.filter_map(basin => if has_between(fed, basin.first, basin.end) {
    @cap_on(basin)
  } else {
    none
  })
}

fn has_between(sorted: [Size], first: Size, end: Size) -> Bool {
  proved require sorted.is_sorted()
  claim result == sorted.any(each => first <= each < end)

  sorted.get(sorted.partition_point(each => each < first)) is some(lowest) and lowest < end
}

// Returns the room under each cap downstream of work that's on record, from its year on.
pub fn Forest.rooms_left(self, work: Mark, cells: [Cell]) -> List<Room> {
  claim @are_caps_below(result.map(room => room.cap), cells)
  claim every room in result { @is_true_room(work, [], room) }

  // No cells are proposed, or the work would count twice.
  caps.rooms(@land([], work.year), @caps_below(cells), work)
}

// Returns the first year, from the work's own to `last_year`, in which it would fit the caps.
pub fn Forest.first_year_under_caps(self, work: Mark, cells: [Cell], last_year: Year) -> Year? {
  require work.year <= last_year
  claim if result is some(first) {
    work.year <= first <= last_year and @fits_caps(Mark { ..work, year: first }, cells)
  }

  claim every year: Year {
    if work.year <= year <= last_year and @fits_caps(Mark { ..work, year }, cells) {
      result is some(first) and first <= year
    }
  }

  (land, below) = (@land(cells, work.year), @caps_below(cells))
  caps.first_year_that_fits(land, below, work.kind, work.year, last_year)
}

// Counts the work from now on, if it could be approved. This takes less time than `judge`.
pub fn Forest.add_if_allowed(edit self, work: Footprint) -> Bool {
  claim result == (old self).allows(work.mark, work.cells.value)
  claim if result { @extends(old self, [work]) } else { identical(self, old self) }

  is_allowed = not work.cells.any(cell => @protected.has(cell))
    and @first_year_under_caps(work.mark, work.cells.value, work.mark.year) is not none
  if is_allowed { @footprints.push(work) }
  is_allowed
}

// `first_year` is the first later one that fits, or none if there's none up to the planning limit.
pub type Verdict = fits | over_cap(first_year: Year?) | protected(cells: List<Cell>)

pub data Answer { verdict: Verdict, rooms: List<Room> }

// Judges a harvest or a road on these cells, which could be put off until `last_year` at most.
pub fn Forest.judge(self, work: Mark, cells: [Cell], last_year: Year) -> Answer {
  require work.year <= last_year
  claim (result.verdict is :fits) == @allows(work, cells)
  claim (result.verdict is :protected(_)) == cells.any(cell => @protected.has(cell))
  claim if result.verdict is :protected(listed) {
    listed == cells.filter(cell => @protected.has(cell))
  }

  claim if result.verdict is :over_cap(first_year) {
    (first_year is none
        or (first_year is some(first)
          and first > work.year
          and @fits_caps(Mark { ..work, year: first }, cells)))
      and every year: Year {
        if work.year <= year <= last_year and @fits_caps(Mark { ..work, year }, cells) {
          first_year is some(first) and first <= year
        }
      }
  }

  claim @are_caps_below(result.rooms.map(room => room.cap), cells)
  claim every room in result.rooms { @is_true_room(work, cells, room) }

  // A forester is never told both that the work fits and that it overdraws a basin.
  claim if result.verdict is :fits { result.rooms.all(room => room.parts >= 0) }

  (land, below) = (@land(cells, work.year), @caps_below(cells))
  rooms = caps.rooms(land, below, work)
  prove every room in rooms { @is_true_room(work, cells, room) }
  prove every year: Year {
    if year >= work.year {
      caps.fits(land, below, Mark { ..work, year }) == @fits_caps(Mark { ..work, year }, cells)
    }
  } by {
    @land_fits_as_cells_do(land, below, work.year, Mark { ..work, year }, cells)
  }

  protected = cells.filter(cell => @protected.has(cell))
  if not protected.is_empty() { return Answer { verdict: :protected(protected), rooms } }

  first_year = caps.first_year_that_fits(land, below, work.kind, work.year, last_year)
  Answer { verdict: if first_year == work.year { :fits } else { :over_cap(first_year) }, rooms }
}
