// Whether work fits under the caps downstream of it, and if it doesn't, when it would.
import ./drainage { Basin }
import ./projection { Land }
import ./regrowth { Kind, Mark, Percent, Year }

pub data Cap { basin: Basin, percent: Percent }

// Returns the area that may be open at once, in parts of a cell.
pub fn Cap.allowance(self) -> Int { @basin.cells * @percent.units }

pub spec fn stays_within(land: Land, caps: [Cap], work: Mark, year: Year) -> Bool {
  every cap in caps {
    land.open_in_basin(cap.basin, work, year) <= cap.basin.cells * cap.percent.units
  }
}

// The rule itself: with the work done, every cap holds in its year and in every year after.
pub spec fn fits(land: Land, caps: [Cap], work: Mark) -> Bool {
  every year: Year {
    if year >= work.year { stays_within(land, caps, work, year) }
  }
}

fn is_within_caps(land: Land, caps: [Cap], work: Mark, year: Year) -> Bool {
  claim result == stays_within(land, caps, work, year)

  areas = land.open_areas(caps.map(cap => cap.basin), work, year)
  for at, cap in caps {
    if areas[at] > cap.allowance() { return false }
  }

  true
}

// Returns the first of the years `from..=last` in which the proposed cells could be cleared.
//
// It looks at each year once. If starting in one year breaks a cap in a later one, then so does
// starting in any year between them, when the ground would be fresher. So those are all skipped.
pub fn first_year_that_fits(land: Land, caps: [Cap], kind: Kind, from: Year, last: Year) -> Year? {
  require from <= last, caps.all(cap => cap.basin.first <= cap.basin.end <= land.streams.size)
  claim if result is some(year) {
    from <= year <= last and fits(land, caps, Mark { kind, year })
  }

  claim every year: Year {
    if from <= year <= last and fits(land, caps, Mark { kind, year }) {
      result is some(first) and first <= year
    }
  }

  last_disturbed = land.last_disturbed(from)
  var start = from, year = from
  loop {
    invariant every tried: Year {
      if from <= tried < start { not fits(land, caps, Mark { kind, year: tried }) }
    }

    invariant every done: Year {
      if start <= done < year { stays_within(land, caps, Mark { kind, year: start }, done) }
    }

    work = Mark { kind, year: start }
    if not is_within_caps(land, caps, work, year) {
      prove every delayed: Year {
        if start <= delayed <= year { not fits(land, caps, Mark { kind, year: delayed }) }
      } by {
        delay_does_not_help(land, caps, work, delayed, year)
      }

      if year >= last { return none }
      start = year + 1
    } else if year >= last_disturbed {
      prove every later: Year {
        if later >= year { stays_within(land, caps, work, later) }
      } by {
        caps_go_on_holding(land, caps, work, year, later)
      }

      return start
    }

    year += 1
  }
}

proof fn delay_does_not_help(land: Land, caps: [Cap], work: Mark, delayed: Year, year: Year) {
  require work.year <= delayed <= year, not stays_within(land, caps, work, year)
  claim not stays_within(land, caps, Mark { ..work, year: delayed }, year)

  prove every cap in caps {
    land.open_in_basin(cap.basin, work, year)
      <= land.open_in_basin(cap.basin, Mark { ..work, year: delayed }, year)
  } by {
    land.delay_counts_more(cap.basin, work, Mark { ..work, year: delayed }, year)
  }
}

proof fn caps_go_on_holding(land: Land, caps: [Cap], work: Mark, year: Year, later: Year) {
  require land.has_nothing_after(year),
    work.year <= year <= later,
    stays_within(land, caps, work, year)
  claim stays_within(land, caps, work, later)

  prove every cap in caps {
    land.open_in_basin(cap.basin, work, later) <= land.open_in_basin(cap.basin, work, year)
  } by {
    land.only_regrows(cap.basin, work, year, later)
  }
}

// What's left under a cap in its tightest year, in parts of a cell. It's negative if the basin is
// over its cap then.
pub data Room { cap: Cap, tightest_year: Year, parts: Int }

// Returns the room that the work would leave under each cap.
pub fn rooms(land: Land, caps: [Cap], work: Mark) -> List<Room> {
  claim result.size == caps.size
  claim every at, room in result { room.cap == caps[at] and is_true_room(land, work, room) }

  peaks = land.peaks(caps.map(cap => cap.basin), work, work.year)
  List.filled_by(caps.size, at => {
    Room {
      cap: caps[at],
      tightest_year: peaks[at].year,
      parts: caps[at].allowance() - peaks[at].open,
    }
  })
}

// That much more could be open in any year from the work's on, and no more in the tightest.
pub spec fn is_true_room(land: Land, work: Mark, room: Room) -> Bool {
  allowed = room.cap.basin.cells * room.cap.percent.units
  room.tightest_year >= work.year
    and land.open_in_basin(room.cap.basin, work, room.tightest_year) + room.parts == allowed
    and every year: Year {
      if year >= work.year {
        land.open_in_basin(room.cap.basin, work, year) + room.parts <= allowed
      }
    }
}
