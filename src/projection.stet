// How much of each basin is open in each year. Areas are in parts of a cell, so nothing is rounded.
import ./drainage { Basin }
import ./regrowth { Mark, Tables, Year, whole_cell }

// Cells that feed the same stream and have the same history, so that they're worked out together.
// `is_proposed` says whether the work that is being judged would clear them too.
pub data Patch { cells: Size, marks: List<Mark>, is_proposed: Bool }

// `streams` has the patches that feed each stream directly, in the order of `Drainage.basins`.
pub data Land { tables: Tables, streams: List<List<Patch>> }

// The definitions that the claims here and in caps.stet are about.

pub spec fn open_in_cell(tables: Tables, patch: Patch, proposal: Mark?, year: Year) -> Int {
  recorded = patch.marks.sum(mark => tables.open_parts(mark, year))
  proposed = if patch.is_proposed and proposal is some(mark) {
    tables.open_parts(mark, year)
  } else {
    0
  }

  min(recorded + proposed, whole_cell)
}

pub spec fn open_in_stream(tables: Tables, patches: [Patch], proposal: Mark?, year: Year) -> Int {
  patches.sum(patch => patch.cells * open_in_cell(tables, patch, proposal, year))
}

pub spec fn Land.open_in_basin(self, basin: Basin, proposal: Mark?, year: Year) -> Int {
  if not basin.first <= basin.end <= @streams.size { return 0 }
  @streams[basin.first..basin.end].sum(patches => open_in_stream(@tables, patches, proposal, year))
}

fn open_parts_per_cell(tables: Tables, patch: Patch, proposal: Mark?, year: Year) -> Int {
  claim result == open_in_cell(tables, patch, proposal, year)

  // A cell is never more than fully cleared, and no overlap hides a disturbance.
  claim 0 <= result <= whole_cell
  claim every mark in patch.marks { tables.open_parts(mark, year) <= result }

  var parts = patch.marks.sum(mark => tables.open_parts(mark, year))
  if patch.is_proposed and proposal is some(mark) { parts += tables.open_parts(mark, year) }
  min(parts, whole_cell)
}

fn stream_open_area(tables: Tables, patches: [Patch], proposal: Mark?, year: Year) -> Int {
  claim result == open_in_stream(tables, patches, proposal, year)
  claim 0 <= result <= patches.sum(patch => patch.cells * whole_cell)

  patches.sum(patch => patch.cells * open_parts_per_cell(tables, patch, proposal, year))
}

// Returns the open area of each of these basins. Running totals mean that a patch is visited once,
// however many basins it's in.
pub fn Land.open_areas(self, basins: [Basin], proposal: Mark?, year: Year) -> List<Int> {
  require basins.all(basin => basin.first <= basin.end <= @streams.size)
  claim result.size == basins.size
  claim every at, basin in basins { result[at] == @open_in_basin(basin, proposal, year) }

  var running: List<Int> = [0]
  for at, patches in @streams {
    invariant every end in 0..=at {
      running[end] == @streams[..end].sum(each => open_in_stream(@tables, each, proposal, year))
    }

    running.push(running[at] + stream_open_area(@tables, patches, proposal, year))
  }

  basins.map(basin => running[basin.end] - running[basin.first])
}

pub spec fn Land.has_nothing_after(self, year: Year) -> Bool {
  every patches in @streams {
    every patch in patches {
      every mark in patch.marks { mark.year <= year }
    }
  }
}

// Returns the last year in which a recorded disturbance begins, or `from` if that's later.
pub fn Land.last_disturbed(self, from: Year) -> Year {
  claim result >= from and @has_nothing_after(result)

  var last = from
  for patches in @streams {
    for patch in patches {
      for mark in patch.marks { last = max(last, mark.year) }
    }
  }

  last
}

// After the last disturbance, a basin only regrows. So a projection that ends there covers every
// later year too.
pub proof fn Land.only_regrows(self, basin: Basin, proposal: Mark?, year: Year, later: Year) {
  require @has_nothing_after(year), year <= later
  require if proposal is some(mark) { mark.year <= year }
  claim @open_in_basin(basin, proposal, later) <= @open_in_basin(basin, proposal, year)

  prove every patches in @streams {
    open_in_stream(@tables, patches, proposal, later)
      <= open_in_stream(@tables, patches, proposal, year)
  } by {
    prove every patch in patches {
      open_in_cell(@tables, patch, proposal, later) <= open_in_cell(@tables, patch, proposal, year)
    } by {
      sum_le(
        patch.marks,
        mark => @tables.open_parts(mark, later),
        mark => @tables.open_parts(mark, year),
      )
    }
  }
}

// Putting work off until nearer to a year never leaves less open in that year.
pub proof fn Land.delay_counts_more(self, basin: Basin, work: Mark, delayed: Mark, year: Year) {
  require work.kind == delayed.kind, work.year <= delayed.year <= year
  claim @open_in_basin(basin, work, year) <= @open_in_basin(basin, delayed, year)
}

// The most of a basin that's open at once, and the first year in which it is.
pub data Peak { year: Year, open: Int }

// Returns each basin's peak over `from` and all the years after it.
pub fn Land.peaks(self, basins: [Basin], proposal: Mark?, from: Year) -> List<Peak> {
  require basins.all(basin => basin.first <= basin.end <= @streams.size)
  require if proposal is some(mark) { mark.year <= from }
  claim result.size == basins.size
  claim every at, basin in basins { @is_peak(result[at], basin, proposal, from) }

  last = @last_disturbed(from)
  var peaks = @open_areas(basins, proposal, from).map(open => Peak { year: from, open })
  for year in from + 1..last + 1 {
    invariant every at, basin in basins {
      peaks[at].year >= from and peaks[at].open == @open_in_basin(basin, proposal, peaks[at].year)
    }

    invariant every at, basin in basins {
      every done: Year {
        if from <= done < year { @open_in_basin(basin, proposal, done) <= peaks[at].open }
      }
    }

    areas = @open_areas(basins, proposal, year)
    peaks = List.filled_by(basins.size, at => {
      if areas[at] > peaks[at].open { Peak { year, open: areas[at] } } else { peaks[at] }
    })
  }

  prove every basin in basins {
    every later: Year {
      if later >= last {
        @open_in_basin(basin, proposal, later) <= @open_in_basin(basin, proposal, last)
      }
    }
  } by {
    @only_regrows(basin, proposal, last, later)
  }

  peaks
}

pub spec fn Land.is_peak(self, peak: Peak, basin: Basin, proposal: Mark?, from: Year) -> Bool {
  peak.year >= from
    and peak.open == @open_in_basin(basin, proposal, peak.year)
    and every year: Year {
      if year >= from { @open_in_basin(basin, proposal, year) <= peak.open }
    }
}
