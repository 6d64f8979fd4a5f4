// How much of each basin is open in each year. Areas are in parts of a cell, so nothing is rounded.
import ./drainage { Basin }
import ./regrowth { Mark, Tables, Year, whole_cell }

// Cells that feed the same stream and have the same history, so that they're worked out together.
// `is_proposed` says whether the work that is being judged would clear them too.
pub data Patch { cells: Size, marks: List<Mark>, is_proposed: Bool }

// `streams` has the patches that feed each stream directly, in the order of `Drainage.basins`.
pub data Land { tables: Tables, streams: List<List<Patch>> }

// The definitions that the claims here and in caps.stet are about.

pub spec fn open_in_cell(tables: Tables, patch: Patch, proposal: Mark?, year: Year) -> Int {
  recorded = patch.marks.sum(mark => tables.open_parts(mark, year))
  proposed = if patch.is_proposed and proposal is some(mark) {
    tables.open_parts(mark, year)
  } else {
    0
  }

  min(recorded + proposed, whole_cell)
}

pub spec fn open_in_stream(tables: Tables, patches: [Patch], proposal: Mark?, year: Year) -> Int {
  patches.sum(patch => patch.cells * open_in_cell(tables, patch, proposal, year))
}

pub spec fn Land.open_in_basin(self, basin: Basin, proposal: Mark?, year: Year) -> Int {
  if not basin.first <= basin.end <= @streams.size { return 0 }
  @streams[basin.first..basin.end].sum(patches => open_in_stream(@tables, patches, proposal, year))
}

fn open_parts_per_cell(tables: Tables, patch: Patch, proposal: Mark?, year: Year) -> Int {
  claim result == open_in_cell(tables, patch, proposal, year)

  // A cell is never more than fully cleared, and no overlap hides a disturbance.
  claim 0 <= result <= whole_cell
  claim every mark in patch.marks { tables.open_parts(mark, year) <= result }

  var parts = patch.marks.sum(mark => tables.open_parts(mark, year))
  if patch.is_proposed and proposal is some(mark) { parts += tables.open_parts(mark, year) }
  min(parts, whole_cell)
}

fn stream_open_area(tables: Tables, patches: [Patch], proposal: Mark?, year: Year) -> Int {
  claim result == open_in_stream(tables, patches, proposal, year)
  claim 0 <= result <= patches.sum(patch => patch.cells * whole_cell)

  patches.sum(patch => patch.cells * open_parts_per_cell(tables, patch, proposal, year))
}

// Returns the open area of each of these basins. Running totals mean that a patch is visited once,
// however many basins it's in.
pub fn Land.open_areas(self, basins: [Basin], proposal: Mark?, year: Year) -> List<Int> {
  require basins.all(basin => basin.first <= basin.end <= @streams.size)
  claim result.size == basins.size
  claim every at, basin in basins { result[at] == @open_in_basin(basin, proposal, year) }

  var running: List<Int> = [0]
  for at, patches in @streams {
    invariant running.size == at + 1
    invariant every end in 0..=at {
      running[end] == @streams[..end].sum(each => open_in_stream(@tables, each, proposal, year))
    }

    running.push(running[at] + stream_open_area(@tables, patches, proposal, year))
  }

  basins.map(basin => running[basin.end] - running[basin.first])
}
