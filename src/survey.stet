// Sorts the map's cells into patches by what has happened to them, so that the time a projection
// takes depends on the number of patches and not of cells.
part proofs/survey

import ./drainage { Cell, Drainage, cells_by_stream }
import ./projection { Patch }
import ./regrowth { Mark, Tables, Year, whole_cell }

// A disturbance and the cells that it covers. They're shared, since a fire may have a million.
pub data Footprint { mark: Mark, cells: Frozen<List<Cell>> }

// Whether these cells include the one at `index` on the grid.
pub spec fn covers(drainage: Drainage, cells: [Cell], index: Int) -> Bool {
  cells.any(cell => drainage.is_at(cell, index))
}

// A year to look at, and the work that's supposed to be done on the proposed cells, if any.
pub data Outlook { tables: Tables, proposal: Mark?, year: Year }

// How much of the cell at `index` is open, straight from the records and with no patches.
pub spec fn open_at(
  drainage: Drainage,
  footprints: [Footprint],
  proposed: [Cell],
  index: Int,
  outlook: Outlook,
) -> Int {
  Outlook { tables, proposal, year } = outlook
  recorded = footprints.sum(each => {
    if covers(drainage, each.cells.value, index) { tables.open_parts(each.mark, year) } else { 0 }
  })

  added = if covers(drainage, proposed, index) and proposal is some(mark) {
    tables.open_parts(mark, year)
  } else {
    0
  }

  min(recorded + added, whole_cell)
}

// The same for all the cells that feed the streams `first..end`.
pub spec fn open_in_streams(
  drainage: Drainage,
  footprints: [Footprint],
  proposed: [Cell],
  first: Int,
  end: Int,
  outlook: Outlook,
) -> Int {
  range_list(0, drainage.stream_of.size).sum(index => {
    if drainage.stream_of.get(index) is some(some(stream)) and first <= stream < end {
      open_at(drainage, footprints, proposed, index, outlook)
    } else {
      0
    }
  })
}

// How a group of cells came to differ from the group that it was split off.
type Cause = disturbed(Mark) | proposed
data Origin { parent: Size, cause: Cause }

// `last_split` is the group that was most recently split off this one.
data Group { stream: Size, cells: Size = 0, origin: Origin? = none, last_split: Size? = none }

// `group_of` has an entry for each of the grid's, which is none where that feeds no stream.
// `histories` has one for each group.
data Grouping { groups: List<Group>, group_of: List<u32?>, histories: ProofOnly<List<History>> }

// Returns the patches that feed each stream. A cell that's listed twice counts once, and one that
// feeds no stream doesn't count.
pub fn patches(drainage: Drainage, footprints: [Footprint], proposed: [Cell]) -> List<List<Patch>> {
  claim result.size == drainage.basins.size

  // Adding up a stream's patches gives the same as adding up each of the cells that feed it.
  claim every stream, found in result {
    every outlook: Outlook {
      projection.open_in_stream(outlook.tables, found, outlook.proposal, outlook.year)
        == open_in_streams(drainage, footprints, proposed, stream, stream + 1, outlook)
    }
  }

  var grouping = Grouping.by_stream(drainage)
  for at, footprint in footprints {
    // Each cell is in a group whose history is just the records so far that cover that cell.
    invariant every index, entry in grouping.group_of {
      if entry is some(group) {
        grouping.histories[group].marks == marks_on(drainage, footprints[..at], index)
          and not grouping.histories[group].is_proposed
      }
    }

    grouping.split_off(drainage, footprint.cells.value, :disturbed(footprint.mark))
  }

  grouping.split_off(drainage, proposed, :proposed)
  prove grouping.follows(drainage, footprints, proposed)
  prove every stream in 0..drainage.basins.size {
    every outlook: Outlook {
      grouping.open_in_groups(grouping.groups.size, stream, outlook)
        == open_in_streams(drainage, footprints, proposed, stream, stream + 1, outlook)
    }
  } by {
    grouping.groups_add_up(drainage, footprints, proposed, stream, outlook)
  }

  grouping.patches_by_stream(drainage.basins.size)
}

fn Grouping.by_stream(drainage: Drainage) -> Grouping {
  claim result.is_consistent(drainage)
  claim every history in result.histories { history.marks.is_empty() and not history.is_proposed }

  counts = cells_by_stream(drainage.stream_of, drainage.basins.size)
  groups = List.filled_by(counts.size, stream => Group { stream, cells: counts[stream] })
  Grouping {
    groups,
    group_of: drainage.stream_of.map(position => position.map(at => u32(at))),
    histories: proof_only(
      range_list(0, groups.size).map(_ => History { marks: [], is_proposed: false })
    ),
  }
}

// Moves these cells into new groups, one for each group that they come from.
fn Grouping.split_off(edit self, drainage: Drainage, cells: [Cell], cause: Cause) {
  proved require @is_consistent(drainage)
  claim @is_consistent(drainage) and @has_split(old self, drainage, cells, cause)

  first_new = @groups.size
  for at, cell in cells {
    invariant @is_consistent(drainage) and @has_split(old self, drainage, cells[..at], cause)

    index = drainage.index_of(cell) else continue
    parent = Int(@group_of[index] else panic("a cell that feeds a stream is in a group"))
    if parent >= first_new { continue }  // It has already been moved.

    var child = @groups.size
    if @groups[parent].last_split is some(split) and split >= first_new {
      child = split
    } else {
      @add_group(drainage, Origin { parent, cause })
    }

    @move_cell(drainage, index, parent, child)
  }
}

fn Grouping.add_group(edit self, drainage: Drainage, origin: Origin) {
  proved require @is_consistent(drainage), origin.parent < @groups.size
  claim @is_consistent(drainage)

  @groups[origin.parent].last_split = @groups.size
  @groups.push(Group { stream: @groups[origin.parent].stream, origin })
  @histories = proof_only(@histories + [@histories[origin.parent].after(origin.cause)])
}

fn Grouping.move_cell(edit self, drainage: Drainage, index: Size, parent: Size, child: Size) {
  proved require @is_consistent(drainage),
    index < @group_of.size,
    @group_of[index] is some(was) and was == parent
  proved require child < @groups.size, @groups[child].stream == @groups[parent].stream
  claim @is_consistent(drainage)

  @groups[parent].cells -= 1
  @groups[child].cells += 1
  @group_of[index] = u32(child)
}

fn Grouping.patches_by_stream(self, count: Size) -> List<List<Patch>> {
  proved require @has_true_histories()
  claim result.size == count
  claim every stream, found in result {
    every outlook: Outlook {
      projection.open_in_stream(outlook.tables, found, outlook.proposal, outlook.year)
        == @open_in_groups(@groups.size, stream, outlook)
    }
  }

  var streams = List.filled(count, List<Patch>())
  for at, group in @groups {
    invariant every stream, found in streams {
      every outlook: Outlook {
        projection.open_in_stream(outlook.tables, found, outlook.proposal, outlook.year)
          == @open_in_groups(at, stream, outlook)
      }
    }

    if group.cells > 0 { streams[group.stream].push(@patch(at)) }
  }

  streams
}

fn Grouping.patch(self, group: Size) -> Patch {
  proved require @has_true_histories(), group < @groups.size
  claim result.cells == @groups[group].cells
  claim result.marks == @histories[group].marks
    and result.is_proposed == @histories[group].is_proposed

  var patch = Patch { cells: @groups[group].cells, marks: [], is_proposed: false }, at = group
  while @groups[at].origin is some(origin) {
    invariant at < @groups.size and patch.marks + @histories[at].marks == @histories[group].marks
    invariant (patch.is_proposed or @histories[at].is_proposed) == @histories[group].is_proposed

    match origin.cause {
      :disturbed(mark) => patch.marks.push(mark)
      :proposed => patch.is_proposed = true
    }

    at = origin.parent
  }

  patch
}
