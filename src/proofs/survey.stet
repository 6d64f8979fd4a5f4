// Why the groups in survey.stet stand for just the cells and the records that they're made from.
part of survey

// What has happened to a group's cells. `marks` goes from last to first.
spec data History { marks: List<Mark>, is_proposed: Bool }

spec fn History.after(self, cause: Cause) -> History {
  match cause {
    :disturbed(mark) => History { ..self, marks: [mark] + @marks }
    :proposed => History { ..self, is_proposed: true }
  }
}

// Each group's history is what its chain of origins says.
spec fn Grouping.has_true_histories(self) -> Bool {
  @histories.size == @groups.size and every at, group in @groups {
    match group.origin {
      some(origin) => origin.parent < at
        and @histories[at] == @histories[origin.parent].after(origin.cause)
        and @groups[origin.parent].stream == group.stream
      none => @histories[at].marks.is_empty() and not @histories[at].is_proposed
    }
  }
}

spec fn members(group_of: [u32?], group: Int) -> Int {
  group_of.count(entry => entry is some(each) and each == group)
}

// Each cell that feeds a stream is in one group of that stream, and each group's count is right.
spec fn Grouping.is_consistent(self, drainage: Drainage) -> Bool {
  @has_true_histories()
    and @group_of.size == drainage.stream_of.size
    and (every index, entry in @group_of {
      match entry {
        some(group) => group < @groups.size
          and drainage.stream_of[index] is some(stream)
          and stream == @groups[group].stream
        none => drainage.stream_of[index] is none
      }
    })
    and (every at, group in @groups { group.cells == members(@group_of, at) })
    and every at, group in @groups {
      if group.last_split is some(split) {
        split < @groups.size and @groups[split].origin is some(origin) and origin.parent == at
      }
    }
}

// Each of these cells is in a new group that was split off its old one, and no other has moved.
spec fn Grouping.has_split(
  self,
  was: Grouping,
  drainage: Drainage,
  cells: [Cell],
  cause: Cause,
) -> Bool {
  was.groups.size <= @groups.size
    and was.histories.is_prefix_of(@histories)
    and @group_of.size == was.group_of.size
    and (every at in was.groups.size..@groups.size {
      @groups[at].origin is some(origin) and origin.cause == cause
    })
    and every index, entry in was.group_of {
      if entry is some(parent) and covers(drainage, cells, index) {
        @group_of[index] is some(child)
          and was.groups.size <= child < @groups.size
          and @groups[child].origin is some(origin)
          and origin.parent == parent
      } else {
        @group_of[index] == entry
      }
    }
}

// Returns the disturbances that cover the cell at `index` on the grid, from last to first.
spec fn marks_on(drainage: Drainage, footprints: [Footprint], index: Int) -> List<Mark> {
  last = footprints.last() else return []
  earlier = marks_on(drainage, footprints[..footprints.size - 1], index)
  if covers(drainage, last.cells.value, index) { [last.mark] + earlier } else { earlier }
}

// Each cell's group has that cell's own history.
spec fn Grouping.follows(
  self,
  drainage: Drainage,
  footprints: [Footprint],
  proposed: [Cell],
) -> Bool {
  every index, entry in @group_of {
    if entry is some(group) {
      @histories.get(group) is some(history)
        and history.marks == marks_on(drainage, footprints, index)
        and history.is_proposed == covers(drainage, proposed, index)
    }
  }
}

spec fn History.open(self, outlook: Outlook) -> Int {
  Outlook { tables, proposal, year } = outlook
  added = if @is_proposed and proposal is some(mark) { tables.open_parts(mark, year) } else { 0 }
  min(@marks.sum(mark => tables.open_parts(mark, year)) + added, whole_cell)
}

// What one of a group's cells adds to this stream's open area.
spec fn Grouping.share(self, group: Int, stream: Int, outlook: Outlook) -> Int {
  if @groups.get(group) is some(found)
      and found.stream == stream
      and @histories.get(group) is some(history) {
    history.open(outlook)
  } else {
    0
  }
}

// What the first `count` groups add to it.
spec fn Grouping.open_in_groups(self, count: Int, stream: Int, outlook: Outlook) -> Int {
  if not 0 < count <= @groups.size { return 0 }
  @open_in_groups(count - 1, stream, outlook)
    + @groups[count - 1].cells * @share(count - 1, stream, outlook)
}

// The same, by going through these cells and keeping those that are in one of those groups.
spec fn Grouping.open_in_members(
  self,
  cells: [u32?],
  count: Int,
  stream: Int,
  outlook: Outlook,
) -> Int {
  cells.sum(entry => if entry is some(group) and group < count {
    @share(group, stream, outlook)
  } else {
    0
  })
}

proof fn Grouping.one_more_group(self, cells: [u32?], group: Int, stream: Int, outlook: Outlook) {
  claim @open_in_members(cells, group + 1, stream, outlook)
    == @open_in_members(cells, group, stream, outlook)
      + members(cells, group) * @share(group, stream, outlook)

  if cells.size > 0 {
    @one_more_group(cells[..cells.size - 1], group, stream, outlook)
  }
}

proof fn Grouping.groups_are_their_members(self, count: Int, stream: Int, outlook: Outlook) {
  require 0 <= count <= @groups.size,
    every at, group in @groups { group.cells == members(@group_of, at) }
  claim @open_in_groups(count, stream, outlook)
    == @open_in_members(@group_of, count, stream, outlook)

  if count > 0 {
    @groups_are_their_members(count - 1, stream, outlook)
    @one_more_group(@group_of, count - 1, stream, outlook)
  }
}

proof fn marks_add_up(
  drainage: Drainage,
  footprints: [Footprint],
  index: Int,
  tables: Tables,
  year: Year,
) {
  claim marks_on(drainage, footprints, index).sum(mark => tables.open_parts(mark, year))
    == footprints.sum(each => if covers(drainage, each.cells.value, index) {
      tables.open_parts(each.mark, year)
    } else {
      0
    })

  if footprints.size > 0 {
    marks_add_up(drainage, footprints[..footprints.size - 1], index, tables, year)
  }
}

proof fn Grouping.groups_add_up(
  self,
  drainage: Drainage,
  footprints: [Footprint],
  proposed: [Cell],
  stream: Int,
  outlook: Outlook,
) {
  require @is_consistent(drainage), @follows(drainage, footprints, proposed)
  claim @open_in_groups(@groups.size, stream, outlook)
    == open_in_streams(drainage, footprints, proposed, stream, stream + 1, outlook)

  @groups_are_their_members(@groups.size, stream, outlook)
  prove every index, entry in @group_of {
    if entry is some(group) {
      @histories[group].open(outlook) == open_at(drainage, footprints, proposed, index, outlook)
    }
  } by {
    marks_add_up(drainage, footprints, index, outlook.tables, outlook.year)
  }
}
