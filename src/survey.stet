// Sorts the map's cells into patches by what has happened to them, so that the time a projection
// takes depends on the number of patches and not of cells.
import ./drainage { Cell, Drainage }
import ./projection { Patch }
import ./regrowth { Mark }

// A disturbance and the cells that it covers. They're shared, since a fire may have a million.
pub data Footprint { mark: Mark, cells: Frozen<List<Cell>> }

// How a group of cells came to differ from the group that it was split off.
type Origin = untouched | disturbed(parent: Size, mark: Mark) | proposed(parent: Size)

// `last_split` is the group that was most recently split off this one.
data Group { stream: Size, cells: Size = 0, origin: Origin = :untouched, last_split: Size? = none }

// `group_of` has an entry for each of the grid's, which is none where that feeds no stream.
data Grouping { groups: List<Group>, group_of: List<u32?> }

// Returns the patches that feed each stream. A cell that's listed twice counts once, and one that
// feeds no stream doesn't count.
pub fn patches(drainage: Drainage, footprints: [Footprint], proposed: [Cell]) -> List<List<Patch>> {
  var grouping = Grouping.by_stream(drainage)
  for footprint in footprints {
    grouping.split_off(
      drainage,
      footprint.cells.value,
      parent => :disturbed(parent, footprint.mark),
    )
  }

  grouping.split_off(drainage, proposed, parent => :proposed(parent))

  var streams = List.filled(drainage.basins.size, List<Patch>())
  for group in grouping.groups {
    if group.cells > 0 { streams[group.stream].push(grouping.patch(group)) }
  }

  streams
}

fn Grouping.by_stream(drainage: Drainage) -> Grouping {
  var groups = List.filled_by(drainage.basins.size, stream => Group { stream })
  for position in drainage.stream_of {
    if position is some(stream) { groups[stream].cells += 1 }
  }

  Grouping { groups, group_of: drainage.stream_of.map(position => position.map(at => u32(at))) }
}

// Moves these cells into new groups, one for each group that they come from.
fn Grouping.split_off(edit self, drainage: Drainage, cells: [Cell], origin: fn(Size) -> Origin) {
  first_new = @groups.size
  for cell in cells {
    index = drainage.index_of(cell) else continue
    parent = Int(@group_of[index] else panic("a cell that feeds a stream is in a group"))
    if parent >= first_new { continue }  // It has already been moved.

    var child = @groups.size
    if @groups[parent].last_split is some(split) and split >= first_new {
      child = split
    } else {
      @groups.push(Group { stream: @groups[parent].stream, origin: origin(parent) })
      @groups[parent].last_split = child
    }

    @groups[parent].cells -= 1
    @groups[child].cells += 1
    @group_of[index] = u32(child)
  }
}

fn Grouping.patch(self, group: Group) -> Patch {
  var patch = Patch { cells: group.cells, marks: [], is_proposed: false }, origin = group.origin
  loop {
    match origin {
      :untouched => return patch
      :disturbed(parent, mark) => {
        patch.marks.push(mark)
        origin = @groups[parent].origin
      }
      :proposed(parent) => {
        patch.is_proposed = true
        origin = @groups[parent].origin
      }
    }
  }
}
