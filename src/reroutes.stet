// Compares two maps, to find a stream that the new one takes out of a capped basin.
part proofs/reroutes

import ./drainage { Basin, Drainage, span_all_upstream }

// A stream that led to the one named `below`, and no longer does.
pub data Reroute { stream: Text, below: Text }

// Whether a new map has both streams, but has parted them.
pub spec fn is_rerouted(earlier: Drainage, new: Drainage, stream: Str, below: Str) -> Bool {
  earlier.leads(stream, below)
    and new.position_of(stream) is not none
    and new.position_of(below) is not none
    and not new.leads(stream, below)
}

// Returns a stream that the new map takes out of the basin of one of the `capped` streams.
pub fn first_reroute(earlier: Drainage, new: Drainage, capped: Set<Text>) -> Reroute? {
  claim if earlier.is_sound() and new.is_sound() and result is some(found) {
    capped.has(found.below) and is_rerouted(earlier, new, found.stream, found.below)
  }

  claim if earlier.is_sound() and new.is_sound() and result is none {
    every stream: Text, below: Text {
      if capped.has(below) { not is_rerouted(earlier, new, stream, below) }
    }
  }

  moved_to = positions_on(new, earlier.basins)
  for at, basin in earlier.basins {
    invariant every to in 0..at {
      if capped.has(earlier.basins[to].stream.name) and moved_to[to] is some(position) {
        0 <= position < new.basins.size
          and stays_together(earlier.basins[to], new.basins[position], moved_to)
      }
    }

    if capped.has(basin.stream.name)
        and moved_to[at] is some(position)
        and first_to_leave(basin, new.basins[position], moved_to) is some(from) {
      return Reroute { stream: earlier.basins[from].stream.name, below: basin.stream.name }
    }
  }

  prove every stream: Text, below: Text {
    if earlier.is_sound() and new.is_sound() and capped.has(below) {
      not is_rerouted(earlier, new, stream, below)
    }
  } by {
    if earlier.is_sound() and new.is_sound() and capped.has(below) {
      stays_in_basin(earlier, new, moved_to, stream, below)
    }
  }

  none
}

// Returns the position of a stream that was in the basin, and is now elsewhere on the map.
fn first_to_leave(was: Basin, now: Basin, moved_to: [Int?]) -> Int? {
  claim (result is none) == stays_together(was, now, moved_to)
  claim if result is some(from) {
    was.first <= from < was.end
      and moved_to[from] is some(position)
      and not now.first <= position < now.end
  }

  for from in was.first..was.end {
    if moved_to[from] is some(position) and not now.first <= position < now.end { return from }
  }

  none
}

// Returns where each of another map's streams is on this one.
fn positions_on(map: Drainage, others: [Basin]) -> List<Int?> {
  claim result.size == others.size
  claim if map.is_sound() {
    every at, other in others { result[at] == map.position_of(other.stream.name) }
  }

  positions = Map.of(map.basins, basin => (basin.stream.name, basin.first))
  others.map<Int?>(other => positions.get(other.stream.name))
}
