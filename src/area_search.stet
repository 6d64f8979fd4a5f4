// Finds protected areas by some text in their reasons, or in the names of the streams they feed.
import ./drainage { Cell, Drainage }
import ./state { State }

// Each stream's name is searched once, however many protected cells feed it.
pub type Search {
  pub readonly lowercase: Text,
  pub readonly drainage: Drainage,
  is_in_name: List<Bool>,  // by the stream's position in `drainage.basins`
}
  claim @is_in_name.size == @drainage.basins.size
  claim every position, basin in @drainage.basins {
    @is_in_name[position] == basin.stream.name.lower_ascii().contains(@lowercase)
  }

// Returns none for an empty text, so that a plain list doesn't have to read the map.
pub fn Search.of(state: State, text: Str) -> Search? {
  claim (result is none) == text.is_empty()
  claim if result is some(search) {
    search.lowercase == text.lower_ascii() and search.drainage == state.drainage()
  }

  if text.is_empty() { return none }
  (lowercase, drainage) = (text.lower_ascii(), state.drainage())
  is_in_name = drainage.basins.map(basin => basin.stream.name.lower_ascii().contains(lowercase))
  Search { lowercase, drainage, is_in_name }
}

// What it means for an area to match. A cell's stream is its own, and not one further down.
pub spec fn Search.matches(self, shown_reason: Text?, cells: [Cell]) -> Bool {
  (shown_reason is some(reason) and reason.lower_ascii().contains(@lowercase))
    or any cell in cells {
      @drainage.entry_for(cell) is some(position)
        and @drainage.basins.get(position) is some(basin)
        and basin.stream.name.lower_ascii().contains(@lowercase)
    }
}

pub fn Search.finds(self, shown_reason: Text?, cells: [Cell]) -> Bool {
  claim result == @matches(shown_reason, cells)

  (shown_reason is some(reason) and reason.lower_ascii().contains(@lowercase))
    or cells.any(cell => @drainage.stream_fed_by(cell) is some(stream) and @is_in_name[stream])
}
