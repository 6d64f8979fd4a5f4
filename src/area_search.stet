// Finds protected areas by some text in their reasons, or in the names of the streams they feed.
import ./drainage { Cell, Drainage }
import ./state { State }

// Each stream's name is searched once, however many protected cells feed it.
pub type Search {
  lowercase: Text,
  drainage: Drainage,
  is_in_name: List<Bool>,  // by the stream's position in `drainage.basins`
}

// Returns none for an empty text, so that a plain list doesn't have to read the map.
pub fn Search.of(state: State, text: Str) -> Search? {
  if text.is_empty() { return none }
  (lowercase, drainage) = (text.lower_ascii(), state.drainage())
  is_in_name = drainage.basins.map(basin => basin.stream.name.lower_ascii().contains(lowercase))
  Search { lowercase, drainage, is_in_name }
}

pub fn Search.finds(self, shown_reason: Text?, cells: [Cell]) -> Bool {
  (shown_reason is some(reason) and reason.lower_ascii().contains(@lowercase))
    or cells.any(cell => @drainage.stream_fed_by(cell) is some(stream) and @is_in_name[stream])
}
