// The routes for what the ecologists supply.
import json { Json }
import server/http { Request, Response, SignedIn }
import server/verbs { Verbs }
import ./access
import ./drainage { Drainage, StreamGrid }
import ./regrowth
import ./reroutes { Reroute, first_reroute }
import ./state { database, State }

pub fn add_routes(edit router: http.Router<Text>) {
  router.read("GET /regrowth", show_regrowth)

  // allow(mass-assignment): the ecologists supply every field of the tables.
  router.write("PUT /regrowth", set_regrowth)
  router.read("GET /map", show_map)
  router.write("PUT /map", set_map)
}

fn show_regrowth(_: SignedIn<Text>) -> regrowth.Tables { database.state().regrowth_tables() }

fn set_regrowth(caller: SignedIn<Text>, request: Request, tables: regrowth.Tables) -> Response {
  database.write(request, caller, (state, tx) => {
    access.permit(tx.role, :supply_ecology)
    tables.check_in_percents()
    state.set_regrowth_tables(tables)
    http.empty(204)
  })
}

fn show_map(_: SignedIn<Text>, request: Request) -> StreamGrid {
  database.read(request, state => state.drainage().stream_grid())
}

pub data MapChange is http.Query { resize: Bool = false, reroute: Bool = false }

fn set_map(
  caller: SignedIn<Text>,
  request: Request,
  change: MapChange,
  supplied: StreamGrid,
) -> Response {
  database.write(request, caller, (state, tx) => {
    access.permit(tx.role, :supply_ecology)
    save_map(edit state, change, Drainage.of(supplied))
  })
}

pub fn save_map(edit state: State, change: MapChange, new: Drainage) -> Response {
  proved require new.is_sound()
  claim if first_conflict(old state, change, new) is none {
    result.status == 204 and state.drainage() == new
  } else {
    result.status == 409 and identical(state, old state)
  }

  if first_conflict(state, change, new) is some(conflict) {
    return http.json(409, json.encode(conflict.refusal()))
  }

  state.set_drainage(new)
  http.empty(204)
}

// Why a map that makes sense by itself can't replace the one that's saved.
type Conflict = resized | capped_stream_missing | rerouted(Reroute)

fn first_conflict(state: State, change: MapChange, new: Drainage) -> Conflict? {
  claim (result is some(:resized)) == (changes_size(state, new) and not change.resize)
  claim if result is not some(:resized) {
    (result is some(:capped_stream_missing)) == leaves_out_a_capped_stream(state, new)
  }

  // Unless it's refused for another reason, a map is refused just when a stream would get out from
  // under a cap and the ecologist hasn't said that's meant.
  claim if state.is_valid() and new.is_sound() and result is none | some(:rerouted(_)) {
    (result is not none) == (leaves_a_capped_basin(state, new) and not change.reroute)
  }

  // Records name their cells by row and column, so a grid of another scale or extent would silently
  // move every one. The ecologist has to say that a change of size is meant.
  earlier = state.drainage()
  if earlier.rows > 0
      and (new.rows, new.columns) != (earlier.rows, earlier.columns)
      and not change.resize {
    return :resized
  }

  capped = Set.of(state.caps.all().keys())
  names = Set.of(new.basins.map<Text>(basin => basin.stream.name))
  if not names.has_all(capped) { return :capped_stream_missing }

  if change.reroute { return none }
  :rerouted(try first_reroute(earlier, new, capped))
}

spec fn changes_size(state: State, new: Drainage) -> Bool {
  saved = state.drainage()
  saved.rows > 0 and (new.rows != saved.rows or new.columns != saved.columns)
}

spec fn leaves_out_a_capped_stream(state: State, new: Drainage) -> Bool {
  any capped: Text {
    state.caps.row(capped) is not none and not new.basins.any(basin => basin.stream.name == capped)
  }
}

// Whether a stream that's on the new map too would no longer lead to a capped one that it does now.
spec fn leaves_a_capped_basin(state: State, new: Drainage) -> Bool {
  any stream: Text, capped: Text {
    state.caps.row(capped) is not none
      and state.drainage().leads(stream, capped)
      and new.position_of(stream) is not none
      and not new.leads(stream, capped)
  }
}

// This isn't an `error.Error`, whose message is logged and so can't have a stream's name.
data Refusal is Json { error: Text, message: Text }

fn Conflict.refusal(self) -> Refusal {
  match self {
    :resized => Refusal {
      error: "resized",
      message: "the grid's size has changed, "
        + "so add ?resize=true if each cell keeps its row and column",
    }
    :capped_stream_missing => Refusal {
      error: "conflict",
      message: "The map leaves out a stream that has a cap. The council has to lift that first.",
    }
    :rerouted(reroute) => Refusal {
      error: "rerouted",
      message: "{reroute.stream} would no longer lead to {reroute.below}, which has a cap, "
        + "so add ?reroute=true if that's meant",
    }
  }
}
