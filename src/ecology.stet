// The routes for what the ecologists supply.
import error
import json { Json }
import server/http { Request, Response, SignedIn }
import server/verbs { Verbs }
import ./access
import ./drainage { Drainage, StreamGrid }
import ./regrowth
import ./reroutes { Reroute, first_reroute }
import ./state { database, State }

pub fn add_routes(edit router: http.Router<Text>) {
  router.read("GET /regrowth", show_regrowth)

  // allow(mass-assignment): the ecologists supply every field of the tables.
  router.write("PUT /regrowth", set_regrowth)
  router.read("GET /map", show_map)
  router.write("PUT /map", set_map)
}

fn show_regrowth(_: SignedIn<Text>) -> regrowth.Tables { database.state().regrowth_tables() }

fn set_regrowth(caller: SignedIn<Text>, request: Request, tables: regrowth.Tables) -> Response {
  database.write(request, caller, (state, tx) => {
    access.permit(tx.role, :supply_ecology)
    tables.check_in_percents()
    state.set_regrowth_tables(tables)
    http.empty(204)
  })
}

fn show_map(_: SignedIn<Text>, request: Request) -> StreamGrid {
  database.read(request, state => state.drainage().stream_grid())
}

pub data MapChange is http.Query { resize: Bool = false, reroute: Bool = false }

fn set_map(
  caller: SignedIn<Text>,
  request: Request,
  change: MapChange,
  supplied: StreamGrid,
) -> Response {
  database.write(request, caller, (state, tx) => {
    access.permit(tx.role, :supply_ecology)
    save_map(edit state, change, Drainage.of(supplied))
  })
}

// Whether a stream that's on the new map too would no longer lead to a capped one that it does now.
spec fn leaves_a_capped_basin(state: State, new: Drainage) -> Bool {
  any stream: Text, capped: Text {
    state.caps.row(capped) is not none
      and state.drainage().leads(stream, capped)
      and new.position_of(stream) is not none
      and not new.leads(stream, capped)
  }
}

pub fn save_map(edit state: State, change: MapChange, new: Drainage) -> Response {
  proved require new.is_sound()

  // Unless it fails for another reason, a map is refused just when a stream would get out from
  // under a cap and the ecologist hasn't said that's meant.
  claim if succeeds and (old state).is_valid() {
    result.status
      == if leaves_a_capped_basin(old state, new) and not change.reroute { 409 } else { 204 }
  }

  claim if succeeds and result.status == 204 { state.drainage() == new }

  // Records name their cells by row and column, so a grid of another scale or extent would silently
  // move every one. The ecologist has to say that a change of size is meant.
  earlier = state.drainage()
  if earlier.rows > 0
      and (new.rows, new.columns) != (earlier.rows, earlier.columns)
      and not change.resize {
    fail error.conflict(
      "the grid's size has changed, so add ?resize=true if each cell keeps its row and column",
      code: "resized",
    )
  }

  state.set_drainage(new)
  if not state.has_every_capped_stream() {
    fail error.conflict(
      "The map leaves out a stream that has a cap. The council has to lift that first."
    )
  }

  if not change.reroute
      and first_reroute(earlier, new, Set.of(state.caps.all().keys())) is some(reroute) {
    return refusal_of(reroute)  // The store discards the edits of a change that returns a 4xx.
  }

  http.empty(204)
}

data Refusal is Json { error: Text, message: Text }

// This isn't an `error.Error`, whose message is logged and so can't have a stream's name.
fn refusal_of(reroute: Reroute) -> Response {
  message = "{reroute.stream} would no longer lead to {reroute.below}, which has a cap, "
    + "so add ?reroute=true if that's meant"
  http.json(409, json.encode(Refusal { error: "rerouted", message }))
}
