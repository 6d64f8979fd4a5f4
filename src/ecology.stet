// The routes for what the ecologists supply.
import error
import server/http { Request, Response, SignedIn }
import server/verbs { Verbs }
import ./access
import ./drainage { Drainage, StreamGrid }
import ./regrowth
import ./state { database }

pub fn add_routes(edit router: http.Router<Text>) {
  router.read("GET /regrowth", show_regrowth)

  // allow(mass-assignment): the ecologists supply every field of the tables.
  router.write("PUT /regrowth", set_regrowth)
  router.read("GET /map", show_map)
  router.write("PUT /map", set_map)
}

fn show_regrowth(_: SignedIn<Text>) -> regrowth.Tables { database.state().regrowth_tables() }

fn set_regrowth(caller: SignedIn<Text>, request: Request, tables: regrowth.Tables) -> Response {
  database.write(request, caller, (state, tx) => {
    access.permit(tx.role, :supply_ecology)
    tables.check_in_percents()
    state.set_regrowth_tables(tables)
    http.empty(204)
  })
}

fn show_map(_: SignedIn<Text>, request: Request) -> StreamGrid {
  database.read(request, state => state.drainage().stream_grid())
}

data MapChange is http.Query { resize: Bool = false }

// Records name their cells by row and column, so a grid of another scale or extent would silently
// move every one. The ecologist has to say that a change of size is meant.
fn set_map(
  caller: SignedIn<Text>,
  request: Request,
  change: MapChange,
  supplied: StreamGrid,
) -> Response {
  database.write(request, caller, (state, tx) => {
    access.permit(tx.role, :supply_ecology)
    (earlier, new) = (state.drainage(), Drainage.of(supplied))
    if earlier.rows > 0
        and (new.rows, new.columns) != (earlier.rows, earlier.columns)
        and not change.resize {
      fail error.conflict(
        "the grid's size has changed, so add ?resize=true if each cell keeps its row and column",
        code: "resized",
      )
    }

    state.set_drainage(new)
    if not state.has_every_capped_stream() {
      fail error.conflict(
        "The map leaves out a stream that has a cap. The council has to lift that first."
      )
    }

    http.empty(204)
  })
}
