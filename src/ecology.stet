// The routes for what the ecologists supply.
import server/http { Request, Response, SignedIn }
import server/verbs { Verbs }
import ./access
import ./drainage { Drainage, StreamGrid }
import ./regrowth
import ./state { database }

pub fn add_routes(edit router: http.Router<Text>) {
  router.read("GET /regrowth", show_regrowth)

  // allow(mass-assignment): the ecologists supply every field of the tables.
  router.write("PUT /regrowth", set_regrowth)
  router.read("GET /map", show_map)
  router.write("PUT /map", set_map)
}

fn show_regrowth(_: SignedIn<Text>) -> regrowth.Tables { database.state().regrowth_tables() }

fn set_regrowth(caller: SignedIn<Text>, request: Request, tables: regrowth.Tables) -> Response {
  database.write(request, caller, (state, tx) => {
    access.permit(tx.role, :supply_ecology)
    state.set_regrowth_tables(tables)
    http.empty(204)
  })
}

fn show_map(_: SignedIn<Text>, request: Request) -> StreamGrid {
  database.read(request, state => state.drainage().stream_grid())
}

fn set_map(caller: SignedIn<Text>, request: Request, supplied: StreamGrid) -> Response {
  database.write(request, caller, (state, tx) => {
    access.permit(tx.role, :supply_ecology)
    state.set_drainage(Drainage.of(supplied))
    http.empty(204)
  })
}
