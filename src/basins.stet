// The routes for the council's caps, and for how each basin stands against its own.
import error
import json { Json }
import server/http { Request, Response, SignedIn, WithSlashes }
import server/verbs { Verbs }
import ./access
import ./caps { Cap }
import ./drainage { Basin }
import ./forest { Forest }
import ./projection { Peak }
import ./records
import ./regrowth { Hundredths, Percent, Year }
import ./state { database }

pub fn add_routes(edit router: http.Router<Text>) {
  router.read("GET /basins", list)
  router.write("PUT /caps/:stream*", set_cap)
  router.write("DELETE /caps/:stream*", lift_cap)
}

// An area in cells, whose unit is one part of a cell.
pub type Cells = Decimal(4)

data AsOf is http.Query { year: Year? = none }

// The peak and the room are over `year` and all the years after it.
pub data BasinView {
  stream: Text,
  flows_into: Text?,
  cells: Int,
  open_cells: Cells,
  open_percent: Hundredths,
  peak_year: Year,
  peak_cells: Cells,
  cap_percent: Percent?,
  room_cells: Cells?,
}

pub data Basins { year: Year, basins: List<BasinView> }
Basins is Json { writes_null = true }
BasinView is Json { writes_null = true }

fn list(_: SignedIn<Text>, request: Request, as_of: AsOf) -> Basins {
  year = as_of.year else records.year_of(Clock.now())
  database.read(request, state => report(state.forest(), year))
}

// Whether this shows what's open in the basin in `year`, and the most that is from then on.
spec fn BasinView.is_true_of(self, forest: Forest, basin: Basin, year: Year) -> Bool {
  (@stream, @cells) == (basin.stream.name, basin.cells)
    and @open_cells.units == forest.open_in_basin(basin, none, [], year)
    and @peak_year >= year
    and @peak_cells.units == forest.open_in_basin(basin, none, [], @peak_year)
    and (every later: Year {
      if later >= year {
        forest.open_in_basin(basin, none, [], later) <= @peak_cells.units
      }
    })
    and @cap_percent == forest.caps.get(basin.stream.name)
    and if @cap_percent is some(percent) {
      @room_cells is some(room) and room.units + @peak_cells.units == basin.cells * percent.units
    } else {
      @room_cells is none
    }
}

pub fn report(forest: Forest, year: Year) -> Basins {
  claim result.year == year and result.basins.size == forest.drainage.basins.size
  claim every at, basin in forest.drainage.basins {
    result.basins[at].is_true_of(forest, basin, year)
  }

  (land, basins) = (forest.land([], year), forest.drainage.basins[..])
  (open, peaks) = (land.open_areas(basins, none, year), land.peaks(basins, none, year))
  views = List.filled_by(
    basins.size,
    at => view(basins[at], forest.cap_on(basins[at]), open[at], peaks[at]),
  )
  Basins { year, basins: views }
}

fn view(basin: Basin, cap: Cap?, open: Int, peak: Peak) -> BasinView {
  // A basin looks to be over its cap just when it is.
  claim if cap is some(capped) {
    (result.open_percent > capped.percent) == (open > basin.cells * capped.percent.units)
  }

  BasinView {
    stream: basin.stream.name,
    flows_into: basin.stream.flows_into,
    cells: basin.cells,
    open_cells: Cells.units(open),
    // This rounds up, so that a basin that's over its cap never looks as if it were within it.
    open_percent: Hundredths.units(open.ceil_div(basin.cells)),
    peak_year: peak.year,
    peak_cells: Cells.units(peak.open),
    cap_percent: cap?.percent,
    room_cells: cap.map(capped => Cells.units(capped.allowance() - peak.open)),
  }
}

data NewCap is Json { percent: Percent }

fn set_cap(caller: SignedIn<Text>, request: Request, stream: WithSlashes, new: NewCap) -> Response {
  database.write(request, caller, (state, tx) => {
    access.permit(tx.role, :govern)
    if state.drainage().basin_named(stream.text) is none {
      fail error.not_found("the map has no such stream")
    }

    state.caps.put(stream.text, new.percent)
    http.empty(204)
  })
}

fn lift_cap(caller: SignedIn<Text>, request: Request, stream: WithSlashes) -> Response {
  database.write(request, caller, (state, tx) => {
    access.permit(tx.role, :govern)
    if not state.caps.has(stream.text) { fail error.not_found("that stream has no cap") }
    state.caps.remove(stream.text)
    http.empty(204)
  })
}
