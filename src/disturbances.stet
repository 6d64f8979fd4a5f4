// The routes that show disturbances, each with its status. Telling whether a plan is approved or on
// hold takes a projection. What's named `projected` needs one, and what's `on_record` doesn't.
import error
import json { Json }
import server/http { Request, SignedIn }
import server/store
import server/verbs { Verbs }
import ./answers { RoomView }
import ./drainage { Cell }
import ./forest { Forest }
import ./holds { Hold, Holds, hold_due }
import ./records { Disturbance, Signature, Wanted }
import ./regrowth { Kind, Year }
import ./state { database, State }

pub fn add_routes(edit router: http.Router<Text>) {
  router.read("GET /disturbances", list)
  router.read("GET /disturbances/:id", show)
}

// Only work that is `approved` may go ahead. Once its year is over it's `past`, and counts as done.
// `planned` is either of the first two, and is only shown in the list that asks for it.
pub type Status = approved | on_hold | planned | past | observed | withdrawn

// A list leaves out `cells` and `basins`. Only work that's approved or on hold has `basins`.
pub data Entry is Json {
  id: Text,
  kind: Kind,
  year: Year,
  status: Status,
  hold: Hold?,
  recorded: Signature,
  withdrawn: Signature?,
  replaces: Text?,
  replaced_by: Text?,
  cell_count: Int,
  cells: List<Cell>? = none,
  basins: List<RoomView>? = none,
}

// Whether an entry shows how this disturbance really stands.
spec fn Entry.is_true_of(self, disturbance: Disturbance, forest: Forest, this_year: Year) -> Bool {
  Disturbance { mark, cells, basis, withdrawn, .. } = disturbance
  is_planned = withdrawn is none and basis is :approved and mark.year >= this_year
  hold = if is_planned { hold_due(forest, mark.year, cells.value) } else { none }
  (@kind, @year, @cell_count) == (mark.kind, mark.year, cells.size)
    and (@replaces, @replaced_by) == (disturbance.replaces, disturbance.replaced_by)
    and @hold == (if @status is :planned { none } else { hold })
    and match @status {
      :approved => is_planned and hold is none
      :on_hold => hold is not none
      :planned => is_planned
      :past => withdrawn is none and basis is :approved and mark.year < this_year
      :observed => withdrawn is none and basis is :observed
      :withdrawn => withdrawn is not none
    }
}

// Returns `planned` for work that's approved or on hold.
pub fn status_on_record(disturbance: Disturbance, this_year: Year) -> Status {
  if disturbance.withdrawn is not none { return :withdrawn }
  if disturbance.basis is :observed { return :observed }
  if disturbance.mark.year < this_year { :past } else { :planned }
}

fn entry_on_record(id: Str, disturbance: Disturbance, this_year: Year) -> Entry {
  Disturbance { mark, cells, recorded, withdrawn, replaces, replaced_by, .. } = disturbance
  Entry {
    id,
    kind: mark.kind,
    year: mark.year,
    status: status_on_record(disturbance, this_year),
    hold: none,
    recorded,
    withdrawn,
    replaces,
    replaced_by,
    cell_count: cells.size,
  }
}

fn projected_entry(id: Str, disturbance: Disturbance, holds: Holds) -> Entry {
  claim result.id == id and result.status is not :planned

  // Work that counts has to be in the forest, or `Holds` might not have looked as far as its year.
  claim if disturbance.withdrawn is not none
      or holds.forest.footprints.has(disturbance.footprint()) {
    result.is_true_of(disturbance, holds.forest, holds.this_year)
  }

  entry = entry_on_record(id, disturbance, holds.this_year)
  if entry.status is not :planned { return entry }
  hold = holds.on(disturbance.mark.year, disturbance.cells.value)
  Entry { ..entry, status: if hold is none { :approved } else { :on_hold }, hold }
}

pub data Filter is http.Query { status: Status? = none }
pub data Entries { disturbances: List<Entry>, next: Text? }
Entries is Json { writes_null = true }

fn list(_: SignedIn<Text>, request: Request, wanted: Wanted, filter: Filter) -> Entries {
  this_year = records.year_of(Clock.now())
  database.read(request, state => page_of_entries(state, this_year, wanted, filter))
}

pub fn page_of_entries(state: State, this_year: Year, wanted: Wanted, filter: Filter) -> Entries {
  claim if state.forest() returns now {
    every shown in result.disturbances {
      state.disturbances.row(shown.id) is some(row) and shown.is_true_of(row, now, this_year)
    }
  }

  claim if succeeds {
    every shown in result.disturbances {
      if filter.status is some(asked) {
        shown.status == asked
      } else {
        shown.status is not :planned
      }
    }
  }

  // If the records are ever too many to project, people can still find those to withdraw.
  claim if filter.status is some(status) and status is not :approved | :on_hold {
    Forest.land never called
  }

  if filter.status is some(status) and status is :planned | :past | :observed | :withdrawn {
    return page_on_record(state.disturbances, status, this_year, wanted)
  }

  forest = state.forest()
  projected_page(state.disturbances, filter.status, Holds.of(forest, this_year), wanted)
}

fn page_on_record(
  rows: store.Table<Text, Disturbance>,
  status: Status,
  this_year: Year,
  wanted: Wanted,
) -> Entries {
  claim every shown in result.disturbances {
    rows.row(shown.id) is some(row)
      and status_on_record(row, this_year) == status
      and shown == entry_on_record(shown.id, row, this_year)
  }

  page = rows.all().page<Entry>(wanted.from, wanted.limit, (id, row) => {
    if status_on_record(row, this_year) != status { return none }
    entry_on_record(id, row, this_year)
  })

  Entries { disturbances: page.items, next: page.next }
}

fn projected_page(
  rows: store.Table<Text, Disturbance>,
  status: Status?,
  holds: Holds,
  wanted: Wanted,
) -> Entries {
  proved require every id: Text {
    if rows.row(id) is some(row) and row.withdrawn is none {
      holds.forest.footprints.has(row.footprint())
    }
  }

  claim every shown in result.disturbances {
    rows.row(shown.id) is some(row)
      and shown.is_true_of(row, holds.forest, holds.this_year)
      and (status is none or status == shown.status)
      and shown.status is not :planned
  }

  page = rows.all().page<Entry>(
    wanted.from,
    wanted.limit,
    (id, row) => projected_entry_with(status, id, row, holds),
  )
  prove every shown in page.items {
    any id: Text {
      rows.row(id) is some(row)
        and identical(projected_entry_with(status, id, row, holds), some(shown))
    }
  }

  Entries { disturbances: page.items, next: page.next }
}

// Returns the disturbance's `projected_entry`, unless another status was asked for.
fn projected_entry_with(
  status: Status?,
  id: Str,
  disturbance: Disturbance,
  holds: Holds,
) -> Entry? {
  claim if result is some(shown) {
    shown.id == id
      and shown.status is not :planned
      and (status is none or status == shown.status)
      and if disturbance.withdrawn is not none
          or holds.forest.footprints.has(disturbance.footprint()) {
            shown.is_true_of(disturbance, holds.forest, holds.this_year)
          }
  }

  found = projected_entry(id, disturbance, holds)
  if status is none or status == found.status { found } else { none }
}

fn show(_: SignedIn<Text>, request: Request, id: Str) -> Entry {
  this_year = records.year_of(Clock.now())
  database.read(request, state => full_entry(state, this_year, id))
}

pub fn full_entry(state: State, this_year: Year, id: Str) -> Entry {
  claim if state.disturbances.row(id) is some(row) {
    succeeds
      and result.is_true_of(row, state.forest(), this_year)
      and result.status is not :planned
      and result.cells == row.cells.value
  } else {
    fails
  }

  claim if succeeds and state.disturbances.row(id) is some(row) {
    if result.status is :approved | :on_hold {
      result.basins is some(shown)
        and answers.show_rooms(shown, state.forest().rooms_left(row.mark, row.cells.value))
    } else {
      result.basins is none
    }
  }

  claim if succeeds and result.status is :past | :observed | :withdrawn { Forest.land never called }

  disturbance = error.found(state.disturbances.get(id))
  if status_on_record(disturbance, this_year) is not :planned {
    return Entry { ..entry_on_record(id, disturbance, this_year), cells: disturbance.cells.value }
  }

  forest = state.forest()
  Entry {
    ..projected_entry(id, disturbance, Holds.of(forest, this_year)),
    cells: disturbance.cells.value,
    basins: answers.room_views(forest.rooms_left(disturbance.mark, disturbance.cells.value)),
  }
}
