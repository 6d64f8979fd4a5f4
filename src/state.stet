// The stored tables, and how they're read and edited. state/revising.stet saves a revision, and
// state/rules.stet has the rules that every change has to pass.
part state/revising, state/rules, proofs/state

import server/saved_state { Tx }
import server/store
import ./drainage { Cell, Drainage }
import ./forest { Answer, Forest }
import ./holds { hold_due }
import ./records { Disturbance, ProtectedArea, Replacement, Signature, new_work_in, plans_in }
import ./regrowth { Mark, Percent, Year }
import ./roles { Role, rank_may }
import ./survey { Footprint }

// The key of the one row in a table that holds a single large value. As a plain field of State,
// the value would be copied by every change.
const current = "current"

pub type State {
  drainage_row: store.Table<Text, Drainage> = store.Table(),
  regrowth_row: store.Table<Text, regrowth.Tables> = store.Table(),
  pub caps: store.Table<Text, Percent> = store.Table(),  // by the stream's name
  pub protected_areas: store.Table<Text, ProtectedArea> = store.Table(),
  pub readonly disturbances: store.Table<Text, Disturbance> = store.Table(),
}

pub State is store.Tables

pub const database = saved_state.Database<State>.new()

pub fn State.empty() -> State { State {} }

// This has no streams or cells until the ecologists supply a grid.
pub fn State.drainage(self) -> Drainage {
  claim if @drainage_row.row(current) is some(stored) {
    result == stored
  } else {
    result.is_sound() and result.rows == 0
  }

  @drainage_row.get(current) else Drainage.empty()
}

pub fn State.set_drainage(edit self, take drainage: Drainage) {
  claim @drainage() == old drainage

  @drainage_row.put(current, drainage)
}

pub fn State.regrowth_tables(self) -> regrowth.Tables {
  claim result == (@regrowth_row.row(current) else regrowth.no_regrowth)

  @regrowth_row.get(current) else regrowth.no_regrowth
}

pub fn State.set_regrowth_tables(edit self, take tables: regrowth.Tables) {
  claim @regrowth_tables() == old tables

  @regrowth_row.put(current, tables)
}

pub fn State.forest(self) -> Forest {
  claim result.drainage == @drainage() and result.tables == @regrowth_tables()
  claim every stream: Text { result.caps.get(stream) == @caps.row(stream) }
  claim every cell: Cell { result.protected.has(cell) == @protects(cell) }
  claim result.footprints == footprints_in(@disturbances.entries())

  @forest_with(@footprints_except([]))
}

// Returns the forest as it would be if the disturbances with these ids were withdrawn.
pub fn State.forest_without(self, ids: [Text]) -> Forest {
  claim result.has_setting_of(@forest())
  claim result.footprints == footprints_without(@disturbances.entries(), ids)

  @forest_with(@footprints_except(ids))
}

fn State.forest_with(self, take footprints: List<Footprint>) -> Forest {
  Forest {
    drainage: @drainage(),
    tables: @regrowth_tables(),
    footprints,
    caps: @caps.all().to_map(),
    protected: @protected_cells(),
  }
}

fn State.footprints_except(self, ids: [Text]) -> List<Footprint> {
  claim result == footprints_without(@disturbances.entries(), ids)

  left_out = Set.of(ids)
  var rows = @disturbances.all().to_list()
  rows.retain(((id, row)) => row.withdrawn is none and not left_out.has(id))
  rows.map(((_, row)) => row.footprint())
}

pub spec fn footprints_without(entries: [(Text, Disturbance)], ids: [Text]) -> List<Footprint> {
  entries
    .filter(((id, row)) => row.withdrawn is none and not ids.has(id))
    .map(((_, row)) => Footprint { mark: row.mark, cells: row.cells })
}

// Every disturbance counts once, unless it's withdrawn.
pub spec fn footprints_in(entries: [(Text, Disturbance)]) -> List<Footprint> {
  entries
    .filter(((_, row)) => row.withdrawn is none)
    .map(((_, row)) => Footprint { mark: row.mark, cells: row.cells })
}

pub spec fn State.protects(self, cell: Cell) -> Bool {
  any id: Text {
    @protected_areas.row(id) is some(area) and area.cells.has(cell)
  }
}

fn State.protected_cells(self) -> Set<Cell> {
  claim every cell: Cell { result.has(cell) == @protects(cell) }

  union_of(@protected_areas.all().values().map(area => area.cells))
}

fn union_of(areas: [Frozen<List<Cell>>]) -> Set<Cell> {
  claim every cell: Cell { result.has(cell) == areas.any(area => area.has(cell)) }

  var cells = Set<Cell>()
  for area in areas { cells.extend(area.value) }
  cells
}

// Judges and saves in one change, so two proposals can't both be given the same room.
pub fn State.approve_if_it_fits(
  edit self,
  id: Str,
  work: Mark,
  take cells: List<Cell>,
  last_year: Year,
  take recorded: Signature,
) -> Answer {
  claim result == (old self).forest().judge(work, old cells, last_year)
  claim (result.verdict is :fits) == (old self).forest().allows(work, old cells)
  claim every area_id: Text {
    if result.verdict is :fits and @protected_areas.row(area_id) is some(area) {
      every cell in old cells { not area.cells.has(cell) }
    }
  }

  claim if result.verdict is :fits {
    @disturbances.differs_only_at(old @disturbances, id)
      and @disturbances.row(id) is some(saved)
      and saved.mark == work
      and saved.cells.value == old cells
      and saved.basis is :approved
      and saved.withdrawn is none
  } else {
    identical(self, old self)
  }

  answer = @forest().judge(work, cells, last_year)
  if answer.verdict is :fits {
    @disturbances.insert(id, Disturbance {
      mark: work,
      cells: Frozen.of(cells),
      basis: :approved,
      recorded,
    })
  }

  answer
}

// Whether this is `was` with one more disturbance that counts, on just these cells.
pub spec fn State.has_observed(self, was: State, mark: Mark, cells: [Cell]) -> Bool {
  any id: Text {
    was.disturbances.row(id) is none
      and @disturbances.differs_only_at(was.disturbances, id)
      and @disturbances.row(id) is some(saved)
      and saved.mark == mark
      and saved.basis is :observed
      and saved.withdrawn is none
      and every cell: Cell { saved.cells.has(cell) == cells.has(cell) }
  }
}

pub fn State.add_observed(
  edit self,
  id: Str,
  mark: Mark,
  take cells: List<Cell>,
  take recorded: Signature,
) {
  @disturbances.insert(id, Disturbance {
    mark,
    cells: Frozen.of(cells),
    basis: :observed,
    recorded,
  })
}

pub fn State.withdraw(edit self, id: Str, signature: Signature, replaced_by: Text? = none) {
  row = @disturbances.get(id) else panic("there's no such disturbance")
  @disturbances.put(id, Disturbance { ..row, withdrawn: signature, replaced_by })
}
