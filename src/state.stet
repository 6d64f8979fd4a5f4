// The stored data, and the rules that every change to it has to pass.
part state/revising, proofs/state

import server/saved_state { Tx }
import server/store
import ./drainage { Cell, Drainage }
import ./forest { Answer, Forest }
import ./holds { hold_due }
import ./records { Disturbance, ProtectedArea, Replacement, Signature, new_work_in, plans_in }
import ./regrowth { Mark, Percent, Year }
import ./roles { Role, rank_may }
import ./survey { Footprint }

// The key of the one row in a table that holds a single large value. As a plain field of State,
// the value would be copied by every change.
const current = "current"

pub type State {
  drainage_row: store.Table<Text, Drainage> = store.Table(),
  regrowth_row: store.Table<Text, regrowth.Tables> = store.Table(),
  pub caps: store.Table<Text, Percent> = store.Table(),  // by the stream's name
  pub protected_areas: store.Table<Text, ProtectedArea> = store.Table(),
  pub readonly disturbances: store.Table<Text, Disturbance> = store.Table(),
}

pub State is store.Tables

pub const database = saved_state.Database<State>.new()

pub fn State.empty() -> State { State {} }

// This has no streams or cells until the ecologists supply a grid.
pub fn State.drainage(self) -> Drainage {
  claim if @drainage_row.row(current) is some(stored) {
    result == stored
  } else {
    result.is_sound() and result.rows == 0
  }

  @drainage_row.get(current) else Drainage.empty()
}

pub fn State.set_drainage(edit self, take drainage: Drainage) {
  claim @drainage() == old drainage

  @drainage_row.put(current, drainage)
}

pub fn State.regrowth_tables(self) -> regrowth.Tables {
  claim result == (@regrowth_row.row(current) else regrowth.no_regrowth)

  @regrowth_row.get(current) else regrowth.no_regrowth
}

pub fn State.set_regrowth_tables(edit self, take tables: regrowth.Tables) {
  claim @regrowth_tables() == old tables

  @regrowth_row.put(current, tables)
}

pub fn State.forest(self) -> Forest {
  claim result.drainage == @drainage() and result.tables == @regrowth_tables()
  claim every stream: Text { result.caps.get(stream) == @caps.row(stream) }
  claim every cell: Cell { result.protected.has(cell) == @protects(cell) }

  claim result.footprints == footprints_in(@disturbances.entries())

  rows = @disturbances.all().values()
  standing = rows.filter(row => row.withdrawn is none)
  proof rows_give_footprints(@disturbances.entries(), rows)
  Forest {
    drainage: @drainage(),
    tables: @regrowth_tables(),
    footprints: standing.map(row => row.footprint()),
    caps: @caps.all().to_map(),
    protected: @protected_cells(),
  }
}

// Returns the forest as it would be if the disturbances with these ids were withdrawn.
pub fn State.forest_without(self, ids: [Text]) -> Forest {
  claim result.has_setting_of(@forest())
  claim result.footprints == footprints_without(@disturbances.entries(), ids)

  (rows, left_out) = (@disturbances.all().to_list(), Set.of(ids))
  counting = rows.filter(((id, row)) => row.withdrawn is none and not left_out.has(id))
  Forest { ..@forest(), footprints: counting.map(((_, row)) => row.footprint()) }
}

pub spec fn footprints_without(entries: [(Text, Disturbance)], ids: [Text]) -> List<Footprint> {
  entries
    .filter(((id, row)) => row.withdrawn is none and not ids.has(id))
    .map(((_, row)) => Footprint { mark: row.mark, cells: row.cells })
}

// Every disturbance counts once, unless it's withdrawn.
pub spec fn footprints_in(entries: [(Text, Disturbance)]) -> List<Footprint> {
  entries
    .filter(((_, row)) => row.withdrawn is none)
    .map(((_, row)) => Footprint { mark: row.mark, cells: row.cells })
}

pub spec fn State.protects(self, cell: Cell) -> Bool {
  any id: Text {
    @protected_areas.row(id) is some(area) and area.cells.has(cell)
  }
}

fn State.protected_cells(self) -> Set<Cell> {
  claim every cell: Cell { result.has(cell) == @protects(cell) }

  union_of(@protected_areas.all().values().map(area => area.cells))
}

fn union_of(areas: [Frozen<List<Cell>>]) -> Set<Cell> {
  claim every cell: Cell { result.has(cell) == areas.any(area => area.has(cell)) }

  var cells = Set<Cell>()
  for area in areas { cells.extend(area.value) }
  cells
}

pub spec fn State.maps_every_cap(self) -> Bool {
  every stream: Text {
    if @caps.row(stream) is not none {
      @drainage_row.row(current) is some(drainage)
        and drainage.basins.any(basin => basin.stream.name == stream)
    }
  }
}

// The claims about caps speak of the map's basins. This says that those are the true ones, and
// that no cap is overlooked for want of one. A new server has it, and `State.rules` keeps it.
pub spec fn State.is_valid(self) -> Bool {
  @maps_every_cap() and if @drainage_row.row(current) is some(drainage) { drainage.is_sound() }
}

pub proof fn new_state_is_valid() { claim State {}.is_valid() }

pub fn State.has_every_capped_stream(self) -> Bool {
  claim result == @maps_every_cap()

  names = Set.of(@drainage().basins.map<Text>(basin => basin.stream.name))
  @caps.all().keys().all(name => names.has(name))
}

// Judges and saves in one change, so two proposals can't both be given the same room.
pub fn State.approve_if_it_fits(
  edit self,
  id: Str,
  work: Mark,
  take cells: List<Cell>,
  last_year: Year,
  take recorded: Signature,
) -> Answer {
  claim result == (old self).forest().judge(work, old cells, last_year)
  claim (result.verdict is :fits) == (old self).forest().allows(work, old cells)
  claim every area_id: Text {
    if result.verdict is :fits and @protected_areas.row(area_id) is some(area) {
      every cell in old cells { not area.cells.has(cell) }
    }
  }

  claim if result.verdict is :fits {
    @disturbances.differs_only_at(old @disturbances, id)
      and @disturbances.row(id) is some(saved)
      and saved.mark == work
      and saved.cells.value == old cells
      and saved.basis is :approved
      and saved.withdrawn is none
  } else {
    identical(self, old self)
  }

  answer = @forest().judge(work, cells, last_year)
  if answer.verdict is :fits {
    @disturbances.insert(id, Disturbance {
      mark: work,
      cells: Frozen.of(cells),
      basis: :approved,
      recorded,
    })
  }

  answer
}

// Whether this is `was` with one more disturbance that counts, on just these cells.
pub spec fn State.has_observed(self, was: State, mark: Mark, cells: [Cell]) -> Bool {
  any id: Text {
    was.disturbances.row(id) is none
      and @disturbances.differs_only_at(was.disturbances, id)
      and @disturbances.row(id) is some(saved)
      and saved.mark == mark
      and saved.basis is :observed
      and saved.withdrawn is none
      and every cell: Cell { saved.cells.has(cell) == cells.has(cell) }
  }
}

pub fn State.add_observed(
  edit self,
  id: Str,
  mark: Mark,
  take cells: List<Cell>,
  take recorded: Signature,
) {
  @disturbances.insert(id, Disturbance {
    mark,
    cells: Frozen.of(cells),
    basis: :observed,
    recorded,
  })
}

pub fn State.withdraw(edit self, id: Str, signature: Signature, replaced_by: Text? = none) {
  row = @disturbances.get(id) else panic("there's no such disturbance")
  @disturbances.put(id, Disturbance { ..row, withdrawn: signature, replaced_by })
}

// Whether this edit only withdraws a disturbance, and someone of this rank may do that.
fn may_withdraw(rank: Int, now: Moment, was: Disturbance, edited: Disturbance) -> Bool {
  // Only an ecologist frees the room of ground that may really be open.
  claim if result {
    rank
      == if was.mark.year <= records.year_of(now) {
        Role.ecologist.rank
      } else {
        Role.forester.rank
      }
  }

  edited.withdrawn is not none
    and Disturbance { ..edited, withdrawn: none, replaced_by: was.replaced_by } == was
    and rank_may(rank, was.action_to_withdraw(now))
}

// Whether someone of this rank may put such a disturbance on record now. Work that's dated in the
// past would count as partly regrown, and a plan that's called observed would skip the caps.
fn may_add(rank: Int, now: Moment, added: Disturbance) -> Bool {
  ahead = added.mark.year - records.year_of(now)
  match (added.basis, added.mark.kind) {
    (:approved, :harvest | :road) => rank_may(rank, :plan_work) and ahead >= 0
    (:approved, :fire) => false
    (:observed, :fire) => rank_may(rank, :record_fires) and ahead <= 0
    (:observed, :harvest | :road) => rank_may(rank, :correct_history) and ahead <= 0
  }
}

// Whether a row that's been added or withdrawn names only versions that name it back.
fn State.links_back(self, id: Str, was: Disturbance?, row: Disturbance) -> Bool {
  if was is none and row.replaces is some(earlier) {
    return row.replaced_by is none and @disturbances.get(earlier)?.replaced_by == id
  }

  row.replaced_by is none
    or (row.replaced_by is some(later) and @disturbances.get(later)?.replaces == id)
}

// Whether any work that a change approves is allowed. A proposal was allowed just before, and its
// change does nothing else, so it can't give the same room out twice. A plan's new version has no
// hold once the whole revision is saved. Neither can change a cap along with the work.
spec fn approves_only_what_fits(before: State, after: State) -> Bool {
  every id: Text {
    if before.disturbances.row(id) is none
        and after.disturbances.row(id) is some(added)
        and added.basis is :approved {
      added.cells.all(cell => before.drainage().entry_for(cell) is not none)
        and identical(after, State { ..before, disturbances: after.disturbances })
        and if added.replaces is none {
          before.forest() returns _
            and before.forest().allows(added.mark, added.cells.value)
            and after.disturbances.differs_only_at(before.disturbances, id)
        } else {
          if after.forest() returns now {
            hold_due(now, added.mark.year, added.cells.value) is none
          }
        }
    }
  }
}

pub State is saved_state.Stored {
  keeps_members = true

  fn rules(before: State, after: State, edit tx: Tx) {
    // A new table won't compile until it's listed here.
    State { drainage_row, regrowth_row, caps, protected_areas, disturbances } = after

    is_council = rank_may(tx.role, :govern)
    by_council = caps.all_changes(before.caps, (_, _, _) => is_council)
      and protected_areas.all_changes(before.protected_areas, (_, _, _) => is_council)
    kept_council = tx.keeps_rule("only the council changes caps and protected areas", by_council)
    proved require kept_council

    // Otherwise an ecologist could lift a cap by renaming its stream.
    keeps_streams =
      drainage_row.all_changes(before.drainage_row, (_, _, _) => after.has_every_capped_stream())
    kept_streams = tx.keeps_rule("a new map has every capped stream", keeps_streams)
    proved require kept_streams

    is_ecologist = rank_may(tx.role, :supply_ecology)
    by_ecologist = regrowth_row.all_changes(before.regrowth_row, (_, _, _) => is_ecologist)
      and drainage_row.all_changes(before.drainage_row, (_, _, _) => is_ecologist)
    kept_ecology =
      tx.keeps_rule("only ecologists change the grid and the regrowth tables", by_ecologist)
    proved require kept_ecology

    // This isn't part of the tables' type, since any that were saved before the rule still apply.
    in_percents = regrowth_row.all_changes(
      before.regrowth_row,
      (_, _, row) => not (row is some(tables) and tables.may_be_fractions()),
    )
    kept_percents = tx.keeps_rule("new regrowth tables aren't in fractions", in_percents)
    proved require kept_percents

    by_right_role = disturbances.all_changes(
      before.disturbances,
      (_, was, row) => match (was, row) {
        (none, some(added)) => may_add(tx.role, tx.now, added)
        (some(earlier), some(edited)) => may_withdraw(tx.role, tx.now, earlier, edited)
        (_, none) => false
      },
    )

    kept_records = tx.keeps_rule(
      "a disturbance is only ever added or withdrawn, and by the right role",
      by_right_role,
    )
    proved require kept_records

    // Otherwise open ground would count as regrown. Records from before this rule stay.
    are_recent = disturbances.all_changes(before.disturbances, (_, was, row) => match (was, row) {
      (none, some(added)) if added.basis is :observed => added.mark.year >= 1800
      else => true
    })

    kept_years = tx.keeps_rule("no new fire or past work is dated before 1800", are_recent)
    proved require kept_years

    // Otherwise half of a revision could be saved.
    are_linked = disturbances.all_changes(
      before.disturbances,
      (id, was, row) => row is some(saved) and after.links_back(id, was, saved),
    )
    kept_links = tx.keeps_rule("a plan and its new version name each other", are_linked)
    proved require kept_links

    // These are proved for every route, and never run.
    if not tx.skips_proof {
      proved require if before.is_valid() { after.is_valid() }
      proved require approves_only_what_fits(before, after)
    }
  }
}
