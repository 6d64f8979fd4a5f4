// The rules that every change to the tables has to pass. Each has a function below, in this order.
// They check the routes, so they keep their own numbers.
part of state

pub State is saved_state.Stored {
  keeps_members = true

  fn rules(before: State, after: State, edit tx: Tx) {
    // A new table won't compile until it's listed here, so give it its rules then.
    State { drainage_row: _, regrowth_row: _, caps: _, protected_areas: _, disturbances: _ } = after

    kept_council = tx.keeps_rule(
      "only the council changes caps and protected areas",
      only_council_governs(before, after, tx.role),
    )
    proved require kept_council

    kept_streams =
      tx.keeps_rule("a new map has every capped stream", keeps_capped_streams(before, after))
    proved require kept_streams

    kept_ecology = tx.keeps_rule(
      "only ecologists change the grid and the regrowth tables",
      only_ecologists_supply(before, after, tx.role),
    )
    proved require kept_ecology

    kept_percents =
      tx.keeps_rule("new regrowth tables aren't in fractions", adds_no_fractions(before, after))
    proved require kept_percents

    kept_records = tx.keeps_rule(
      "a disturbance is only ever added or withdrawn, and by the right role",
      only_adds_or_withdraws(before, after, tx.role, tx.now),
    )
    proved require kept_records

    kept_years = tx.keeps_rule(
      "no new fire or past work is dated before 1800",
      observes_nothing_too_early(before, after),
    )
    proved require kept_years

    kept_links =
      tx.keeps_rule("a plan and its new version name each other", links_versions(before, after))
    proved require kept_links

    // These are proved for every route, and never run.
    if not tx.skips_proof {
      proved require if before.is_valid() { after.is_valid() }
      proved require approves_only_what_fits(before, after)
    }
  }
}

fn only_council_governs(before: State, after: State, rank: Int) -> Bool {
  is_council = rank_may(rank, :govern)
  after.caps.all_changes(before.caps, (_, _, _) => is_council)
    and after.protected_areas.all_changes(before.protected_areas, (_, _, _) => is_council)
}

// Otherwise an ecologist could lift a cap by renaming its stream.
fn keeps_capped_streams(before: State, after: State) -> Bool {
  after.drainage_row.all_changes(before.drainage_row, (_, _, _) => after.has_every_capped_stream())
}

fn State.has_every_capped_stream(self) -> Bool {
  claim result == @maps_every_cap()

  names = Set.of(@drainage().basins.map<Text>(basin => basin.stream.name))
  @caps.all().keys().all(name => names.has(name))
}

fn only_ecologists_supply(before: State, after: State, rank: Int) -> Bool {
  is_ecologist = rank_may(rank, :supply_ecology)
  after.regrowth_row.all_changes(before.regrowth_row, (_, _, _) => is_ecologist)
    and after.drainage_row.all_changes(before.drainage_row, (_, _, _) => is_ecologist)
}

// This isn't part of the tables' type, since any that were saved before the rule still apply.
fn adds_no_fractions(before: State, after: State) -> Bool {
  after.regrowth_row.all_changes(
    before.regrowth_row,
    (_, _, row) => not (row is some(tables) and tables.may_be_fractions()),
  )
}

fn only_adds_or_withdraws(before: State, after: State, rank: Int, now: Moment) -> Bool {
  after.disturbances.all_changes(before.disturbances, (_, was, row) => match (was, row) {
    (none, some(added)) => may_add(rank, now, added)
    (some(earlier), some(edited)) => may_withdraw(rank, now, earlier, edited)
    (_, none) => false
  })
}

// Whether someone of this rank may put such a disturbance on record now. Work that's dated in the
// past would count as partly regrown, and a plan that's called observed would skip the caps.
fn may_add(rank: Int, now: Moment, added: Disturbance) -> Bool {
  ahead = added.mark.year - records.year_of(now)
  match (added.basis, added.mark.kind) {
    (:approved, :harvest | :road) => rank_may(rank, :plan_work) and ahead >= 0
    (:approved, :fire) => false
    (:observed, :fire) => rank_may(rank, :record_fires) and ahead <= 0
    (:observed, :harvest | :road) => rank_may(rank, :correct_history) and ahead <= 0
  }
}

// Whether this edit only withdraws a disturbance, and someone of this rank may do that.
fn may_withdraw(rank: Int, now: Moment, was: Disturbance, edited: Disturbance) -> Bool {
  // Only an ecologist frees the room of ground that may really be open.
  claim if result {
    rank
      == if was.mark.year <= records.year_of(now) {
        Role.ecologist.rank
      } else {
        Role.forester.rank
      }
  }

  edited.withdrawn is not none
    and Disturbance { ..edited, withdrawn: none, replaced_by: was.replaced_by } == was
    and rank_may(rank, was.action_to_withdraw(now))
}

// Otherwise open ground would count as regrown. Records from before this rule stay.
fn observes_nothing_too_early(before: State, after: State) -> Bool {
  after.disturbances.all_changes(before.disturbances, (_, was, row) => match (was, row) {
    (none, some(added)) if added.basis is :observed => added.mark.year >= 1800
    else => true
  })
}

// Otherwise half of a revision could be saved.
fn links_versions(before: State, after: State) -> Bool {
  after.disturbances.all_changes(
    before.disturbances,
    (id, was, row) => row is some(saved) and after.links_back(id, was, saved),
  )
}

// Whether a row that's been added or withdrawn names only versions that name it back.
fn State.links_back(self, id: Str, was: Disturbance?, row: Disturbance) -> Bool {
  if was is none and row.replaces is some(earlier) {
    return row.replaced_by is none and @disturbances.get(earlier)?.replaced_by == id
  }

  row.replaced_by is none
    or (row.replaced_by is some(later) and @disturbances.get(later)?.replaces == id)
}

// The claims about caps speak of the map's basins. This says that those are the true ones, and
// that no cap is overlooked for want of one. A new server has it, and `State.rules` keeps it.
pub spec fn State.is_valid(self) -> Bool {
  @maps_every_cap() and if @drainage_row.row(current) is some(drainage) { drainage.is_sound() }
}

pub proof fn new_state_is_valid() { claim State {}.is_valid() }

pub spec fn State.maps_every_cap(self) -> Bool {
  every stream: Text {
    if @caps.row(stream) is not none {
      @drainage_row.row(current) is some(drainage)
        and drainage.basins.any(basin => basin.stream.name == stream)
    }
  }
}

// Whether any work that a change approves is allowed. A proposal was allowed just before, and its
// change does nothing else, so it can't give the same room out twice. A plan's new version has no
// hold once the whole revision is saved. Neither can change a cap along with the work.
spec fn approves_only_what_fits(before: State, after: State) -> Bool {
  every id: Text {
    if before.disturbances.row(id) is none
        and after.disturbances.row(id) is some(added)
        and added.basis is :approved {
      added.cells.all(cell => before.drainage().entry_for(cell) is not none)
        and identical(after, State { ..before, disturbances: after.disturbances })
        and if added.replaces is none {
          before.forest() returns _
            and before.forest().allows(added.mark, added.cells.value)
            and after.disturbances.differs_only_at(before.disturbances, id)
        } else {
          if after.forest() returns now {
            hold_due(now, added.mark.year, added.cells.value) is none
          }
        }
    }
  }
}
