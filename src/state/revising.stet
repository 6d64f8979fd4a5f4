// How a revision is judged, and then saved whole or not at all.
part of state

// The answer for a plan's new version that doesn't fit in `year`.
pub data Misfit { plan: Text, year: Year, answer: Answer }

// Takes all of these plans off, and judges their new versions in order. Nothing is saved until the
// last has been judged, and then only if they all fit. Otherwise it returns the first that doesn't.
pub fn State.revise_if_it_fits(
  edit self,
  replacements: [Replacement],
  last_year: Year,
  signed: Signature,
) -> Misfit? {
  proved require replacements.all_distinct(each => each.plan)
  claim (result is none)
    == (old self).forest_without(plans_in(replacements)).allows_in_turn(new_work_in(replacements))
  claim if result is some(misfit) {
    misfit.answer.verdict is not :fits and identical(self, old self)
  } else {
    @has_revised(old self, replacements, signed)
      and is_permutation(
        footprints_in(@disturbances.entries()),
        footprints_without((old self).disturbances.entries(), plans_in(replacements))
          + new_work_in(replacements),
      )
  }

  claim if result is none and @forest() returns now {
    every each in replacements {
      if each.version is some(version) { holds.stands_clear(now, version.work) }
    }
  }

  rest = @forest_without(plans_in(replacements))
  spec judged = rest
  if first_misfit(rest, replacements, last_year) is some(misfit) { return misfit }
  @withdraw_plans(replacements, signed)
  @add_versions(replacements, signed)
  prove if @forest() returns now {
    every work in new_work_in(replacements) { holds.stands_clear(now, work) }
  } by {
    holds.allowed_work_stands_clear(judged, new_work_in(replacements), @forest())
  }

  none
}

fn first_misfit(take rest: Forest, replacements: [Replacement], last_year: Year) -> Misfit? {
  claim (result is none) == (old rest).allows_in_turn(new_work_in(replacements))
  claim if result is some(misfit) { misfit.answer.verdict is not :fits }

  for at, replacement in replacements {
    // The versions so far count against this one.
    invariant rest.extends(old rest, new_work_in(replacements[..at]))

    // They all fitted, so if this one doesn't, it's the first.
    invariant (old rest).allows_in_turn(new_work_in(replacements[..at]))

    work = replacement.version?.work else continue
    proof rest.allows_as_next(old rest, new_work_in(replacements[..at]), work)
    if not rest.add_if_allowed(work) {
      proof misfit_is_final(old rest, replacements, at + 1)
      answer = rest.judge(work.mark, work.cells.value, last_year)
      return Misfit { plan: replacement.plan, year: work.mark.year, answer }
    }
  }

  none
}

fn State.withdraw_plans(edit self, replacements: [Replacement], signed: Signature) {
  proved require replacements.all_distinct(each => each.plan)
  claim @has_withdrawn(old self, replacements, signed)
  claim footprints_in(@disturbances.entries())
    == footprints_without((old self).disturbances.entries(), plans_in(replacements))

  for at, each in replacements {
    invariant @has_withdrawn(old self, replacements[..at], signed)
    invariant have_same_ids(@disturbances.entries(), (old self).disturbances.entries())

    @withdraw(each.plan, signed, replaced_by: each.version?.id)
  }

  proof withdrawn_are_left_out(
    (old self).disturbances.entries(),
    @disturbances.entries(),
    plans_in(replacements),
  )
}

fn State.add_versions(edit self, replacements: [Replacement], signed: Signature) {
  claim @has_added(old self, replacements, signed)
  claim is_permutation(
    footprints_in(@disturbances.entries()),
    footprints_in((old self).disturbances.entries()) + new_work_in(replacements),
  )

  for at, replacement in replacements {
    invariant @has_added(old self, replacements[..at], signed)
    invariant is_permutation(
      footprints_in(@disturbances.entries()),
      footprints_in((old self).disturbances.entries()) + new_work_in(replacements[..at]),
    )

    version = replacement.version else continue
    added = Disturbance {
      mark: version.work.mark,
      cells: version.work.cells,
      basis: :approved,
      recorded: signed,
      replaces: replacement.plan,
    }

    spec entries = @disturbances.entries()
    spec saved = added
    @disturbances.insert(version.id, added)
    proof one_more_footprint(entries, @disturbances.entries(), version.id, saved)
  }
}

// Whether this is `was` with just these plans withdrawn, and just their new versions added.
pub spec fn State.has_revised(
  self,
  was: State,
  replacements: [Replacement],
  signed: Signature,
) -> Bool {
  identical(self, State { ..was, disturbances: @disturbances })
    and (every each in replacements {
      @shows_withdrawal(was, each, signed) and @shows_version(was, each, signed)
    })
    and every id: Text {
      identical(@disturbances.row(id), was.disturbances.row(id))
        or replacements.any(each => each.plan == id or each.version?.id == id)
    }
}

pub spec fn State.shows_withdrawal(
  self,
  was: State,
  replacement: Replacement,
  signed: Signature,
) -> Bool {
  was.disturbances.row(replacement.plan) is some(plan)
    and @disturbances.row(replacement.plan)
      == Disturbance { ..plan, withdrawn: signed, replaced_by: replacement.version?.id }
}

pub spec fn State.shows_version(
  self,
  was: State,
  replacement: Replacement,
  signed: Signature,
) -> Bool {
  version = replacement.version else return true
  was.disturbances.row(version.id) is none
    and @disturbances.row(version.id) == Disturbance {
      mark: version.work.mark,
      cells: version.work.cells,
      basis: :approved,
      recorded: signed,
      replaces: replacement.plan,
    }
}
