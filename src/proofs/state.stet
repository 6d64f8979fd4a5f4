// The lemmas for the claims in state.stet and state/revising.stet.
part of state

pub proof fn one_more_footprint(
  was: [(Text, Disturbance)],
  now: [(Text, Disturbance)],
  id: Text,
  added: Disturbance,
) {
  require added.withdrawn is none, is_permutation(now, was + [(id, added)])
  claim is_permutation(footprints_in(now), footprints_in(was) + [added.footprint()])
}

// A revision's two steps, which `has_revised` puts together.

spec fn State.has_withdrawn(
  self,
  was: State,
  replacements: [Replacement],
  signed: Signature,
) -> Bool {
  identical(self, State { ..was, disturbances: @disturbances })
    and (every each in replacements { @shows_withdrawal(was, each, signed) })
    and every id: Text {
      identical(@disturbances.row(id), was.disturbances.row(id))
        or replacements.any(each => each.plan == id)
    }
}

spec fn State.has_added(self, was: State, replacements: [Replacement], signed: Signature) -> Bool {
  identical(self, State { ..was, disturbances: @disturbances })
    and (every each in replacements { @shows_version(was, each, signed) })
    and every id: Text {
      identical(@disturbances.row(id), was.disturbances.row(id))
        or replacements.any(each => each.version?.id == id)
    }
}

spec fn have_same_ids(now: [(Text, Disturbance)], was: [(Text, Disturbance)]) -> Bool {
  now.size == was.size and every at, entry in was { now[at].0 == entry.0 }
}

proof fn withdrawn_are_left_out(
  was: [(Text, Disturbance)],
  now: [(Text, Disturbance)],
  ids: [Text],
) {
  require now.size == was.size,
    every at, entry in was {
      if ids.has(entry.0) { now[at].1.withdrawn is not none } else { now[at].1 == entry.1 }
    }

  claim footprints_in(now) == footprints_without(was, ids)

  if was.size > 0 {
    withdrawn_are_left_out(was[..was.size - 1], now[..was.size - 1], ids)
  }
}

// Later versions can't make up for one that doesn't fit.
proof fn misfit_is_final(rest: Forest, replacements: [Replacement], count: Size) {
  require count <= replacements.size, not rest.allows_in_turn(new_work_in(replacements[..count]))
  claim not rest.allows_in_turn(new_work_in(replacements))

  if count < replacements.size {
    misfit_is_final(rest, replacements[..replacements.size - 1], count)
  }
}
