// Why what's saved for a revision is what its changes asked for.
part of revisions

spec fn Change.stands_for(self, state: State, replacement: Replacement) -> Bool {
  replacement.plan == @id
    and state.disturbances.row(@id) is some(plan)
    and match replacement.version {
      none => @withdraw is not none
      some(version) => @withdraw is none and version.work == @applied_to(plan)
    }
}

proof fn revised_row_follows(
  was: State,
  now: State,
  id: Text,
  changes: [Change],
  replacements: [Replacement],
  signed: Signature,
  this_year: Year,
) {
  require now.has_revised(was, replacements, signed), replacements.size == changes.size
  require every at, change in changes {
    change.can_be_made(was, this_year) and change.stands_for(was, replacements[at])
  }

  claim row_follows(was, now, id, ids_in(changes), this_year)
}
