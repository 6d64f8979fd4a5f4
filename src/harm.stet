// The harm that the service is there to prevent, stated from a stream's side. It goes by
// `flows_into`, the grid and the saved records, and uses nothing of how work is judged. Nothing
// calls this code: `stet prove` proves it.
part proofs/harm

import ./drainage { Basin, Cell, Drainage, flows_to }
import ./forest { Forest }
import ./holds { hold_due }
import ./records { Replacement, Signature, new_work_in, plans_in }
import ./regrowth { Mark, Year }
import ./state { State, footprints_in, footprints_without, one_more_footprint }
import ./survey { Footprint, Outlook }

spec fn cells_upstream(drainage: Drainage, stream: Int) -> Int {
  drainage.stream_of.count(entry => entry is some(fed) and flows_to(drainage.basins, fed, stream))
}

spec fn open_upstream(forest: Forest, stream: Int, year: Year) -> Int {
  Forest { drainage, tables, footprints, .. } = forest
  range_list(0, drainage.stream_of.size).sum(index => {
    if drainage.stream_of.get(index) is some(some(fed)) and flows_to(drainage.basins, fed, stream) {
      survey.open_at(drainage, footprints, [], index, Outlook { tables, proposal: none, year })
    } else {
      0
    }
  })
}

// Whether any capped stream, in any year, has been taken over its cap or further over it.
spec fn harms_a_stream(before: Forest, after: Forest) -> Bool {
  any stream, basin in before.drainage.basins {
    before.caps.get(basin.stream.name) is some(percent) and any year: Year {
      open_upstream(after, stream, year) > cells_upstream(before.drainage, stream) * percent.units
        and open_upstream(after, stream, year) > open_upstream(before, stream, year)
    }
  }
}

// No proposal harms a stream, whatever is on record and whether or not it's approved.
pub fn no_proposal_harms_a_stream(
  edit state: State,
  id: Str,
  work: Mark,
  cells: List<Cell>,
  last_year: Year,
  recorded: Signature,
) -> ProofOnly<Bool> fails nothing {
  claim result

  spec was_valid = state.is_valid()
  spec entries = state.disturbances.entries()
  before = state.forest()
  answer = state.approve_if_it_fits(id, work, cells, last_year, recorded)
  after = state.forest()
  prove if was_valid and answer.verdict is :fits { not harms_a_stream(before, after) } by {
    prove state.disturbances.row(id) is some(saved)
      and is_permutation(state.disturbances.entries(), entries + [(id, saved)])
    if state.disturbances.row(id) is some(saved) {
      one_more_footprint(entries, state.disturbances.entries(), id, saved)
      allowed_work_does_no_harm(before, after, saved.footprint())
    }
  }

  proof_only(if was_valid { not harms_a_stream(before, after) })
}

// Whether any work that had no hold, in whatever year and on whatever cells, now has one.
spec fn puts_work_on_hold(before: Forest, after: Forest) -> Bool {
  any work: Footprint {
    hold_due(before, work.mark.year, work.cells.value) is none
      and hold_due(after, work.mark.year, work.cells.value) is not none
  }
}

// No revision harms a stream or puts a plan on hold, whether or not it's accepted.
pub fn no_revision_does_harm(
  edit state: State,
  replacements: [Replacement],
  last_year: Year,
  signed: Signature,
) -> ProofOnly<Bool> fails nothing {
  proved require replacements.all_distinct(each => each.plan)
  claim result

  spec was_valid = state.is_valid()
  spec entries = state.disturbances.entries()
  (before, rest) = (state.forest(), state.forest_without(plans_in(replacements)))
  misfit = state.revise_if_it_fits(replacements, last_year, signed)
  after = state.forest()
  prove if misfit is none { adds_no_excess(before, after) } by {
    allowed_revision_adds_no_excess(
      before,
      rest,
      after,
      entries,
      plans_in(replacements),
      new_work_in(replacements),
    )
  }

  proof no_excess_no_holds(before, after)
  prove if was_valid { not harms_a_stream(before, after) } by { no_excess_no_harm(before, after) }
  proof_only(
    not puts_work_on_hold(before, after) and if was_valid { not harms_a_stream(before, after) }
  )
}
