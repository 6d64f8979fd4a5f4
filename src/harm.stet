// The harm that the service is there to prevent, stated from a stream's side. It goes by
// `flows_into`, the grid and the saved records, and uses nothing of how work is judged. Nothing
// calls this code: `stet prove` proves it.
part proofs/harm

import ./drainage { Basin, Cell, Drainage, flows_to }
import ./forest { Forest }
import ./records { Signature }
import ./regrowth { Mark, Year }
import ./state { State, footprints_in }
import ./survey { Footprint, Outlook }

spec fn cells_upstream(drainage: Drainage, stream: Int) -> Int {
  drainage.stream_of.count(entry => entry is some(fed) and flows_to(drainage.basins, fed, stream))
}

spec fn open_upstream(forest: Forest, stream: Int, year: Year) -> Int {
  Forest { drainage, tables, footprints, .. } = forest
  range_list(0, drainage.stream_of.size).sum(index => {
    if drainage.stream_of.get(index) is some(some(fed)) and flows_to(drainage.basins, fed, stream) {
      survey.open_at(drainage, footprints, [], index, Outlook { tables, proposal: none, year })
    } else {
      0
    }
  })
}

// Whether any capped stream, in any year, has been taken over its cap or further over it.
spec fn harms_a_stream(before: Forest, after: Forest) -> Bool {
  any stream, basin in before.drainage.basins {
    before.caps.get(basin.stream.name) is some(percent) and any year: Year {
      open_upstream(after, stream, year) > cells_upstream(before.drainage, stream) * percent.units
        and open_upstream(after, stream, year) > open_upstream(before, stream, year)
    }
  }
}

// No proposal harms a stream, whatever is on record and whether or not it's approved.
pub fn no_proposal_harms_a_stream(
  edit state: State,
  id: Str,
  work: Mark,
  cells: List<Cell>,
  last_year: Year,
  recorded: Signature,
) -> ProofOnly<Bool> fails nothing {
  claim result

  spec was_valid = state.is_valid()
  spec entries = state.disturbances.entries()
  before = state.forest()
  answer = state.approve_if_it_fits(id, work, cells, last_year, recorded)
  after = state.forest()
  prove if was_valid and answer.verdict is :fits { not harms_a_stream(before, after) } by {
    prove state.disturbances.row(id) is some(saved)
      and is_permutation(state.disturbances.entries(), entries + [(id, saved)])
    if state.disturbances.row(id) is some(saved) {
      one_more_footprint(entries, state.disturbances.entries(), id, saved)
      allowed_work_does_no_harm(before, after, saved.footprint())
    }
  }

  proof_only(if was_valid { not harms_a_stream(before, after) })
}
