// Proves that what a contractor reads doesn't depend on why an area is protected. Nothing calls
// this code: `stet prove` proves it. Add a case to `Read` for each new route that reads.
import error
import server/http { SignedIn }
import server/private_rows { Private }
import ./answers
import ./area_search { Search }
import ./basins
import ./disturbances
import ./drainage
import ./proposals
import ./protection
import ./records { ProtectedArea, Reason, Wanted }
import ./regrowth { Year }
import ./replan
import ./roles { Role }
import ./state { State }

// Every route that reads the forest's tables, with its inputs. The library's `page` is closed to
// proofs, so the list of areas is here as its rows, each of which a search may leave out.
pub type Read =
  | map
  | regrowth
  | basins(Year)
  | check(Moment, proposals.Proposal)
  | disturbances(Year, Wanted, disturbances.Filter)
  | disturbance(Year, id: Text)
  | replan(this_year: Year, last_year: Year)
  | area(id: Text)
  | listed_area(id: Text, searched_for: Text)

type Reply =
  | map(drainage.StreamGrid)
  | regrowth(regrowth.Tables)
  | basins(basins.Basins)
  | answer(answers.AnswerView)
  | entries(disturbances.Entries)
  | entry(disturbances.Entry)
  | suggestion(replan.Suggestion)
  | area(protection.AreaView)
  | listed_area(protection.AreaView?)
  | refusal(error.Error)

fn reply_to(state: State, caller: SignedIn<Text>, asked: Read) -> Reply {
  match asked {
    :map => :map(state.drainage().stream_grid())
    :regrowth => :regrowth(state.regrowth_tables())
    :basins(year) => :basins(basins.report(state.forest(), year))
    :check(now, proposal) => :answer(proposals.dry_run(state, now, proposal))
    :disturbances(this_year, wanted, filter) =>
      :entries(disturbances.page_of_entries(state, this_year, wanted, filter))
    :disturbance(this_year, id) => :entry(disturbances.full_entry(state, this_year, id))
    :replan(this_year, last_year) => :suggestion(replan.suggest(state, this_year, last_year))
    :area(id) => :area(protection.full_view(state, caller, id))
    :listed_area(id, text) => {
      area = error.found(state.protected_areas.get(id))
      :listed_area(protection.listed(caller, id, area, Search.of(state, text)))
    }
  }
}

fn outcome_of(state: State, caller: SignedIn<Text>, asked: Read) -> Reply {
  reply_to(state, caller, asked) catch refusal { :refusal(refusal) }
}

// Giving an area another reason changes no reply or refusal, for anyone who isn't staff.
pub fn a_reason_changes_no_reply(
  edit state: State,
  caller: SignedIn<Text>,
  asked: Read,
  id: Str,
  other_reason: Private<Reason>,
) -> ProofOnly<Bool> fails nothing {
  claim result

  // This doesn't ask `roles.may`, or a mistake there would change the rule along with the code.
  if [Role.council.rank, Role.ecologist.rank, Role.forester.rank].has(caller.role) {
    return proof_only(true)
  }

  area = state.protected_areas.get(id) else return proof_only(true)

  (before, forest_before) = (outcome_of(state, caller, asked), state.forest())
  spec entries = state.protected_areas.entries()
  state.protected_areas.put(id, ProtectedArea { ..area, reason: other_reason })
  (after, forest_after) = (outcome_of(state, caller, asked), state.forest())

  // The forest has only the areas' cells, and most replies are made from that.
  prove identical(
    entries.map(((_, each)) => each.cells),
    state.protected_areas.entries().map(((_, each)) => each.cells),
  )
  prove identical(forest_before.protected, forest_after.protected)
  prove identical(forest_before, forest_after)

  // The other replies are made from rows, so each kind of read is taken in turn.
  prove identical(before, after) by { cases asked }
  proof_only(identical(before, after))
}
