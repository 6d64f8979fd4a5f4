// What the department has on record, and the shapes that its routes share.
import json { Json }
import time
import server/http
import server/private_rows { Private }
import server/saved_state { Tx }
import ./drainage { Cell }
import ./regrowth { Mark, Year }
import ./roles { Action }
import ./survey { Footprint }

// Who did something, and when. It has their name, since their account may be removed.
pub data Signature is Json { by: Text, at: Moment }

pub fn signature(tx: Tx) -> Signature {
  member = tx.members.get(tx.user_id) else panic("the library has checked the caller's account")
  Signature { by: member.name, at: tx.now }
}

pub fn year_of(now: Moment) -> Year {
  Year.of(time.date(now).year) else panic("the clock is between the years 1 and 9999")
}

// Work is approved before it's done. What's observed has already happened, whatever the caps say.
pub type Basis = approved | observed

// A withdrawn disturbance no longer counts, but stays on record. `replaces` and `replaced_by` have
// the ids of the versions before and after it, if it's a plan that was revised.
pub data Disturbance {
  mark: Mark,
  cells: Frozen<List<Cell>>,
  basis: Basis,
  recorded: Signature,
  withdrawn: Signature? = none,
  replaces: Text? = none,
  replaced_by: Text? = none,
}

pub fn Disturbance.footprint(self) -> Footprint { Footprint { mark: @mark, cells: @cells } }

// Once a disturbance's year has begun, the ground may really be open. Freeing its room is then a
// correction of the record, and no longer a change of plan.
pub fn Disturbance.action_to_withdraw(self, now: Moment) -> Action {
  if @mark.year > year_of(now) { :plan_work } else { :correct_history }
}

// One part of a revision: the id of a plan to withdraw, and any version that takes its place.
pub data Replacement { plan: Text, version: Version? }
pub data Version { id: Text, work: Footprint }

pub fn plans_in(replacements: [Replacement]) -> List<Text> {
  replacements.map<Text>(each => each.plan)
}

pub spec fn new_work_in(replacements: [Replacement]) -> [Footprint] {
  claim every each in replacements {
    if each.version is some(version) { result.has(version.work) }
  }

  last = replacements.last() else return []
  earlier = new_work_in(replacements[..replacements.size - 1])
  if last.version is some(version) { earlier + [version.work] } else { earlier }
}

pub type Reason = Text where not it.is_blank() and it.size <= 10_000, "must have 1 to 10,000 bytes"

// An area has no name and no signature, since either might hint at its reason.
pub data ProtectedArea { cells: Frozen<List<Cell>>, reason: Private<Reason> }

pub type SentCells = List<Cell> where not it.is_empty(), "must have at least one cell"

// Returns the cells in order, with each one once.
pub fn distinct(cells: [Cell]) -> List<Cell> {
  claim every cell: Cell { result.has(cell) == cells.has(cell) }

  var sorted = cells.sorted()
  sorted.dedup()
  sorted
}

// The reply to a request that adds a record.
pub data Recorded is Json { id: Text }

// The page of a list that a request asks for.
pub data Wanted is http.Query { from: Text = "", limit: PageSize = 100 }
pub type PageSize = Int where 1 <= it <= 1000
