// What the department has on record. None of it is hidden from anyone who is signed in.
import json { Json }
import time
import server/saved_state { Tx }
import ./drainage { Cell }
import ./regrowth { Mark, Year }

// Who did something, and when. It has their name, since their account may be removed.
pub data Signature is Json { by: Text, at: Moment }

pub fn signature(tx: Tx) -> Signature {
  member = tx.members.get(tx.user_id) else panic("the library has checked the caller's account")
  Signature { by: member.name, at: tx.now }
}

pub fn year_of(now: Moment) -> Year {
  Year.of(time.date(now).year) else panic("the clock is between the years 1 and 9999")
}

// Work is approved before it's done. What's observed has already happened, whatever the caps say.
pub type Basis = approved | observed
pub Basis is Json

pub data Disturbance { mark: Mark, cells: Frozen<List<Cell>>, basis: Basis, recorded: Signature }

pub type SentCells = List<Cell> where not it.is_empty(), "must have at least one cell"

// Returns the cells in order, with each one once.
pub fn distinct(cells: [Cell]) -> List<Cell> {
  var sorted = cells.sorted()
  sorted.dedup()
  sorted
}
