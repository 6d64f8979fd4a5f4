// The stored data, and the rules that every change to it has to pass.
import server/saved_state { Tx }
import server/store
import ./regrowth

// The key of the one row in a table that holds a single large value. As a plain field of State,
// the value would be copied by every change.
const current = "current"

pub type State { regrowth: store.Table<Text, regrowth.Tables> = store.Table() }
pub State is store.Tables

pub const database = saved_state.Database<State>.new()

pub fn State.regrowth_tables(self) -> regrowth.Tables {
  @regrowth.get(current) else regrowth.no_regrowth
}

pub fn State.set_regrowth_tables(edit self, take tables: regrowth.Tables) {
  @regrowth.put(current, tables)
}

pub State is saved_state.Stored {
  keeps_members = true

  fn rules(_before: State, _after: State, edit _tx: Tx) {}
}
