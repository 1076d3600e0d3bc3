// The stored data, and the rules that every change to it has to pass.
import server/saved_state { Tx }
import server/store
import ./role { Role }
import ./variety { Variety }

pub type State { pub varieties: store.Table<Text, Variety> = store.Table() }
pub State is store.Tables

pub const database = saved_state.Database<State>.new()

pub State is saved_state.Stored {
  keeps_members = true

  fn rules(before: State, after: State, edit tx: Tx) {
    // A new table won't compile until it's listed here.
    State { varieties } = after
    is_office = tx.role >= Role.office.rank

    by_office = varieties.all_changes(before.varieties, (_, _, _) => is_office)
    tx.guard_rule("only the office supplies varieties", by_office)
  }
}
