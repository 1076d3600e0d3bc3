// The stored data, and the rules that every change to it has to pass.
import time { Date }
import server/saved_state { Tx }
import server/store
import ./role { Role }
import ./variety { Variety }
import ./warmth { Temperatures }
import ./weather { Station }

pub type State {
  pub varieties: store.Table<Text, Variety> = store.Table(),
  pub stations: store.Table<Text, Station> = store.Table(),
  pub readings: store.Table<(Text, Date), Temperatures> = store.Table(),  // by station and day
}

pub State is store.Tables

pub const database = saved_state.Database<State>.new()

pub State is saved_state.Stored {
  keeps_members = true

  fn rules(before: State, after: State, edit tx: Tx) {
    // A new table won't compile until it's listed here.
    State { varieties, stations, readings } = after
    is_office = tx.role >= Role.office.rank

    by_office = varieties.all_changes(before.varieties, (_, _, _) => is_office)
      and stations.all_changes(before.stations, (_, _, _) => is_office)
      and readings.all_changes(before.readings, (_, _, _) => is_office)
    tx.guard_rule("only the office supplies varieties and weather", by_office)
  }
}
