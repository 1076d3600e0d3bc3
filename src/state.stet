// The stored data. Its parts have the indexes, and the rules that every change has to pass.
part indexes, rules, access_rules, window_rules, field_rules

import time { Date }
import server/members { Members }
import server/private_rows { Private }
import server/saved_state { Tx }
import server/store
import ./calendar { Calendar }
import ./dates
import ./field { Field }
import ./forecast { Forecast }
import ./promise { Promise }
import ./role { Role }
import ./variety { Variety }
import ./warmth { Temperatures }
import ./weather { Station }

// A pass over every field, newest first, that brings its forecast up to date with the office's
// data. `last_done` is a field's id, and `must_repeat` is set if that data changed after the pass
// began. `has_correction` is set if a planted variety changed, as it may have in older data.
pub data Sweep {
  due: Moment,
  last_done: Text? = none,
  must_repeat: Bool = false,
  has_correction: Bool = true,
}

const sweep_key: Str = "all"

pub type State {
  // The ids of the members whom the office has approved.
  pub approvals: store.Table<Text, ()> = store.Table(),

  // By member, for those whose calendar has been set.
  pub calendars: store.Table<Text, Calendar> = store.Table(),

  pub varieties: store.Table<Text, Variety> = store.Table(),
  pub stations: store.Table<Text, Station> = store.Table(),
  pub readings: store.Table<(Text, Date), Temperatures> = store.Table(),  // by station and day
  pub fields: store.Table<Text, Private<Field>, store.InMemory, FieldIndexes> = store.Table(),

  // The id of each assigned field's agronomist. It isn't copied into the field or its promises,
  // since then unassigning all of a member's fields could be too much for one change.
  pub assignments: store.Table<Text, Text, store.InMemory, AssignmentIndexes> = store.Table(),

  // By field, with one for each of its stages.
  pub forecasts: store.Table<Text, List<Forecast>> = store.Table(),

  // By field and stage.
  pub promises: store.Table<(Text, Text), Promise, store.InMemory, PromiseIndexes> = store.Table(),

  // This has one row, under `sweep_key`, while a sweep is under way.
  pub sweeps: store.Table<Text, Sweep, store.InMemory, SweepIndexes> = store.Table(),
}

pub State is store.Tables

pub const database = saved_state.Database<State>.new()

pub fn State.is_updating(self) -> Bool { @sweeps.size() > 0 }

// Whether a variety's correction may have yet to reach a field.
pub fn State.is_correcting(self) -> Bool { @sweeps.get(sweep_key)?.has_correction == true }

pub fn State.grower_of(self, field_id: Str) -> Text {
  @fields.read(field_id, stored => stored.owner) else panic("the caller has found this field")
}

pub fn State.fields_assigned_to(self, member: Str) -> List<Text> {
  @assignments.all_with_key(it => it.agronomist, member).keys()
}

pub fn State.calendar_of(self, member: Str) -> Calendar {
  @calendars.get(member) else calendar.usual
}

// Looks inside a field without asking who wants to know. A claim in main.stet keeps that to the
// rules and the sweep.
pub fn opened(stored: Private<Field>) -> read Field {
  stored.read(private_rows.read_as(stored.owner)) else panic("an owner can read their row")
}
