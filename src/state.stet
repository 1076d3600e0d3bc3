// The stored data, and the rules that every change to it has to pass.
import time { Date }
import server/private_rows { Private }
import server/saved_state { Tx }
import server/store
import ./field { Field }
import ./forecast { Forecast }
import ./promise { Promise }
import ./role { Role }
import ./variety { Variety }
import ./warmth { Temperatures }
import ./weather { Station }

pub data FieldIndexes { grower: store.Index<Text> }

pub FieldIndexes is store.Indexes<Text, Private<Field>> {
  fn add_keys(edit self, _id: Text, stored: Private<Field>) { @grower.add(stored.owner) }
}

// Promises by the day that they close, once under their grower and once under `everyone`.
pub data PromiseIndexes { kept: store.Index<(Text, Date)>, not_kept: store.Index<(Text, Date)> }

pub const everyone: Str = ""

pub PromiseIndexes is store.Indexes<(Text, Text), Promise> {
  fn add_keys(edit self, _key: (Text, Text), promised: Promise) {
    // One that has no window goes last.
    closes = promised.window?.closes else Date { year: 9999, month: 12, day: 31 }
    if promised.is_kept() {
      @kept.add((everyone, closes))
      @kept.add((promised.grower, closes))
    } else {
      @not_kept.add((everyone, closes))
      @not_kept.add((promised.grower, closes))
    }
  }
}

pub type State {
  pub varieties: store.Table<Text, Variety> = store.Table(),
  pub stations: store.Table<Text, Station> = store.Table(),
  pub readings: store.Table<(Text, Date), Temperatures> = store.Table(),  // by station and day
  pub fields: store.Table<Text, Private<Field>, store.InMemory, FieldIndexes> = store.Table(),

  // By field, with one for each of its stages.
  pub forecasts: store.Table<Text, List<Forecast>> = store.Table(),

  // By field and stage.
  pub promises: store.Table<(Text, Text), Promise, store.InMemory, PromiseIndexes> = store.Table(),
}

pub State is store.Tables

pub const database = saved_state.Database<State>.new()

pub fn State.grower_of(self, field_id: Str) -> Text {
  @fields.read(field_id, stored => stored.owner) else panic("the caller has found this field")
}

// There is always a station, since a field can't be entered without one, and none is ever removed.
pub fn State.season_of(self, field: Field) -> List<weather.Day> {
  (first, last) = (field.planted_on, field.season_ends())
  around = weather.surroundings(field.place, @stations.all().to_list(), code => {
    rows = @readings.all().after((code, first)).through((code, last))
    var by_date = Map<Date, Temperatures>()
    for row in rows { by_date[row.key().1] = row.value() }
    by_date
  })

  around.season(field.planted_on)
}

pub State is saved_state.Stored {
  keeps_members = true

  fn rules(before: State, after: State, edit tx: Tx) {
    // A new table won't compile until it's listed here.
    State { varieties, stations, readings, fields, forecasts: _, promises: _ } = after
    is_office = tx.role >= Role.office.rank

    by_office = varieties.all_changes(before.varieties, (_, _, _) => is_office)
      and stations.all_changes(before.stations, (_, _, _) => is_office)
      and readings.all_changes(before.readings, (_, _, _) => is_office)
    tx.guard_rule("only the office supplies varieties and weather", by_office)

    is_own = fields.all_old_rows(before.fields, row => row.owner == tx.user_id)
    tx.guard_rule(
      "a grower changes only their own fields",
      is_own or tx.role >= Role.agronomist.rank,
    )

    true_owner = fields.all_new_values(before.fields, row => row.owner, id => id == tx.user_id)
    tx.guard_rule("a field belongs to whoever entered it", true_owner)

    tx.guard_rule(
      "a grower has at most 5,000 fields",
      fields.count_by(it => it.grower, tx.user_id) <= 5_000,
      message: "You have too many fields.",
    )
  }
}
