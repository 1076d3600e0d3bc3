// The stored data, and the rules that every change to it has to pass.
part indexes

import error
import time { Date }
import server/http
import server/members { Members }
import server/private_rows { Private }
import server/saved_state { Tx }
import server/store
import ./dates
import ./field { Field }
import ./forecast { Forecast }
import ./promise { Promise }
import ./role { Role }
import ./variety { Variety }
import ./warmth { Temperatures }
import ./weather { Station }
import ./calendar { Calendar }

// A pass over every field, newest first, that brings its forecast up to date with the office's
// data. `last_done` is a field's id, and `must_repeat` is set if that data changed after the pass
// began. `has_correction` is set if a planted variety changed, as it may have in older data.
pub data Sweep {
  due: Moment,
  last_done: Text? = none,
  must_repeat: Bool = false,
  has_correction: Bool = true,
}

const sweep_key: Str = "all"

pub type State {
  // The ids of the members whom the office has approved.
  pub approvals: store.Table<Text, ()> = store.Table(),

  // By member, for those whose calendar has been set.
  pub calendars: store.Table<Text, Calendar> = store.Table(),

  pub varieties: store.Table<Text, Variety> = store.Table(),
  pub stations: store.Table<Text, Station> = store.Table(),
  pub readings: store.Table<(Text, Date), Temperatures> = store.Table(),  // by station and day
  pub fields: store.Table<Text, Private<Field>, store.InMemory, FieldIndexes> = store.Table(),

  // The id of each assigned field's agronomist. It isn't copied into the field or its promises,
  // since then unassigning all of a member's fields could be too much for one change.
  pub assignments: store.Table<Text, Text, store.InMemory, AssignmentIndexes> = store.Table(),

  // By field, with one for each of its stages.
  pub forecasts: store.Table<Text, List<Forecast>> = store.Table(),

  // By field and stage.
  pub promises: store.Table<(Text, Text), Promise, store.InMemory, PromiseIndexes> = store.Table(),

  // This has one row, under `sweep_key`, while a sweep is under way.
  pub sweeps: store.Table<Text, Sweep, store.InMemory, SweepIndexes> = store.Table(),
}

pub State is store.Tables

pub const database = saved_state.Database<State>.new()

// The members are fetched last, so they have everyone whom the state names.
pub fn state_and_members() -> (Frozen<State>, Frozen<Members>) {
  saved = database.state()
  (saved, database.members())
}

pub fn read_with_members<T: Copy + Owned>(
  request: http.Request,
  look: pure fn(State, Members) -> T fails error.Error,
) -> T {
  (saved, people) = state_and_members()
  saved_state.read(request, saved, state => look(state, people))
}

pub fn State.is_updating(self) -> Bool { @sweeps.size() > 0 }

// Whether a variety's correction may have yet to reach a field.
pub fn State.is_correcting(self) -> Bool { @sweeps.get(sweep_key)?.has_correction == true }

pub fn State.grower_of(self, field_id: Str) -> Text {
  @fields.read(field_id, stored => stored.owner) else panic("the caller has found this field")
}

pub fn State.fields_assigned_to(self, member: Str) -> List<Text> {
  @assignments.all_with_key(it => it.agronomist, member).keys()
}

pub fn State.calendar_of(self, member: Str) -> Calendar {
  @calendars.get(member) else calendar.usual
}

fn State.has_same_weather(self, before: State) -> Bool {
  @stations.all_changes(before.stations, (_, was, now) => was == now)
    and @readings.all_changes(before.readings, (_, was, now) => was == now)
}

fn State.has_same_office_data(self, before: State) -> Bool {
  @varieties.all_changes(before.varieties, (_, was, now) => was == now)
    and @has_same_weather(before)
}

fn State.has_same_planted_varieties(self, before: State) -> Bool {
  @varieties.all_changes(before.varieties, (code, was, now) => {
    was == now or @fields.count_by(it => it.variety, code) == 0
  })
}

fn works_for_firm(people: Members, id: Str) -> Bool {
  people.get(id) is some(member) and member.role > Role.grower.rank
}

// Looks inside a field without asking who wants to know. A claim in main.stet keeps that to the
// rules and the sweep.
pub fn opened(stored: Private<Field>) -> read Field {
  stored.read(private_rows.read_as(stored.owner)) else panic("an owner can read their row")
}

// A sweep has no caller, and only brings the field's copy of its variety up to date.
pub fn is_swept(
  was: Private<Field>,
  now: Private<Field>?,
  varieties: store.Table<Text, Variety>,
) -> Bool {
  unchanged = opened(was)
  variety = varieties.get(unchanged.variety_code) else return false
  now == Private(was.owner, Field { ..unchanged, variety })
}

pub State is saved_state.Stored {
  keeps_members = true

  // Any change to the office's data starts a sweep, so no route can forget to.
  fn add_to_change(before: State, edit after: State, edit tx: Tx) {
    if after.has_same_office_data(before) { return }
    last_done = after.sweeps.get(sweep_key)?.last_done
    has_correction = after.is_correcting() or not after.has_same_planted_varieties(before)
    after.sweeps.put(sweep_key, Sweep {
      due: tx.now,
      last_done,
      must_repeat: last_done is not none,
      has_correction,
    })
  }

  fn rules(before: State, after: State, edit tx: Tx) {
    // A new table won't compile until it's listed here.
    State {
      approvals,
      calendars,
      varieties,
      stations: _,
      readings: _,
      fields,
      assignments,
      forecasts: _,
      promises,
      sweeps: _,
    } = after

    by_office = tx.role >= Role.office.rank or after.has_same_office_data(before)
    tx.guard_rule("only the office supplies varieties and weather", by_office)

    // A field takes pending weather before a correction, so that has to be the order they came in.
    in_order = not after.is_correcting() or after.has_same_weather(before)
    kept_in_order =
      tx.keeps_rule("weather waits until a correction has reached every field", in_order)
    proved require kept_in_order

    approved_by_office = tx.role >= Role.office.rank
      or approvals.all_changes(before.approvals, (_, was, now) => was == now)
    tx.guard_rule("only the office gives or takes approval", approved_by_office)

    own_calendar = tx.role >= Role.office.rank
      or calendars.all_changes(before.calendars, (member, _, _) => member == tx.user_id)
    kept_own_calendar = tx.keeps_rule("only its member or the office sets a calendar", own_calendar)
    proved require kept_own_calendar

    by_approved = fields.all_changes(before.fields, (_, old_row, new_row) => {
      before.approvals.has(tx.user_id)
        or tx.role >= Role.agronomist.rank
        or (old_row is some(was) and is_swept(was, new_row, varieties))
    })

    kept_by_approved = tx.keeps_rule("a grower needs approval to change a field", by_approved)
    proved require kept_by_approved

    by_grower = fields.all_changes(before.fields, (_, old_row, new_row) => {
      was = old_row else return true
      was.owner == tx.user_id
        or tx.role >= Role.agronomist.rank
        or is_swept(was, new_row, varieties)
    })

    kept_by_grower = tx.keeps_rule("a grower changes only their own fields", by_grower)
    proved require kept_by_grower

    // A visit is only dated after today if the clock has been set back.
    stays_on_time = promises.all_changes(before.promises, (_, old_row, new_row) => {
      (some(was), some(now)) = (old_row, new_row) else return true
      today = dates.date_at(tx.now)
      was.visits.all(
        visit => now.covers(visit.date) or not was.covers(visit.date) or visit.date > today
      )
    })

    kept_stays_on_time = tx.keeps_rule("a visit that was on time stays on time", stays_on_time)
    proved require kept_stays_on_time

    // This protects the visits that have been made, but aren't recorded yet.
    on_record = promises.all_changes(before.promises, (key, old_row, new_row) => {
      was = old_row else return true
      now = new_row else return not fields.has(key.0)
      now.keeps_record_of(was, dates.date_at(tx.now))
    })

    kept_on_record = tx.keeps_rule("an announced window stays on record", on_record)
    proved require kept_on_record

    history_stays = tx.role >= Role.office.rank
      or promises.all_changes(before.promises, (_, old_row, new_row) => {
        (some(removed), none) = (old_row, new_row) else return true
        not removed.has_history(dates.date_at(tx.now))
      })

    kept_history = tx.keeps_rule("only the office removes a window that has run out", history_stays)
    proved require kept_history

    observed_stay = tx.role >= Role.office.rank
      or fields.all_changes(before.fields, (_, old_row, new_row) => {
        (some(removed), none) = (old_row, new_row) else return true
        opened(removed).observed.is_empty()
      })

    kept_observed = tx.keeps_rule("only the office removes an observed field", observed_stay)
    proved require kept_observed

    not_by_weather = promises.all_changes(before.promises, ((id, _), old_row, new_row) => {
      (some(was), some(now)) = (old_row, new_row) else return true
      if now.only_adds_to(was) { return true }
      (some(earlier), some(revised)) = (before.fields.get(id), fields.get(id)) else return false
      not opened(revised).grows_like(opened(earlier))
    })

    tx.guard_rule("weather alone withdraws no window", not_by_weather)

    overrides = fields.all_changes(before.fields, (id, old_row, new_row) => {
      (some(was), some(now)) = (old_row, new_row) else return true
      opened(now).observed.all((code, seen) => {
        opened(was).observed.get(code) == seen
          or promises.read((id, code), promised => promised.has_other_windows()) != true
      })
    })

    tx.guard_rule("an observed stage overrides its forecasts", overrides)

    visits_stay = promises.all_changes(before.promises, (_, old_row, new_row) => {
      was = old_row else return true
      was.visits.all(visit => new_row is some(now) and now.visits.has(visit))
    })

    tx.guard_rule("only the office removes a visit", visits_stay or tx.role >= Role.office.rank)

    only_moves_count = fields.all_changes(before.fields, (_, old_row, new_row) => {
      (some(earlier), some(revised)) = (old_row, new_row) else return true
      (was, now) = (opened(earlier), opened(revised))
      counts =
        tx.role < Role.office.rank and (now.place != was.place or now.planted_on != was.planted_on)
      now.corrections - was.corrections == if counts { 1 } else { 0 }
    })

    tx.guard_rule("a correction counts just if it's a move, and not the office's", only_moves_count)

    assigned_by_office = tx.role >= Role.office.rank
      or assignments.all_changes(
        before.assignments,
        (id, _, now) => now is none and not fields.has(id),
      )
    tx.guard_rule("only the office assigns or unassigns a field", assigned_by_office)

    field_exists = assignments.all_changes(
      before.assignments,
      (id, _, now) => now is none or fields.has(id),
    )
      and fields.all_changes(
        before.fields,
        (id, _, now) => now is not none or not assignments.has(id),
      )
    tx.guard_rule("an assigned field exists", field_exists)

    not_to_grower = assignments.all_new_values(
      before.assignments,
      id => copy id,
      id => works_for_firm(tx.members, id),
    )
      and tx.members.new_roles().all(given => {
        works_for_firm(tx.members, given.id)
          or assignments.count_by(it => it.agronomist, given.id) == 0
      })

    tx.guard_rule("no field is assigned to a grower", not_to_grower)

    true_owner = fields.all_new_values(before.fields, row => row.owner, id => id == tx.user_id)
    kept_true_owner = tx.keeps_rule("a field belongs to whoever entered it", true_owner)
    proved require kept_true_owner

    tx.guard_rule(
      "a grower has at most 5,000 fields",
      fields.count_by(it => it.grower, tx.user_id) <= 5_000,
      message: "You have too many fields.",
    )
  }
}
