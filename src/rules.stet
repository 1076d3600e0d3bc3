// What happens to every change before it's saved: it may start a sweep, and it has to pass the
// rules.
part of state

pub State is saved_state.Stored {
  keeps_members = true

  // Any change to the office's data starts a sweep, so no route can forget to.
  fn add_to_change(before: State, edit after: State, edit tx: Tx) {
    if has_same_office_data(before, after) { return }
    last_done = after.sweeps.get(sweep_key)?.last_done
    has_correction = after.is_correcting() or not has_same_planted_varieties(before, after)
    after.sweeps.put(sweep_key, Sweep {
      due: tx.now,
      last_done,
      must_repeat: last_done is not none,
      has_correction,
    })
  }

  // Both `guard_rule` and `keeps_rule` test a rule at each save, and refuse a change that breaks it
  // with a 500. So both keep the data safe. `keeps_rule`, with its `proved require`, also proves
  // that no route or sweep ever gets that 500. Use it where the prover can follow every route,
  // which it couldn't for the count of corrections. It has to be written here, and not in a helper.
  // The guarded rules have no such proof, and README.md calls them "checked at each save".
  fn rules(before: State, after: State, edit tx: Tx) {
    // A new table won't compile until it's listed here, so that its rules aren't forgotten.
    State {
      approvals: _,
      calendars: _,
      varieties: _,
      stations: _,
      readings: _,
      fields: _,
      assignments: _,
      forecasts: _,
      promises: _,
      sweeps: _,
    } = after

    // Who may change what.
    approved =
      tx.keeps_rule("a grower needs approval to change a field", is_by_approved(before, after, tx))
    proved require approved

    own_fields =
      tx.keeps_rule("a grower changes only their own fields", may_change_fields(before, after, tx))
    proved require own_fields

    true_owner =
      tx.keeps_rule("a field belongs to whoever entered it", owns_new_fields(before, after, tx))
    proved require true_owner

    own_calendar = tx.keeps_rule(
      "only its member or the office sets a calendar",
      may_set_calendars(before, after, tx),
    )
    proved require own_calendar

    history_stays = tx.keeps_rule(
      "only the office removes a window that has run out",
      may_remove_windows(before, after, tx),
    )
    proved require history_stays

    observed_stay = tx.keeps_rule(
      "only the office removes an observed field",
      may_remove_fields(before, after, tx),
    )
    proved require observed_stay

    tx.guard_rule("only the office removes a visit", may_remove_visits(before, after, tx))
    tx.guard_rule("only the office supplies varieties and weather", may_supply(before, after, tx))
    tx.guard_rule("only the office gives or takes approval", may_approve(before, after, tx))
    tx.guard_rule("only the office assigns or unassigns a field", may_assign(before, after, tx))

    // What may happen to a window, whoever makes the change.
    on_time = tx.keeps_rule(
      "a visit that was on time stays on time",
      visits_stay_on_time(before, after, tx.now),
    )
    proved require on_time

    on_record = tx.keeps_rule(
      "an announced window stays on record",
      windows_stay_on_record(before, after, tx.now),
    )
    proved require on_record

    in_order = tx.keeps_rule(
      "weather waits until a correction has reached every field",
      weather_waits(before, after),
    )
    proved require in_order

    tx.guard_rule("weather alone withdraws no window", withdraws_only_if_revised(before, after))
    tx.guard_rule("an observed stage overrides its forecasts", observations_override(before, after))

    // Assignments and limits.
    tx.guard_rule("an assigned field exists", assigned_fields_exist(before, after))
    tx.guard_rule("no field is assigned to a grower", assigns_no_grower(before, after, tx.members))
    tx.guard_rule(
      "a correction counts just if it's a move, and not the office's",
      counts_just_moves(before, after, tx),
    )

    // No route tests this one itself. Its message makes the refusal a 409.
    tx.guard_rule(
      "a grower has at most 5,000 fields",
      after.fields.count_by(it => it.grower, tx.user_id) <= 5_000,
      message: "You have too many fields.",
    )
  }
}

fn has_same_weather(before: State, after: State) -> Bool {
  after.stations.all_changes(before.stations, (_, was, now) => was == now)
    and after.readings.all_changes(before.readings, (_, was, now) => was == now)
}

fn has_same_office_data(before: State, after: State) -> Bool {
  after.varieties.all_changes(before.varieties, (_, was, now) => was == now)
    and has_same_weather(before, after)
}

fn has_same_planted_varieties(before: State, after: State) -> Bool {
  after.varieties.all_changes(before.varieties, (code, was, now) => {
    was == now or after.fields.count_by(it => it.variety, code) == 0
  })
}
