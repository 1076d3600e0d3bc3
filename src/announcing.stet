// Makes forecasts and announces their windows. Replies show only windows that were saved here, so
// whatever anyone was told is on record.
import error
import time { Date }
import server/private_rows { Private }
import ./field { Field }
import ./forecast { Forecast }
import ./promise { Cause, Promise, Window }
import ./seasons
import ./state { State }

// Saves a new forecast for the field, and announces each window that has moved.
pub fn forecast_field(edit state: State, id: Str, field: Field, cause: Cause, today: Date) {
  claim state.forecasts.row(id) == forecast.for_field(field, seasons.of_field(old state, field))
  claim only_announces(old state, state, id, today)
  claim if cause is :weather { keeps_every_day(old state, state) }

  // Each stage that has a visit is promised, for the window of its saved forecast.
  claim state.forecasts.row(id) is some(made) and every at, stage in field.variety.stages {
    stage.visit_span is none or is_promised(state.promises.row((id, stage.code)), made[at])
  }

  forecasts = forecast.for_field(field, seasons.of_field(state, field))
  for at, stage in field.variety.stages {
    invariant every done in 0..at {
      field.variety.stages[done].visit_span is none
        or is_promised(state.promises.row((id, field.variety.stages[done].code)), forecasts[done])
    }

    if stage.visit_span is none { continue }
    saved = state.promises.get((id, stage.code))
    var promised = saved else Promise(state.grower_of(id))
    promised.announce(window_of(forecasts[at]), cause, today)
    if saved != promised { state.promises.put((id, stage.code), promised) }
  }

  if state.forecasts.get(id) != forecasts { state.forecasts.put(id, forecasts) }
}

// Brings a field up to date with the office's data, and returns it. The weather is applied by
// itself first, so that what it moves is never put down to a cause that withdraws windows.
pub fn catch_up(edit state: State, id: Str, field: Field, today: Date) -> Field {
  claim only_announces(old state, state, id, today)
  claim (old state).varieties.row(field.variety_code) is some(latest)
    and identical(result, Field { ..field, variety: latest })
  claim state.fields.differs_only_at((old state).fields, id)
  claim if result.variety == field.variety {
    identical(state.fields, (old state).fields)
  } else {
    (old state).fields.row(id) is some(was)
      and identical(state.fields.row(id), some(Private(was.owner, result)))
  }

  claim if (old state).varieties.row(field.variety_code) == field.variety {
    keeps_every_day(old state, state)
  }

  claim before forecast_field(_, changed, _, reason, _) {
    reason is :weather or forecast_field(id: changed, field: field, cause: :weather) returned _
  }

  forecast_field(edit state, id, field, :weather, today)
  variety = state.varieties.get(field.variety_code) else panic("a variety is never removed")
  current = Field { ..field, variety }
  if variety != field.variety { save(edit state, id, current, :variety_corrected, today) }
  current
}

// Makes a caller's change to a field, and announces the windows that it moves.
pub fn revise(
  edit state: State,
  id: Str,
  field: Field,
  cause: Cause,
  today: Date,
  change: fn(edit Field),
) {
  // The weather is applied to the field as it was, before any window is put down to another cause.
  claim before forecast_field(_, changed, _, reason, _) {
    reason is :weather or forecast_field(id: changed, field: field, cause: :weather) returned _
  }

  var revised = catch_up(edit state, id, field, today)
  change(edit revised)
  if not revised.has_dates_in_order() {
    fail error.conflict(
      "Observed stages must be in order, and within two years after planting.",
      code: "dates_out_of_order",
    )
  }

  save(edit state, id, revised, cause, today)
}

// Saves the day that a stage was seen to begin. That overrides its older forecasts, even if the
// latest was right and so its window doesn't move.
pub fn save_observation(
  edit state: State,
  id: Str,
  field: Field,
  stage: Str,
  seen: Date,
  today: Date,
) {
  claim only_announces(old state, state, id, today)

  revise(edit state, id, field, :observation, today, revised => { revised.observed[stage] = seen })
  if field.observed.has(stage) { return }
  _ = state.promises.update((id, stage), promised => promised.withdraw_other_windows(today))
}

fn save(edit state: State, id: Str, field: Field, cause: Cause, today: Date) {
  claim only_announces(old state, state, id, today)

  grower = state.grower_of(id)
  state.fields.put(id, Private(grower, field))
  forecast_field(edit state, id, field, cause, today)
}

fn window_of(expected: Forecast) -> Window? {
  claim match (expected.reached, expected.closes) {
    (some(opens), some(closes)) => result?.opens == opens.on and result?.closes == closes.on
    else => result is none
  }

  Window { opens: try expected.reached?.on, closes: try expected.closes?.on }
}

spec fn is_promised(row: Promise?, expected: Forecast) -> Bool {
  promised = row else return false
  (some(opens), some(closes)) =
    (expected.reached, expected.closes) else return promised.window is none
  promised.window?.opens == opens.on and promised.window?.closes == closes.on
}

// Whatever day counted for a visit still does, whether or not a visit is recorded for it yet.
spec fn keeps_every_day(before: State, after: State) -> Bool {
  every key: (Text, Text) {
    if before.promises.row(key) is some(was) {
      after.promises.row(key) is some(now)
        and every day: Date { now.covers_spec(day) or not was.covers_spec(day) }
    }
  }
}

// Only this field's promises have changed, and each still has its visits and its announcements.
spec fn only_announces(before: State, after: State, id: Str, today: Date) -> Bool {
  every key: (Text, Text) {
    (key.0 == id or after.promises.row(key) == before.promises.row(key))
      and if before.promises.row(key) is some(was) {
        after.promises.row(key) is some(now)
          and now.visits == was.visits
          and now.keeps_record_of(was, today)
      }
  }
}
