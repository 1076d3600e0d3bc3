// What a forecast has to be. Only claims use this, and it mustn't call the code that it describes.
part of forecast

// A stage's window opens when the crop has its warmth, and closes when it has `visit_span` more. If
// that doesn't come, it closes with the season, which is an estimate.
pub spec fn is_forecast_of(field: Field, season: [Day], stage: Stage, made: Forecast) -> Bool {
  is_reached(field, season, stage.warmth, made.reached)
    and if made.reached is not none and stage.visit_span is some(span) {
      made.closes is some(closes)
        and (is_reached(field, season, stage.warmth + span, closes)
          or (is_reached(field, season, stage.warmth + span, none)
            and closes.on.day_number() == field.planted_on.day_number() + season_days
            and closes.is_estimate))
    } else {
      made.closes is none
    }
}

// The count toward `target` starts at the furthest observed stage that isn't beyond it, from the
// day that it was seen and with that stage's warmth. If there's none, it starts at planting, with
// none.
spec fn is_reached(field: Field, season: [Day], target: Warmth, found: Reached?) -> Bool {
  stages = field.variety.stages
  behind = stages.last_where(stage => stage.warmth <= target and field.observed.has(stage.code))
  ahead = stages.first_where(stage => stage.warmth > target and field.observed.has(stage.code))
  since = seen_on(field, behind) else field.planted_on
  latest = seen_on(field, ahead)
  needed = target.units - (behind?.warmth.units else 0)
  daily = daily_warmth(field, season)
  start = since.day_number() - field.planted_on.day_number()

  reached = found
    else return latest is none and 0 <= start <= daily.size and daily[start..].sum().units < needed
  if reached.counted_from != behind?.code { return false }
  if needed == 0 { return reached.on == since and not reached.is_estimate }

  end = reached.on.day_number() - field.planted_on.day_number()
  0 <= start
    and reached.on <= (latest else reached.on)
    and (every earlier in start..min(end, daily.size + 1) {
      daily[start..earlier].sum().units < needed
    })
    and if start <= end <= daily.size and daily[start..end].sum().units >= needed {
      reached.is_estimate == any day in season[start..end] { day.source is not :measured }
    } else {
      // The count is still short, but a later stage was seen on this day.
      reached.on == latest and reached.is_estimate
    }
}

spec fn seen_on(field: Field, stage: Stage?) -> Date? {
  if stage is some(seen) { field.observed.get(seen.code) } else { none }
}

spec fn daily_warmth(field: Field, season: [Day]) -> [DayWarmth] {
  season.map(day => field.variety.growing_range.warmth_from(day.temperatures))
}
