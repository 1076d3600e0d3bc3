// What a forecast has to be. Only claims use this, and it mustn't call the code that it describes.
part of forecast

// A stage's window opens when the crop has its warmth, and closes when it has `visit_span` more. If
// that doesn't come, it closes with the season, which is an estimate.
pub spec fn is_forecast_of(field: Field, season: [Day], stage: Stage, made: Forecast) -> Bool {
  is_reached(field, season, stage.warmth, made.reached)
    and if made.reached is not none and stage.visit_span is some(span) {
      made.closes is some(closes)
        and (is_reached(field, season, stage.warmth + span, closes)
          or (is_reached(field, season, stage.warmth + span, none)
            and closes.on.day_number() == field.planted_on.day_number() + season_days
            and closes.is_estimate))
    } else {
      made.closes is none
    }
}

// `found` is the first day by whose end the count has reached `target`, or the day that a later
// stage was seen if that's sooner. The count begins with the warmth of the stage that it starts at.
spec fn is_reached(field: Field, season: [Day], target: Warmth, found: Reached?) -> Bool {
  opaque

  behind = counted_from(field, target)
  ahead = field.variety.stages.first_where(
    stage => stage.warmth > target and field.observed.has(stage.code)
  )
  latest = seen_on(field, ahead)
  needed = target.units - (behind?.warmth.units else 0)
  daily = daily_warmth(field, season)
  start = day_of(field, start_date(field, target))

  reached = found
    else return latest is none and 0 <= start <= daily.size and daily[start..].sum().units < needed
  if reached.counted_from != behind?.code { return false }
  if needed == 0 {
    return reached.on == start_date(field, target) and not reached.is_estimate
  }

  end = day_of(field, reached.on)
  0 <= start <= daily.size
    and reached.on <= (latest else reached.on)
    and (every earlier in start..min(end, daily.size + 1) {
      daily[start..earlier].sum().units < needed
    })
    and if start <= end <= daily.size and daily[start..end].sum().units >= needed {
      reached.is_estimate == any day in season[start..end] { day.source is not :measured }
    } else {
      // The count is still short, but a later stage was seen on this day.
      reached.on == latest and reached.is_estimate
    }
}

// The furthest observed stage that isn't beyond `target`.
spec fn counted_from(field: Field, target: Warmth) -> Stage? {
  field.variety.stages.last_where(
    stage => stage.warmth <= target and field.observed.has(stage.code)
  )
}

// The count takes the days after this one.
spec fn start_date(field: Field, target: Warmth) -> Date {
  seen_on(field, counted_from(field, target)) else field.planted_on
}

spec fn day_of(field: Field, date: Date) -> Int {
  date.day_number() - field.planted_on.day_number()
}

spec fn seen_on(field: Field, stage: Stage?) -> Date? {
  if stage is some(seen) { field.observed.get(seen.code) } else { none }
}

spec fn daily_warmth(field: Field, season: [Day]) -> [DayWarmth] {
  season.map(day => field.variety.growing_range.warmth_from(day.temperatures))
}

// Once a stage has been seen, the weather up to and including that day moves no window from that
// stage on. So warmth that brought the crop to that stage is never counted again.
pub proof fn weather_before_an_observation_is_spent(
  field: Field,
  season: [Day],
  other: [Day],
  observed: Size,
  seen: Date,
  later: Size,
) {
  require season.size == season_days, other.size == season_days, field.has_dates_in_order()
  require for_field(field, season) returns _, for_field(field, other) returns _
  require observed <= later < field.variety.stages.size
  require field.observed.get(field.variety.stages[observed].code) == seen
  require every at, day in season { day_of(field, day.date) == at + 1 }
  require every at, day in season {
    day.date.day_number() <= seen.day_number() or day == other[at]
  }

  claim for_field(field, season)[later] == for_field(field, other)[later]

  stage = field.variety.stages[later]
  prove is_forecast_of(field, season, stage, for_field(field, season)[later])
  prove is_forecast_of(field, other, stage, for_field(field, other)[later])
  later_counts_agree(field, season, other, observed, seen, stage.warmth)
  if stage.visit_span is some(span) {
    later_counts_agree(field, season, other, observed, seen, stage.warmth + span)
  }
}

// A date that isn't marked as an estimate would be the same whatever the estimated days' weather.
pub proof fn an_unmarked_date_rests_on_measurements(
  field: Field,
  season: [Day],
  other: [Day],
  index: Size,
) {
  require season.size == season_days, other.size == season_days, field.has_dates_in_order()
  require for_field(field, season) returns _, for_field(field, other) returns _
  require index < field.variety.stages.size
  require every at, day in season { day.source is not :measured or day == other[at] }

  spec made = for_field(field, season)[index]
  spec remade = for_field(field, other)[index]
  claim if made.reached?.is_estimate == false { remade.reached == made.reached }
  claim if made.reached?.is_estimate == false and made.closes?.is_estimate == false {
    remade.closes == made.closes
  }

  stage = field.variety.stages[index]
  measured_counts_agree(field, season, other, stage.warmth)
  if stage.visit_span is some(span) {
    measured_counts_agree(field, season, other, stage.warmth + span)
  }
}

proof fn later_counts_agree(
  field: Field,
  season: [Day],
  other: [Day],
  observed: Size,
  seen: Date,
  target: Warmth,
) {
  require season.size == other.size, field.has_dates_in_order()
  require observed < field.variety.stages.size, field.variety.stages[observed].warmth <= target
  require field.observed.get(field.variety.stages[observed].code) == seen
  require every at, day in season { at < day_of(field, seen) or day == other[at] }
  claim every a: Reached? {
    every b: Reached? {
      if is_reached(field, season, target, a) and is_reached(field, other, target, b) { a == b }
    }
  } by {
    prove seen <= start_date(field, target)
    prove day_of(field, seen) <= day_of(field, start_date(field, target))
    if 0 <= day_of(field, start_date(field, target)) <= season.size {
      counts_agree(field, season, other, target, a, b, season.size)
    }
  }
}

proof fn measured_counts_agree(field: Field, season: [Day], other: [Day], target: Warmth) {
  require season.size == other.size
  require every at, day in season { day.source is not :measured or day == other[at] }
  claim every a: Reached {
    every b: Reached? {
      if not a.is_estimate
          and is_reached(field, season, target, a)
          and is_reached(field, other, target, b) {
        b == a
      }
    }
  } by {
    if 0 <= day_of(field, start_date(field, target)) <= day_of(field, a.on) <= season.size {
      counts_agree(field, season, other, target, a, b, day_of(field, a.on))
    }
  }
}

// A count depends on no day outside it. It ends by `end`, or else that's the season's last day.
proof fn counts_agree(
  field: Field,
  season: [Day],
  other: [Day],
  target: Warmth,
  a: Reached?,
  b: Reached?,
  end: Int,
) {
  spec start = day_of(field, start_date(field, target))

  require season.size == other.size, 0 <= start <= end <= season.size
  require every at in start..end { season[at] == other[at] }
  require end == season.size
    or (a is some(found) and not found.is_estimate and day_of(field, found.on) == end)
  require is_reached(field, season, target, a), is_reached(field, other, target, b)

  claim a == b

  (ours, theirs) = (daily_warmth(field, season), daily_warmth(field, other))
  prove every day in start..=end { ours[start..day] == theirs[start..day] }
  prove every day in start..=season.size { theirs[start..day].sum() <= theirs[start..].sum() }
}
