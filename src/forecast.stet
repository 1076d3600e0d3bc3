// When a field reaches each stage. Days are numbered from planting, which is day 0, so the warmth
// of the days after `a` and through `b` is `daily[a..b]`.
part counting

import time { Date }
import ./dates
import ./field { Field }
import ./variety { Stage }
import ./warmth { DayWarmth, Warmth }
import ./weather { Day, season_days }

// `counted_from` is the observed stage that the count began at, or none for planting.
pub data Reached { on: Date, is_estimate: Bool, counted_from: Text? }

// `reached` is none if the season isn't warm enough. So is `closes`, which ends the visit's window,
// and which a stage without a visit never has.
pub data Forecast { reached: Reached?, closes: Reached? }

// Returns a forecast for each of the field's stages, given its `season` of weather.
pub fn for_field(field: Field, season: [Day]) -> List<Forecast> {
  require season.size == season_days, field.has_dates_in_order()
  claim result.size == field.variety.stages.size
  claim every at, stage in field.variety.stages { is_forecast_of(field, season, stage, result[at]) }

  daily = season.map(day => field.variety.growing_range.warmth_from(day.temperatures))
  List.filled_by(field.variety.stages.size, at => for_stage(field, season, daily, at))
}

fn for_stage(field: Field, season: [Day], daily: [DayWarmth], at: Size) -> Forecast {
  require at < field.variety.stages.size
  proved require daily == daily_warmth(field, season)
  claim is_forecast_of(field, season, field.variety.stages[at], result)

  // An observed stage is dated as it was seen, whatever the weather.
  claim if field.observed_on(field.variety.stages[at]) is some(seen) {
    result.reached is some(reached) and reached.on == seen
  }

  stage = field.variety.stages[at]
  reached = reach(field, season, daily, stage.warmth)
    else return Forecast { reached: none, closes: none }
  span = stage.visit_span else return Forecast { reached, closes: none }
  with_season = Reached { ..reached, on: field.season_ends(), is_estimate: true }
  Forecast { reached, closes: reach(field, season, daily, stage.warmth + span) else with_season }
}

// Finds when the crop has `target` warmth, counting from the last observed stage on the way there.
fn reach(field: Field, season: [Day], daily: [DayWarmth], target: Warmth) -> Reached? {
  proved require daily == daily_warmth(field, season)
  claim is_reached(field, season, target, result)

  stages = field.variety.stages
  behind = stages.last_where(stage => stage.warmth <= target and field.observed.has(stage.code))
  ahead = stages.first_where(stage => stage.warmth > target and field.observed.has(stage.code))
  var start = 0, needed = target
  if behind is some(stage) and field.observed_on(stage) is some(seen) {
    if stage.warmth == target {
      return Reached { on: seen, is_estimate: false, counted_from: stage.code }
    }

    start = time.days_between(field.planted_on, seen)
    needed = target - stage.warmth
  }

  counted = day_with_warmth(daily, start, needed).map(day => Reached {
    on: dates.days_after(field.planted_on, day),
    is_estimate: season[start..day].any(each => each.source.is_estimate),
    counted_from: behind?.code,
  })

  // A crop that was seen further on had got this far by then, whatever the count says.
  if ahead is some(stage) and field.observed_on(stage) is some(seen) {
    if counted is some(found) and found.on <= seen { return counted }
    return Reached { on: seen, is_estimate: true, counted_from: behind?.code }
  }

  counted
}

// Returns the first day by whose end the days after `start` have brought `needed` warmth.
fn day_with_warmth(daily: [DayWarmth], start: Size, needed: Warmth) -> Size? {
  require start <= daily.size, needed > 0
  claim if result is some(day) {
    start < day <= daily.size and daily[start..day].sum() >= needed
  }

  claim every earlier in start..(result else daily.size + 1) {
    daily[start..earlier].sum() < needed
  }

  var total = Warmth(0)
  for at in start..daily.size {
    total += daily[at]
    if total >= needed { return at + 1 }
  }

  none
}
