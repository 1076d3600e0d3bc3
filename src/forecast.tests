import ./march { march }
import ./place { Place }
import ./variety { Variety }
import ./warmth { Degrees, GrowingRange, Temperatures }

const planted_on = march(0)

fn field_with(stages: [Stage], observed: [(Text, Int)]) -> Field {
  Field {
    name: "north",
    place: Place { latitude: 0.0, longitude: 0.0 },
    variety_code: "maize",
    variety: Variety { growing_range: GrowingRange { base: 0, cap: 30 }, stages },
    planted_on,
    observed: Map.of(observed, ((code, day)) => (code, march(day))),
  }
}

// The season repeats these days, each a temperature and whether it was measured.
fn season_of(pattern: [(Int, Bool)]) -> List<Day> {
  List.filled_by(season_days, at => {
    (degrees, is_measured) = pattern[at % pattern.size]
    Day {
      date: march(at + 1),
      temperatures: Temperatures { low: Degrees(degrees), high: Degrees(degrees) },
      source: if is_measured { :measured } else { :nearby_station },
      station: "home",
    }
  })
}

// The first and last day of three stages' windows, when every day is as warm as the next.
fn windows(degrees: Int, observed: [(Text, Int)]) -> List<Text> {
  stages = [("a", 50), ("b", 100), ("c", 720)].map(((code, need)) => Stage {
    code,
    warmth: Warmth(need),
    visit_span: 25,
  })

  for_field(field_with(stages, observed), season_of([(degrees, true)])).map(forecast => {
    (some(opens), some(closes)) = (forecast.reached, forecast.closes) else return "never"
    "{time.days_between(planted_on, opens.on)}-{time.days_between(planted_on, closes.on)}"
  })
}

test "a window runs from the day its stage is reached to the day its span is used up" {
  expect windows(10, []) == ["5-8", "10-13", "72-75"]
}

test "later stages are counted from an observed one" {
  expect windows(10, [("b", 20)]) == ["5-8", "20-23", "82-85"]
}

test "an earlier stage is over by the day that a later one was observed" {
  expect windows(10, [("b", 6)]) == ["5-6", "6-9", "68-71"]
  expect windows(0, [("b", 6)]) == ["6-6", "6-730", "never"]
}

test "a window that is still open closes with the season" {
  expect windows(1, []) == ["50-75", "100-125", "720-730"]
  expect windows(10, [("c", 730)])[2] == "730-730"
}

// A plain model, which grows the crop a day at a time, and moves it to a stage when that's seen.
// It's held short of a stage that will only be seen later.
fn grow_until(field: Field, season: [Day], target: Warmth) -> (Date, Bool)? {
  var grown = Warmth(0), is_estimate = false
  for day in 0..=season_days {
    if day > 0 {
      grown += Warmth.units(season[day - 1].temperatures.low.units * 10)
      if season[day - 1].source is not :measured { is_estimate = true }
    }

    var is_held = false, is_overtaken = false
    for stage in field.variety.stages {
      seen = field.observed.get(stage.code) else continue
      if stage.warmth > target {
        if seen == march(day) { is_overtaken = true }
      } else if seen == march(day) {
        grown = stage.warmth
        is_estimate = false
      } else if seen > march(day) {
        is_held = true
      }
    }

    if grown >= target and not is_held { return (march(day), is_estimate) }
    if is_overtaken { return (march(day), true) }
  }

  none
}

type Few = Int where 0 <= it <= 20
data Step { more_warmth: Few, span: Few, seen_after: Few? }

test "the forecast agrees with a crop that's grown a day at a time" (
  first: Step,
  others: List<Step>,
  days: [(Few, Bool); 7],
) {
  var stages = List<Stage>(), observed = List<(Text, Int)>(), need = 0, seen = 0
  for at, step in [first] + others.first_items(5) {
    need += step.more_warmth * 3 + 1
    stages.push(Stage {
      code: "s{at}",
      warmth: Warmth(need),
      visit_span: Warmth(step.span * 3 + 1),
    })

    seen += step.seen_after else continue
    observed.push(("s{at}", seen))
  }

  (field, season) = (field_with(stages, observed), season_of(days.map(day => (Int(day.0), day.1))))
  for at, Forecast { reached, closes } in for_field(field, season) {
    Stage { warmth: opens_at, visit_span, .. } = stages[at]
    expect reached.map(it => (it.on, it.is_estimate)) == grow_until(field, season, opens_at)
    expect (closes is none) == (reached is none)
    (some(opening), some(closing), some(span)) = (reached, closes, visit_span) else continue
    expected = grow_until(field, season, opens_at + span) else (march(730), true)
    expect (closing.on, closing.is_estimate) == expected and opening.on <= closing.on
  }
}

test "observations are accepted exactly if they're in order and within the season" {
  stages =
    [("a", 50), ("b", 100), ("c", 150)].map(((code, need)) => Stage { code, warmth: Warmth(need) })
  days: [Int?; 6] = [none, -1, 0, 1, 730, 731]
  seen = [("a", each(days)), ("b", each(days)), ("c", each(days))].filter_map(
    ((code, day)) => some((Text(code), try day))
  )
  is_possible = seen.map(it => it.1).is_sorted() and seen.all(it => 0 <= it.1 <= 730)
  expect field_with(stages, seen.reversed()).has_dates_in_order() == is_possible
}
