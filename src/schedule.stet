// Chooses a day for each visit. A visit is known by its position in `usable`, which has each one's
// usable days, in the order of the pending list. A day is known by its position in `days`.
part fullest

import time { Date }
import ./promise { Window }

pub data Day { date: Date, room: Size }

// `planned` has each day's visits. A visit that can wait until after the last day is in neither.
pub data Schedule { planned: List<List<Size>>, unplaced: List<Size> }

spec fn can_use(usable: Window?, day: Day) -> Bool {
  usable is some(window) and window.opens <= day.date <= window.closes
}

// `chosen` gives each visit a day that it can use, or none, and overfills no day.
spec fn is_allowed(usable: [Window?], days: [Day], chosen: [Size?]) -> Bool {
  chosen.size == usable.size
    and (every visit, choice in chosen {
      if choice is some(day) { day < days.size and can_use(usable[visit], days[day]) }
    })
    and every day in 0..days.size { load(chosen, day) <= days[day].room }
}

spec fn load(chosen: [Size?], day: Int) -> Int {
  chosen.count(choice => choice is some(on) and on == day)
}

spec fn placed(chosen: [Size?]) -> Int { chosen.count(choice => choice is not none) }

pub spec fn are_in_order(days: [Day]) -> Bool {
  every later in 0..days.size {
    every earlier in 0..later { days[earlier].date < days[later].date }
  }
}

// The soonest last usable day goes first, and ties keep the pending list's order.
spec fn goes_before(usable: [Window?], first: Int, second: Int) -> Bool {
  0 <= first < usable.size
    and 0 <= second < usable.size
    and usable[first] is some(one)
    and usable[second] is some(other)
    and (one.closes < other.closes or (one.closes == other.closes and first < second))
}

// The visit only passes a day that it could use if that day is full of visits that go before it.
spec fn waits_its_turn(usable: [Window?], days: [Day], chosen: [Size?], visit: Int) -> Bool {
  0 <= visit < min(usable.size, chosen.size) and every day in 0..days.size {
    if can_use(usable[visit], days[day]) and day < (chosen[visit] else days.size) {
      load(chosen, day) == days[day].room
        and every other, choice in chosen { choice != day or goes_before(usable, other, visit) }
    }
  }
}

pub fn fill(usable: [Window?], days: [Day]) -> Schedule {
  require not days.is_empty()
  proved require are_in_order(days)
  claim result.planned.size == days.size
  claim every day, taken in result.planned { taken.size <= days[day].room }
  claim every day, taken in result.planned {
    every visit in taken { visit < usable.size and can_use(usable[visit], days[day]) }
  }

  // No visit appears twice.
  claim every taken in result.planned { taken.all_distinct(visit => visit) }
  claim result.unplaced.all_distinct(visit => visit)
  claim every day, taken in result.planned {
    every visit in taken {
      not result.unplaced.has(visit)
        and every earlier in 0..day { not result.planned[earlier].has(visit) }
    }
  }

  // A visit is unplaced just if it got no day, and can use none after the last.
  claim every visit in 0..usable.size {
    result.unplaced.has(visit)
      == (not (usable[visit] is some(window) and window.closes > days[days.size - 1].date)
        and every taken in result.planned { not taken.has(visit) })
  }

  // No other choice of usable days fits more visits.
  claim every other: List<Size?> {
    if is_allowed(usable, days, other) { placed(other) <= result.planned.sum(taken => taken.size) }
  }

  ends = days[days.size - 1].date
  visits: List<Size> = List.filled_by(usable.size, visit => visit)
  by_urgency = visits.sorted_by(visit => usable[visit]?.closes else ends)
  chosen = choose_days(usable, days, by_urgency)
  planned = List.filled_by(days.size, day => visits_on(day, chosen, by_urgency))
  proof loads_add_up(chosen, planned)
  Schedule {
    planned,
    unplaced: visits.filter(
      visit => chosen[visit] is none and (usable[visit]?.closes else ends) <= ends
    ),
  }
}

fn visits_on(day: Size, chosen: [Size?], order: [Size]) -> List<Size> {
  proved require is_permutation(order, range_list(0, chosen.size))
  claim result.size == load(chosen, day)
  claim result.all_distinct(visit => visit)
  claim every visit in result { visit < chosen.size and chosen[visit] == day }
  claim every visit, choice in chosen { choice != day or result.has(visit) }

  order.filter(visit => chosen[visit] == day)
}

// Each visit in turn takes its first day with room left. That comes to the same as each day in turn
// taking the most urgent visits that are left.
fn choose_days(usable: [Window?], days: [Day], by_urgency: [Size]) -> List<Size?> {
  proved require is_permutation(by_urgency, range_list(0, usable.size))
  proved require are_in_order(days)
  proved require every later, second in by_urgency {
    every earlier in 0..later {
      usable[by_urgency[earlier]] is none
        or usable[second] is none
        or goes_before(usable, by_urgency[earlier], second)
    }
  }

  claim is_allowed(usable, days, result)
  claim every visit in 0..usable.size { waits_its_turn(usable, days, result, visit) }
  claim every other: List<Size?> {
    if is_allowed(usable, days, other) { placed(other) <= placed(result) }
  }

  var chosen: List<Size?> = List.filled(usable.size, none), left = days.map(day => day.room)
  for done, visit in by_urgency {
    invariant is_allowed(usable, days, chosen) and left.size == days.size
    invariant every at in done..by_urgency.size { chosen[by_urgency[at]] is none }
    invariant every at in 0..days.size { load(chosen, at) + left[at] == days[at].room }
    invariant every at in 0..done { waits_its_turn(usable, days, chosen, by_urgency[at]) }

    day = first_free_day(usable[visit], days, left) else continue
    chosen[visit] = day
    left[day] -= 1
  }

  prove every visit in 0..usable.size { waits_its_turn(usable, days, chosen, visit) }
  prove every other: List<Size?> {
    if is_allowed(usable, days, other) { placed(other) <= placed(chosen) }
  } by {
    places_the_most(usable, days, chosen, other, 0)
  }

  chosen
}

fn first_free_day(usable: Window?, days: [Day], left: [Size]) -> Size? {
  require left.size == days.size
  claim if result is some(day) {
    day < days.size and left[day] > 0 and can_use(usable, days[day])
  }

  claim every day in 0..(result else days.size) { left[day] == 0 or not can_use(usable, days[day]) }

  window = try usable
  for at, day in days {
    if left[at] > 0 and window.opens <= day.date <= window.closes { return at }
  }

  none
}
