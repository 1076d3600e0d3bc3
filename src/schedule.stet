// Chooses a day for each visit. A visit is known by its position in `usable`, which has each one's
// usable days, in the order of the pending list. A day is known by its position in `days`.
import time { Date }
import ./promise { Window }

pub data Day { date: Date, room: Size }

// `planned` has each day's visits. A visit that can wait until after the last day is in neither.
pub data Schedule { planned: List<List<Size>>, unplaced: List<Size> }

pub fn fill(usable: [Window?], days: [Day]) -> Schedule {
  require not days.is_empty()

  ends = days[days.size - 1].date
  visits: List<Size> = List.filled_by(usable.size, visit => visit)
  by_urgency = visits.sorted_by(visit => usable[visit]?.closes else ends)
  chosen = choose_days(usable, days, by_urgency)
  Schedule {
    planned: List.filled_by(days.size, day => by_urgency.filter(visit => chosen[visit] == day)),
    unplaced: visits.filter(
      visit => chosen[visit] is none and (usable[visit]?.closes else ends) <= ends
    ),
  }
}

// Each visit in turn takes its first day with room left. That comes to the same as each day in turn
// taking the most urgent visits that are left.
fn choose_days(usable: [Window?], days: [Day], by_urgency: [Size]) -> List<Size?> {
  var chosen: List<Size?> = List.filled(usable.size, none), left = days.map(day => day.room)
  for visit in by_urgency {
    day = first_free_day(usable[visit], days, left) else continue
    chosen[visit] = day
    left[day] -= 1
  }

  chosen
}

fn first_free_day(usable: Window?, days: [Day], left: [Size]) -> Size? {
  window = try usable
  for at, day in days {
    if left[at] > 0 and window.opens <= day.date <= window.closes { return at }
  }

  none
}
