// Plain examples of `explain`. missed_scenes.tests has those that run the server.
import ./march { march, march_days }
import ./promise { Cause, Visit }

// Each move is the day of March that it was made on, its cause, and its window's first and last
// days.
fn explained(moves: [(Int, Cause, (Int, Int)?)], visits: [Int] = []) -> Explanation {
  var promised = Promise("ann")
  for (on, cause, days) in moves {
    window = days.map(((first, last)) => march_days(first, last))
    promised.announce(window, cause, march(on))
  }

  promised.visits = visits.map(on => Visit { date: march(on), recorded_by: "ana" })
  explain(promised, march(31)) else panic("it wasn't missed")
}

const entered: (Int, Cause, (Int, Int)?) = (1, :field_entered, (10, 14))

test "a window stays moved, whatever shifts it within the past" {
  explanation =
    explained([entered, (8, :observation, (3, 6)), (each(10, 20), each(Cause.all), (5, 9))])
  expect explanation.reason == :window_moved
  expect explanation.message.starts_with("On 2027-03-08, a change to the observed stages")
}

test "of two moves on one day, the one that put the window in the past is named" {
  expect explained([entered, (8, :field_corrected, (3, 6)), (8, :observation, (2, 5))]).message
    .contains("a correction to the field")
  expect explained([entered, (8, :field_corrected, (20, 24)), (8, :observation, (2, 5))]).message
    .contains("the observed stages")
}

test "a window that's withdrawn as out of reach, and comes back when it's over, was moved" {
  explanation =
    explained([entered, (5, :variety_corrected, none), (20, :variety_corrected, (10, 14))])
  expect explanation == Explanation {
    reason: :window_moved,
    window: march_days(10, 14),
    message: "On 2027-03-05, the window was withdrawn, and the next came too late. It is now 2027-03-10 to 2027-03-14.",
  }
}

test "a move is only the reason if it cut a window short, and no other came in time" {
  expect explained([entered, (13, :observation, (3, 6))]).reason == :window_moved
  expect explained([entered, (14, :observation, (3, 6))]).reason == :not_visited
  expect explained([entered, (8, :observation, (3, 8))]).reason == :not_visited
  expect explained([entered, (10, :weather, (3, 6))]).reason == :window_moved
  expect explained([entered, (11, :weather, (3, 6))]).reason == :not_visited
  expect explained([entered, (8, :weather, (3, 8))]).reason == :not_visited
  expect explained([
    entered,
    (8, :observation, (3, 6)),
    (9, :weather, (9, 12)),
    (13, :weather, (3, 6)),
  ]).reason == :not_visited
}

test "a window that's announced on its last day isn't too late" {
  expect explained([(14, :field_entered, (10, 14))]).reason == :not_visited
  expect explained([(15, :field_entered, (10, 14))], [16]).reason == :announced_too_late
}

test "of several visits, the first late one is named, or else the last early one" {
  expect explained([entered], [20, 9, 16, 25]).message.contains("2027-03-16 was 2 days after")
  expect explained([entered], [3, 7, 5]).message.contains("2027-03-07 was 3 days before")
}

test "a miss is measured against the window that was announced in time" {
  moves = [entered, each((11, Cause.weather, some((3, 6))), (20, Cause.observation, some((3, 6))))]
  window = "the window of 2027-03-10 to 2027-03-14."
  expect explained(moves, [9]).message == "The visit on 2027-03-09 was 1 day before {window}"
  expect explained(moves, [15]).message == "The visit on 2027-03-15 was 1 day after {window}"
  expect explained(moves).message == "No visit was recorded for {window}"
}

test "of the windows that were announced in time, the latest forecast's is named" {
  expect explained([entered, (2, :weather, (11, 15)), (3, :weather, (10, 14))], [16]).message
    == "The visit on 2027-03-16 was 2 days after the window of 2027-03-10 to 2027-03-14."
}

test "a withdrawal is only named in place of the weather if it took a day that was left" {
  for (replaced, seen, is_weather) in [(8, 10, false), (8, 11, true), (8, 20, true), (6, 7, true)] {
    given = explained([entered, (replaced, :weather, (2, 4)), (seen, :observation, (1, 3))])
    expect given.reason == :window_moved and given.message.contains("weather") == is_weather
  }
}

test "a window that weather returns to in time is the last chance, though it was announced first" {
  moves: List<(Int, Cause, (Int, Int)?)> = [
    entered,
    (2, :weather, each((3, 5), (20, 24))),
    (3, :weather, (10, 14)),
  ]
  expect explained(moves + [(10, :weather, (1, 2))]).reason == :window_moved
  expect explained(moves + [(11, :weather, (1, 2))]).reason == :not_visited
}

test "a return to a window that's over leaves the excuse, whatever moves within the past" {
  moves: List<(Int, Cause, (Int, Int)?)> = [
    entered,
    (8, :weather, each(none, some((3, 6)), some((20, 24)))),
  ]
  expect explained(moves + [(14, :weather, (10, 14))]).reason == :not_visited
  expect explained(moves + [(15, :weather, (10, 14))]).reason == :window_moved
  expect explained(moves + [(15, :weather, (10, 14)), (16, :weather, (1, 2))]).reason
    == :window_moved
}

test "an agronomist is blamed over a window that came back and then ran its course" {
  moves: List<(Int, Cause, (Int, Int)?)> = [
    entered,
    (2, :weather, (20, 24)),
    (3, :weather, (10, 14)),
  ]
  expect explained(moves + [(11, :weather, (3, 6))]).message
    == "No visit was recorded for the window of 2027-03-10 to 2027-03-14."
}

test "if one window lapsed and the other was withdrawn, there's none to be blamed over" {
  var promised = Promise("ann")
  for (on, first, last) in [(1, 10, 14), (2, 3, 7), (3, 10, 14)] {
    promised.announce(march_days(first, last), :weather, march(on))
  }

  promised.withdraw_other_windows(march(10))
  promised.announce(march_days(2, 6), :observation, march(11))
  expect explain(promised, march(12))?.reason == :window_moved
}

type Gap = Int where 0 <= it <= 5
type Opening = Int where 0 <= it <= 6

// Each move comes some days after the last, and is to one of six windows or out of reach.
test "weather excuses a miss just if the last timely window lapsed early" (
  steps: [(Gap, Opening); 5],
) {
  var moves: List<(Int, Cause, (Int, Int)?)> = [entered], on = 1
  for (gap, opening) in steps {
    on += gap
    window = if opening == 0 { none } else { some((3 * opening - 2, 3 * opening + 2)) }
    if window == moves[moves.size - 1].2 { continue }
    moves.push((on, :weather, window))
    if window is none { continue }

    at = moves.find_last_where(it => it.2 is some((_, closes)) and it.0 <= closes)
      else panic("the first came in time")
    lapsed_early =
      moves.get(at + 1) is some(next) and moves[at].2 is some((_, last)) and next.0 + 3 < last
    expect explained(moves).reason == if lapsed_early { :window_moved } else { :not_visited }
  }
}
