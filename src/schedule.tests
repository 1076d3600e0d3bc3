import ./march { march, march_days }

fn span(first: Int, last: Int) -> Window? {
  if last < first { none } else { march_days(first, last) }
}

fn days_with(rooms: [Size]) -> List<Day> {
  List.filled_by(rooms.size, at => Day { date: march(at), room: rooms[at] })
}

test "a day takes the visits whose last day is soonest, even if that's after the plan ends" {
  expect fill([span(0, 9), span(0, 8), span(0, 0), span(0, 8)], days_with([3]))
    == Schedule { planned: [[2, 1, 3]], unplaced: [] }
}

test "a visit is unplaced only if it has no day after the plan" {
  expect fill([span(1, 1), span(1, 2), none, span(0, 0), span(5, 6)], days_with([0, 0]))
    == Schedule { planned: [[], []], unplaced: [0, 2, 3] }
}

expect fill([], days_with([4])) == Schedule { planned: [[]], unplaced: [] }

type Offset = Int where 0 <= it <= 5
type Few = Int where 0 <= it <= 2

test "a schedule is the same as filling the days in order" (
  drawn: [(Offset, Offset); 9],
  rooms: [Few; 5],
) {
  spans = drawn.map(((first, length)) => (Int(first), first + length - 1))
  var waiting: List<Size> = List.filled_by(spans.size, at => at), planned = List<List<Size>>()
  for day, room in rooms {
    var taken = List<Size>()
    for _ in 0..room {
      able = waiting.filter(at => spans[at].0 <= day <= spans[at].1)
      next = able.min_by(at => (spans[at].1, at)) else break
      taken.push(next)
      waiting.retain(at => at != next)
    }

    planned.push(taken)
  }

  unplaced = waiting.filter(at => spans[at].1 < max(spans[at].0, rooms.size))
  expect fill(
    spans.map(((first, last)) => span(first, last)),
    days_with(rooms.map(room => Size(room))),
  ) == Schedule { planned, unplaced }
}
