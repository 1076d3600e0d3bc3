import ./calendar

fn day(number: Int) -> Date {
  calendar.days_after(Date { year: 2027, month: 2, day: 28 }, number)
}

fn days(first: Int, last: Int) -> Window { Window { opens: day(first), closes: day(last) } }

// Announced on March 1, for March 10 to 14.
fn promised() -> Promise {
  var promise = Promise("ann")
  promise.announce(days(10, 14), :field_entered, day(1))
  promise
}

fn Promise.visited(take self, on: Int) -> Promise {
  @visits.push(Visit { date: day(on), recorded_by: "ana" })
  self
}

fn Promise.moved(take self, to: Window?, cause: Cause, on: Int) -> Promise {
  @announce(to, cause, day(on))
  self
}

test "a window includes its first and last days" {
  expect [9, 10, 14, 15].map(on => promised().status(day(on))) == [:upcoming, :due, :due, :missed]
  expect promised().visited(each(10, 14)).status(day(20)) == :on_time
  expect promised().visited(each(9, 15)).status(day(20)) == :missed
}

test "when weather moves a window into the past, the announced one still counts" {
  promise = promised().moved(days(3, 6), :weather, 11)
  expect promise.status(day(14)) == :overdue and promise.status(day(15)) == :missed
  expect promise.visited(each(4, 10, 14)).is_kept()
  expect not promise.visited(8).is_kept()
}

test "an observation withdraws only the days that are still to come" {
  promise = promised().moved(days(3, 6), :observation, 11)
  expect promise.visited(11).is_kept() and not promise.visited(12).is_kept()
}

test "a window that was withdrawn before it opened leaves nothing to be overdue for" {
  expect promised().moved(days(3, 6), :observation, 8).status(day(8)) == :missed
}

test "a forecast that swings back isn't listed twice" {
  promise = promised().moved(none, :weather, 2)
  expect promise.status(day(30)) == :out_of_reach
  expect promise.moved(days(10, 14), :weather, 3) == promised()
}
