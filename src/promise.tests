import ./march { march, march_days }

// Announced on March 1, for March 10 to 14.
fn promised() -> Promise {
  var promise = Promise("ann")
  promise.announce(march_days(10, 14), :field_entered, march(1))
  promise
}

fn Promise.visited(take self, on: Int) -> Promise {
  @visits.push(Visit { date: march(on), recorded_by: "ana" })
  self
}

fn Promise.moved(take self, to: Window?, cause: Cause, on: Int) -> Promise {
  @announce(to, cause, march(on))
  self
}

test "a window includes its first and last days" {
  expect [9, 10, 14, 15].map(on => promised().status(march(on))) == [:upcoming, :due, :due, :missed]
  expect promised().visited(each(10, 14)).status(march(20)) == :on_time
  expect promised().visited(each(9, 15)).status(march(20)) == :missed
}

test "when weather moves a window into the past, the announced one still counts" {
  promise = promised().moved(march_days(3, 6), :weather, 11)
  expect promise.status(march(14)) == :overdue and promise.status(march(15)) == :missed
  expect promise.visited(each(4, 10, 14)).is_kept()
  expect not promise.visited(8).is_kept()
}

test "an observation withdraws only the days that are still to come" {
  promise = promised().moved(march_days(3, 6), :observation, 11)
  expect promise.visited(11).is_kept() and not promise.visited(12).is_kept()
}

test "a window that was withdrawn before it opened leaves nothing to be overdue for" {
  expect promised().moved(march_days(3, 6), :observation, 8).status(march(8)) == :missed
}

test "a forecast that swings back isn't listed twice" {
  promise = promised().moved(none, :weather, 2)
  expect promise.status(march(30)) == :out_of_reach
  expect promise.moved(march_days(10, 14), :weather, 3) == promised()
}

test "an upcoming or due visit can use what's left of its window, and no older one" {
  promise = promised().moved(march_days(13, 17), :weather, 2)
  expect promise.usable_days(march(10)) == march_days(13, 17)
  expect promise.usable_days(march(15)) == march_days(15, 17)
  expect promised().moved(march_days(8, 11), :weather, 2).usable_days(march(11))
    == march_days(11, 11)
}

test "an overdue visit can use the unbroken run of days that it has left, beginning today" {
  promise = promised()
    .moved(march_days(17, 22), :weather, 14)
    .moved(march_days(15, 15), :weather, 14)
    .moved(march_days(3, 6), :weather, 14)
  expect [9, 14, 15, 16, 17, 18].map(on => promise.usable_days(march(on)))
    == [none, march_days(14, 15), march_days(15, 15), none, march_days(17, 17), none]
  expect promise.moved(march_days(2, 5), :observation, 14).usable_days(march(14))
    == march_days(14, 14)
}

test "a visit that was made, is missed or is out of reach can use no day" {
  expect promised().visited(10).usable_days(march(11)) is none
  expect promised().usable_days(march(15)) is none
  expect promised().moved(none, :weather, 2).usable_days(march(11)) is none
}

fn Promise.lapses(self) -> List<Date?> { @announcements.map(it => it.lapses_after) }

test "a window lapses three days after weather last replaced it" {
  replaced = promised().moved(each(none, some(march_days(11, 15))), :weather, 2)
  expect replaced.lapses()[0] == march(5)
  expect replaced.moved(march_days(12, 16), :weather, 4).lapses()[0] == march(5)

  back = replaced.moved(march_days(10, 14), :weather, each(3, 9, 20))
  expect back.lapses()[0] is none
  expect back.moved(march_days(12, 16), :weather, 21).lapses()[0] == march(24)
}

test "a withdrawn window's lapse stays as it was, even if its days are announced again" {
  promise = promised()
    .moved(march_days(11, 15), :weather, 2)
    .moved(march_days(12, 16), :observation, 3)
    .moved(march_days(10, 14), :weather, 4)
  expect promise.lapses() == [march(5), none, march(7), none]
}

test "a replaced window keeps a visit overdue only if it opens before it lapses" {
  expect promised().moved(march_days(1, 3), :weather, 6).status(march(6)) == :missed
  promise = promised().moved(march_days(1, 3), :weather, 7)
  expect [7, 10, 11].map(on => promise.deadline(march(on))) == [march(10), march(10), none]
}

test "withdrawing a window that has lapsed doesn't bring a day back" {
  promise =
    promised().moved(march_days(1, 3), :weather, 7).moved(march_days(2, 4), :observation, 12)
  expect promise.status(march(12)) == :missed
}

// This promise as it would be read if it had been saved before windows lapsed.
fn Promise.upgraded(self) -> Promise {
  announcements = @announcements.map(it => Announcement { ..it, lapses_after: none })
  saved = PromiseV1 { grower: @grower, window: @window, announcements, visits: @visits }
  Promise.upgrade(PromiseV2.upgrade(saved))
}

test "in older data, each replaced window lapses three days after the latest announcement" {
  promise = promised()
    .moved(march_days(11, 15), :observation, 2)
    .moved(march_days(12, 16), :weather, 3)
    .moved(march_days(13, 17), :weather, 5)
  expect promise.upgraded().lapses() == [none, march(8), march(8), none]
  expect promise.moved(march_days(11, 15), :weather, 9).upgraded().lapses()
    == [none, none, march(8), march(8)]
  expect promise.moved(none, :weather, 9).upgraded().lapses()
    == [none, march(8), march(8), march(8)]
}

test "older data whose moves were all on one day reads as if it had been saved now" {
  (on, windows) = (
    each(6, 10, 11, 15),
    [march_days(1, 3), march_days(8, 10), march_days(10, 14), march_days(20, 24)],
  )
  promise = promised()
    .visited(5)
    .moved(windows[each(0, 1, 3)], each(:weather, :observation), on)
    .moved(windows[each(0..4)], each(:weather, :observation), on)

  // The exception is that a window that's already withdrawn isn't taken to have lapsed.
  announcements = promise.announcements.map(it => {
    if it.withdrawn_on is none { it } else { Announcement { ..it, lapses_after: none } }
  })

  expect promise.upgraded() == Promise { ..promise, announcements }
  expect Promise("ann").upgraded() == Promise("ann")
}

// Its last chance as it would be read if it had been saved before promises had one.
fn Promise.last_chance_in_older_data(self) -> LastChance? {
  cut_short = if @last_chance is some(chance) and chance.excuse is some(:replaced_by_weather(on)) {
    some(CutShort { window: chance.window, replaced_on: on })
  } else {
    none
  }

  saved = PromiseV2 { grower: @grower, window: @window, announcements: @announcements, cut_short }
  Promise.upgrade(saved).last_chance
}

test "older data shows the last chance after any two moves and an observation" {
  windows = [march_days(1, 3), march_days(3, 7), march_days(10, 14), march_days(20, 24)]
  (first, second) = each((2, 2), (2, 6), (2, 12), (2, 20), (7, 9), (9, 9), (12, 13), (16, 20))
  for early in windows {
    for late in windows {
      for causes in [
        [Cause.weather, :weather],
        [:weather, :field_corrected],
        [:field_corrected, :weather],
        [:field_corrected, :observation],
      ] {
        var promise = promised().moved(early, causes[0], first).moved(late, causes[1], second)
        expect promise.last_chance_in_older_data() == promise.last_chance
        promise.withdraw_other_windows(march(second + 1))
        expect promise.last_chance_in_older_data() == promise.last_chance
      }
    }
  }
}

test "older data doesn't show a return between two of another window's turns" {
  promise = promised()
    .moved(march_days(3, 7), :weather, 2)
    .moved(march_days(10, 14), :weather, 3)
    .moved(march_days(3, 7), :weather, 20)
    .moved(march_days(10, 14), :weather, 21)
  expect promise.last_chance == LastChance { window: march_days(10, 14) }
  expect promise.last_chance_in_older_data() == LastChance { window: march_days(3, 7) }
}
