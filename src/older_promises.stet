// Promises as earlier releases saved them, and how they're read now. The old types come first, and
// then the two upgrades, in the order that they run.
part of promise

// A promise as it was saved before windows lapsed.
type PromiseV1 {
  grower: Text,
  window: Window? = none,
  announcements: List<Announcement> = [],
  visits: List<Visit> = [],
}
  claim if @window is some(shown) {
    any announced in @announcements { announced.window == shown and announced.withdrawn_on is none }
  }

pub PromiseV1 is store.Row

// A promise as it was saved before it had a last chance. `cut_short` is that window, but only if it
// lapses before it closes.
type PromiseV2 {
  grower: Text,
  window: Window? = none,
  announcements: List<Announcement> = [],
  visits: List<Visit> = [],
  cut_short: CutShort? = none,
}
  claim if @window is some(shown) {
    any announced in @announcements { announced.window == shown and announced.withdrawn_on is none }
  }

  claim every announced in @announcements {
    if announced.window == @window and announced.withdrawn_on is none {
      announced.lapses_after is none
    }
  }

data CutShort { window: Window, replaced_on: Date }

// The first upgrade works out when each replaced window lapses.
pub PromiseV2 is store.Row {
  version = 2

  // The day of each move wasn't saved, so all are taken as made with the latest announcement.
  fn upgrade(take old: PromiseV1) -> PromiseV2 {
    PromiseV1 { grower, window, announcements, visits } = take old
    on = announcements.last()?.made_on
      else return PromiseV2 { grower, window, announcements, visits }
    last_chance = announcements.last_where(
      it => it.made_on <= it.window.closes and it.withdrawn_on is none
    )?.window

    came_in_time = window is some(current) and on <= current.closes
    PromiseV2 {
      grower,
      window,
      announcements: announcements.map(it => {
        was_replaced = it.window != window and it.withdrawn_on is none
        Announcement {
          ..it,
          lapses_after: if was_replaced { on.plus_days(days_to_lapse) } else { none },
        }
      }),
      visits,
      cut_short: if came_in_time { none } else { cut_short_by_weather(last_chance, on) },
    }
  }
}

fn cut_short_by_weather(window: Window?, on: Date) -> CutShort? {
  replaced = try window
  if time.days_between(on, replaced.closes) <= days_to_lapse { return none }
  CutShort { window: replaced, replaced_on: on }
}

// The second upgrade, which is `Promise.upgrade`, works out the last chance.
fn with_last_chance(take old: PromiseV2) -> Promise {
  PromiseV2 { grower, window, announcements, visits, cut_short } = take old
  last_chance = if cut_short is some(cut) {
    some(LastChance { window: cut.window, excuse: :replaced_by_weather(cut.replaced_on) })
  } else {
    last_chance_in(announcements)
  }

  Promise { grower, window, announcements, visits, last_chance }
}

// It's the last window that was announced in time, unless weather returned to an earlier one in
// time.
fn last_chance_in(announcements: [Announcement]) -> LastChance? {
  at = try announcements.find_last_where(it => it.came_in_time())
  (newest, later) = (announcements[at], announcements[at + 1..])

  // Weather only moves among the windows between one withdrawing move and the next.
  first = announcements[..at + 1].find_last_where(it => it.cause.withdraws) else 0
  next = at + 1 + (later.find_where(it => it.cause.withdraws) else later.size)
  run = announcements[first..next]

  // If the last chance had lapsed early, `cut_short` would have said so.
  possible = run.filter(it => {
    newest.made_on <= it.window.closes
      and it.came_in_time()
      and (it.awaits(it.window.closes) or it.lost_a_day())
  })

  in_time = possible.filter(it => not possible.any(other => it.came_back_late_after(other)))
  chance = in_time.sorted_by(it => it.turn()).last() else newest
  LastChance { window: chance.window, excuse: excuse_for(chance, run, announcements.get(next)) }
}

// Orders windows by when each was last current. The days are day numbers, and one that hasn't come
// is the largest number.
data Turn {
  // The day that weather last replaced it, or else the day that it was withdrawn.
  ended: Int,

  // Of two whose turns ended on one day, the one that was withdrawn sooner had its turn first.
  withdrawn: Int,

  // If that day is the same too, one that weather had replaced came before the one that it hadn't.
  stayed_current: Bool,
}

Turn is Ordered

fn Announcement.turn(self) -> Turn {
  withdrawn = @withdrawn_on.map(on => on.day_number()) else Int.max_value()
  replaced = @lapses_after.map(last => last.day_number() - days_to_lapse)
  Turn { ended: replaced else withdrawn, withdrawn, stayed_current: replaced is none }
}

// The day that weather returned to a window wasn't saved. But if its turn came after another's, and
// that one only ended once this window had closed, then it came back too late to be a last chance.
fn Announcement.came_back_late_after(self, other: Announcement) -> Bool {
  other.turn() < @turn() and @window.closes.day_number() < other.turn().ended
}

// Whether its withdrawal took a day that it had left.
fn Announcement.lost_a_day(self) -> Bool {
  @last_day() != Announcement { ..self, withdrawn_on: none }.last_day()
}

fn excuse_for(chance: Announcement, run: [Announcement], next: Announcement?) -> Excuse? {
  if chance.withdrawn_on is some(on) and run.any(it => it.withdrawn_on == on and it.lost_a_day()) {
    if next is some(move) and move.made_on == on { return :moved_into_past(on, move.cause) }
    return :withdrawn(on)
  }

  // A window lapses three days after a real date, so that date can always be worked out.
  last = try chance.lapses_after
  if chance.window.closes <= last { return none }
  :replaced_by_weather(last.plus_days(-days_to_lapse) else chance.made_on)
}
