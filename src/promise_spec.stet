// What a promise has to do. Only claims use this, and it mustn't call the code that it describes,
// so that the two don't share a slip.
part of promise

// The day is in a window that was announced, and wasn't withdrawn before that day.
pub spec fn Promise.covers_spec(self, day: Date) -> Bool {
  any announced in @announcements {
    announced.window.opens <= day <= announced.window.closes
      and not (announced.withdrawn_on is some(withdrawn) and withdrawn < day)
  }
}

// The day is in a window that neither lapses nor was withdrawn before it.
spec fn Promise.awaits_spec(self, day: Date) -> Bool {
  any announced in @announcements {
    announced.window.opens <= day <= announced.window.closes
      and not (announced.withdrawn_on is some(withdrawn) and withdrawn < day)
      and not (announced.lapses_after is some(lapse) and lapse < day)
  }
}

spec fn is_in(window: Window?, day: Date) -> Bool {
  window is some(days) and days.opens <= day <= days.closes
}

spec fn is_observation_or_correction(cause: Cause) -> Bool {
  cause is :observation | :field_corrected | :variety_corrected
}

// The rest compare a promise as it `was` with how it is `now`, after a change that was made today.
// The first three are about the days on which a visit is on time.

// Weather takes back no day that was announced, and nothing takes back one that has begun.
spec fn keeps_covered_days(was: Promise, now: Promise, cause: Cause, today: Date) -> Bool {
  every day: Date {
    if was.covers_spec(day) and (cause is :weather or day <= today) { now.covers_spec(day) }
  }
}

// The new window's days are covered, and no other day begins to be.
spec fn covers_just_the_new_days(was: Promise, now: Promise) -> Bool {
  every day: Date {
    if is_in(now.window, day) {
      now.covers_spec(day)
    } else {
      was.covers_spec(day) or not now.covers_spec(day)
    }
  }
}

// From the day after an observation or a correction moves a window, only the new one is covered. An
// earlier withdrawal is only dated after today if the clock has been set back.
spec fn withdraws_from_tomorrow(was: Promise, now: Promise, cause: Cause, today: Date) -> Bool {
  every day: Date {
    if is_observation_or_correction(cause)
        and now.window != was.window
        and day > today
        and was.announcements.all(earlier => (earlier.withdrawn_on else today) < day) {
      now.covers_spec(day) == is_in(now.window, day)
    }
  }
}

// The next three are about lapsing.

// Weather gives the window that it replaces three more days, and frees the one that it returns to.
// Nothing else changes when a window lapses.
spec fn lapses_three_days_on(was: Promise, now: Promise, cause: Cause, today: Date) -> Bool {
  was.announcements.size <= now.announcements.size and every at, earlier in was.announcements {
    lapses_after = now.announcements[at].lapses_after
    if now.window == was.window
        or is_observation_or_correction(cause)
        or earlier.withdrawn_on is not none {
      lapses_after == earlier.lapses_after
    } else if earlier.window == was.window {
      lapses_after is some(last) and last.day_number() == today.day_number() + 3
    } else if earlier.window == now.window {
      lapses_after is none
    } else {
      lapses_after == earlier.lapses_after
    }
  }
}

// No trip that's arranged for the next three days is called off.
spec fn awaits_three_more_days(was: Promise, now: Promise, today: Date) -> Bool {
  every day: Date {
    if was.awaits_spec(day) and day.day_number() <= today.day_number() + 3 { now.awaits_spec(day) }
  }
}

// Every day of the new window is awaited, and no other that had lapsed comes back.
spec fn awaits_just_the_new_days(was: Promise, now: Promise) -> Bool {
  every day: Date {
    if is_in(now.window, day) {
      now.awaits_spec(day)
    } else {
      was.awaits_spec(day) or not now.awaits_spec(day)
    }
  }
}

// The rest are about the last chance and its excuse.

// A window has become current before it's over.
spec fn moves_in_time(was: Promise, now: Promise, today: Date) -> Bool {
  now.window != was.window and now.window is some(new) and today <= new.closes
}

// Such a window is the last chance, unless the clock has been set back.
spec fn starts_a_last_chance(was: Promise, now: Promise, today: Date) -> Bool {
  if moves_in_time(was, now, today) and was.announcements.all(it => it.made_on <= today) {
    now.last_chance?.window == now.window and now.last_chance?.excuse is none
  } else {
    true
  }
}

// No other move changes which window that is, or leaves it without an excuse that it had.
spec fn keeps_the_last_chance(was: Promise, now: Promise, today: Date) -> Bool {
  moves_in_time(was, now, today)
    or (now.last_chance?.window == was.last_chance?.window
      and (now.last_chance?.excuse is not none or was.last_chance?.excuse is none))
}

// A window that had a day left after today has been withdrawn.
spec fn takes_a_day(was: Promise, now: Promise, today: Date) -> Bool {
  any at, earlier in was.announcements {
    earlier.withdrawn_on is none
      and now.announcements.get(at)?.withdrawn_on == today
      and today < earlier.window.closes
      and not (earlier.lapses_after is some(last)
        and (last <= today or last < earlier.window.opens))
  }
}

spec fn gives_only_a_true_excuse(was: Promise, now: Promise, cause: Cause, today: Date) -> Bool {
  if now.last_chance == was.last_chance { return true }
  chance = now.last_chance else return true
  excuse = chance.excuse else return true
  match excuse {
    :replaced_by_weather(on) => on == today
      and cause is :weather | :field_entered
      and chance.window == was.window
      and today.day_number() + 3 < chance.window.closes.day_number()
    :moved_into_past(on, by) =>
      on == today and by == cause and cause.withdraws and takes_a_day(was, now, today)
    :withdrawn(on) => on == today and cause.withdraws and takes_a_day(was, now, today)
  }
}

// An observation or a correction that takes a day that was left, and brings no window in time, is
// always an excuse.
spec fn excuses_a_lost_day(was: Promise, now: Promise, cause: Cause, today: Date) -> Bool {
  every day: Date {
    if is_observation_or_correction(cause)
        and not moves_in_time(was, now, today)
        and was.awaits_spec(day)
        and not now.awaits_spec(day) {
      now.last_chance is none or now.last_chance?.excuse is not none
    }
  }
}
