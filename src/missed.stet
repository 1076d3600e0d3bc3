// Why a promised visit was missed.
import time { Date }
import ./promise { Announcement, Promise, Window }

pub type Reason = announced_too_late | window_moved | visited_late | visited_early | not_visited

// `window` is the one that the reason and the message speak of.
pub data Explanation { reason: Reason, window: Window, message: Text }

pub fn explain(promised: Promise, today: Date) -> Explanation? {
  claim (result is not none) == (promised.status(today) is :missed)
  claim if result is some(given) { is_true_of(given.reason, promised, given.window) }

  claim if result is some(given) and promised.cut_short is not none {
    given.reason is :window_moved
  }

  // An agronomist is only blamed over a window that they could have kept.
  claim if result is some(given) and given.reason is :not_visited | :visited_early | :visited_late {
    any announced in promised.announcements {
      announced.window == given.window and ran_its_course(announced)
    }
  }

  // A miss that an agronomist is blamed for is history, which only the office can remove.
  claim if result is some(given) and given.reason is :not_visited | :visited_early | :visited_late {
    promised.has_history(today)
  }

  if promised.status(today) is not :missed { return none }
  latest = promised.window else panic("only a window can be missed")
  if promised.cut_short is some(cut) {
    message = "On {cut.replaced_on}, new weather records replaced the window of "
      + "{span_of(cut.window)}, and the next came too late. It is now {span_of(latest)}."
    return Explanation { reason: :window_moved, window: latest, message }
  }

  history = promised.announcements
  last_in_time = history.find_last_where(it => it.made_on <= it.window.closes) else {
    message = "The window of {span_of(latest)} was over before it could be announced."
    return Explanation { reason: :announced_too_late, window: latest, message }
  }

  if move_into_past(history, last_in_time) is some(move) {
    message = "{move} It is now {span_of(latest)}."
    return Explanation { reason: :window_moved, window: latest, message }
  }

  window = window_to_judge_by(history, latest) else {
    message =
      "Each window that came in time was moved before it closed. It is now {span_of(latest)}."
    return Explanation { reason: :window_moved, window: latest, message }
  }

  span = span_of(window)
  dates = promised.visits.map(visit => visit.date)
  if dates.filter(date => date > window.closes).min() is some(late) {
    gap = time.days_between(window.closes, late).with_noun("day", "days")
    return Explanation {
      reason: :visited_late,
      window,
      message: "The visit on {late} was {gap} after the window of {span}.",
    }
  }

  if dates.max() is some(early) {
    gap = time.days_between(early, window.opens).with_noun("day", "days")
    return Explanation {
      reason: :visited_early,
      window,
      message: "The visit on {early} was {gap} before the window of {span}.",
    }
  }

  Explanation {
    reason: :not_visited,
    window,
    message: "No visit was recorded for the window of {span}.",
  }
}

fn span_of(window: Window) -> Text { "{window.opens} to {window.closes}" }

fn window_to_judge_by(announcements: [Announcement], latest: Window) -> Window? {
  whole = announcements.filter(it => it.made_on <= it.window.closes and it.awaits(it.window.closes))
  if whole.any(it => it.window == latest and it.withdrawn_on is none) { return latest }
  whole.last()?.window
}

// Says what took back a window that still had days to run, if it left none in its place. No
// announcement after `last_in_time` was made before its window was over.
fn move_into_past(announcements: [Announcement], last_in_time: Size) -> Text? {
  on = try announcements[last_in_time].withdrawn_on
  if not announcements.any(earlier => earlier.withdrawn_on == on and earlier.window.closes > on) {
    return none
  }

  // A move out of the season's reach announces nothing, so its cause isn't on record.
  move = announcements[last_in_time + 1..].first_where(
    later => later.cause.withdraws and later.made_on == on
  ) else return "On {on}, the window was withdrawn, and the next came too late."
  "On {on}, {move.cause.phrase} moved the window into the past."
}

// The window was announced before it was over, and neither lapsed nor was withdrawn before it
// closed.
spec fn ran_its_course(announced: Announcement) -> Bool {
  announced.made_on <= announced.window.closes
    and not (announced.withdrawn_on is some(on) and on < announced.window.closes)
    and not (announced.lapses_after is some(last) and last < announced.window.closes)
}

spec fn was_taken_back(promised: Promise) -> Bool {
  (any announced in promised.announcements {
    announced.withdrawn_on is some(on) and on < announced.window.closes
  })
    and promised.announcements.last_where(
      announced => announced.made_on <= announced.window.closes
    )?.withdrawn_on is not none
}

spec fn is_true_of(reason: Reason, promised: Promise, window: Window) -> Bool {
  match reason {
    :announced_too_late => every announced in promised.announcements {
      announced.window.closes < announced.made_on
    }
    :window_moved => promised.cut_short is not none
      or was_taken_back(promised)
      or (promised.announcements.any(announced => announced.made_on <= announced.window.closes)
        and every announced in promised.announcements { not ran_its_course(announced) })
    :visited_late => any visit in promised.visits { visit.date > window.closes }
    :visited_early => not promised.visits.is_empty()
      and every visit in promised.visits { visit.date < window.opens }
    :not_visited => promised.visits.is_empty()
  }
}
