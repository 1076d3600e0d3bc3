// Why a promised visit was missed.
import time { Date }
import ./promise { Announcement, Excuse, LastChance, Promise, Window }

pub type Reason = announced_too_late | window_moved | visited_late | visited_early | not_visited

// `window` is the one that the reason and the message speak of.
pub data Explanation { reason: Reason, window: Window, message: Text }

pub fn explain(promised: Promise, today: Date) -> Explanation? {
  claim (result is not none) == (promised.status(today) is :missed)
  claim if result is some(given) { is_true_of(given.reason, promised, given.window) }

  // An agronomist is only blamed over their last chance, and only if it ran its course.
  claim if result is some(given) and given.reason is :not_visited | :visited_early | :visited_late {
    promised.last_chance == LastChance { window: given.window, excuse: none }
      and any announced in promised.announcements {
        announced.window == given.window and ran_its_course(announced)
      }
  }

  // A miss that an agronomist is blamed for is history, which only the office can remove.
  claim if result is some(given) and given.reason is :not_visited | :visited_early | :visited_late {
    promised.has_history(today)
  }

  if promised.status(today) is not :missed { return none }
  latest = promised.window else panic("only a window can be missed")
  LastChance { window, excuse } = promised.last_chance else {
    message = "The window of {span_of(latest)} was over before it could be announced."
    return Explanation { reason: :announced_too_late, window: latest, message }
  }

  if excuse is some(change) {
    message = "{sentence_for(change, window)} It is now {span_of(latest)}."
    return Explanation { reason: :window_moved, window: latest, message }
  }

  span = span_of(window)
  visited_on = promised.visits.map(visit => visit.date)
  if visited_on.filter(date => date > window.closes).min() is some(late) {
    gap = time.days_between(window.closes, late).with_noun("day", "days")
    return Explanation {
      reason: :visited_late,
      window,
      message: "The visit on {late} was {gap} after the window of {span}.",
    }
  }

  if visited_on.max() is some(early) {
    gap = time.days_between(early, window.opens).with_noun("day", "days")
    return Explanation {
      reason: :visited_early,
      window,
      message: "The visit on {early} was {gap} before the window of {span}.",
    }
  }

  Explanation {
    reason: :not_visited,
    window,
    message: "No visit was recorded for the window of {span}.",
  }
}

fn span_of(window: Window) -> Text { "{window.opens} to {window.closes}" }

fn sentence_for(excuse: Excuse, window: Window) -> Text {
  match excuse {
    :replaced_by_weather(on) => "On {on}, new weather records replaced the window of "
      + "{span_of(window)}, and the next came too late."
    :moved_into_past(on, cause) => "On {on}, {cause.phrase} moved the window into the past."
    :withdrawn(on) => "On {on}, the window was withdrawn, and the next came too late."
  }
}

// The window was announced before it was over, and neither lapsed nor was withdrawn before it
// closed.
spec fn ran_its_course(announced: Announcement) -> Bool {
  announced.made_on <= announced.window.closes
    and not (announced.withdrawn_on is some(on) and on < announced.window.closes)
    and not (announced.lapses_after is some(last) and last < announced.window.closes)
}

spec fn is_true_of(reason: Reason, promised: Promise, window: Window) -> Bool {
  match reason {
    :announced_too_late => promised.last_chance is none
      and every announced in promised.announcements { announced.window.closes < announced.made_on }
    :window_moved => promised.last_chance?.excuse is not none
    :visited_late => any visit in promised.visits { visit.date > window.closes }
    :visited_early => not promised.visits.is_empty()
      and every visit in promised.visits { visit.date < window.opens }
    :not_visited => promised.visits.is_empty()
  }
}
