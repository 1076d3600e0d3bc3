// Why a promised visit was missed.
import time { Date }
import ./promise { Announcement, Promise, Window }

pub type Reason = announced_too_late | window_moved | visited_late | visited_early | not_visited

pub data Explanation { reason: Reason, message: Text }

pub fn explain(promised: Promise, today: Date) -> Explanation? {
  claim (result is not none) == (promised.status(today) is :missed)
  claim if result?.reason == :not_visited { promised.visits.is_empty() }

  if promised.status(today) is not :missed { return none }
  window = promised.window else panic("only a window can be missed")
  span = "{window.opens} to {window.closes}"
  if promised.announcements.all(announced => announced.made_on > announced.window.closes) {
    message = "The window of {span} was over before it could be announced."
    return Explanation { reason: :announced_too_late, message }
  }

  if move_into_past(promised, window) is some(move) {
    message =
      "On {move.made_on}, {move.cause.phrase} moved the window into the past. It is now {span}."
    return Explanation { reason: :window_moved, message }
  }

  dates = promised.visits.map(visit => visit.date)
  if dates.filter(date => date > window.closes).min() is some(late) {
    gap = time.days_between(window.closes, late).with_noun("day", "days")
    return Explanation {
      reason: :visited_late,
      message: "The visit on {late} was {gap} after the window of {span}.",
    }
  }

  if dates.max() is some(early) {
    gap = time.days_between(early, window.opens).with_noun("day", "days")
    return Explanation {
      reason: :visited_early,
      message: "The visit on {early} was {gap} before the window of {span}.",
    }
  }

  Explanation { reason: :not_visited, message: "No visit was recorded for the window of {span}." }
}

// The announcement that took back a window which still had days to run, and left none in its place.
fn move_into_past(promised: Promise, window: Window) -> Announcement? {
  move = try promised.announcements.last_where(announced => announced.cause.withdraws)
  cut_one_short = promised.announcements.any(earlier => {
    earlier.withdrawn_on == move.made_on and earlier.window.closes > move.made_on
  })

  if cut_one_short and window.closes < move.made_on and move.window.closes < move.made_on {
    move
  } else {
    none
  }
}
