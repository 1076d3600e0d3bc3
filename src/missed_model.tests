// Compares the reason for a miss with a plain model, which keeps every change and calls none of the
// promise's code. Days are those of March.
import ./march { march, march_days }
import ./missed
import ./promise { Cause, Promise, Window }

// `window` is the current one afterwards. If the change didn't move it, it's the stage's
// observation.
data Change { on: Int, cause: Cause, window: (Int, Int)?, is_move: Bool = true }

const entered = Change { on: 1, cause: :field_entered, window: (10, 14) }

// The next move after the one at `at`, if the weather made it.
fn replacement_of(history: [Change], at: Size) -> Change? {
  next = try history[at + 1..].first_where(change => change.is_move)
  if next.cause is :weather { next } else { none }
}

// The position of the change that withdrew the window of the move at `at`.
fn withdrawal_of(history: [Change], at: Size) -> Size? {
  for later in at + 1..history.size {
    change = history[later]
    if change.cause is not :weather and (change.is_move or change.window != history[at].window) {
      return later
    }
  }

  none
}

fn has_day_after(history: [Change], at: Size, today: Int) -> Bool {
  (opens, closes) = history[at].window else return false
  if withdrawal_of(history, at) is not none { return false }
  lapses_after = replacement_of(history, at).map(change => change.on + 3) else closes
  max(opens, today + 1) <= min(closes, lapses_after)
}

type Verdict = no_chance | excused_by(Change) | blamed_over((Int, Int))

fn verdict_on(history: [Change]) -> Verdict {
  chance = history.find_last_where(
    it => it.is_move and it.window is some((_, last)) and it.on <= last
  ) else return :no_chance
  window = history[chance].window else panic("it came in time")
  lapse = replacement_of(history, chance)
  lapsed_early = lapse is some(replacement) and replacement.on + 3 < window.1
  if withdrawal_of(history, chance) is some(at) {
    for holder in 0..at {
      // Once the last chance is to lapse early, only taking its own days puts the weather second.
      if (holder == chance or not lapsed_early)
          and has_day_after(history[..at], holder, history[at].on) {
        return :excused_by(history[at])
      }
    }
  }

  if lapse is some(change) and lapsed_early { :excused_by(change) } else { :blamed_over(window) }
}

fn window_of(days: (Int, Int)) -> Window { march_days(days.0, days.1) }

fn compare(history: [Change]) {
  if history[history.size - 1].window is none { return }  // Then it's out of reach, and not missed.
  var promised = Promise("ann")
  for change in history {
    promised.announce(change.window.map(window_of), change.cause, march(change.on))
    if change.cause is :observation { promised.withdraw_other_windows(march(change.on)) }
  }

  given = missed.explain(promised, march(31)) else panic("it wasn't missed")
  match verdict_on(history) {
    :no_chance => expect given.reason == :announced_too_late
    :blamed_over(days) => expect given.reason == :not_visited and given.window == window_of(days)
    :excused_by(change) => {
      what = if change.cause is :weather or (change.is_move and change.window is not none) {
        change.cause.phrase
      } else {
        "the window was withdrawn"
      }

      expect given.reason == :window_moved
      expect given.message.starts_with("On {march(change.on)}, {what}")
    }
  }
}

type Gap = Int where 0 <= it <= 4
type Opening = Int where 0 <= it <= 6

// A move is to one of six windows. For 0 it's out of reach, and an observation moves nothing.
type Step = weather(Opening) | correction(Opening) | observation(Opening)

fn days_of(opening: Opening) -> (Int, Int)? {
  if opening == 0 { none } else { some((3 * opening - 2, 3 * opening + 2)) }
}

fn followed_by(history: [Change], gap: Gap, step: Step) -> List<Change> {
  last = history[history.size - 1]
  (cause, window) = match step {
    :weather(opening) => (Cause.weather, days_of(opening))
    :correction(opening) => (Cause.field_corrected, days_of(opening))
    :observation(opening) => (Cause.observation, days_of(opening) else last.window)
  }

  change = Change { on: last.on + gap, cause, window, is_move: window != last.window }
  if change.is_move or cause is :observation { history + [change] } else { copy history }
}

test "a miss is judged by its last chance" (first: Opening, on: Gap, steps: [(Gap, Step); 6]) {
  var history: List<Change> = [Change { on: 3 + on, cause: :field_entered, window: days_of(first) }]
  for (gap, step) in steps {
    history = followed_by(history, gap, step)
    compare(history)
  }
}

const few_steps: List<Step> = [
  :weather(0),
  :weather(1),
  :weather(2),
  :weather(4),
  :correction(1),
  :correction(4),
  :observation(0),
]

fn compare_all_after(history: [Change], depth: Size) {
  compare(history)
  if depth == 0 { return }
  for step in few_steps {
    compare_all_after(followed_by(history, 0, step), depth - 1)
    compare_all_after(followed_by(history, 4, step), depth - 1)
  }
}

// Drawn steps seldom return to a window and then withdraw it.
test "the miss after every short history is judged by its last chance" {
  set_time_limit(120s)
  compare_all_after([entered], 4)
}
