// The promise to visit one field at one stage: the windows that were announced for it, the visits
// that were made, and whether it was kept.
part promise_spec, older_promises

import json { Json }
import time { Date }
import server/store
import ./dates

// Both days are in the window.
pub data Window { opens: Date, closes: Date } where opens <= closes
pub Window is Json

// Why a window was announced, and whether that takes back the earlier ones.
pub table Cause     | withdraws: Bool | phrase: Str {
  field_entered     | false           | "the field being entered"
  weather           | false           | "new weather records"
  observation       | true            | "a change to the observed stages"
  field_corrected   | true            | "a correction to the field"
  variety_corrected | true            | "a correction to the variety"
}

pub Cause is Json

// `lapses_after` is set while weather has replaced the window. Nobody is expected on its days after
// that, but whoever does go on one is still on time.
pub data Announcement {
  window: Window,
  made_on: Date,
  cause: Cause,
  withdrawn_on: Date? = none,
  lapses_after: Date? = none,
}

pub Announcement is Json

// Long enough to finish a trip that's already arranged.
const days_to_lapse = 3

// A withdrawal only takes effect the next day, so it never reaches a visit that was already made.
fn Announcement.covers(self, day: Date) -> Bool {
  @window.opens <= day <= @window.closes and day <= (@withdrawn_on else day)
}

fn Announcement.awaits(self, day: Date) -> Bool { @covers(day) and day <= (@lapses_after else day) }

fn Announcement.came_in_time(self) -> Bool { @made_on <= @window.closes }

fn Announcement.is_same_but_for_lapse(self, other: Announcement) -> Bool {
  self == Announcement { ..other, lapses_after: @lapses_after }
}

// Whether this is `earlier` as it was, or else withdrawn today, apart from when it lapses.
fn Announcement.follows(self, earlier: Announcement, today: Date) -> Bool {
  @is_same_but_for_lapse(earlier)
    or (earlier.withdrawn_on is none
      and @is_same_but_for_lapse(Announcement { ..earlier, withdrawn_on: today }))
}

// None if it lapses or was withdrawn before it opens.
fn Announcement.last_day(self) -> Date? {
  var last = @window.closes
  if @withdrawn_on is some(on) and on < last { last = on }
  if @lapses_after is some(after) and after < last { last = after }
  if last < @window.opens { none } else { last }
}

fn Announcement.has_day_left(self, today: Date) -> Bool {
  @awaits(if today < @window.opens { @window.opens } else { today })
}

pub data Visit { date: Date, recorded_by: Text }
pub Visit is Json

// The change that cut a last chance short, and its day. `withdrawn` put no new window in its place.
pub type Excuse = replaced_by_weather(Date) | moved_into_past(Date, Cause) | withdrawn(Date)

// The last window that became current before it was over, by which a miss is judged.
pub data LastChance { window: Window, excuse: Excuse? = none }

// `window` is the latest forecast, or none if the season isn't warm enough to reach the stage.
pub type Promise {
  pub readonly grower: Text,
  pub readonly window: Window? = none,
  pub readonly announcements: List<Announcement> = [],
  pub visits: List<Visit> = [],

  // The announcements can't tell this, since they don't say when weather returned to a window.
  pub readonly last_chance: LastChance? = none,
}
  // The window that replies show has been announced, and hasn't been withdrawn.
  claim if @window is some(shown) {
    any announced in @announcements { announced.window == shown and announced.withdrawn_on is none }
  }

  // The current window never lapses.
  claim every announced in @announcements {
    if announced.window == @window and announced.withdrawn_on is none {
      announced.lapses_after is none
    }
  }

  // There's only no last chance if every window was over when it was announced.
  claim if @last_chance is none {
    every announced in @announcements { announced.window.closes < announced.made_on }
  }

  // One with no excuse was announced in time, and neither lapses nor was withdrawn before it
  // closes.
  claim if @last_chance is some(chance) and chance.excuse is none {
    any announced in @announcements {
      announced.window == chance.window
        and announced.came_in_time()
        and announced.awaits(chance.window.closes)
    }
  }

pub Promise is Equal

pub Promise is store.Row {
  version = 3
  fn upgrade(take old: PromiseV2) -> Promise { with_last_chance(old) }
}

pub fn Promise.new(grower: Str) -> Promise {
  claim result.announcements.is_empty() and result.visits.is_empty()

  Promise { grower }
}

// Whether a visit on this day is on time.
pub fn Promise.covers(self, day: Date) -> Bool {
  claim result == @covers_spec(day)

  @announcements.any(announced => announced.covers(day))
}

// Whether a visit is still expected on this day.
fn Promise.awaits(self, day: Date) -> Bool {
  claim result == @awaits_spec(day)

  @announcements.any(announced => announced.awaits(day))
}

pub fn Promise.is_kept(self) -> Bool {
  claim result == any visit in @visits { @covers_spec(visit.date) }

  @visits.any(visit => @covers(visit.date))
}

// Whether any window but the latest hasn't been withdrawn.
pub fn Promise.has_other_windows(self) -> Bool {
  @announcements.any(announced => announced.window != @window and announced.withdrawn_on is none)
}

// Whether a window that could have been kept has run out, whatever has been announced since.
pub fn Promise.has_history(self, today: Date) -> Bool {
  claim result == any announced in @announcements {
    announced.made_on <= announced.window.closes < today
      and not (announced.withdrawn_on is some(withdrawn) and withdrawn < announced.window.closes)
  }

  @announcements.any(announced => {
    closes = announced.window.closes
    announced.came_in_time() and closes < today and announced.covers(closes)
  })
}

// Whether all that `earlier` had announced is still on record, and is at most withdrawn today.
pub fn Promise.keeps_record_of(self, earlier: Promise, today: Date) -> Bool {
  earlier.announcements.size <= @announcements.size
    and every at, announced in earlier.announcements {
      @announcements[at].follows(announced, today)
    }
}

// Whether all that `earlier` had announced is as it was, apart from when it lapses.
pub fn Promise.only_adds_to(self, earlier: Promise) -> Bool {
  claim every day: Date {
    if result and earlier.covers_spec(day) { @covers_spec(day) }
  }

  earlier.announcements.size <= @announcements.size
    and every at, announced in earlier.announcements {
      @announcements[at].is_same_but_for_lapse(announced)
    }
}

// While the record is kept, a visit that has been made is on time however much later it's entered.
pub proof fn past_days_still_count(was: Promise, now: Promise, today: Date, day: Date) {
  require now.keeps_record_of(was, today), day <= today, was.covers_spec(day)
  claim now.covers_spec(day)
}

// While the record is kept, neither a correction nor time undoes a promise's history.
pub proof fn history_lasts(was: Promise, now: Promise, today: Date, later: Date) {
  require now.keeps_record_of(was, today), today <= later, was.has_history(today)
  claim now.has_history(later)
}

// Makes `window` the current one. promise_spec.stet spells out the claims that are named here.
pub fn Promise.announce(edit self, window: Window?, cause: Cause, today: Date) {
  // Nothing is forgotten.
  claim @window == window and @visits == old @visits and @grower == old @grower
  claim if window == old @window { @announcements == old @announcements }
  claim @keeps_record_of(old self, today)

  // Which days are on time. Corrected weather never turns a visit that was into a missed one.
  claim if cause is :weather and (old self).is_kept() { @is_kept() }
  claim keeps_covered_days(old self, self, cause, today)
  claim covers_just_the_new_days(old self, self)
  claim withdraws_from_tomorrow(old self, self, cause, today)

  // When windows lapse.
  claim lapses_three_days_on(old self, self, cause, today)
  claim if cause is :weather { awaits_three_more_days(old self, self, today) }
  claim awaits_just_the_new_days(old self, self)

  // Which window a miss is judged by, and what excuses it.
  claim starts_a_last_chance(old self, self, today)
  claim keeps_the_last_chance(old self, self, today)
  claim gives_only_a_true_excuse(old self, self, cause, today)
  claim excuses_a_lost_day(old self, self, cause, today)

  if window == @window { return }
  var announcements = @old_windows_after_move(window, cause, today)
  listed = window.map(moved => list_once(edit announcements, moved, cause, today))
  @last_chance = @chance_after_move(listed, cause, today)
  @announcements = announcements
  @window = window
}

// The announcements as a move to `window` leaves them. An observation or a correction withdraws
// them all. Weather makes the one that it replaces lapse, and frees any that it returns to.
fn Promise.old_windows_after_move(
  self,
  window: Window?,
  cause: Cause,
  today: Date,
) -> List<Announcement> {
  lapses_after = dates.days_after(today, days_to_lapse)
  @announcements.map(earlier => {
    if earlier.withdrawn_on is not none { return earlier }
    if cause.withdraws { return Announcement { ..earlier, withdrawn_on: today } }
    if earlier.window == @window { return Announcement { ..earlier, lapses_after } }
    if earlier.window == window { return Announcement { ..earlier, lapses_after: none } }
    earlier
  })
}

// Returns the window's entry. A forecast often swings back to a window that wasn't withdrawn, which
// isn't listed again.
fn list_once(
  edit announcements: List<Announcement>,
  window: Window,
  cause: Cause,
  today: Date,
) -> Announcement {
  listed = announcements.first_where(it => it.window == window and it.withdrawn_on is none)
  if listed is some(entry) { return entry }
  new = Announcement { window, made_on: today, cause }
  announcements.push(new)
  new
}

// The last chance as it would be after a move to the `listed` window, or to none.
fn Promise.chance_after_move(
  self,
  listed: Announcement?,
  cause: Cause,
  today: Date,
) -> LastChance? {
  // It was only listed after today if the clock has been set back.
  if listed is some(entry) and max(entry.made_on, today) <= entry.window.closes {
    return LastChance { window: entry.window }
  }

  if cause.withdraws {
    excuse: Excuse = if listed is none { :withdrawn(today) } else { :moved_into_past(today, cause) }
    return @chance_after_withdrawal(none, excuse, today)
  }

  chance = try @last_chance
  lapses_early =
    chance.window == @window and dates.days_after(today, days_to_lapse) < chance.window.closes
  if lapses_early { LastChance { ..chance, excuse: :replaced_by_weather(today) } } else { chance }
}

// The last chance as it would be once every window but `kept` is withdrawn. If it already has an
// excuse, only taking one of its own days replaces that.
fn Promise.chance_after_withdrawal(
  self,
  kept: Window?,
  excuse: Excuse,
  today: Date,
) -> LastChance? {
  chance = try @last_chance
  if chance.window == kept { return chance }
  loses_a_day = @announcements.any(it => {
    (chance.excuse is none or it.window == chance.window)
      and it.window != kept
      and it.withdrawn_on is none
      and it.last_day() is some(last)
      and today < last
  })

  if loses_a_day { LastChance { ..chance, excuse } } else { chance }
}

// Withdraws every window but the latest, for a stage that has just been seen.
pub fn Promise.withdraw_other_windows(edit self, today: Date) {
  claim @window == old @window and @visits == old @visits and @grower == old @grower
  claim @keeps_record_of(old self, today)
  claim not @has_other_windows()
  claim every at, earlier in old @announcements {
    @announcements[at].lapses_after == earlier.lapses_after
  }

  // That's only an excuse if it withdraws the last chance, and takes a day that was left.
  claim if @last_chance != old @last_chance {
    old @last_chance is some(chance)
      and chance.window != @window
      and @last_chance == LastChance { window: chance.window, excuse: :withdrawn(today) }
      and takes_a_day(old self, self, today)
  }

  latest = @window
  @last_chance = @chance_after_withdrawal(latest, :withdrawn(today), today)
  @announcements = @announcements.map(earlier => {
    if earlier.window == latest { return earlier }
    Announcement { ..earlier, withdrawn_on: earlier.withdrawn_on else today }
  })
}

// `overdue` means that the window has closed, but an older one still has a day left.
pub type Status = upcoming | due | overdue | on_time | missed | out_of_reach

pub fn Promise.status(self, today: Date) -> Status {
  claim (result is :on_time) == any visit in @visits { @covers_spec(visit.date) }
  claim match result {
    :on_time => true
    :out_of_reach => @window is none
    :upcoming => @window is some(shown) and today < shown.opens
    :due => @window is some(shown) and shown.opens <= today <= shown.closes
    :overdue | :missed => @window is some(shown) and shown.closes < today
  }

  // Whoever goes on a day that the visit is due is on time.
  claim if result is :due { @covers_spec(today) }

  // Nothing is called missed while it has a day left.
  claim every day: Date {
    if result is :missed and day >= today { not @awaits_spec(day) }
  }

  // Nothing stays overdue for days that have lapsed or were withdrawn, so then it's missed.
  claim if result is :overdue {
    any day: Date { day >= today and @awaits_spec(day) }
  }

  if @is_kept() { return :on_time }
  window = @window else return :out_of_reach
  if today < window.opens { return :upcoming }
  if today <= window.closes { return :due }
  if @announcements.any(announced => announced.has_day_left(today)) { :overdue } else { :missed }
}

// One that has no window goes after all the others.
pub fn Promise.closes(self) -> Date { @window?.closes else Date { year: 9999, month: 12, day: 31 } }

// The last day on which a visit is expected.
fn Promise.last_day(self) -> Date? {
  claim if result is some(last) { @awaits_spec(last) }
  claim every day: Date {
    if @awaits_spec(day) { result is some(last) and day <= last }
  }

  @announcements.filter_map(announced => announced.last_day()).max()
}

// Each day that `deadline` can return, until the promise changes.
pub fn Promise.deadlines(self) -> List<Date> {
  var days: List<Date> = [@closes()]
  if @last_day() is some(last) and last > @closes() { days.push(last) }
  days
}

// The day by which a visit is ranked, or none if it isn't pending.
pub fn Promise.deadline(self, today: Date) -> Date? {
  claim (result is none) == (@status(today) is :on_time | :missed)
  claim if @status(today) is :upcoming | :due { result == @window?.closes }

  // An overdue visit is ranked by the last day that it has left.
  claim if @status(today) is :overdue {
    result is some(last)
      and @awaits_spec(last)
      and every day: Date { day <= last or not @awaits_spec(day) }
  }

  // A walk of `deadlines` from today on passes no pending visit by.
  claim if result is some(day) { today <= day and @deadlines().has(day) }

  match @status(today) {
    :upcoming | :due | :out_of_reach => @closes()
    :overdue => @last_day()
    :on_time | :missed => none
  }
}

// The days on which a plan may put this visit, or none if there are none.
pub fn Promise.usable_days(self, today: Date) -> Window? {
  // Whoever goes on one of them is on time, and none has lapsed.
  claim every day: Date {
    if result is some(usable) and usable.opens <= day <= usable.closes {
      today <= day and @covers_spec(day) and @awaits_spec(day)
    }
  }

  claim match @status(today) {
    :upcoming => result == @window
    :due => result?.opens == today and result?.closes == @window?.closes
    :overdue => match result {
      some(run) => run.opens == today and not @awaits_spec(dates.days_after(run.closes, 1))
      none => not @awaits_spec(today)
    }
    :on_time | :missed | :out_of_reach => result is none
  }

  match @status(today) {
    :upcoming => @window
    :due => Window { opens: today, closes: @closes() }
    :overdue => @unbroken_run_from(today)
    :on_time | :missed | :out_of_reach => none
  }
}

fn Promise.unbroken_run_from(self, first: Date) -> Window? {
  if not @awaits(first) { return none }
  var last = first
  loop {
    next = dates.days_after(last, 1)
    if not @awaits(next) { return Window { opens: first, closes: last } }
    last = next
  }
}
