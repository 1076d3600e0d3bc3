// What each of the store's rules about announced windows means. rules.stet lists them.
part of state

// A visit is only dated after today if the clock has been set back.
fn visits_stay_on_time(before: State, after: State, at: Moment) -> Bool {
  after.promises.all_changes(before.promises, (_, old_row, new_row) => {
    (some(was), some(now)) = (old_row, new_row) else return true
    today = dates.date_at(at)
    was.visits.all(
      visit => now.covers(visit.date) or not was.covers(visit.date) or visit.date > today
    )
  })
}

// This protects the visits that have been made, but aren't recorded yet.
fn windows_stay_on_record(before: State, after: State, at: Moment) -> Bool {
  after.promises.all_changes(before.promises, (key, old_row, new_row) => {
    was = old_row else return true
    now = new_row else return not after.fields.has(key.0)
    now.keeps_record_of(was, dates.date_at(at))
  })
}

// A field takes pending weather before a correction, so that has to be the order they came in.
fn weather_waits(before: State, after: State) -> Bool {
  not after.is_correcting() or has_same_weather(before, after)
}

fn withdraws_only_if_revised(before: State, after: State) -> Bool {
  after.promises.all_changes(before.promises, ((id, _), old_row, new_row) => {
    (some(was), some(now)) = (old_row, new_row) else return true
    if now.only_adds_to(was) { return true }
    (some(earlier), some(revised)) = (before.fields.get(id), after.fields.get(id)) else return false
    not opened(revised).grows_like(opened(earlier))
  })
}

fn observations_override(before: State, after: State) -> Bool {
  after.fields.all_changes(before.fields, (id, old_row, new_row) => {
    (some(was), some(now)) = (old_row, new_row) else return true
    opened(now).observed.all((code, seen) => {
      opened(was).observed.get(code) == seen
        or after.promises.read((id, code), promised => promised.has_other_windows()) != true
    })
  })
}
