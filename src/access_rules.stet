// What each of the store's rules about who may change what means. rules.stet lists them.
part of state

fn is_by_office(tx: Tx) -> Bool { tx.role >= Role.office.rank }

// A sweep has no caller, and only brings the field's copy of its variety up to date.
pub fn is_swept(
  was: Private<Field>,
  now: Private<Field>?,
  varieties: store.Table<Text, Variety>,
) -> Bool {
  unchanged = opened(was)
  variety = varieties.get(unchanged.variety_code) else return false
  now == Private(was.owner, Field { ..unchanged, variety })
}

fn is_by_approved(before: State, after: State, tx: Tx) -> Bool {
  after.fields.all_changes(before.fields, (_, old_row, new_row) => {
    before.approvals.has(tx.user_id)
      or tx.role >= Role.agronomist.rank
      or (old_row is some(was) and is_swept(was, new_row, after.varieties))
  })
}

fn may_change_fields(before: State, after: State, tx: Tx) -> Bool {
  after.fields.all_changes(before.fields, (_, old_row, new_row) => {
    was = old_row else return true
    was.owner == tx.user_id
      or tx.role >= Role.agronomist.rank
      or is_swept(was, new_row, after.varieties)
  })
}

fn owns_new_fields(before: State, after: State, tx: Tx) -> Bool {
  after.fields.all_new_values(before.fields, row => row.owner, id => id == tx.user_id)
}

fn may_set_calendars(before: State, after: State, tx: Tx) -> Bool {
  is_by_office(tx)
    or after.calendars.all_changes(before.calendars, (member, _, _) => member == tx.user_id)
}

fn may_remove_windows(before: State, after: State, tx: Tx) -> Bool {
  is_by_office(tx) or after.promises.all_changes(before.promises, (_, old_row, new_row) => {
    (some(removed), none) = (old_row, new_row) else return true
    not removed.has_history(dates.date_at(tx.now))
  })
}

fn may_remove_fields(before: State, after: State, tx: Tx) -> Bool {
  is_by_office(tx) or after.fields.all_changes(before.fields, (_, old_row, new_row) => {
    (some(removed), none) = (old_row, new_row) else return true
    opened(removed).observed.is_empty()
  })
}

fn may_remove_visits(before: State, after: State, tx: Tx) -> Bool {
  is_by_office(tx) or after.promises.all_changes(before.promises, (_, old_row, new_row) => {
    was = old_row else return true
    was.visits.all(visit => new_row is some(now) and now.visits.has(visit))
  })
}

fn may_supply(before: State, after: State, tx: Tx) -> Bool {
  is_by_office(tx) or has_same_office_data(before, after)
}

fn may_approve(before: State, after: State, tx: Tx) -> Bool {
  is_by_office(tx) or after.approvals.all_changes(before.approvals, (_, was, now) => was == now)
}

// Whoever removes a field removes its assignment too.
fn may_assign(before: State, after: State, tx: Tx) -> Bool {
  is_by_office(tx) or after.assignments.all_changes(before.assignments, (id, _, now) => {
    now is none and not after.fields.has(id)
  })
}
