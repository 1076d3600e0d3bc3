// What each of the store's rules about corrections and assignments means. rules.stet lists them.
part of state

fn counts_just_moves(before: State, after: State, tx: Tx) -> Bool {
  after.fields.all_changes(before.fields, (_, old_row, new_row) => {
    (some(earlier), some(revised)) = (old_row, new_row) else return true
    (was, now) = (opened(earlier), opened(revised))
    counts = not is_by_office(tx) and (now.place != was.place or now.planted_on != was.planted_on)
    now.corrections - was.corrections == if counts { 1 } else { 0 }
  })
}

fn assigned_fields_exist(before: State, after: State) -> Bool {
  State { fields, assignments, .. } = after
  assignments.all_changes(before.assignments, (id, _, now) => now is none or fields.has(id))
    and fields.all_changes(
      before.fields,
      (id, _, now) => now is not none or not assignments.has(id),
    )
}

fn assigns_no_grower(before: State, after: State, people: Members) -> Bool {
  State { assignments, .. } = after
  assignments.all_new_values(before.assignments, id => copy id, id => works_for_firm(people, id))
    and people.new_roles().all(given => {
      works_for_firm(people, given.id) or assignments.count_by(it => it.agronomist, given.id) == 0
    })
}

fn works_for_firm(people: Members, id: Str) -> Bool {
  people.get(id) is some(member) and member.role > Role.grower.rank
}
