// These tests break each rule in `State.rules` on purpose. The routes never do, so nothing else
// would notice if a rule were weakened or removed.
import ./march { march }
import ./place { Place }
import ./promise { Visit, Window }
import ./variety { Stage }
import ./warmth { GrowingRange }

const day = march(1)

fn maize() -> Variety {
  Variety {
    growing_range: GrowingRange { base: 10, cap: 30 },
    stages: [Stage { code: "V4", warmth: 200 }],
  }
}

fn field_of(
  grower: Str,
  name: Str,
  planted_on: Date = day,
  corrections: Size = 0,
) -> Private<Field> {
  place = Place { latitude: 0.0, longitude: 0.0 }
  Private(grower, Field {
    name,
    place,
    variety_code: "maize",
    variety: maize(),
    planted_on,
    corrections,
  })
}

fn observed_field() -> Private<Field> {
  Private("ann", Field {
    ..opened(field_of("ann", "north")),
    observed: Map.of_pairs([("R1", day)]),
  })
}

// The first rule that this edit breaks. Ann has one field, which was visited on time for V4, and
// has no visit for R1.
fn broken_rule(
  user_id: Str,
  held: Role,
  make_edit: fn(edit State),
  is_approved: Bool = true,
  is_observed: Bool = false,
  today: Date = day,
  is_assigned: Bool = false,
) -> Text? {
  var before = State {}, promised = Promise("ann")
  promised.announce(Window { opens: day, closes: day }, :field_entered, day)
  before.promises.put(("f", "R1"), promised)
  promised.visits.push(Visit { date: day, recorded_by: "ana" })
  if is_approved { before.approvals.put(user_id, ()) }
  if is_assigned { before.assignments.put("f", "ana") }
  before.varieties.put("maize", maize())
  before.fields.put("f", if is_observed { observed_field() } else { field_of("ann", "north") })
  before.promises.put(("f", "V4"), promised)

  var after = copy before, tx = saved_state.fake_tx(user_id, today.start_of_day() + 12h, held.rank)
  make_edit(edit after)
  saved_state.run_rules(before, after, edit tx)
  tx.broken_rule.map(rule => "{rule.text()}")
}

fn is_allowed(user_id: Str, held: Role, make_edit: fn(edit State)) -> Bool {
  broken_rule(user_id, held, make_edit) is none
}

test "only the office supplies varieties and weather, or removes a visit" {
  (held, expected) = each((Role.office, true), (Role.agronomist, false))
  mild = Temperatures { low: 15, high: 25 }
  expect is_allowed("ana", held, state => state.varieties.put("other", maize())) == expected
  expect is_allowed("ana", held, state => state.readings.put(("home", day), mild)) == expected
  expect is_allowed("ana", held, remove_field) == expected
}

test "only the office gives or takes approval" {
  held = each(Role.all)
  expected = held is :office | :admin
  expect is_allowed("ann", held, state => state.approvals.put("cy", ())) == expected
  expect is_allowed("ann", held, state => state.approvals.remove("ann")) == expected
}

test "only its member or the office sets a calendar" {
  (held, member) = (each(Role.all), each("ana", "bruno"))
  expect is_allowed("ana", held, state => state.calendars.put(member, calendar.usual))
    == (member == "ana" or held is :office | :admin)
}

fn remove_field(edit state: State) {
  state.fields.remove("f")
  _ = state.promises.remove_range(:under("f"))
}

test "only a grower needs approval to enter, change or remove a field" {
  (held, action) = (each(Role.all), each(0..3))
  broken = broken_rule("ann", held, is_approved: false, make_edit: state => match action {
    0 => state.fields.put("g", field_of("ann", "south"))
    1 => state.fields.put("f", field_of("ann", "east"))
    else => remove_field(edit state)
  })

  expect (broken == "a grower needs approval to change a field") == (held is :grower)
}

test "a grower changes only their own fields, and can't give one away" {
  expect is_allowed("ann", :grower, state => state.fields.put("f", field_of("ann", "east")))
  expect not is_allowed("ann", :grower, state => state.fields.put("f", field_of("bo", "north")))
  other = each("bo", "")
  expect not is_allowed(other, :grower, state => state.fields.put("f", field_of("ann", "east")))
  expect not is_allowed(other, :grower, state => state.fields.remove("f"))
}

test "a visit that was on time stays on time" {
  var forgetful = Promise("ann")
  forgetful.visits.push(Visit { date: day, recorded_by: "ana" })
  expect broken_rule("chief", :admin, state => state.promises.put(("f", "V4"), forgetful))
    == "a visit that was on time stays on time"
}

fn withdraw(edit state: State, on: Date) {
  _ = state.promises.update(("f", "R1"), promised => promised.announce(none, :observation, on))
}

test "a window with no visit yet can't be forgotten, or withdrawn as of an earlier day" {
  rule = "an announced window stays on record"
  expect broken_rule("chief", :admin, state => state.promises.put(("f", "R1"), Promise("ann")))
    == rule
  expect broken_rule("chief", :admin, state => state.promises.remove(("f", "R1"))) == rule
  expect broken_rule("chief", :admin, state => withdraw(edit state, dates.days_after(day, -1)))
    == rule
}

test "only the office removes a window that has run out" {
  (held, rule) = (each(Role.all), "only the office removes a window that has run out")
  expect broken_rule("ann", held, remove_field, today: dates.days_after(day, 1))
    == if held is :office | :admin { none } else { some(rule) }
}

test "only the office removes an observed field" {
  (held, rule) = (each(Role.all), "only the office removes an observed field")
  expect broken_rule("ann", held, remove_field, is_observed: true)
    == if held is :office | :admin { none } else { some(rule) }
}

test "a window is only withdrawn along with a change to how its field grows" {
  rule = "weather alone withdraws no window"
  expect broken_rule("chief", :admin, state => withdraw(edit state, day)) == rule
  for (planted_on, corrections) in [(day, 0), (dates.days_after(day, -1), 1)] {
    broken = broken_rule("ann", :grower, state => {
      state.fields.put("f", field_of("ann", "east", planted_on, corrections))
      withdraw(edit state, day)
    })

    expect broken == if planted_on == day { some(rule) } else { none }
  }
}

test "weather isn't saved along with a planted variety's correction, or while that spreads" {
  (is_planted, is_spreading) = (each(false, true), each(false, true))
  broken = broken_rule("chief", :admin, state => {
    corrected = Variety { ..maize(), growing_range: GrowingRange { base: 8, cap: 30 } }
    state.varieties.put(if is_planted { "maize" } else { "other" }, corrected)
    state.sweeps.put(sweep_key, Sweep { due: day.start_of_day(), has_correction: is_spreading })
    state.readings.put(("home", day), Temperatures { low: 15, high: 25 })
  })

  rule = "weather waits until a correction has reached every field"
  expect broken == if is_planted or is_spreading { some(rule) } else { none }
}

test "an observation can't be saved while an older forecast of its stage stands" {
  for closes in [day, dates.days_after(day, 1)] {
    broken = broken_rule("ana", :agronomist, state => {
      state.fields.put("f", observed_field())
      _ = state.promises.update(("f", "R1"), promised => {
        promised.announce(Window { opens: day, closes }, :weather, day)
      })
    })

    expect broken
      == if closes == day { none } else { some("an observed stage overrides its forecasts") }
  }
}

test "a correction counts just if a grower or an agronomist moves the field" {
  (held, days, corrections) = (each(Role.all), each(0, 1), each(0..3))
  revised = field_of("ann", "east", dates.days_after(day, days), corrections)
  expect is_allowed("ann", held, state => state.fields.put("f", revised))
    == (corrections == if held is :office | :admin { 0 } else { days })
}

test "a grower has at most 5,000 fields" {
  count = each(5_000, 5_001)
  allowed = is_allowed("bo", :grower, state => {
    for number in 0..count { state.fields.put("{number}", field_of("bo", "north")) }
  })

  expect allowed == (count == 5_000)
}

test "only the office assigns or unassigns a field" {
  (held, rule) = (each(Role.all), "only the office assigns or unassigns a field")
  assigning = broken_rule("ann", held, state => state.assignments.put("f", "ana"))
  unassigning = broken_rule("ann", held, state => state.assignments.remove("f"), is_assigned: true)
  expect (each(assigning, unassigning) == rule) == (held is :grower | :agronomist)
}

test "an assigned field exists" {
  rule = "an assigned field exists"
  expect broken_rule("chief", :admin, state => state.assignments.put("g", "ana")) == rule
  expect broken_rule("chief", :admin, remove_field, is_assigned: true) == rule
}

test "a field can't be assigned to a grower, or stay with a member who is made one" {
  (held, was_assigned) = (each(Role.all), each(false, true))
  var before = State {}, tx = saved_state.fake_tx("chief", day.start_of_day(), Role.admin.rank)
  id = members.add_account(edit tx, "ana", members.no_password(), database).id
  if was_assigned or held is not :grower {
    members.set_role(edit tx, id, held.rank, members.allowed_by_app(), database)
  }

  before.fields.put("f", field_of("ann", "north"))
  if was_assigned { before.assignments.put("f", id) }
  var after = copy before
  after.assignments.put("f", id)
  saved_state.run_rules(before, after, edit tx)
  expect (tx.broken_rule is none) == (held is not :grower)
}
