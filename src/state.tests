// These tests break each rule in `State.rules` on purpose. The routes never do, so nothing else
// would notice if a rule were weakened or removed.
import ./place { Place }
import ./promise { Visit, Window }
import ./variety { Stage }
import ./warmth { GrowingRange }

const day = Date { year: 2027, month: 3, day: 1 }

fn maize() -> Variety {
  Variety {
    growing_range: GrowingRange { base: 10, cap: 30 },
    stages: [Stage { code: "V4", warmth: 200 }],
  }
}

fn field_of(grower: Str, name: Str) -> Private<Field> {
  place = Place { latitude: 0.0, longitude: 0.0 }
  Private(grower, Field { name, place, variety_code: "maize", variety: maize(), planted_on: day })
}

// Whether the rules allow this edit, when Ann has one field, which was visited on time.
fn is_allowed(user_id: Str, held: Role, make_edit: fn(edit State)) -> Bool {
  var before = State {}, promised = Promise("ann")
  promised.announce(Window { opens: day, closes: day }, :field_entered, day)
  promised.visits.push(Visit { date: day, recorded_by: "ana" })
  before.varieties.put("maize", maize())
  before.fields.put("f", field_of("ann", "north"))
  before.promises.put(("f", "V4"), promised)

  var after = copy before, tx = saved_state.fake_tx(user_id, day.start_of_day() + 12h, held.rank)
  make_edit(edit after)
  saved_state.run_rules(before, after, edit tx)
  tx.broken_rule is none
}

test "only the office supplies varieties and weather, or removes a visit" {
  (held, expected) = each((Role.office, true), (Role.agronomist, false))
  mild = Temperatures { low: 15, high: 25 }
  expect is_allowed("ana", held, state => state.varieties.put("other", maize())) == expected
  expect is_allowed("ana", held, state => state.readings.put(("home", day), mild)) == expected
  expect is_allowed("ana", held, state => state.promises.remove(("f", "V4"))) == expected
}

test "a grower changes only their own fields, and can't give one away" {
  expect is_allowed("ann", :grower, state => state.fields.put("f", field_of("ann", "east")))
  expect not is_allowed("ann", :grower, state => state.fields.put("f", field_of("bo", "north")))
  other = each("bo", "")
  expect not is_allowed(other, :grower, state => state.fields.put("f", field_of("ann", "east")))
  expect not is_allowed(other, :grower, state => state.fields.remove("f"))
}

test "a visit that was on time stays on time" {
  var forgetful = Promise("ann")
  forgetful.visits.push(Visit { date: day, recorded_by: "ana" })
  expect not is_allowed("chief", :admin, state => state.promises.put(("f", "V4"), forgetful))
}

test "a grower has at most 5,000 fields" {
  count = each(5_000, 5_001)
  allowed = is_allowed("bo", :grower, state => {
    for number in 0..count { state.fields.put("{number}", field_of("bo", "north")) }
  })

  expect allowed == (count == 5_000)
}
