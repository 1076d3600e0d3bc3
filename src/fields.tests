import server/scenarios { day, wait }
import ./role { Role }
import ./scene {
  admin, agenda, announced, field_body, hire, observe, outcome, place_at, plant, r1, save_maize,
  save_station, set_weather, sign_up, stocked_office, v4, ve, visit, wait_for_forecasts,
  with_server,
}

with scenarios

test "a field is seen by its grower and by agronomists, and by no other grower" {
  with_server(() => {
    _ = stocked_office()
    (ann, bo, ana) = (sign_up("ann"), sign_up("bo"), hire("ana", "agronomist"))
    field = plant(ann, "2027-02-19")
    for reader in [ann, ana] {
      expect reader.get(field).text_at("planted_on") == "2027-02-19"
      expect reader.get("/fields").int_at("items.size") == 1
    }

    for path in [field, "{field}/warmth"] { expect bo.get(path).status() == 404 }
    expect bo.get("/fields").int_at("items.size") == 0
  })
}

test "someone else's cursor shows a grower nothing of theirs" {
  with_server(() => {
    (office, ann, bo) = (stocked_office(), sign_up("ann"), sign_up("bo"))
    for (grower, name) in [(ann, "north"), (bo, "south")] {
      for _ in 0..2 {
        _ = visit(office, plant(grower, "2026-12-31", name), "R1", "2027-03-01")
        _ = plant(grower, "2027-02-20", name)
      }
    }

    for list in ["/fields?", "/visits?", "/visits?show=missed&", "/visits?show=on_time&"] {
      for lender in [office, ann, bo] {
        from = lender.get("{list}limit=1").text_at("next")
        expect not bo.get("{list}from={from}").contains("north")
        expect not ann.get("{list}from={from}").contains("south")
      }
    }
  })
}

test "a field needs a known variety and a station" {
  with_server(() => {
    (ann, body) = (sign_up("ann"), field_body("north", "2027-02-19"))
    expect ann.post("/fields", body).text_at("field") == "variety"
    _ = save_maize(admin())
    expect ann.post("/fields", body).text_at("error") == "no_stations"
  })
}

test "a field that isn't planted yet has a window, but no warmth, visit or observation" {
  with_server(() => {
    office = stocked_office([ve, v4])
    field = plant(office, "2027-03-10")
    expect agenda(office) == ["north V4 2027-03-30 2027-04-03 upcoming"]
    expect office.get("{field}/warmth").int_at("days.size") == 0
    expect outcome(visit(office, field, "V4", "2027-03-01")) == "400 out_of_season"
    expect outcome(observe(office, field, "VE", "2027-03-01")) == "409 dates_out_of_order"
  })
}

test "a field that's moved nearer another station gets that one's weather, as a correction" {
  with_server(() => {
    office = stocked_office([ve, v4])
    expect save_station(office, "south", "-15", lows: [25; 12]).status() == 200
    wait_for_forecasts(office)
    field = plant(office, "2027-02-20")
    expect announced(office.patch(field, `{"place":` + place_at("-15") + `}`)) == [
      "2027-03-12 2027-03-16 field_entered, withdrawn on 2027-03-01",
      "2027-03-06 2027-03-08 field_corrected",
    ]
  })
}

test "a corrected planting date moves the windows, and leaves a visit on time" {
  with_server(() => {
    (office, ann) = (stocked_office(), sign_up("ann"))
    field = plant(ann, "2027-02-08")
    _ = visit(office, field, "V4", "2027-03-01")
    expect ann.patch(field, `{"planted_on":"2027-02-18","name":"east"}`).status() == 200
    expect agenda(ann) == ["east R1 2027-04-19 2027-04-25 upcoming"]
    expect agenda(ann, "show=on_time") == ["east V4 2027-03-10 2027-03-14 on_time"]

    _ = observe(office, field, "VE", "2027-02-22")
    expect ann.patch(field, `{"planted_on":"2027-02-23"}`).text_at("error") == "dates_out_of_order"
  })
}

test "a field takes a hundred moves, or any number from the office" {
  (role, expected) = each(("agronomist", 409), ("office", 200))
  with_server(() => {
    (field, member) = (plant(stocked_office(), "2027-02-08"), hire("ana", role))
    for at in 0..100 {
      latitude = "-{13 + at % 2}.5"
      expect member.patch(field, `{"place":` + place_at(latitude) + `}`).json_at("place.latitude")
        == latitude
    }

    expect member.patch(field, `{"place":{"latitude":-14.5,"longitude":-56}}`).status() == expected
  })
}

test "only a grower's real moves use up a field's corrections, and only those are then refused" {
  with_server(() => {
    (office, ann) = (stocked_office(), sign_up("ann"))
    field = plant(ann, "2027-02-20")
    (later, back) = (`{"planted_on":"2027-02-21"}`, `{"planted_on":"2027-02-20"}`)
    for _ in 0..101 { expect outcome(ann.patch(field, `{}`)) == "200" }
    for at in 0..101 {
      expect ann.patch(field, `{"name":"` + "{at}" + `"}`).status() == 200
    }

    for _ in 0..101 { expect ann.patch(field, back).status() == 200 }
    moved = office.patch(field, `{"place":{"latitude":-13.5,"longitude":-55}}`)
    expect moved.json_at("place.latitude") == "-13.5"
    for _ in 0..50 {
      for body in [later, back] { expect ann.patch(field, body).status() == 200 }
    }

    before = ann.get(field).body
    refusal = ann.patch(field, `{"name":"east","planted_on":"2027-02-22"}`)
    expect outcome(refusal) == "409 too_many_corrections" and ann.get(field).body == before
    expect ann.patch(field, `{"name":"east"}`).text_at("name") == "east"
    expect office.patch(field, `{"planted_on":"2027-02-22"}`).text_at("planted_on") == "2027-02-22"
  })
}

// A part of a correction is left out, sent as it already is, or changed.
type Part = left_out | same | changed
data Attempt { by: Role, name: Part, place: Part, planted_on: Part }

// Each part of the field has one of two values.
fn Part.after(self, value: Int) -> Int {
  if self is :changed { 1 - value } else { value }
}

test "a correction is refused just if it counts and a hundred have" (attempts: [Attempt; 12]) {
  set_time_limit(120s)
  with_server(() => {
    clients = [sign_up("ann"), hire("ana", "agronomist"), hire("olga", "office"), stocked_office()]
    field = plant(clients[0], "2027-02-20", "0")
    var counted = 98, name = 0, south = 0, days = 0
    for at in 1..=counted {
      _ = clients[0].patch(field, `{"planted_on":"2027-02-` + "{20 + at % 2}" + `"}`)
    }

    for attempt in attempts {
      asked = (attempt.name.after(name), attempt.place.after(south), attempt.planted_on.after(days))
      var parts = List<Text>()
      if attempt.name is not :left_out { parts.push(`"name":"` + "{asked.0}" + `"`) }
      if attempt.place is not :left_out { parts.push(`"place":` + place_at("{-12 - asked.1}")) }
      if attempt.planted_on is not :left_out {
        parts.push(`"planted_on":"2027-02-` + "{20 + asked.2}" + `"`)
      }

      reply = clients[attempt.by.rank].patch(field, `{` + parts.join(",") + `}`)
      counts = attempt.by is :grower | :agronomist and (asked.1, asked.2) != (south, days)
      if counts and counted == 100 {
        expect outcome(reply) == "409 too_many_corrections"
      } else {
        expect outcome(reply) == "200"
        (name, south, days) = asked
        if counts { counted += 1 }
      }

      shown = clients[0].get(field)
      expect shown.text_at("name") == "{name}" and shown.int_at("place.latitude") == -12 - south
      expect shown.text_at("planted_on") == "2027-02-{20 + days}"
    }
  })
}

test "a grower removes a mistaken field, but only the office removes a visited one" {
  with_server(() => {
    (office, ann) = (stocked_office(), sign_up("ann"))
    (mistaken, visited) = (plant(ann, "2027-02-08"), plant(ann, "2027-02-08"))
    _ = visit(office, visited, "V4", "2027-03-01")
    expect ann.delete(mistaken).status() == 204
    expect ann.delete(visited).status() == 409
    expect office.delete(visited).status() == 204
    expect agenda(office).is_empty() and agenda(office, "show=on_time").is_empty()
  })
}

test "only the office removes a field with a missed window, even after it's corrected" {
  with_server(() => {
    (_, ann, ana) = (stocked_office(), sign_up("ann"), hire("ana", "agronomist"))
    (first, second) = (plant(ann, "2027-02-10"), plant(ann, "2027-02-10"))
    wait(day * 5)
    expect ann.delete(first).status() == 204

    wait(day)
    expect ann.get(second).text_at("stages.1.visit.missed.reason") == "not_visited"
    for member in [ana, ann] { expect outcome(member.delete(second)) == "409 has_history" }

    expect ana.patch(second, `{"planted_on":"2027-03-01"}`).status() == 200
    expect agenda(ana)[0] == "north V4 2027-03-21 2027-03-25 upcoming"
    expect outcome(ana.delete(second)) == "409 has_history"
    expect sign_up("bo").delete(second).status() == 404
    expect hire("olga", each("office", "admin")).delete(second).status() == 204
  })
}

test "only the office removes a field with an observed stage, and a visit is named first" {
  with_server(() => {
    (office, ann, ana) = (stocked_office(), sign_up("ann"), hire("ana", "agronomist"))
    field = plant(ann, "2027-02-20")
    expect observe(ana, field, "VE", "2027-02-26").status() == 200
    for member in [ann, ana] { expect outcome(member.delete(field)) == "409 has_history" }

    expect visit(ana, field, "V4", "2027-03-01").status() == 201
    expect outcome(ann.delete(field)) == "409 visited"
    expect office.delete(field).status() == 204
  })
}

test "removing an observation frees its field to be removed, which frees its variety" {
  with_server(() => {
    (office, ann) = (stocked_office([ve, v4]), sign_up("ann"))
    field = plant(ann, "2027-02-20")
    expect observe(office, field, "VE", "2027-02-26").status() == 200
    expect outcome(ann.delete(field)) == "409 has_history"
    expect outcome(save_maize(office, [ve, v4, r1])) == "409 variety_in_use"

    expect office.delete("{field}/stages/VE/observation").status() == 204
    expect ann.delete(field).status() == 204
    expect save_maize(office, [ve, v4, r1]).status() == 200
  })
}

test "a grower who enters a field after its window can start again" {
  with_server(() => {
    (_, ann) = (stocked_office(), sign_up("ann"))
    field = plant(ann, "2027-01-20")
    expect agenda(ann, "show=missed") == ["north V4 2027-02-09 2027-02-13 missed"]
    expect ann.get(field).text_at("stages.1.visit.missed.reason") == "announced_too_late"
    expect ann.delete(field).status() == 204
  })
}

test "a window that was announced on its last day is history the day after" {
  (planted_on, expected) = each(("2027-02-04", "204"), ("2027-02-05", "409 has_history"))
  with_server(() => {
    (_, ann) = (stocked_office(), sign_up("ann"))
    field = plant(ann, planted_on)
    wait(day)
    expect outcome(ann.delete(field)) == expected
  })
}

test "a window that was withdrawn before its last day isn't history" {
  (corrected_on, expected) = each((3, "204"), (5, "204"), (6, "409 has_history"))
  with_server(() => {
    (_, ann) = (stocked_office(), sign_up("ann"))
    field = plant(ann, "2027-02-10")
    wait(day * (corrected_on - 1))
    expect ann.patch(field, `{"planted_on":"2027-02-25"}`).status() == 200
    expect agenda(ann)[0] == "north V4 2027-03-17 2027-03-21 upcoming"
    wait(day * (7 - corrected_on))
    expect outcome(ann.delete(field)) == expected
  })
}

test "a window that weather has replaced still becomes history" {
  with_server(() => {
    (office, ann) = (stocked_office(), sign_up("ann"))
    field = plant(ann, "2027-02-10")
    set_weather(office, "10")
    wait(day * 6)
    expect agenda(ann)[0] == "north V4 2027-03-12 2027-03-16 upcoming"
    expect outcome(ann.delete(field)) == "409 has_history"
  })
}

test "fields and listed visits show their grower's name" {
  with_server(() => {
    (office, ann) = (stocked_office(), sign_up("ann"))
    entered = ann.post("/fields", field_body("north", "2027-02-09"))
    field = "/fields/{entered.text_at("id")}"
    for reply in [entered, office.get(field), visit(office, field, "V4", "2027-03-01")] {
      expect reply.text_at("grower_name") == "ann"
    }

    for list in ["/fields", "/visits", "/visits?show=on_time"] {
      expect office.get(list).text_at("items.0.grower_name") == "ann"
    }
  })
}
