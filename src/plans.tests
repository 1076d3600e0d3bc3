import server/scenarios { Reply, TestClient, day, wait }
import ./scene {
  Stage, assign_to, give_role, hire, id_of, outcome, plant, r1, save_maize, set_calendar,
  set_weather, sign_up, stocked_office, v4, ve, visit, with_server,
}

with scenarios

data Firm { office: TestClient, ann: TestClient, ana: TestClient, fields: List<Text> }

// Ann plants the fields A, B and so on, on these days of February, and they're assigned to Ana.
fn firm_with(plantings: [Int]) -> Firm {
  (office, ann, ana) = (stocked_office([ve, v4]), sign_up("ann"), hire("ana", "agronomist"))
  fields = List.filled_by(plantings.size, at => {
    plant(ann, "2027-02-{plantings[at].zero_pad(2)}", "ABCDEFG"[at..at + 1])
  })

  for field in fields {
    expect assign_to(office, field, id_of(office, "ana")).status() == 204
  }

  Firm { office, ann, ana, fields }
}

fn names_at(reply: Reply, path: Str) -> Text {
  List
    .filled_by(reply.int_at("{path}.size"), at => reply.text_at("{path}.{at}.field_name"))
    .join("")
}

// The days of March that have visits, and then any that are unplaced.
fn plan_of(member: TestClient, query: Str = "") -> Text {
  reply = member.get("/members/me/plan?{query}")
  var parts = List<Text>()
  for at in 0..reply.int_at("days.size") {
    (date, names) = (reply.text_at("days.{at}.date"), names_at(reply, "days.{at}.visits"))
    if not names.is_empty() { parts.push("{names} on {date.trim_prefix("2027-03-")}") }
  }

  if reply.int_at("unplaced.size") > 0 { parts.push("{names_at(reply, "unplaced")} unplaced") }
  parts.join(", ")
}

fn room_today(member: TestClient) -> Int { member.get("/members/me/plan").int_at("days.0.room") }

test "a plan lists every day with its room, and fills them in order" {
  with_server(() => {
    Firm { ana, .. } = firm_with([10, 10, 10, 10, 10, 10, 14])
    reply = ana.get("/members/me/plan")
    expect reply.int_at("days.size") == 14 and reply.json_at("is_updating") == "false"
    for at in 0..14 {
      expect reply.text_at("days.{at}.date") == "2027-03-{(at + 1).zero_pad(2)}"
      expect reply.int_at("days.{at}.room") == if at % 7 < 5 { 4 } else { 0 }
    }

    expect reply.json_at("days.1.visits") == ana.get("/visits?limit=4").json_at("items")
    expect plan_of(ana) == "ABCD on 02, EF on 03, G on 08"
    expect plan_of(ana, "days=7") == "ABCD on 02, EF on 03"
  })
}

test "the office can give an unplaced visit's field to someone else" {
  with_server(() => {
    Firm { office, ana, fields, .. } = firm_with([9, 6, 6, 6])
    bruno = hire("bruno", "agronomist")
    _ = set_calendar(ana, "me", [1, 1, 1, 1, 1, 0, 0])
    expect plan_of(ana) == "B on 01, C on 02, A on 03, D unplaced"

    _ = assign_to(office, fields[3], id_of(office, "bruno"))
    expect plan_of(bruno) == "D on 01"
    expect plan_of(ana) == "B on 01, C on 02, A on 03"
  })
}

test "a visit made today takes from the room of whoever recorded it" {
  with_server(() => {
    Firm { ana, fields, .. } = firm_with([9, 6, 6, 6])
    bruno = hire("bruno", "agronomist")
    _ = set_calendar(ana, "me", [1, 1, 1, 1, 1, 0, 0])
    _ = visit(ana, fields[0], "V4", "2027-03-01")
    expect room_today(ana) == 0 and plan_of(ana) == "B on 02, CD unplaced"

    _ = visit(bruno, fields[1], "V4", "2027-03-01")
    expect room_today(bruno) == 3 and plan_of(ana) == "C on 02, D unplaced"
  })
}

test "today's room counts early visits too, but no other day's, and stops at 0" {
  with_server(() => {
    Firm { office, ana, fields, .. } = firm_with([14, 14, 14])
    _ = set_calendar(ana, "me", [2; 7])
    expect visit(ana, fields[0], "V4", "2027-02-28").status() == 201
    for at, room in [1, 0, 0] {
      _ = visit(ana, fields[at], "V4", "2027-03-01")
      expect room_today(ana) == room
    }

    _ = office.delete(fields[0])
    _ = office.delete("{fields[1]}/stages/V4/visits/2027-03-01")
    expect room_today(ana) == 1

    // It's March 2 in UTC before it is in Brasília.
    wait(17h)
    expect room_today(ana) == 1
    wait(1h)
    expect room_today(ana) == 2
  })
}

test "a day off has no room, and excuses no miss" {
  with_server(() => {
    Firm { office, ana, .. } = firm_with([10])
    days_off = [5, 2, 3, 4, 2].map(number => "2027-03-0{number}")
    saved = set_calendar(ana, "me", [4, 4, 4, 4, 4, 0, 0], days_off)
    expect saved.status() == 200
    expect saved.json_at("days_off") == `["2027-03-02","2027-03-03","2027-03-04","2027-03-05"]`
    expect plan_of(ana) == "A unplaced"

    _ = set_calendar(office, id_of(office, "ana"), [4, 4, 4, 4, 4, 1, 0], days_off)
    expect plan_of(ana) == "A on 06"

    wait(day * 6)
    expect ana.get("/visits?show=missed").text_at("items.0.visit.missed.reason") == "not_visited"
    expect plan_of(ana) == ""
  })
}

test "a plan uses no older window, though a visit in one is still on time" {
  with_server(() => {
    Firm { office, ana, fields, .. } = firm_with([10])
    set_weather(office, "10")
    expect plan_of(ana) == "A on 12"

    wait(day * 2)
    expect visit(ana, fields[0], "V4", "2027-03-03").text_at("visit.status") == "on_time"
    expect plan_of(ana) == ""
  })
}

test "an overdue visit is only placed once today is one of its days left" {
  with_server(() => {
    Firm { office, ana, .. } = firm_with([9, 12])
    set_weather(office, "30")
    expect plan_of(ana) == "A on 01, B unplaced"

    wait(day * 3)
    expect plan_of(ana) == "AB on 04"
  })
}

test "a visit whose old window lapses before it opens is missed at once, and leaves the plan" {
  with_server(() => {
    Firm { office, ana, fields, .. } = firm_with([9, 14])
    set_weather(office, "30")
    expect ana.get(fields[1]).text_at("stages.1.visit.missed.reason") == "window_moved"
    expect plan_of(ana) == "A on 01"
  })
}

test "an overdue visit is ranked and planned by the days before its window lapses" {
  with_server(() => {
    Firm { office, ana, .. } = firm_with([19, 10])
    set_weather(office, "30")
    expect names_at(ana.get("/visits"), "items") == "BA"

    _ = set_calendar(ana, "me", [4, 4, 4, 4, 4, 0, 0], ["2027-03-02", "2027-03-03"])
    wait(day)
    expect plan_of(ana) == "BA on 04"
    _ = set_calendar(ana, "me", [4, 4, 4, 4, 4, 0, 0], ["2027-03-02", "2027-03-03", "2027-03-04"])
    expect plan_of(ana) == "A on 05, B unplaced"
  })
}

test "each of a field's visits takes a place, and one that's out of reach is left out" {
  with_server(() => {
    Firm { office, ana, .. } = firm_with([])
    three = [Stage { ..ve, warmth: 195, visit_span: 45 }, v4, Stage { ..r1, warmth: 9000 }]
    expect save_maize(office, three).status() == 200
    _ = assign_to(office, plant(office, "2027-02-10", "A"), id_of(office, "ana"))
    _ = set_calendar(ana, "me", [1; 7])
    expect ana.get("/visits").text_at("items.2.visit.status") == "out_of_reach"
    expect plan_of(ana) == "A on 02, A on 03"
  })
}

test "agronomists read each other's plans of 1 to 30 days, and growers have none" {
  with_server(() => {
    Firm { office, ann, ana, fields } = firm_with([10])
    (bruno, ana_id) = (hire("bruno", "agronomist"), id_of(office, "ana"))
    anas = "/members/{ana_id}/plan"
    twos = set_calendar(ana, "me", [2, 2, 2, 2, 2, 0, 0])
    expect set_calendar(ana, "me", [2; 6]).status() == 400
    expect set_calendar(ana, "me", [21, 2, 2, 2, 2, 0, 0]).status() == 400
    for days in ["0", "31", "-1", "1.5", "week", ""] {
      expect ana.get("{anas}?days={days}").status() == 400
    }

    for days in [1, 30] {
      expect bruno.get("{anas}?days={days}").int_at("days.size") == days
    }

    expect bruno.get(anas).body == ana.get("/members/me/plan").body
    expect bruno.get("/members/{ana_id}/calendar").body == twos.body
    expect set_calendar(bruno, ana_id, [1; 7]).status() == 403
    expect bruno.get("/members/nobody/plan").status() == 404
    for path in [anas, "/members/me/plan", "/members/nobody/plan?days=0"] {
      expect ann.get(path).status() == 403
    }

    _ = give_role(office, ana_id, "grower")
    expect not office.get(fields[0]).body.contains("agronomist")
    expect outcome(office.get(anas)) == "409 not_agronomist"

    _ = give_role(office, ana_id, "agronomist")
    expect ana.get("/members/me/calendar").json_at("visits_per_day") == "[2,2,2,2,2,0,0]"
    expect plan_of(ana) == ""
  })
}

test "an overdue visit is placed by the end of its run, but tied and unplaced by its rank" {
  with_server(() => {
    Firm { office, ann, ana, .. } = firm_with([6])

    // A has until March 2, and then March 4, so it's after B in the pending list.
    for degrees in ["14", "30"] { set_weather(office, degrees) }
    for (name, planted_on) in [("B", "2027-02-17"), ("C", "2027-02-18"), ("D", "2027-02-16")] {
      _ = assign_to(office, plant(ann, planted_on, name), id_of(office, "ana"))
    }

    expect names_at(ana.get("/visits"), "items") == "DBAC"
    expect plan_of(ana) == "DABC on 01"
    _ = set_calendar(ana, "me", [0; 7])
    expect plan_of(ana) == "DBAC unplaced"
  })
}
