// The reasons that the running server gives for missed visits.
import server/scenarios { TestClient, day, wait }
import ./scene {
  Stage, agenda, hire, observe, plant, save_maize, set_weather, stocked_office, v4, ve, visit,
  wait_for_forecasts, with_server,
}

with scenarios

fn why(client: TestClient) -> Text {
  reply = client.get("/visits?show=missed")
  ["reason", "message"].map(part => reply.text_at("items.0.visit.missed.{part}")).join(": ")
}

test "a missed visit says whether nobody came, or came early or late" {
  with_server(() => {
    office = stocked_office()
    field = plant(office, "2027-02-08")
    wait(day * 5)
    window = "the window of 2027-02-28 to 2027-03-04"
    expect why(office) == "not_visited: No visit was recorded for {window}."
    _ = visit(office, field, "V4", "2027-02-27")
    expect why(office) == "visited_early: The visit on 2027-02-27 was 1 day before {window}."
    _ = visit(office, field, "V4", "2027-03-06")
    expect why(office) == "visited_late: The visit on 2027-03-06 was 2 days after {window}."
  })
}

test "a field that's entered late gave nobody a chance" {
  with_server(() => {
    office = stocked_office()
    _ = plant(office, "2027-02-04")
    expect why(office)
      == "announced_too_late: The window of 2027-02-24 to 2027-02-28 was over before it could be announced."
  })
}

test "a crop that's found past its stage says what moved the window" {
  with_server(() => {
    office = stocked_office()
    _ = observe(office, plant(office, "2027-02-15"), "R1", "2027-02-27")
    expect why(office)
      == "window_moved: On 2027-03-01, a change to the observed stages moved the "
        + "window into the past. It is now 2027-02-27 to 2027-02-27."
  })
}

test "correcting the observation that moved a window doesn't put the blame on the agronomist" {
  with_server(() => {
    office = stocked_office()
    field = plant(office, "2027-02-15")
    _ = observe(office, field, "R1", "2027-02-27")
    wait(day)
    _ = observe(office, field, "R1", "2027-02-26")
    expect why(office)
      == "window_moved: On 2027-03-01, a change to the observed stages moved the "
        + "window into the past. It is now 2027-02-26 to 2027-02-26."
  })
}

// The reason that a field's V4 was missed for, and the window that goes with it.
fn verdict(client: TestClient, field: Str) -> Text {
  reply = client.get(field)
  ["reason", "window.opens", "window.closes"]
    .map(part => reply.text_at("stages.1.visit.missed.{part}"))
    .join(" ")
}

test "nobody is blamed if an observation cuts short a window that weather returned to" {
  with_server(() => {
    office = stocked_office([ve, v4])
    field = plant(office, "2027-02-19")
    wait(day * 2)
    for degrees in ["30", "20"] { set_weather(office, degrees) }
    wait(day * 8)
    _ = observe(office, field, "V4", "2027-03-11")
    wait(day)
    _ = observe(office, field, "V4", "2027-03-07")
    wait(day)
    expect why(office)
      == "window_moved: On 2027-03-12, a change to the observed stages moved the "
        + "window into the past. It is now 2027-03-07 to 2027-03-11."
  })
}

test "neither an observation nor a correction excuses a window that had run its course" {
  with_server(() => {
    office = stocked_office([ve, v4])
    (a, b) = (plant(office, "2027-02-19"), plant(office, "2027-02-19"))
    set_weather(office, "30")
    wait(day * 8)
    _ = visit(office, a, "V4", "2027-03-09")
    expect observe(office, a, "V4", "2027-03-03").status() == 200
    expect office.patch(b, `{"planted_on":"2027-02-20"}`).status() == 200
    expect verdict(office, a) == "visited_late 2027-03-02 2027-03-06"
    expect verdict(office, b) == "not_visited 2027-03-02 2027-03-06"
  })
}

test "an observation that only withdraws other windows is no excuse" {
  with_server(() => {
    office = stocked_office([ve, v4])
    field = plant(office, "2027-02-20")
    set_weather(office, "30", ["2027-02-28"])
    wait(day * 2)
    set_weather(office, "30", ["2027-03-02"])
    wait(day * 5)
    set_weather(office, "20", ["2027-02-28", "2027-03-02"])
    wait(day * 4)
    expect observe(office, field, "V4", "2027-03-12").status() == 200
    wait(day * 5)
    expect verdict(office, field) == "not_visited 2027-03-12 2027-03-16"
    _ = visit(office, field, "V4", "2027-03-17")
    expect verdict(office, field) == "visited_late 2027-03-12 2027-03-16"
  })
}

test "an observation that takes an overdue visit's last day is an excuse" {
  with_server(() => {
    office = stocked_office([ve, v4])
    field = plant(office, "2027-02-10")
    wait(day * 2)
    set_weather(office, "30", ["2027-02-27", "2027-02-28"])
    wait(day * 2)
    expect agenda(office) == ["north V4 2027-02-28 2027-03-04 overdue"]
    _ = observe(office, field, "V4", "2027-02-27")
    wait(day)
    expect why(office).starts_with("window_moved: On 2027-03-05, a change to the observed stages")
  })
}

test "a window that weather returns to once it's over isn't the one to be blamed over" {
  with_server(() => {
    office = stocked_office([ve, v4])
    field = plant(office, "2027-02-19")
    set_weather(office, "30")
    wait(day * 7)
    _ = visit(office, field, "V4", "2027-03-08")
    wait(day * 12)
    set_weather(office, "20")
    expect agenda(office, "show=missed") == ["north V4 2027-03-11 2027-03-15 missed"]
    expect verdict(office, field) == "visited_late 2027-03-02 2027-03-06"
  })
}

test "a window that lapsed before it closed is put down to the weather" {
  with_server(() => {
    office = stocked_office([ve, v4])
    _ = plant(office, "2027-02-09")
    set_weather(office, "30")
    wait(day * 4)
    expect why(office)
      == "window_moved: On 2027-03-01, new weather records replaced the window of 2027-03-01 to "
        + "2027-03-05, and the next came too late. It is now 2027-02-24 to 2027-02-26."
  })
}

test "a lapse is no excuse if the next window came in time" {
  with_server(() => {
    office = stocked_office([ve, v4])
    _ = plant(office, "2027-02-10")
    set_weather(office, "30", ["2027-02-27", "2027-02-28"])
    wait(day * 3)
    expect agenda(office) == ["north V4 2027-02-28 2027-03-04 due"]
    wait(day)
    expect why(office)
      == "not_visited: No visit was recorded for the window of 2027-02-28 to 2027-03-04."
  })
}

test "an observation withdraws a window before it can lapse" {
  with_server(() => {
    (office, ana) = (stocked_office([ve, v4]), hire("ana", "agronomist"))
    field = plant(office, "2027-02-09")
    set_weather(office, "30")
    wait(day)
    seen = observe(ana, field, "V4", "2027-02-24")
    expect seen.text_at("stages.1.visit.announced.0.withdrawn_on") == "2027-03-02"
    expect seen.text_at("stages.1.visit.status") == "overdue"
    wait(day)
    expect why(office).starts_with("window_moved: On 2027-03-02, the window was withdrawn")
  })
}

test "correcting a variety can put a late visit on time, or a missed one out of reach" {
  with_server(() => {
    office = stocked_office([ve, v4])
    (a, b) = (plant(office, "2027-02-05", "A"), plant(office, "2027-02-05", "B"))
    wait(day * 19)
    expect visit(office, a, "V4", "2027-03-02").text_at("visit.missed.reason") == "visited_late"

    wider = Stage { ..v4, visit_span: 60 }
    expect save_maize(office, [ve, wider]).status() == 200
    wait_for_forecasts(office)
    expect office.get(a).text_at("stages.1.visit.status") == "on_time"
    expect verdict(office, b) == "not_visited 2027-02-25 2027-03-01"

    expect save_maize(office, [ve, Stage { ..wider, warmth: 9000 }]).status() == 200
    wait_for_forecasts(office)
    expect office.get(a).text_at("stages.1.visit.status") == "on_time"
    expect office.get(b).text_at("stages.1.visit.status") == "out_of_reach"
    expect agenda(office, "show=missed").is_empty()
  })
}

test "a mistaken upload leaves a miss excused, even once it's undone" {
  with_server(() => {
    office = stocked_office([ve, v4])
    field = plant(office, "2027-02-09")
    wait(day * 6)
    expect verdict(office, field) == "not_visited 2027-03-01 2027-03-05"
    set_weather(office, "10")
    expect agenda(office) == ["north V4 2027-03-11 2027-03-15 upcoming"]
    set_weather(office, "20")
    expect why(office)
      == "window_moved: On 2027-03-07, new weather records replaced the window of 2027-03-11 to "
        + "2027-03-15, and the next came too late. It is now 2027-03-01 to 2027-03-05."
  })
}
