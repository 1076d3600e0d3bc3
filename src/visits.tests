import tasks
import server/scenarios { TestClient, day, power_loss, start, wait }
import ./scene {
  Stage, agenda, hire, observe, paged_agenda, plant, r1, reading, save_maize, save_station,
  set_weather, sign_up, stocked_office, upload, upload_weather, v4, ve, visit, wait_for_forecasts,
  with_server,
}

with scenarios

test "visits are ranked by how soon they close, and a grower sees only their own" {
  with_server(() => {
    (office, ann, bo) = (stocked_office(), sign_up("ann"), sign_up("bo"))
    _ = plant(ann, "2026-12-31", "north")
    _ = plant(bo, "2027-02-10", "south")

    // The first of these opens after the second, but closes sooner.
    expect agenda(office) == [
      "south V4 2027-03-02 2027-03-06 upcoming",
      "north R1 2027-03-01 2027-03-07 due",
      "south R1 2027-04-11 2027-04-17 upcoming",
    ]

    expect agenda(ann) == ["north R1 2027-03-01 2027-03-07 due"]
    next = office.get("/visits?limit=1").text_at("next")
    expect agenda(office, "from={next}") == agenda(office)[1..]

    wait(day * 6)
    expect agenda(office)[0] == "north R1 2027-03-01 2027-03-07 due"
    expect agenda(office, "show=missed")
      == ["south V4 2027-03-02 2027-03-06 missed", "north V4 2027-01-20 2027-01-24 missed"]
  })
}

test "pages lose and repeat no visit among those that close on the same day" {
  with_server(() => {
    (office, ann) = (stocked_office(), sign_up("ann"))
    for name in ["c", "a", "f", "b", "e", "d"] {
      field = plant(ann, "2027-02-01", name)
      if name is "a" | "b" | "d" { _ = visit(office, field, "V4", "2027-02-22") }
    }

    for reader in [office, ann] {
      for limit in 1..=4 {
        expect paged_agenda(reader, "pending", limit)
          == ["c", "a", "f", "b", "e", "d"].map(name => "{name} R1 2027-04-02 2027-04-08 upcoming")
        expect paged_agenda(reader, "missed", limit)
          == ["e", "f", "c"].map(name => "{name} V4 2027-02-21 2027-02-25 missed")
        expect paged_agenda(reader, "on_time", limit)
          == ["d", "b", "a"].map(name => "{name} V4 2027-02-21 2027-02-25 on_time")
      }
    }
  })
}

test "a cursor that's unreadable, or from before today, gets the first page of pending visits" {
  from = each("nonsense", "~~", "2027-02-30~a~b", "2027-04-01~a", "1900-01-01~~")
  with_server(() => {
    office = stocked_office()
    for planted_on in ["2026-12-31", "2027-02-10"] { _ = plant(office, planted_on) }
    expect agenda(office).size == 3 and agenda(office, "from={from}") == agenda(office)
  })
}

test "an overdue visit stays in the pending list until it has no day left" {
  with_server(() => {
    office = stocked_office()
    _ = plant(office, "2027-02-18", "south")
    _ = plant(office, "2027-02-08", "north")  // announced for February 28 to March 4
    set_weather(office, "30")
    _ = plant(office, "2027-02-08", "late")
    wait(day * 3)
    expect paged_agenda(office, "pending", 1)[..2]
      == ["south V4 2027-02-28 2027-03-04 due", "north V4 2027-02-23 2027-02-25 overdue"]
    expect agenda(office, "show=missed") == ["late V4 2027-02-23 2027-02-25 missed"]

    // South's old window, of March 10 to 14, lapses before it opens.
    wait(day)
    expect agenda(office)[0] == "north R1 2027-03-30 2027-04-05 upcoming"
    expect agenda(office, "show=missed") == [
      "south V4 2027-02-28 2027-03-04 missed",
      "late V4 2027-02-23 2027-02-25 missed",
      "north V4 2027-02-23 2027-02-25 missed",
    ]
  })
}

test "an overdue visit is missed once its old window lapses, but is on time if it's made in it" {
  with_server(() => {
    office = stocked_office([ve, v4])
    field = plant(office, "2027-02-09")  // announced for March 1 to 5
    set_weather(office, "30")
    shown = office.get(field)
    expect shown.text_at("stages.1.visit.announced.0.lapses_after") == "2027-03-04"
    expect not shown.json_at("stages.1.visit.announced.1").contains("lapses_after")

    power_loss()
    start([])
    wait(day * 3)
    expect agenda(office) == ["north V4 2027-02-24 2027-02-26 overdue"]
    wait(day)
    expect agenda(office).is_empty()
    expect agenda(office, "show=missed") == ["north V4 2027-02-24 2027-02-26 missed"]
    expect visit(office, field, "V4", "2027-03-05").text_at("visit.status") == "on_time"
  })
}

test "a window that closes tonight comes before an overdue visit that has days to run" {
  with_server(() => {
    office = stocked_office()
    _ = plant(office, "2027-02-18", "south")  // announced for March 10 to 14
    wait(day * 6)
    set_weather(office, "30")
    _ = plant(office, "2027-02-20", "east")
    wait(day)
    expect agenda(office)[..2]
      == ["east V4 2027-03-04 2027-03-08 due", "south V4 2027-02-28 2027-03-04 overdue"]
  })
}

test "a stage that the season is too cold for is listed last, with no window" {
  with_server(() => {
    (office, ann) = (stocked_office(), sign_up("ann"))
    _ = save_maize(office, [ve, v4, Stage { ..r1, warmth: 9000 }])
    field = plant(ann, "2027-02-10")
    expect ann.get("/visits").json_at("items.1.visit")
      == `{"status":"out_of_reach","is_estimate":true,"made":[],"announced":[]}`

    expect ann.get(field).json_at("stages.0")
      == `{"code":"VE","reached_on":"2027-02-15","is_observed":false,"is_estimate":true}`
  })
}

test "a window that opens on measured days and closes on estimated ones is an estimate" {
  with_server(() => {
    office = stocked_office()
    field = plant(office, "2027-02-18")
    set_weather(office, "30")
    wait(day)
    expect agenda(office)[0] == "north V4 2027-02-28 2027-03-04 due"
    expect estimate_marks(office, field) == "stage false, window true, listed true"

    // The last day is first filled from a neighbor, and then measured.
    _ = save_station(office, "near", "-12.2")
    _ = upload(office, "home", [reading("2027-03-01", "30", "30")])
    _ = upload(office, "near", [reading("2027-03-02", "30", "30")])
    expect estimate_marks(office, field) == "stage false, window true, listed true"
    expect agenda(office)[0] == "north V4 2027-02-28 2027-03-02 due"
    _ = upload(office, "home", [reading("2027-03-02", "30", "30")])
    expect estimate_marks(office, field) == "stage false, window false, listed false"

    _ = office.delete("/stations/home/readings/2027-02-19")
    expect estimate_marks(office, field) == "stage true, window true, listed true"
  })
}

// Whether V4 and its window are marked as estimates, in the field and in the list of visits.
fn estimate_marks(client: TestClient, field: Str) -> Text {
  wait_for_forecasts(client)
  shown = client.get(field)
  (stage, window) =
    (shown.json_at("stages.1.is_estimate"), shown.json_at("stages.1.visit.is_estimate"))
  listed = client.get("/visits").json_at("items.0.visit.is_estimate")
  "stage {stage}, window {window}, listed {listed}"
}

test "corrected weather leaves a visit on time, whether it's recorded before or after" {
  (degrees, window) = each(("30", "2027-02-23 2027-02-25"), ("10", "2027-03-10 2027-03-14"))
  with_server(() => {
    (office, ana) = (stocked_office(), hire("ana", "agronomist"))
    (north, south) = (plant(office, "2027-02-08", "north"), plant(office, "2027-02-08", "south"))
    expect agenda(ana)[0] == "north V4 2027-02-28 2027-03-04 due"
    expect visit(ana, north, "V4", "2027-03-01").text_at("visit.status") == "on_time"

    set_weather(office, degrees)
    power_loss()
    start([])
    wait(day * 20)
    expect visit(ana, south, "V4", "2027-03-04").status() == 201
    expect agenda(ana, "show=on_time") == ["south V4 {window} on_time", "north V4 {window} on_time"]
    expect agenda(ana, "show=missed").is_empty()
  })
}

test "an early visit is on time if it found the crop at the stage" {
  with_server(() => {
    office = stocked_office()
    field = plant(office, "2027-02-12")
    expect visit(office, field, "V4", "2027-03-01").text_at("visit.status") == "upcoming"
    expect observe(office, field, "V4", "2027-02-28").text_at("stages.1.visit.status") == "on_time"
  })
}

test "undoing a mistaken correction leaves a visit on time, and shows both moves" {
  with_server(() => {
    office = stocked_office()
    field = plant(office, "2027-02-08")
    wait(day * 5)
    expect visit(office, field, "V4", "2027-03-06").text_at("visit.missed.reason") == "visited_late"
    _ = office.patch(field, `{"planted_on":"2027-02-12"}`)
    undone = office.patch(field, `{"planted_on":"2027-02-08"}`)
    expect undone.text_at("stages.1.visit.status") == "on_time"
    expect undone.int_at("stages.1.visit.announced.size") == 3
    expect undone.text_at("stages.1.visit.announced.1.cause") == "field_corrected"
    expect undone.text_at("stages.1.visit.announced.1.withdrawn_on") == "2027-03-06"
  })
}

test "an impossible visit is refused, and only the office removes a mistaken one" {
  with_server(() => {
    (office, ana, ann) = (stocked_office(), hire("ana", "agronomist"), sign_up("ann"))
    field = plant(ann, "2027-02-08")
    expect visit(ann, field, "V4", "2027-03-01").status() == 403
    expect visit(ana, field, "VE", "2027-03-01").status() == 404
    expect visit(ana, field, "V4", "2027-03-02").text_at("error") == "future_date"
    expect visit(ana, field, "V4", "2027-02-07").text_at("error") == "out_of_season"
    expect visit(ana, field, "V4", "2027-03-01").status() == 201
    expect visit(ana, field, "V4", "2027-03-01").status() == 409
    expect ana.delete("{field}/stages/V4/visits/2027-03-01").status() == 403
    expect office.delete("{field}/stages/V4/visits/2027-03-01").status() == 204
    expect agenda(ana)[0] == "north V4 2027-02-28 2027-03-04 due"
  })
}

test "whatever fails, a visit that races with corrected weather is kept, once and on time" {
  set_time_limit(120s)
  with_server(() => {
    office = stocked_office()
    field = plant(office, "2027-02-08")
    ana = hire("ana", "agronomist").with_header("idempotency-key", "visit")
    replies = simulate(() => tasks.map_index(2, at => {
      if at == 0 { upload_weather(office, "30") } else { visit(ana, field, "V4", "2027-03-01") }
    }))

    wait_for_forecasts(office)
    if replies[1].end is :status(201) { expect agenda(office, "show=on_time").size == 1 }
    expect visit(ana, field, "V4", "2027-03-01").status() == 201
    shown = office.get(field)
    expect shown.text_at("stages.1.visit.status") == "on_time"
    expect shown.int_at("stages.1.visit.made.size") == 1
  })
}
