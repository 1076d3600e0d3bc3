import json
import server/scenarios { TestClient, day, set_disk_fault, wait }
import ./promise { Announcement }
import ./scene {
  agenda, maize, office_with_one_visit, reading, upload, plant, set_weather, sign_up, station_at,
  stocked_office, upload_ten_days, wait_for_forecasts, with_server,
}

with scenarios

test "windows follow the readings, the averages and the variety" {
  with_server(() => {
    office = stocked_office()
    field = plant(sign_up("ann"), "2027-02-18")
    expect agenda(office)[0] == "north V4 2027-03-10 2027-03-14 upcoming"

    set_weather(office, "26")
    expect agenda(office)[0] == "north V4 2027-03-04 2027-03-08 upcoming"

    _ = office.delete("/stations/home/readings/2027-02-28")
    wait_for_forecasts(office)
    expect agenda(office)[0] == "north V4 2027-03-05 2027-03-09 upcoming"

    _ = office.put("/stations/home", station_at("-12").replace("15", "25"))
    wait_for_forecasts(office)
    expect agenda(office)[0] == "north V4 2027-03-03 2027-03-06 upcoming"
    expect not office.get(field).contains("withdrawn_on")

    _ = office.put("/varieties/maize", maize.replace("200", "96"))
    wait_for_forecasts(office)
    expect agenda(office, "show=missed") == ["north V4 2027-02-24 2027-02-27 missed"]
    expect office.get(field).json_at("stages.1.visit.is_estimate") == "false"
  })
}

test "a planted variety keeps its stages and visits" {
  with_server(() => {
    office = stocked_office()
    _ = plant(office, "2027-02-18")
    for changed in [maize.replace("V4", "V5"), maize.replace(`,"visit_span":40`, "")] {
      expect office.put("/varieties/maize", changed).text_at("error") == "variety_in_use"
    }
  })
}

test "a correction during a sweep reaches the fields that it has already passed" {
  with_server(() => {
    office = stocked_office()
    count = batch_size * 5
    for _ in 0..count { _ = plant(office, "2027-02-18") }
    set_disk_fault(:slow(100ms))
    _ = upload_ten_days(office, "22")
    set_weather(office, "26")
    expect office.get("/fields").int_at("items.0.stages.1.visit.announced.size") == 3
    expect agenda(office, "limit={count}")
      .all(line => line == "north V4 2027-03-04 2027-03-08 upcoming")
  })
}

test "whatever fails, weather that was saved reaches every field" {
  set_time_limit(120s)
  with_server(() => {
    office = stocked_office()
    for _ in 0..=batch_size { _ = plant(office, "2027-02-18") }
    reply = simulate(() => {
      sent = upload_ten_days(office, "26")
      scenarios.wait(2s)
      sent
    })

    wait_for_forecasts(office)
    saved = office.get("/stations/home/readings").int_at("items.size")
    expect saved == 10 or (saved == 0 and reply.end is not :status(204))
    window = if saved == 10 { "2027-03-04 2027-03-08" } else { "2027-03-10 2027-03-14" }
    expect agenda(office).count(line => line.contains(window)) == batch_size + 1
  })
}

// Gives these days one temperature, and returns when each of the field's V4 windows then lapses.
fn lapses_with(office: TestClient, field: Str, degrees: Str, dates: [Str]) -> List<Text> {
  expect upload(office, "home", dates.map(date => reading(date, degrees, degrees))).status() == 204
  wait_for_forecasts(office)
  listed = office.get(field).json_at("stages.1.visit.announced")
  json.decode<List<Announcement>>(listed).map(it => it.lapses_after.map(on => "{on}") else "never")
}

test "each replaced window has its own day to lapse, which it loses if weather returns to it" {
  with_server(() => {
    office = office_with_one_visit()
    field = plant(office, "2027-02-20")
    expect lapses_with(office, field, "30", ["2027-02-28"]) == ["2027-03-04", "never"]
    wait(day * 2)
    expect lapses_with(office, field, "30", ["2027-03-02"]) == ["2027-03-04", "2027-03-06", "never"]
    wait(day * 5)
    expect lapses_with(office, field, "20", ["2027-02-28", "2027-03-02"])
      == ["never", "2027-03-06", "2027-03-11"]

    wait(day * 8)
    expect agenda(office) == ["north V4 2027-03-12 2027-03-16 due"]
    wait(day)
    expect office.get(field).text_at("stages.1.visit.missed.reason") == "not_visited"
  })
}
