import tasks
import server/scenarios { TestClient, day, kill, set_disk_fault, start, wait }
import ./scene {
  Stage, agenda, announced, observe, plant, r1, reading, save_maize, save_station, set_weather,
  sign_up, stocked_office, upload, upload_weather, v4, ve, visit, wait_for_forecasts, with_server,
}

with scenarios

test "windows follow the readings, the averages and the variety" {
  with_server(() => {
    office = stocked_office()
    field = plant(sign_up("ann"), "2027-02-18")
    expect agenda(office)[0] == "north V4 2027-03-10 2027-03-14 upcoming"

    set_weather(office, "26")
    expect agenda(office)[0] == "north V4 2027-03-04 2027-03-08 upcoming"

    _ = office.delete("/stations/home/readings/2027-02-28")
    wait_for_forecasts(office)
    expect agenda(office)[0] == "north V4 2027-03-05 2027-03-09 upcoming"

    _ = save_station(office, "home", lows: [25; 12])
    wait_for_forecasts(office)
    expect agenda(office)[0] == "north V4 2027-03-03 2027-03-06 upcoming"
    expect not office.get(field).contains("withdrawn_on")

    _ = save_maize(office, [ve, Stage { ..v4, warmth: 96 }, r1])
    wait_for_forecasts(office)
    expect agenda(office, "show=missed") == ["north V4 2027-02-24 2027-02-27 missed"]
    expect office.get(field).json_at("stages.1.visit.is_estimate") == "false"
  })
}

test "a correction during a sweep reaches the fields that it has already passed" {
  with_server(() => {
    office = stocked_office()
    count = batch_size * 5
    for _ in 0..count { _ = plant(office, "2027-02-18") }
    set_disk_fault(:slow(100ms))
    _ = upload_weather(office, "22")
    set_weather(office, "26")
    expect office.get("/fields").int_at("items.0.stages.1.visit.announced.size") == 3
    expect agenda(office, "limit={count}")
      .all(line => line == "north V4 2027-03-04 2027-03-08 upcoming")
  })
}

test "whatever fails, weather that was saved reaches every field" {
  set_time_limit(120s)
  with_server(() => {
    office = stocked_office()
    for _ in 0..=batch_size { _ = plant(office, "2027-02-18") }
    reply = simulate(() => {
      sent = upload_weather(office, "26")
      scenarios.wait(2s)
      sent
    })

    wait_for_forecasts(office)
    saved = office.get("/stations/home/readings").int_at("items.size")
    expect saved == 10 or (saved == 0 and reply.end is not :status(204))
    window = if saved == 10 { "2027-03-04 2027-03-08" } else { "2027-03-10 2027-03-14" }
    expect agenda(office).count(line => line.contains(window)) == batch_size + 1
  })
}

test "each replaced window has its own day to lapse, which it loses if weather returns to it" {
  with_server(() => {
    office = stocked_office([ve, v4])
    field = plant(office, "2027-02-20")
    first: Text = "2027-03-12 2027-03-16 field_entered"
    second: Text = "2027-03-11 2027-03-15 weather"
    third: Text = "2027-03-10 2027-03-14 weather"
    set_weather(office, "30", ["2027-02-28"])
    expect announced(office.get(field)) == ["{first}, lapses after 2027-03-04", second]

    wait(day * 2)
    set_weather(office, "30", ["2027-03-02"])
    expect announced(office.get(field))
      == ["{first}, lapses after 2027-03-04", "{second}, lapses after 2027-03-06", third]

    wait(day * 5)
    set_weather(office, "20", ["2027-02-28", "2027-03-02"])
    expect announced(office.get(field))
      == [first, "{second}, lapses after 2027-03-06", "{third}, lapses after 2027-03-11"]

    wait(day * 8)
    expect agenda(office) == ["north V4 2027-03-12 2027-03-16 due"]
    wait(day)
    expect office.get(field).text_at("stages.1.visit.missed.reason") == "not_visited"
  })
}

fn expect_all_announced(office: TestClient, expected: [Text]) {
  listed = office.get("/fields?limit=100")
  for item in 0..100 { expect announced(listed, item) == expected }
}

test "weather straight after a correction that moved nothing withdraws no window" {
  crashes = each(false, true)
  with_server(() => {
    office = stocked_office([ve, v4])
    fields = List.filled_by(100, _ => plant(office, "2027-02-10"))
    expect save_maize(office, [ve, v4], cap: 34).status() == 200
    if crashes {
      kill()
      start([])
    }

    hot = List.filled_by(5, at => reading("2027-02-{24 + at}", "22", "34"))
    expect upload(office, "home", hot).status() == 204
    wait_for_forecasts(office)
    expect_all_announced(office, [
      "2027-03-02 2027-03-06 field_entered, lapses after 2027-03-04",
      "2027-02-27 2027-03-02 weather",
    ])

    wait(day * 2)
    expect visit(office, fields[0], "V4", "2027-03-03").text_at("visit.status") == "on_time"
  })
}

test "a correction's own window is announced before the weather that came straight after it" {
  with_server(() => {
    office = stocked_office([ve, v4])
    fields = List.filled_by(100, _ => plant(office, "2027-02-10"))
    expect save_maize(office, [ve, Stage { ..v4, warmth: 220 }]).status() == 200
    expect upload_weather(office, "30", ["2027-02-28"]).status() == 204
    wait_for_forecasts(office)
    expect_all_announced(office, [
      "2027-03-02 2027-03-06 field_entered, withdrawn on 2027-03-01",
      "2027-03-04 2027-03-08 variety_corrected, lapses after 2027-03-04",
      "2027-03-03 2027-03-07 weather",
    ])

    wait(day * 7)
    expect visit(office, fields[0], "V4", "2027-03-08").text_at("visit.status") == "on_time"
  })
}

type Level = Int where 0 <= it <= 3
type Weather = upload(Level) | remove_reading | save_station(Level)
type Meanwhile = nothing | crash | observation | replanting

// The office corrects the variety, and then changes the weather.
data Round { base: Level, warmth: Level, meanwhile: Meanwhile, weather: Weather }

// Returns each field's stages. Between rounds nobody waits, but within one a patient office does.
fn stages_after(office: TestClient, rounds: [Round], is_patient: Bool) -> List<Text> {
  _ = save_maize(office, [ve, v4])
  _ = save_station(office, "home")
  set_weather(office, "30")
  fields = List.filled_by(batch_size * 2 + 1, _ => plant(office, "2027-02-12"))
  for at, round in rounds {
    // The new cap moves no window, but makes each round's variety differ from the last.
    corrected = [ve, Stage { ..v4, warmth: 200 + 20 * round.warmth }]
    expect save_maize(office, corrected, base: 10 - round.base, cap: 31 + at).status() == 200
    if is_patient { wait_for_forecasts(office) }
    match round.meanwhile {
      :nothing => {}
      :crash => {
        kill()
        start([])
      }
      :observation => expect observe(office, fields[0], "VE", "2027-02-{16 + at}").status() == 200
      :replanting => expect office.patch(fields[0], `{"planted_on":"2027-02-10"}`).status() == 200
    }

    reply = match round.weather {
      :upload(level) => upload_weather(office, "{18 + 3 * level}")
      :remove_reading => office.delete("/stations/home/readings/2027-02-{20 + at}")
      :save_station(level) => save_station(office, "home", lows: [16 + 3 * level; 12])
    }

    expect reply.status() == if round.weather is :save_station(_) { 200 } else { 204 }
  }

  wait_for_forecasts(office)
  stages = fields.map(field => office.get(field).json_at("stages"))
  for field in fields { expect office.delete(field).status() == 204 }
  stages
}

fn compare_with_waiting(rounds: [Round]) {
  with_server(() => {
    office = stocked_office([ve, v4])
    expect stages_after(office, rounds, is_patient: false)
      == stages_after(office, rounds, is_patient: true)
  })
}

test "however soon weather follows a correction, it's as if the office had waited" (
  rounds: [Round; 2],
) {
  set_time_limit(120s)
  compare_with_waiting(rounds)
}

test "each kind of weather that follows a correction is as if the office had waited" {
  set_time_limit(120s)
  weather: Weather = each(:upload(3), :remove_reading, :save_station(3))
  compare_with_waiting([Round { base: 0, warmth: 1, meanwhile: each(:nothing, :crash), weather }])
}

test "weather outwaits a slow correction, and a refusal or a repeat doesn't wait for it" {
  with_server(() => {
    office = stocked_office([ve, v4]).with_timeout(5m)
    for _ in 0..batch_size * 20 { _ = plant(office, "2027-02-10") }
    keyed = office.with_header("idempotency-key", "first")
    expect upload_weather(keyed, "20").status() == 204
    set_disk_fault(:slow(2s))
    expect save_maize(office, [ve, Stage { ..v4, warmth: 220 }]).status() == 200
    expect upload_weather(keyed, "20").status() == 204
    expect office.delete("/stations/home/readings/2027-02-01").status() == 404
    began = Clock.monotonic()
    expect upload_weather(office, "30").status() == 204
    expect Clock.monotonic() - began > 30s
  })
}

test "whatever fails, two uploads that wait for a correction withdraw nothing" {
  set_time_limit(120s)
  with_server(() => {
    office = stocked_office([ve, v4])
    for _ in 0..=batch_size { _ = plant(office, "2027-02-10") }
    senders = ["a", "b"].map(key => office.with_header("idempotency-key", key))
    hot = [27, 28].map(number => reading("2027-02-{number}", "26", "34"))
    simulate(() => {
      _ = save_maize(office, [ve, v4], cap: 34)
      _ = tasks.map_index(2, at => upload(senders[at], "home", [hot[at]]))
    })

    for at, sender in senders { expect upload(sender, "home", [hot[at]]).status() == 204 }
    wait_for_forecasts(office)
    is_corrected = office.get("/varieties").json_at("items.0.growing_range").contains("34")
    window = if is_corrected { "2027-02-28 2027-03-04" } else { "2027-03-01 2027-03-05" }
    expect agenda(office) == List.filled(batch_size + 1, "north V4 {window} due")
    expect not office.get("/fields").contains("withdrawn_on")
  })
}
