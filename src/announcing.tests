// Changes that reach a field while corrected weather is still on its way there.
import server/scenarios { TestClient, day, set_disk_fault, wait }
import ./scene {
  Stage, announced, observe, plant, r1, save_maize, stocked_office, upload_weather, v4, ve, visit,
  wait_for_forecasts, with_server,
}

with scenarios

// Makes a change before the sweep has reached the oldest field, and returns that field. Its V4 was
// announced for February 28 to March 4, and the new weather puts that ten days later.
fn before_the_sweep(office: TestClient, change: fn(Str)) -> Text {
  field = plant(office, "2027-02-08")
  for _ in 0..100 { _ = plant(office, "2027-02-08") }
  set_disk_fault(:slow(100ms))
  expect upload_weather(office, "10").status() == 204
  change(field)

  // The sweep goes newest first, and hasn't got to the next oldest field either.
  expect office.get("/fields?limit=100").int_at("items.99.stages.1.visit.announced.size") == 1
  set_disk_fault(:ok)
  wait_for_forecasts(office)
  field
}

type Change = observation | field_corrected | variety_corrected

test "a change that moves nothing itself doesn't withdraw what pending weather moves" {
  change = each(Change.all)
  with_server(() => {
    office = stocked_office()
    field = before_the_sweep(office, path => {
      reply = match change {
        :observation => observe(office, path, "VE", "2027-02-13")
        :field_corrected => office.patch(path, `{"place":{"latitude":-12.1,"longitude":-55}}`)
        :variety_corrected => save_maize(office, [ve, v4, Stage { ..r1, warmth: 700 }])
      }

      expect reply.status() == 200
    })

    expect announced(office.get(field)) == [
      "2027-02-28 2027-03-04 field_entered, lapses after 2027-03-04",
      "2027-03-10 2027-03-14 weather",
    ]

    wait(day * 20)
    expect visit(office, field, "V4", "2027-03-04").text_at("visit.status") == "on_time"
  })
}

test "a change that does move a window is announced after the pending weather" {
  change = each(Change.all)
  with_server(() => {
    office = stocked_office()
    field = before_the_sweep(office, path => {
      reply = match change {
        :observation => observe(office, path, "VE", "2027-02-15")
        :field_corrected => office.patch(path, `{"planted_on":"2027-02-10"}`)
        :variety_corrected => save_maize(office, [ve, Stage { ..v4, warmth: 220 }, r1])
      }

      expect reply.status() == 200
    })

    expect announced(office.get(field)) == [
      "2027-02-28 2027-03-04 field_entered, lapses after 2027-03-04, withdrawn on 2027-03-01",
      "2027-03-10 2027-03-14 weather, withdrawn on 2027-03-01",
      "2027-03-12 2027-03-16 {change.name}",
    ]

    // The first window was withdrawn on March 1, and these visits are only recorded long after.
    wait(day * 20)
    expect visit(office, field, "V4", "2027-03-02").text_at("visit.status") == "missed"
    expect visit(office, field, "V4", "2027-03-01").text_at("visit.status") == "on_time"
  })
}

test "daily warmth that's from before a variety's correction says that it's updating" {
  with_server(() => {
    office = stocked_office()
    field = before_the_sweep(office, path => {
      _ = save_maize(office, base: 5)
      stale = office.get("{path}/warmth")
      expect stale.json_at("total") == "110.00" and stale.json_at("is_updating") == "true"
    })

    fresh = office.get("{field}/warmth")
    expect fresh.json_at("total") == "215.00" and fresh.json_at("is_updating") == "false"
  })
}

test "every reply that shows warmth, a stage or a window says whether it's updating" {
  route = each(0..9)
  with_server(() => {
    office = stocked_office()
    _ = before_the_sweep(office, path => {
      reply = match route {
        0 => office.get("/fields")
        1 => office.get("/visits")
        2 => office.get(path)
        3 => office.post("/fields", scene.field_body("east", "2027-02-08"))
        4 => office.patch(path, `{"name":"east"}`)
        5 => observe(office, path, "VE", "2027-02-13")
        6 => visit(office, path, "V4", "2027-03-01")
        7 => office.get("/members/me/plan")
        else => office.get("{path}/warmth")
      }

      expect reply.body.contains(`"is_updating":true`)
    })
  })
}
