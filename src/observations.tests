import tasks
import server/scenarios { day, wait }
import ./scene {
  agenda, hire, observe, plant, set_weather, sign_up, stocked_office, visit, with_server,
}

with scenarios

test "an observed stage overrides the forecast, and only the weather after it moves later ones" {
  with_server(() => {
    (office, ana) = (stocked_office(), hire("ana", "agronomist"))
    field = plant(sign_up("ann"), "2027-02-18")
    expect observe(ana, field, "VE", "2027-02-26").text_at("stages.1.counted_from") == "VE"
    expect agenda(ana)[0] == "north V4 2027-03-13 2027-03-17 upcoming"

    set_weather(office, "30")
    expect agenda(ana)[0] == "north V4 2027-03-11 2027-03-15 upcoming"
    expect ana.get(field).json_at("stages.0")
      == `{"code":"VE","reached_on":"2027-02-26","is_observed":true,"is_estimate":false,"counted_from":"VE"}`

    expect ana.delete("{field}/stages/VE/observation").status() == 204
    expect agenda(ana)[0] == "north V4 2027-02-28 2027-03-04 due"
  })
}

test "an observed stage overrides its old forecasts, even if the latest one was right" {
  seen = each("2027-02-22", "2027-02-23", "2027-02-24")
  with_server(() => {
    office = stocked_office()
    field = plant(office, "2027-02-08")  // announced for February 28 to March 4
    set_weather(office, "30")            // and now for February 23 to 25
    expect observe(office, field, "V4", seen).status() == 200

    wait(day * 2)
    expect agenda(office, "show=missed").size == 1
    expect visit(office, field, "V4", "2027-03-02").text_at("visit.status") == "missed"
    expect visit(office, field, "V4", "2027-03-01").text_at("visit.status") == "on_time"
  })
}

test "repeating an observation takes back nothing that weather has moved since" {
  with_server(() => {
    office = stocked_office()
    field = plant(office, "2027-02-08")
    _ = observe(office, field, "V4", "2027-02-26")  // announced for February 26 to March 2
    set_weather(office, "30")
    again = observe(office, field, "V4", "2027-02-26")
    expect again.text_at("stages.1.visit.window.closes") == "2027-02-28"

    wait(day)
    expect visit(office, field, "V4", "2027-03-02").text_at("visit.status") == "on_time"
  })
}

test "an observation that can't be true is refused" {
  with_server(() => {
    (office, ann) = (stocked_office(), sign_up("ann"))
    field = plant(ann, "2027-02-01")
    expect observe(office, field, "V4", "2027-02-20").status() == 200
    before = office.get(field).body
    expect observe(ann, field, "V4", "2027-02-21").status() == 403
    expect observe(office, field, "V9", "2027-02-21").status() == 404
    expect observe(office, field, "R1", "2027-03-02").status() == 400
    expect observe(office, field, "VE", "2027-01-31").status() == 409
    expect observe(office, field, "VE", "2027-02-21").status() == 409
    expect observe(office, field, "R1", "2027-02-19").status() == 409
    expect observe(office, plant(ann, "2020-01-01"), "R1", "2027-02-19").status() == 409
    expect office.get(field).body == before
  })
}

test "of two observations that contradict each other, only one is saved" {
  with_server(() => {
    office = stocked_office()
    field = plant(office, "2027-02-01")
    seen = [("VE", "2027-02-21"), ("V4", "2027-02-20")]
    statuses = simulate(only: [], () => {
      tasks.map_index(2, at => observe(office, field, seen[at].0, seen[at].1).status())
    })

    expect statuses.sorted() == [200, 409]
  })
}
