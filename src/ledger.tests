import server/scenarios { TestClient }
import ./scene {
  admin, plant, reading, save_maize, save_station, sign_up, stocked_office, upload, with_server,
}

with scenarios

test "a gap is filled from the nearest station that has the day, or else from the averages" {
  with_server(() => {
    (office, ann) = (stocked_office(), sign_up("ann"))
    field = plant(ann, "2027-02-25")
    dates = ["2027-02-25", "2027-02-26", "2027-02-27", "2027-02-28", "2027-03-01"]

    // These are 0, 22, 99 and 101 km away, and each has one day more than the one before.
    for at, (code, latitude) in [
      ("home", "-12"),
      ("near", "-12.2"),
      ("edge", "-12.89"),
      ("beyond", "-12.91"),
    ] {
      _ = save_station(office, code, latitude)
      readings = dates[..at + 2].map(date => reading(date, "{20 + 2 * at}", "30"))
      for _ in 0..2 { expect upload(office, code, readings).status() == 204 }
    }

    ledger = json.decode<Ledger>(ann.get("{field}/warmth").body)
    expect ledger.days.map(
      day => "{day.date} {day.warmth} {day.station} {day.source.name} {day.is_estimate}"
    )
      == [
        "2027-02-26 15.00 home measured false",
        "2027-02-27 16.00 near nearby_station true",
        "2027-02-28 17.00 edge nearby_station true",
        "2027-03-01 10.00 home seasonal_average true",
      ]

    expect ledger.total == 58 and ledger.estimated_days == 3
    expect ann.get("{field}/warmth?through=9999-12-31").int_at("days.size") == 730
    expect ann.get("{field}/warmth?through=2027-02-25").int_at("days.size") == 0
  })
}

test "a field with no station nearby gets the nearest one's averages for each month" {
  with_server(() => {
    (office, ann) = (admin(), sign_up("ann"))
    _ = save_maize(office)
    _ = save_station(office, "far", "-20", lows: [25] + List.filled(11, 15))
    _ = upload(office, "far", [reading("2027-01-31", "30", "30")])
    field = plant(ann, "2027-01-30")
    ledger = json.decode<Ledger>(ann.get("{field}/warmth?through=2027-02-01").body)
    expect ledger.days.map(day => "{day.warmth}") == ["15.00", "10.00"]
    expect ledger.estimated_days == 2
  })
}

// Where the weather of each day up to today came from.
fn sources(client: TestClient, field: Str) -> List<Text> {
  ledger = json.decode<Ledger>(client.get("{field}/warmth").body)
  ledger.days.map(day => "{day.station} {day.source.name}")
}

test "only the ten nearest stations are used, even if the eleventh alone has the day" {
  with_server(() => {
    office = stocked_office()
    field = plant(office, "2027-02-27")

    // "home" is the nearest, and then the codes run backward, so "s1" is tenth and "s0" eleventh.
    for at in 0..10 { _ = save_station(office, "s{at}", "-12.1{9 - at}") }

    _ = upload(office, "s1", [reading("2027-02-28", "20", "30")])
    expect upload(office, "s0", [reading("2027-03-01", "20", "30")]).status() == 204
    expect sources(office, field) == ["s1 nearby_station", "home seasonal_average"]
  })
}

test "stations at the same distance go by their codes, whichever was added first" {
  with_server(() => {
    office = stocked_office()
    field = plant(office, "2027-02-26")
    for at in reverse 0..10 {
      _ = save_station(office, "a{at}", "-12")
      _ = upload(office, "a{at}", [reading("2027-02-27", "20", "30")])
    }

    for code in ["a9", "a4", "a7"] {
      _ = upload(office, code, [reading("2027-02-28", "20", "30")])
    }

    expect upload(office, "home", [reading("2027-03-01", "20", "30")]).status() == 204
    expect sources(office, field) == ["a0 measured", "a4 nearby_station", "a0 seasonal_average"]
  })
}

test "a season has the readings of its first and last days, and none from outside it" {
  with_server(() => {
    office = stocked_office()
    field = plant(office, "2023-12-31")
    dates = ["2023-12-31", "2024-01-01", "2024-02-29", "2025-12-30", "2025-12-31"]
    _ = upload(office, "home", List.filled_by(5, at => reading(dates[at], "{20 + 2 * at}", "30")))
    ledger = json.decode<Ledger>(office.get("{field}/warmth").body)
    expect ledger.days.filter(day => not day.is_estimate).map(day => "{day.date} {day.warmth}")
      == ["2024-01-01 16.00", "2024-02-29 17.00", "2025-12-30 18.00"]

    expect ledger.estimated_days == 727 and ledger.total == 7_321
  })
}
