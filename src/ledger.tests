import server/scenarios
import ./scene {
  admin, maize, plant, reading, sign_up, station_at, stocked_office, upload, with_server,
}

with scenarios

test "a gap is filled from the nearest station that has the day, or else from the averages" {
  with_server(() => {
    (office, ann) = (stocked_office(), sign_up("ann"))
    field = plant(ann, "2027-02-25")
    dates = ["2027-02-25", "2027-02-26", "2027-02-27", "2027-02-28", "2027-03-01"]

    // These are 0, 22, 99 and 101 km away, and each has one day more than the one before.
    for at, (code, latitude) in [
      ("home", "-12"),
      ("near", "-12.2"),
      ("edge", "-12.89"),
      ("beyond", "-12.91"),
    ] {
      _ = office.put("/stations/{code}", station_at(latitude))
      readings = dates[..at + 2].map(date => reading(date, "{20 + 2 * at}", "30"))
      for _ in 0..2 { expect upload(office, code, readings).status() == 204 }
    }

    ledger = json.decode<Ledger>(ann.get("{field}/warmth").body)
    expect ledger.days.map(
      day => "{day.date} {day.warmth} {day.station} {day.source.name} {day.is_estimate}"
    )
      == [
        "2027-02-26 15.00 home measured false",
        "2027-02-27 16.00 near nearby_station true",
        "2027-02-28 17.00 edge nearby_station true",
        "2027-03-01 10.00 home seasonal_average true",
      ]

    expect ledger.total == 58 and ledger.estimated_days == 3
    expect ann.get("{field}/warmth?through=9999-12-31").int_at("days.size") == 730
    expect ann.get("{field}/warmth?through=2027-02-25").int_at("days.size") == 0
  })
}

test "a field with no station nearby gets the nearest one's averages for each month" {
  with_server(() => {
    (office, ann) = (admin(), sign_up("ann"))
    _ = office.put("/varieties/maize", maize)
    _ = office.put("/stations/far", station_at("-20").replace(`[{"low":15`, `[{"low":25`))
    _ = upload(office, "far", [reading("2027-01-31", "30", "30")])
    field = plant(ann, "2027-01-30")
    ledger = json.decode<Ledger>(ann.get("{field}/warmth?through=2027-02-01").body)
    expect ledger.days.map(day => "{day.warmth}") == ["15.00", "10.00"]
    expect ledger.estimated_days == 2
  })
}
