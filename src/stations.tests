import server/scenarios { wait }
import ./scene { reading, save_station, stocked_office, upload, with_server }

with scenarios

test "a day has one reading, which can be corrected or removed" {
  with_server(() => {
    office = stocked_office()
    expect upload(office, "home", [reading("2027-02-01", "20", "30")]).status() == 204
    expect upload(office, "home", [reading("2027-02-01", "18.5", "31")]).status() == 204
    expect office.get("/stations/home/readings").json_at("items")
      == `[{"date":"2027-02-01","low":18.5,"high":31.0}]`

    expect office.delete("/stations/home/readings/2027-02-01").status() == 204
    expect office.delete("/stations/home/readings/2027-02-01").status() == 404
  })
}

test "one bad reading refuses the whole upload" {
  with_server(() => {
    (office, good) = (stocked_office(), reading("2027-02-01", "20", "30"))
    for bad in [
      reading("2027-02-01", "21", "31"),
      reading("2027-02-02", "30", "20"),
      reading("2027-02-02", "-9999", "20"),
      reading("2027-02-29", "20", "30"),
      reading("2027-03-02", "20", "30"),
    ] {
      expect upload(office, "home", [good, bad]).status() == 400
    }

    expect upload(office, "nowhere", [good]).status() == 404
    expect office.get("/stations/home/readings").int_at("items.size") == 0
    expect save_station(office, "space", "-91").status() == 400
  })
}

test "the day turns at midnight in Brasília" {
  with_server(() => {
    office = stocked_office()
    wait(17h)
    expect upload(office, "home", [reading("2027-03-02", "20", "30")]).status() == 400
    wait(1h)
    expect upload(office, "home", [reading("2027-03-02", "20", "30")]).status() == 204
  })
}
