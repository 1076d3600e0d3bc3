import server/scenarios { day, wait }
import ./scene { agenda, maize, plant, sign_up, stocked_office, with_server }

with scenarios

test "visits are ranked by how soon they close, and a grower sees only their own" {
  with_server(() => {
    (office, ann, bo) = (stocked_office(), sign_up("ann"), sign_up("bo"))
    _ = plant(ann, "2026-12-31", "north")
    _ = plant(bo, "2027-02-10", "south")

    // The first of these opens after the second, but closes sooner.
    expect agenda(office) == [
      "south V4 2027-03-02 2027-03-06 upcoming",
      "north R1 2027-03-01 2027-03-07 due",
      "south R1 2027-04-11 2027-04-17 upcoming",
    ]

    expect agenda(ann) == ["north R1 2027-03-01 2027-03-07 due"]
    next = office.get("/visits?limit=1").text_at("next")
    expect agenda(office, "from={next}") == agenda(office)[1..]

    wait(day * 6)
    expect agenda(office)[0] == "north R1 2027-03-01 2027-03-07 due"
    expect agenda(office, "show=missed")
      == ["south V4 2027-03-02 2027-03-06 missed", "north V4 2027-01-20 2027-01-24 missed"]
  })
}

test "a stage that the season is too cold for is listed last, with no window" {
  with_server(() => {
    (office, ann) = (stocked_office(), sign_up("ann"))
    _ = office.put("/varieties/maize", maize.replace("600", "9000"))
    field = plant(ann, "2027-02-10")
    expect ann.get("/visits").json_at("items.1.visit")
      == `{"status":"out_of_reach","is_estimate":true,"made":[],"announced":[]}`

    expect ann.get(field).json_at("stages.0")
      == `{"code":"VE","reached_on":"2027-02-15","is_observed":false,"is_estimate":true}`
  })
}
