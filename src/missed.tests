import server/scenarios { TestClient, day, wait }
import ./scene { observe, plant, stocked_office, visit, with_server }

with scenarios

fn why(client: TestClient) -> Text {
  reply = client.get("/visits?show=missed")
  ["reason", "message"].map(part => reply.text_at("items.0.visit.missed.{part}")).join(": ")
}

test "a missed visit says whether nobody came, or came early or late" {
  with_server(() => {
    office = stocked_office()
    field = plant(office, "2027-02-08")
    wait(day * 5)
    window = "the window of 2027-02-28 to 2027-03-04"
    expect why(office) == "not_visited: No visit was recorded for {window}."
    _ = visit(office, field, "V4", "2027-02-27")
    expect why(office) == "visited_early: The visit on 2027-02-27 was 1 day before {window}."
    _ = visit(office, field, "V4", "2027-03-06")
    expect why(office) == "visited_late: The visit on 2027-03-06 was 2 days after {window}."
  })
}

test "a field that's entered late gave nobody a chance" {
  with_server(() => {
    office = stocked_office()
    _ = plant(office, "2027-02-04")
    expect why(office)
      == "announced_too_late: The window of 2027-02-24 to 2027-02-28 was over before it could be announced."
  })
}

test "a crop that's found past its stage says what moved the window" {
  with_server(() => {
    office = stocked_office()
    _ = observe(office, plant(office, "2027-02-15"), "R1", "2027-02-27")
    expect why(office)
      == "window_moved: On 2027-03-01, a change to the observed stages moved the "
        + "window into the past. It is now 2027-02-27 to 2027-02-27."
  })
}
