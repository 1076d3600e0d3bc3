// Opens the stores that earlier releases wrote.
import server/scenarios { day, start, wait, write_file }
import ./main
import ./scene { admin, agenda }

with scenarios

// The store that the last release without lapsing left after a scene. On March 1, it had A planted
// on February 9, and then `set_weather(office, "30")`.
const before_lapsing = embed "../test/before_lapsing/"

test "a window that was replaced in older data lapses without another upload" {
  scenarios.run(main.main, autostart: false, () => {
    for (name, bytes) in before_lapsing { write_file("data/{name}", bytes) }
    wait(day)
    start([])
    office = admin()
    expect office.get("/visits").text_at("items.0.visit.announced.0.lapses_after") == "2027-03-04"

    wait(day * 2)
    expect agenda(office) == ["A V4 2027-02-24 2027-02-26 overdue"]
    wait(day)
    expect agenda(office).is_empty()
    expect office.get("/visits?show=missed").text_at("items.0.visit.missed.reason")
      == "window_moved"
  })
}

// The store that the last release without a last chance left after a scene. A to D were planted on
// February 19, before `set_weather(office, "30")` on March 1. D's V4 was reported on March 4, and C
// was visited on March 8. On March 9, A was visited and reported, and B's planting was corrected.
// On March 20, the weather was undone. That release only had D's reason right.
const before_last_chance = embed "../test/before_last_chance/"

test "a miss in older data is judged by its last chance" {
  scenarios.run(main.main, autostart: false, () => {
    for (name, bytes) in before_last_chance { write_file("data/{name}", bytes) }
    wait(day * 20)
    start([])
    listed = admin().get("/visits?show=missed")
    parts = ["field_name", "visit.missed.reason", "visit.missed.window.opens"]
    lines =
      List.filled_by(4, at => parts.map(part => listed.text_at("items.{at}.{part}")).join(" "))
    expect lines.sorted() == [
      "A visited_late 2027-03-02",
      "B not_visited 2027-03-02",
      "C visited_late 2027-03-02",
      "D window_moved 2027-02-25",
    ]
  })
}
