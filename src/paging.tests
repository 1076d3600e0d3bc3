import server/scenarios
import ./scene { plant, set_weather, stocked_office, v4, ve, with_server }

with scenarios

test "readings come in pages, latest first, and only the last has no next" {
  with_server(() => {
    office = stocked_office([ve, v4])
    set_weather(office, "20")
    var from = ""
    for (first, size, has_next) in [(28, 4, true), (24, 4, true), (20, 2, false)] {
      page = office.get("/stations/home/readings?limit=4&from={from}")
      expect page.int_at("items.size") == size and page.text_at("items.0.date") == "2027-02-{first}"
      expect page.body.contains(`"next":`) == has_next
      if has_next { from = page.text_at("next") }
    }
  })
}

test "a page has 50 items, unless it's given a limit from 1 to 200" {
  with_server(() => {
    office = stocked_office([ve, v4])
    for _ in 0..51 { _ = plant(office, "2027-02-20") }
    for list in ["/fields", "/visits"] {
      page = office.get(list)
      expect page.int_at("items.size") == 50 and page.body.contains(`"next":`)
    }

    for list in ["/fields", "/visits", "/stations/home/readings"] {
      for (limit, status) in [(0, 400), (1, 200), (200, 200), (201, 400)] {
        expect office.get("{list}?limit={limit}").status() == status
      }
    }
  })
}
