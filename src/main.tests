// Tests that find every route by themselves. If one can't make a request work, send that route one
// in `set_up_customer`.
import server/access_test { Customer }
import server/request_search
import server/scenarios { anonymous }
import server/two_worlds
import ./scene {
  set_calendar, assign_to, id_of, log_in, observe, plant, reading, sign_up, stocked_office, upload,
  visit, with_server,
}

fn set_up_customer(name: Str) -> Customer {
  (grower, spare, office) = (sign_up(name), log_in(name), stocked_office())
  _ = upload(office, "home", [reading("2027-02-20", "20", "30")])
  field = plant(grower, "2027-02-08", "{name} north")
  _ = assign_to(office, field, id_of(office, "chief"))
  _ = set_calendar(office, "me", [1, 1, 1, 1, 1, 0, 0], ["2027-03-02", "2027-03-03"])
  _ = observe(office, field, "VE", "2027-02-12")
  _ = visit(office, field, "V4", "2027-03-01")
  Customer {
    people: [grower],
    staff: [office],
    staff_only: [
      "/members/*", "/varieties/:code", "/stations/:code/*", "/fields/:id/stages/*",
      "/fields/:id/agronomist",
    ],
    leavers: [(spare, spare.new_request("POST", "/logout", ""))],
  }
}

test "each route keeps growers apart" with scenarios {
  set_time_limit(5m)
  access_test.run(with_server, set_up_customer, [:shared("/varieties"), :shared("/stations")])
}

test "no sequence of requests breaks a rule" (seed: request_search.Seed) with scenarios {
  set_time_limit(120s)
  request_search.run(with_server, seed, set_up_customer)
}

test "Bo can't tell that Ann has a field" with scenarios {
  set_time_limit(5m)

  // Trying every word in each of this route's three parts takes over a million requests, so Bo
  // sends the one that matters himself.
  by_hand: [Str; 1] = ["DELETE /fields/:id/stages/:code/visits/:date"]
  two_worlds.run(with_server, worlds => {
    (office, ann, bo) = (stocked_office(), sign_up("ann"), sign_up("bo"))
    _ = plant(bo, "2026-12-30", "south")
    chief = id_of(office, "chief")
    secret = worlds.secretly(owner: ann, outsiders: [bo, anonymous()], () => {
      // She gets a visit in each list.
      _ = plant(ann, "2026-12-31", "east")
      field = plant(ann, "2027-02-08")
      _ = visit(office, field, "V4", "2027-03-01")
      _ = assign_to(office, field, chief)
      ann.get(field)
    })

    _ = bo.delete("/fields/{secret.text_at("id")}/stages/V4/visits/2027-03-01")
    _ = plant(bo, "2027-02-09", "west")
    worlds.also_get([
      "/fields?limit=1",
      "/visits?limit=1",
      "/visits?show=missed&limit=1",
      "/visits?show=on_time",
      "/fields?agronomist={chief}",
      "/visits?agronomist={chief}",
      "/visits?agronomist=none",
    ])
  }, except: by_hand)
}
