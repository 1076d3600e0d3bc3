import server/scenarios { kill, start }
import ./scene { admin, give_role, hire, id_of, outcome, set_calendar, sign_up, with_server }

with scenarios

const usual: Str = `{"visits_per_day":[4,4,4,4,4,0,0],"days_off":[]}`

test "a calendar is replaced whole, and outlasts a restart and a spell as a grower" {
  with_server(() => {
    (office, ana) = (admin(), hire("ana", "agronomist"))
    expect ana.get("/members/me/calendar").body == usual
    _ = set_calendar(ana, "me", [1, 1, 1, 1, 1, 1, 1], ["2027-04-01"])
    saved =
      set_calendar(ana, "me", [0, 1, 2, 3, 4, 5, 20], ["2027-03-05", "2020-01-01", "2027-03-05"])
    expect saved.status() == 200
    expect saved.body
      == `{"visits_per_day":[0,1,2,3,4,5,20],"days_off":["2020-01-01","2027-03-05"]}`

    for role in ["grower", "agronomist"] { _ = give_role(office, id_of(office, "ana"), role) }
    kill()
    start([])
    expect ana.get("/members/me/calendar").body == saved.body
    expect office.get("/members/me/calendar").body == usual
  })
}

test "a calendar needs seven numbers from 0 to 20, and at most 366 dates" {
  with_server(() => {
    ana = hire("ana", "agronomist")
    wrong: List<Text> = [
      `{"days_off":[]}`,
      `{"visits_per_day":[4,4,4,4,4,0,0]}`,
      `{"visits_per_day":[4,4,4,4,4,0,0],"days_off":null}`,
      `{"visits_per_day":[4,4,4,4,4,0,0],"days_off":["2027-02-29"]}`,
      `{"visits_per_day":[4,4,4,4,4,0],"days_off":[]}`,
      `{"visits_per_day":[4,4,4,4,4,0,0,0],"days_off":[]}`,
      `{"visits_per_day":[4,4,4,4,4,0,21],"days_off":[]}`,
      `{"visits_per_day":[4,4,4,4,4,0,-1],"days_off":[]}`,
      `{"visits_per_day":[4,4,4,4,4,0,1.5],"days_off":[]}`,
    ]

    for body in wrong { expect ana.put("/members/me/calendar", body).status() == 400 }
    expect ana.get("/members/me/calendar").body == usual
    for (count, status) in [(366, 200), (367, 400)] {
      expect set_calendar(ana, "me", [0; 7], List.filled(count, "2027-03-02")).status() == status
    }
  })
}

test "any agronomist reads a calendar, but only its member or the office sets it" {
  with_server(() => {
    (ann, ana, bruno) = (sign_up("ann"), hire("ana", "agronomist"), hire("bruno", "agronomist"))
    office = hire("olga", each("office", "admin"))
    (anas, anns) =
      ("/members/{id_of(office, "ana")}/calendar", "/members/{id_of(office, "ann")}/calendar")
    unknown: Text = "/members/nobody/calendar"
    for path in [anas, anns, unknown] {
      expect ann.get(path).status() == 403
      for body in [usual, "[]"] {
        for other in [ann, bruno] { expect other.put(path, body).status() == 403 }
      }
    }

    expect bruno.get(anas).body == usual
    for allowed in [ana, office] { expect allowed.put(anas, usual).status() == 200 }
    for reply in [bruno.get(unknown), office.put(unknown, usual)] { expect reply.status() == 404 }
    for reply in [bruno.get(anns), office.put(anns, usual)] {
      expect outcome(reply) == "409 not_agronomist"
    }
  })
}
