import tasks
import server/scenarios { TestClient, day, kill, start, wait }
import ./scene {
  admin, agenda, approval_of, field_body, give_role, hire, id_of, newcomer, outcome, plant,
  save_maize, sign_up, stocked_office, with_server,
}

with scenarios

test "the office gives out roles up to its own, and an admin can take them back" {
  with_server(() => {
    (olga, ana) = (hire("olga", "office"), hire("ana", "agronomist"))
    listed = olga.get("/members")
    (olga_id, ana_id) = (listed.text_at("items.1.id"), listed.text_at("items.2.id"))
    expect listed.text_at("items.2.role") == "agronomist"
    expect save_maize(ana).status() == 403
    expect ana.put("/members/{ana_id}/role", `{"role":"office"}`).status() == 403
    expect olga.put("/members/{ana_id}/role", `{"role":"admin"}`).status() == 403
    expect olga.put("/members/{ana_id}/role", `{"role":"office"}`).status() == 204
    expect save_maize(ana).status() == 200
    expect admin().put("/members/{olga_id}/role", `{"role":"grower"}`).status() == 204
    expect save_maize(olga).status() == 403
  })
}

test "nobody can demote an admin" {
  with_server(() => {
    (chief, olga) = (admin(), hire("olga", "admin"))
    for asker in [chief, olga] {
      expect outcome(give_role(asker, id_of(chief, "olga"), "grower")) == "403 outranked"
    }
  })
}

test "logging out ends only that login, and another lasts 30 days" {
  with_server(() => {
    _ = newcomer("ann")
    (first, second) = (scene.log_in("ann"), scene.log_in("ann"))
    _ = first.post("/logout", "")
    expect first.get("/fields").status() == 401
    wait(day * 29)
    expect second.get("/fields").status() == 200
    wait(day * 2)
    expect second.get("/fields").status() == 401
  })
}

// The names of the members who are listed as approved.
fn approved(office: TestClient) -> List<Text> {
  listed = office.get("/members")
  List
    .filled_by(listed.int_at("items.size"), at => at)
    .filter(at => listed.json_at("items.{at}.is_approved") != "false")
    .map(at => listed.text_at("items.{at}.name"))
}

test "only the office or an admin gives approval and takes it back, as often as they like" {
  with_server(() => {
    (ann, ana) = (newcomer("ann"), hire("ana", "agronomist"))
    office = hire("olga", each("office", "admin"))
    approval = approval_of(office, "ann")
    for other in [ann, ana] { expect other.put(approval, "").status() == 403 }
    expect approved(office).is_empty()

    for _ in 0..2 { expect office.put(approval, "").status() == 204 }
    for other in [ann, ana] { expect other.delete(approval).status() == 403 }
    expect approved(office) == ["ann"]

    for _ in 0..2 { expect office.delete(approval).status() == 204 }
    expect approved(office).is_empty()
    expect office.put("/members/nobody/approval", "").status() == 404
    expect office.delete("/members/nobody/approval").status() == 404
  })
}

test "a change of role leaves approval as it was" {
  with_server(() => {
    (office, _, _) = (admin(), newcomer("ann"), newcomer("bo"))
    _ = office.put(approval_of(office, "ann"), "")
    for role in ["agronomist", "office", "grower"] {
      for name in ["ann", "bo"] {
        expect give_role(office, id_of(office, name), role).status() == 204
      }

      expect approved(office) == ["ann"]
    }
  })
}

test "a stranger can't put a visit on the firm's list" {
  with_server(() => {
    office = stocked_office()
    refusal = newcomer("ann").post("/fields", field_body("north", "2027-02-10"))
    expect agenda(office).is_empty()
    expect outcome(refusal) == "403 not_approved"
  })
}

test "approval outlasts a restart, and the firm's own people need none" {
  with_server(() => {
    (office, ann) = (stocked_office(), sign_up("ann"))
    staff = hire("ana", each("agronomist", "office", "admin"))
    kill()
    start([])
    expect approved(office) == ["ann"]
    for member in [ann, staff] {
      expect member.post("/fields", field_body("north", "2027-02-10")).status() == 201
    }
  })
}

test "taking approval back stops a grower's changes, and nothing else" {
  with_server(() => {
    (office, ann, ana) = (stocked_office(), sign_up("ann"), hire("ana", "agronomist"))
    (field, others) = (plant(ann, "2027-02-10"), plant(ana, "2027-02-20", "south"))
    reads: List<Text> = [field, "{field}/warmth", "/fields", "/visits", "/varieties", "/stations"]
    before = reads.map(path => ann.get(path).body)
    expect office.delete(approval_of(office, "ann")).status() == 204

    for body in [field_body("east", "2027-02-10"), field_body("", "never")] {
      expect outcome(ann.post("/fields", body)) == "403 not_approved"
    }

    for path in [field, others, "/fields/nowhere"] {
      expect outcome(ann.patch(path, `{"name":"east"}`)) == "403 not_approved"
      expect outcome(ann.patch(path, `{"name":""}`)) == "403 not_approved"
      expect outcome(ann.delete(path)) == "403 not_approved"
    }

    expect reads.map(path => ann.get(path).body) == before
    for reader in [ann, ana] {
      expect agenda(reader)[0] == "north V4 2027-03-02 2027-03-06 upcoming"
    }

    expect ana.patch(field, `{"name":""}`).status() == 400
    expect ana.patch(field, `{"name":"east"}`).status() == 200
  })
}

test "no field is entered after the office is told that approval is taken back" {
  set_time_limit(120s)
  with_server(() => {
    (office, ann) = (stocked_office(), sign_up("ann"))
    approval = approval_of(office, "ann")
    replies = simulate(() => tasks.map_index(3, at => {
      if at > 0 {
        return ann.post("/fields", field_body("north", "2027-02-10"))
      }

      taken = office.delete(approval)
      if taken.end is :status(204) { office.get("/fields") } else { taken }
    }))

    if replies[0].end is :status(200) {
      expect office.get("/fields").int_at("items.size") == replies[0].int_at("items.size")
    }
  })
}
