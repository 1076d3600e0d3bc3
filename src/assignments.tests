import tasks
import server/scenarios { TestClient, kill, start }
import ./scene {
  assign_to, give_role, hire, id_of, outcome, plant, sign_up, stocked_office, visit, with_server,
}

with scenarios

fn holder_of(client: TestClient, field: Str) -> Text {
  shown = client.get(field)
  if shown.body.contains(`"agronomist`) { shown.text_at("agronomist_name") } else { "nobody" }
}

test "only the office or an admin assigns a field, and never to a grower" {
  with_server(() => {
    (_, ann, ana) = (stocked_office(), sign_up("ann"), hire("ana", "agronomist"))
    office = hire("olga", each("office", "admin"))
    (field, ana_id) = (plant(ann, "2027-02-10"), id_of(office, "ana"))
    for other in [ann, ana] {
      for path in [field, "/fields/nowhere"] {
        expect assign_to(other, path, ana_id).status() == 403
        expect other.put("{path}/agronomist", "[]").status() == 403
        expect other.delete("{path}/agronomist").status() == 403
      }
    }

    _ = sign_up("bob")
    expect outcome(assign_to(office, field, id_of(office, "bob"))) == "409 not_agronomist"
    for member in ["nobody", "me", ""] { expect assign_to(office, field, member).status() == 404 }
    expect assign_to(office, "/fields/nowhere", ana_id).status() == 404
    expect office.delete("/fields/nowhere/agronomist").status() == 404
    expect office.put("{field}/agronomist", `{}`).status() == 400
    expect holder_of(ann, field) == "nobody"

    for name in ["ana", "ana", "olga"] {
      expect assign_to(office, field, id_of(office, name)).status() == 204
      expect holder_of(ann, field) == name
    }
  })
}

test "an assignment outlasts a restart, and changes nothing else" {
  with_server(() => {
    (office, ann, _) = (stocked_office(), sign_up("ann"), hire("ana", "agronomist"))
    (field, ana_id) = (plant(ann, "2027-02-10"), id_of(office, "ana"))
    before = ann.get(field)
    _ = assign_to(office, field, ana_id)
    kill()
    start([])
    expect ann.get(field).json_at("stages") == before.json_at("stages")
    for listed in [ann.get("/fields"), ann.get("/visits")] {
      expect listed.text_at("items.0.agronomist") == ana_id
      expect listed.text_at("items.0.agronomist_name") == "ana"
    }

    for _ in 0..2 { expect office.delete("{field}/agronomist").status() == 204 }
    expect ann.get(field).body == before.body
  })
}

test "an assigned field can still be corrected, visited by another agronomist, or removed" {
  with_server(() => {
    (office, ann, bruno) = (stocked_office(), sign_up("ann"), hire("bruno", "agronomist"))
    (field, spare) = (plant(ann, "2027-02-10"), plant(ann, "2027-02-10"))
    for path in [field, spare] { _ = assign_to(office, path, id_of(office, "chief")) }
    expect ann.patch(field, `{"planted_on":"2027-02-09"}`).text_at("agronomist_name") == "chief"
    expect visit(bruno, field, "V4", "2027-03-01").text_at("agronomist_name") == "chief"
    expect ann.delete(spare).status() == 204
  })
}

test "making a member a grower unassigns all their fields, and nobody else's" {
  with_server(() => {
    (office, _, _) = (stocked_office(), hire("ana", "agronomist"), hire("bruno", "agronomist"))
    fields = ["ana", "bruno", "ana"].map(name => {
      field = plant(office, "2027-02-10")
      _ = assign_to(office, field, id_of(office, name))
      field
    })

    for (role, holder) in [
      ("office", "ana"),
      ("agronomist", "ana"),
      ("grower", "nobody"),
      ("agronomist", "nobody"),
    ] {
      expect give_role(office, id_of(office, "ana"), role).status() == 204
      expect fields.map(field => holder_of(office, field)) == [holder, "bruno", holder]
    }
  })
}

test "a member who is made a grower while fields are being assigned to them is left with none" {
  set_time_limit(120s)
  with_server(() => {
    (office, _) = (stocked_office(), hire("ana", "agronomist"))
    (fields, ana_id) = (List.filled_by(2, _ => plant(office, "2027-02-10")), id_of(office, "ana"))
    replies = simulate(() => tasks.map_index(3, at => {
      if at == 1 {
        give_role(office, ana_id, "grower")
      } else {
        assign_to(office, fields[at / 2], ana_id)
      }
    }))

    if replies[1].end is :status(204) {
      expect fields.all(field => holder_of(office, field) == "nobody")
    }
  })
}
