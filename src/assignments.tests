import tasks
import server/scenarios { TestClient, kill, start }
import ./scene {
  agenda, assign_to, give_role, hire, id_of, outcome, paged_agenda, plant, sign_up, stocked_office,
  v4, ve, visit, with_server,
}

with scenarios

fn holder_of(client: TestClient, field: Str) -> Text {
  shown = client.get(field)
  if shown.body.contains(`"agronomist`) { shown.text_at("agronomist_name") } else { "nobody" }
}

test "only the office or an admin assigns a field, and never to a grower" {
  with_server(() => {
    (_, ann, ana) = (stocked_office(), sign_up("ann"), hire("ana", "agronomist"))
    office = hire("olga", each("office", "admin"))
    (field, ana_id) = (plant(ann, "2027-02-10"), id_of(office, "ana"))
    for other in [ann, ana] {
      for path in [field, "/fields/nowhere"] {
        expect assign_to(other, path, ana_id).status() == 403
        expect other.put("{path}/agronomist", "[]").status() == 403
        expect other.delete("{path}/agronomist").status() == 403
      }
    }

    _ = sign_up("bob")
    expect outcome(assign_to(office, field, id_of(office, "bob"))) == "409 not_agronomist"
    for member in ["nobody", "me", ""] { expect assign_to(office, field, member).status() == 404 }
    expect assign_to(office, "/fields/nowhere", ana_id).status() == 404
    expect office.delete("/fields/nowhere/agronomist").status() == 404
    expect office.put("{field}/agronomist", `{}`).status() == 400
    expect holder_of(ann, field) == "nobody"

    for name in ["ana", "ana", "olga"] {
      expect assign_to(office, field, id_of(office, name)).status() == 204
      expect holder_of(ann, field) == name
    }
  })
}

test "an assignment outlasts a restart, and changes nothing else" {
  with_server(() => {
    (office, ann, _) = (stocked_office(), sign_up("ann"), hire("ana", "agronomist"))
    (field, ana_id) = (plant(ann, "2027-02-10"), id_of(office, "ana"))
    before = ann.get(field)
    _ = assign_to(office, field, ana_id)
    kill()
    start([])
    expect ann.get(field).json_at("stages") == before.json_at("stages")
    for listed in [ann.get("/fields"), ann.get("/visits")] {
      expect listed.text_at("items.0.agronomist") == ana_id
      expect listed.text_at("items.0.agronomist_name") == "ana"
    }

    for _ in 0..2 { expect office.delete("{field}/agronomist").status() == 204 }
    expect ann.get(field).body == before.body
  })
}

test "an assigned field can still be corrected, visited by another agronomist, or removed" {
  with_server(() => {
    (office, ann, bruno) = (stocked_office(), sign_up("ann"), hire("bruno", "agronomist"))
    (field, spare) = (plant(ann, "2027-02-10"), plant(ann, "2027-02-10"))
    for path in [field, spare] { _ = assign_to(office, path, id_of(office, "chief")) }
    expect ann.patch(field, `{"planted_on":"2027-02-09"}`).text_at("agronomist_name") == "chief"
    expect visit(bruno, field, "V4", "2027-03-01").text_at("agronomist_name") == "chief"
    expect ann.delete(spare).status() == 204
  })
}

test "making a member a grower unassigns all their fields, and nobody else's" {
  with_server(() => {
    (office, _, _) = (stocked_office(), hire("ana", "agronomist"), hire("bruno", "agronomist"))
    fields = ["ana", "bruno", "ana"].map(name => {
      field = plant(office, "2027-02-10")
      _ = assign_to(office, field, id_of(office, name))
      field
    })

    for (role, holder) in [
      ("office", "ana"),
      ("agronomist", "ana"),
      ("grower", "nobody"),
      ("agronomist", "nobody"),
    ] {
      expect give_role(office, id_of(office, "ana"), role).status() == 204
      expect fields.map(field => holder_of(office, field)) == [holder, "bruno", holder]
    }
  })
}

test "a member who is made a grower while fields are being assigned to them is left with none" {
  set_time_limit(120s)
  with_server(() => {
    (office, _) = (stocked_office(), hire("ana", "agronomist"))
    (fields, ana_id) = (List.filled_by(2, _ => plant(office, "2027-02-10")), id_of(office, "ana"))
    replies = simulate(() => tasks.map_index(3, at => {
      if at == 1 {
        give_role(office, ana_id, "grower")
      } else {
        assign_to(office, fields[at / 2], ana_id)
      }
    }))

    if replies[1].end is :status(204) {
      expect fields.all(field => holder_of(office, field) == "nobody")
    }
  })
}

// The names in a list of fields, fetched one at a time.
fn field_names(client: TestClient, agronomist: Str) -> Text {
  var names = "", from = ""
  loop {
    reply = client.get("/fields?agronomist={agronomist}&limit=1&from={from}")
    if reply.int_at("items.size") > 0 { names.add(reply.text_at("items.0.name")) }
    if not reply.body.contains(`"next":`) { return names }
    from = reply.text_at("next")
  }
}

test "lists can be narrowed to an agronomist's fields, or to those that have none" {
  with_server(() => {
    (office, ann, bob) = (stocked_office([ve, v4]), sign_up("ann"), sign_up("bob"))
    (ana, bruno) = (hire("ana", "agronomist"), hire("bruno", "agronomist"))
    ana_id = id_of(office, "ana")
    _ = assign_to(office, plant(ann, "2027-02-10", "A"), ana_id)
    _ = plant(ann, "2027-02-10", "B")
    _ = assign_to(office, plant(bob, "2027-02-10", "C"), ana_id)
    kill()
    start([])

    cases: List<(TestClient, Text, Text)> = [
      (ana, "me", "AC"),
      (ana, "none", "B"),
      (ana, "", "ABC"),
      (ana, "nobody", ""),
      (bruno, "me", ""),
      (bruno, ana_id, "AC"),
      (ann, ana_id, "A"),
      (ann, "me", ""),
      (ann, "none", "B"),
      (bob, "none", ""),
    ]

    for (client, asked, names) in cases {
      lines = names.char_list().map(name => "{name} V4 2027-03-02 2027-03-06 upcoming")
      expect agenda(client, "agronomist={asked}") == lines
      expect paged_agenda(client, "pending", 1, asked) == lines
      expect field_names(client, asked).char_list() == names.char_list().reversed()
    }

    own = ana.get("/visits?agronomist=me")
    for at, grower in ["ann", "bob"] {
      expect own.text_at("items.{at}.grower_name") == grower
      expect own.text_at("items.{at}.agronomist_name") == "ana"
    }
  })
}
