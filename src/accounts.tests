import json
import server/scenarios { TestClient }
import ./scene {
  admin, agenda, approval_of, field_body, hire, maize, newcomer, stocked_office, with_server,
}

with scenarios

test "the office gives out roles up to its own, and an admin can take them back" {
  with_server(() => {
    (olga, ana) = (hire("olga", "office"), hire("ana", "agronomist"))
    listed = olga.get("/members")
    (olga_id, ana_id) = (listed.text_at("items.1.id"), listed.text_at("items.2.id"))
    expect listed.text_at("items.2.role") == "agronomist"
    expect ana.put("/varieties/maize", maize).status() == 403
    expect ana.put("/members/{ana_id}/role", `{"role":"office"}`).status() == 403
    expect olga.put("/members/{ana_id}/role", `{"role":"admin"}`).status() == 403
    expect olga.put("/members/{ana_id}/role", `{"role":"office"}`).status() == 204
    expect ana.put("/varieties/maize", maize).status() == 200
    expect admin().put("/members/{olga_id}/role", `{"role":"grower"}`).status() == 204
    expect olga.put("/varieties/maize", maize).status() == 403
  })
}

// The names of the members who are listed as approved.
fn approved(office: TestClient) -> List<Text> {
  listed = office.get("/members")
  List
    .filled_by(listed.int_at("items.size"), at => at)
    .filter(at => listed.json_at("items.{at}.is_approved") != "false")
    .map(at => listed.text_at("items.{at}.name"))
}

test "only the office or an admin gives approval and takes it back, as often as they like" {
  with_server(() => {
    (ann, ana) = (newcomer("ann"), hire("ana", "agronomist"))
    office = hire("olga", each("office", "admin"))
    approval = approval_of(office, "ann")
    for other in [ann, ana] { expect other.put(approval, "").status() == 403 }
    expect approved(office).is_empty()

    for _ in 0..2 { expect office.put(approval, "").status() == 204 }
    for other in [ann, ana] { expect other.delete(approval).status() == 403 }
    expect approved(office) == ["ann"]

    for _ in 0..2 { expect office.delete(approval).status() == 204 }
    expect approved(office).is_empty()
    expect office.put("/members/nobody/approval", "").status() == 404
    expect office.delete("/members/nobody/approval").status() == 404
  })
}

test "a change of role leaves approval as it was" {
  with_server(() => {
    (office, _, _) = (admin(), newcomer("ann"), newcomer("bo"))
    _ = office.put(approval_of(office, "ann"), "")
    for role in ["agronomist", "office", "grower"] {
      for name in ["ann", "bo"] {
        path = approval_of(office, name).replace("approval", "role")
        expect office.put(path, json.object().put("role", role).finish()).status() == 204
      }

      expect approved(office) == ["ann"]
    }
  })
}

test "a stranger can't put a visit on the firm's list" {
  with_server(() => {
    office = stocked_office()
    refusal = newcomer("ann").post("/fields", field_body("north", "2027-02-10"))
    expect agenda(office).is_empty()
    expect refusal.status() == 403 and refusal.text_at("error") == "not_approved"
  })
}
