import server/scenarios
import ./scene { admin, agenda, field_body, hire, maize, sign_up, stocked_office, with_server }

with scenarios

test "the office gives out roles up to its own, and an admin can take them back" {
  with_server(() => {
    (olga, ana) = (hire("olga", "office"), hire("ana", "agronomist"))
    listed = olga.get("/members")
    (olga_id, ana_id) = (listed.text_at("items.1.id"), listed.text_at("items.2.id"))
    expect listed.text_at("items.2.role") == "agronomist"
    expect ana.put("/varieties/maize", maize).status() == 403
    expect ana.put("/members/{ana_id}/role", `{"role":"office"}`).status() == 403
    expect olga.put("/members/{ana_id}/role", `{"role":"admin"}`).status() == 403
    expect olga.put("/members/{ana_id}/role", `{"role":"office"}`).status() == 204
    expect ana.put("/varieties/maize", maize).status() == 200
    expect admin().put("/members/{olga_id}/role", `{"role":"grower"}`).status() == 204
    expect olga.put("/varieties/maize", maize).status() == 403
  })
}

test "a stranger can't put a visit on the firm's list" {
  with_server(() => {
    office = stocked_office()
    refusal = sign_up("ann").post("/fields", field_body("north", "2027-02-10"))
    expect agenda(office).is_empty()
    expect refusal.status() == 403 and refusal.text_at("error") == "not_approved"
  })
}
