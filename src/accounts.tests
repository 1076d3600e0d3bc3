import server/scenarios
import ./scene { admin, hire, maize, with_server }

with scenarios

test "the office gives out roles up to its own, and an admin can take them back" {
  with_server(() => {
    (olga, ana) = (hire("olga", "office"), hire("ana", "agronomist"))
    listed = olga.get("/members")
    (olga_id, ana_id) = (listed.text_at("items.1.id"), listed.text_at("items.2.id"))
    expect listed.text_at("items.2.role") == "agronomist"
    expect ana.put("/varieties/maize", maize).status() == 403
    expect ana.put("/members/{ana_id}/role", `{"role":"office"}`).status() == 403
    expect olga.put("/members/{ana_id}/role", `{"role":"admin"}`).status() == 403
    expect olga.put("/members/{ana_id}/role", `{"role":"office"}`).status() == 204
    expect ana.put("/varieties/maize", maize).status() == 200
    expect admin().put("/members/{olga_id}/role", `{"role":"grower"}`).status() == 204
    expect olga.put("/varieties/maize", maize).status() == 403
  })
}
