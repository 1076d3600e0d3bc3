import server/scenarios
import ./scene { admin, field_body, hire, maize, plant, sign_up, stocked_office, with_server }

with scenarios

test "a field is seen by its grower and by agronomists, and by no other grower" {
  with_server(() => {
    _ = stocked_office()
    (ann, bo, ana) = (sign_up("ann"), sign_up("bo"), hire("ana", "agronomist"))
    field = plant(ann, "2027-02-19")
    for reader in [ann, ana] {
      expect reader.get(field).text_at("planted_on") == "2027-02-19"
      expect reader.get("/fields").int_at("items.size") == 1
    }

    expect bo.get(field).status() == 404
    expect bo.get("/fields").int_at("items.size") == 0
  })
}

test "a field needs a known variety and a station" {
  with_server(() => {
    (ann, body) = (sign_up("ann"), field_body("north", "2027-02-19"))
    expect ann.post("/fields", body).text_at("field") == "variety"
    _ = admin().put("/varieties/maize", maize)
    expect ann.post("/fields", body).text_at("error") == "no_stations"
  })
}
