import server/scenarios
import ./scene { admin, maize, sign_up, with_server }

with scenarios

test "the office supplies a variety, and growers can only read it" {
  with_server(() => {
    ann = sign_up("ann")
    expect ann.put("/varieties/maize", maize).status() == 403
    expect admin().put("/varieties/maize", maize).status() == 200
    expect ann.get("/varieties").json_at("items.0.stages.1")
      == `{"code":"V4","warmth":200.00,"visit_span":40.00}`
  })
}

test "a variety that makes no sense is refused" {
  with_server(() => {
    office = admin()
    for (good, bad) in [("600", "200"), ("R1", "V4"), ("30", "10"), ("40", "0"), ("VE", "V/E")] {
      expect office.put("/varieties/maize", maize.replace(good, bad)).status() == 400
    }
  })
}
