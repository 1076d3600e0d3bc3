import server/scenarios
import ./scene { admin, plant, r1, save_maize, sign_up, stocked_office, v4, ve, with_server }

with scenarios

test "the office supplies a variety, and growers can only read it" {
  with_server(() => {
    ann = sign_up("ann")
    expect save_maize(ann).status() == 403
    expect save_maize(admin()).status() == 200
    expect ann.get("/varieties").json_at("items.0.stages.1")
      == `{"code":"V4","warmth":200.00,"visit_span":40.00}`
  })
}

test "a variety that makes no sense is refused" {
  with_server(() => {
    office = admin()
    expect save_maize(office, base: 10, cap: 10).status() == 400
    for stages in [
      [ve, v4, scene.Stage { ..r1, warmth: v4.warmth }],
      [ve, v4, scene.Stage { ..r1, code: v4.code }],
      [ve, scene.Stage { ..v4, visit_span: 0 }, r1],
      [scene.Stage { ..ve, code: "V/E" }, v4, r1],
    ] {
      expect save_maize(office, stages).status() == 400
    }
  })
}

test "a planted variety keeps its stages and visits" {
  with_server(() => {
    office = stocked_office()
    _ = plant(office, "2027-02-18")
    for changed in [scene.Stage { ..v4, code: "V5" }, scene.Stage { ..v4, visit_span: none }] {
      expect save_maize(office, [ve, changed, r1]).text_at("error") == "variety_in_use"
    }
  })
}
