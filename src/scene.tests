// Helpers for the tests that run the real server on a simulated network, disk and clock. A scene
// begins on 2027-03-01, at 06:00 in Brasília.
import json
import server/scenarios { TestClient, anonymous, as_user }
import ./main

pub fn with_server(scene: fn()) {
  scenarios.run(main.main, settings: ["ADMIN_NAME=chief", "ADMIN_PASSWORD=chief password"], scene)
}

fn enter(path: Str, name: Str) -> TestClient {
  as_user(name).with_login(anonymous().post(path, "name={name}&password={name}+password", :form))
}

pub fn sign_up(name: Str) -> TestClient { enter("/join", name) }

pub fn log_in(name: Str) -> TestClient { enter("/login", name) }

pub fn admin() -> TestClient { log_in("chief") }

pub fn hire(name: Str, role: Str) -> TestClient {
  joined = anonymous().post("/join", "name={name}&password={name}+password", :form)
  body = json.object().put("role", role).finish()
  expect admin().put("/members/{joined.text_at("id")}/role", body).status() == 204
  as_user(name).with_login(joined)
}

pub const maize: Str = `{"growing_range":{"base":10,"cap":30},"stages":[{"code":"VE","warmth":50},{"code":"V4","warmth":200,"visit_span":40},{"code":"R1","warmth":600,"visit_span":60}]}`
