// Helpers for the tests that run the real server on a simulated network, disk and clock. A scene
// begins on 2027-03-01, at 06:00 in Brasília.
import json { Json }
import server/scenarios { Reply, TestClient, anonymous, as_user, becomes_true }
import ./main
import ./promise { Announcement }

pub fn with_server(scene: fn()) {
  scenarios.run(main.main, settings: ["ADMIN_NAME=chief", "ADMIN_PASSWORD=chief password"], scene)
}

fn enter(path: Str, name: Str) -> TestClient {
  as_user(name).with_login(anonymous().post(path, "name={name}&password={name}+password", :form))
}

pub fn newcomer(name: Str) -> TestClient { enter("/join", name) }

// A grower who has joined, and whom the office has approved.
pub fn sign_up(name: Str) -> TestClient {
  (grower, office) = (newcomer(name), admin())
  expect office.put(approval_of(office, name), "").status() == 204
  grower
}

pub fn log_in(name: Str) -> TestClient { enter("/login", name) }

pub fn admin() -> TestClient { log_in("chief") }

pub fn id_of(office: TestClient, name: Str) -> Text {
  listed = office.get("/members")
  for at in 0..listed.int_at("items.size") {
    if listed.text_at("items.{at}.name") == name { return listed.text_at("items.{at}.id") }
  }

  panic("nobody has joined by that name")
}

// The path of a member's approval.
pub fn approval_of(office: TestClient, name: Str) -> Text {
  "/members/{id_of(office, name)}/approval"
}

pub fn give_role(office: TestClient, id: Str, role: Str) -> Reply {
  office.put("/members/{id}/role", json.object().put("role", role).finish())
}

pub fn hire(name: Str, role: Str) -> TestClient {
  joined = anonymous().post("/join", "name={name}&password={name}+password", :form)
  expect give_role(admin(), joined.text_at("id"), role).status() == 204
  as_user(name).with_login(joined)
}

pub data Stage is Json { code: Text, warmth: Int, visit_span: Int? = none }

pub const ve = Stage { code: "VE", warmth: 50 }
pub const v4 = Stage { code: "V4", warmth: 200, visit_span: 40 }
pub const r1 = Stage { code: "R1", warmth: 600, visit_span: 60 }

pub fn save_maize(
  office: TestClient,
  stages: [Stage] = [ve, v4, r1],
  base: Int = 10,
  cap: Int = 30,
) -> Reply {
  range = json.object().put("base", base).put("cap", cap)
  body = json.object().object("growing_range", range).put("stages", stages)
  office.put("/varieties/maize", body.finish())
}

// Every place in the scenes is on one meridian, where a degree is 111 km.
pub fn place_at(latitude: Str) -> Text { `{"latitude":` + latitude + `,"longitude":-55}` }

// `lows` has each month's average low, and every high is 25 °C. The usual ones give maize 10
// degree-days a day.
pub fn save_station(
  office: TestClient,
  code: Str,
  latitude: Str = "-12",
  lows: [Int] = [15; 12],
) -> Reply {
  months = lows.map(low => json.object().put("low", low).put("high", 25).finish()).join(",")
  body = `{"place":` + place_at(latitude) + `,"monthly_averages":[` + months + `]}`
  office.put("/stations/{code}", body)
}

// Supplies the variety "maize" and the station "home".
pub fn stocked_office(stages: [Stage] = [ve, v4, r1]) -> TestClient {
  office = admin()
  expect save_maize(office, stages).status() == 200
  expect save_station(office, "home").status() == 200
  office
}

pub fn reading(date: Str, low: Str, high: Str) -> Text {
  `{"date":"` + date + `","low":` + low + `,"high":` + high + `}`
}

pub fn upload(office: TestClient, station: Str, readings: [Text]) -> Reply {
  office.post("/stations/{station}/readings", `{"readings":[` + readings.join(",") + `]}`)
}

pub fn field_body(name: Str, planted_on: Str) -> Text {
  json.object()
    .put("name", name)
    .object("place", json.object().put("latitude", -12).put("longitude", -55))
    .put("variety", "maize")
    .put("planted_on", planted_on)
    .finish()
}

// Plants maize beside the station "home", and returns the field's path.
pub fn plant(grower: TestClient, planted_on: Str, name: Str = "north") -> Text {
  "/fields/{grower.post("/fields", field_body(name, planted_on)).text_at("id")}"
}

pub fn assign_to(office: TestClient, field: Str, member: Str) -> Reply {
  office.put("{field}/agronomist", json.object().put("member", member).finish())
}

pub fn set_calendar(client: TestClient, member: Str, week: [Int], days_off: [Text] = []) -> Reply {
  body = json.object().put("visits_per_day", week).put("days_off", days_off)
  client.put("/members/{member}/calendar", body.finish())
}

// A reply's status, followed by its code if it's a refusal.
pub fn outcome(reply: Reply) -> Text {
  if reply.status() < 400 { return "{reply.status()}" }
  "{reply.status()} {reply.text_at("error")}"
}

// A line for each visit in a list.
pub fn agenda(client: TestClient, query: Str = "") -> List<Text> {
  lines_in(client.get("/visits?{query}"))
}

// The same, following `next` through every page.
pub fn paged_agenda(client: TestClient, show: Str, limit: Int, agronomist: Str = "") -> List<Text> {
  filter = if agronomist.is_empty() { "" } else { "&agronomist={agronomist}" }
  var lines = List<Text>(), from = ""
  loop {
    reply = client.get("/visits?show={show}&limit={limit}&from={from}{filter}")
    lines.append(lines_in(reply))
    if not reply.body.contains(`"next":`) { return lines }
    expect reply.int_at("items.size") == limit and reply.text_at("next") != from
    from = reply.text_at("next")
  }
}

fn lines_in(reply: Reply) -> List<Text> {
  parts = ["field_name", "stage", "visit.window.opens", "visit.window.closes", "visit.status"]
  List.filled_by(reply.int_at("items.size"), at => {
    parts.map(part => reply.text_at("items.{at}.{part}")).join(" ")
  })
}

pub fn wait_for_forecasts(client: TestClient) {
  expect becomes_true(5m, () => client.get("/visits?limit=1").json_at("is_updating") == "false")
}

const late_february: List<Text> = List.filled_by(10, at => "2027-02-{19 + at}")

// Gives "home" one temperature all day, on February 19 to 28 unless other dates are given.
pub fn upload_weather(office: TestClient, degrees: Str, dates: [Text] = late_february) -> Reply {
  upload(office, "home", dates.map(date => reading(date, degrees, degrees)))
}

// Does the same, and waits until it has reached every field.
pub fn set_weather(office: TestClient, degrees: Str, dates: [Text] = late_february) {
  expect upload_weather(office, degrees, dates).status() == 204
  wait_for_forecasts(office)
}

// A line for each window that was announced for a field's V4. If the reply is a list of fields,
// `item` says which.
pub fn announced(reply: Reply, item: Int? = none) -> List<Text> {
  field = item.map(at => "items.{at}.") else ""
  json.decode<List<Announcement>>(reply.json_at("{field}stages.1.visit.announced")).map(it => {
    var line = "{it.window.opens} {it.window.closes} {it.cause.name}"
    if it.lapses_after is some(last) { line.add(", lapses after {last}") }
    if it.withdrawn_on is some(on) { line.add(", withdrawn on {on}") }
    line
  })
}

pub fn observe(client: TestClient, field: Str, stage: Str, date: Str) -> Reply {
  client.put("{field}/stages/{stage}/observation", json.object().put("reached_on", date).finish())
}

pub fn visit(client: TestClient, field: Str, stage: Str, date: Str) -> Reply {
  client.post("{field}/stages/{stage}/visits", json.object().put("date", date).finish())
}
