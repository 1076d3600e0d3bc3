// Runs the built server on real sockets and files, with the costliest fields that it allows: 40
// stages each, among ten stations that have a reading for every day of the season. It's killed as
// it spreads a correction, and has to finish that when it's started again. Then one member
// gets the largest plan that one grower's fields can make.
import exec
import json { Json }
import settings
import tasks
import time { Date }
import unix
import web

const field_count = 500
const planted_on = Date { year: 2020, month: 1, day: 1 }
pub const place: Str = `{"latitude":-12,"longitude":-55}`

pub data Session is Json { id: Text, token: Text }
pub data Reading is Json { date: Date, low: Int, high: Int }
pub data Stage is Json { code: Text, warmth: Int, visit_span: Int }
pub data Reached { reached_on: Date }
pub data Field is Json { id: Text, is_updating: Bool, stages: List<Reached> }
pub data Visit { stage: Text }
pub data PlannedDay { date: Date, visits: List<Visit> }
pub data Plan is Json { days: List<PlannedDay>, unplaced: List<Visit> }
data Fields is Json { items: List<Field> }

fn day(number: Int) -> Date { planted_on.plus_days(number) else panic("that's a date") }

// Starts the server, and waits until it says that it's ready.
pub fn start() -> exec.Child {
  program = settings.program("PROGRAM") else panic("PROGRAM isn't set")
  options = exec.Start {
    output: :pipe,
    settings: [
      exec.EnvVar { name: "ADMIN_NAME", value: "chief" },
      exec.EnvVar { name: "ADMIN_PASSWORD", value: "a long password" },
      exec.EnvVar { name: "STET_MEMORY", value: "1G" },
    ],
    overrides: exec.any_environment(),
  }

  :started(server) = exec.start(program, options) else panic("the server didn't start")
  if Exec.stream(server, :output)?.next() is none { panic("the server didn't start") }
  server
}

pub fn put(api: web.Client, path: Url, body: Str) {
  _ = api.request(path, web.Request {
    method: "PUT",
    body: :bytes("application/json", copy body.bytes),
  })
}

fn upload(api: web.Client, station: Int, degrees: Int) {
  readings = List.filled_by(1_400, at => Reading { date: day(at), low: degrees, high: degrees })
  _ = api.post(
    "/stations/{station}/readings",
    :json(json.object().put("readings", readings).finish()),
  )
}

fn supply_variety(api: web.Client, code: Str, step: Int) {
  stages =
    List.filled_by(40, at => Stage { code: "S{at}", warmth: step * (at + 1), visit_span: 50 })
  put(
    api,
    "/varieties/{code}",
    `{"growing_range":{"base":10,"cap":30},"stages":` + json.encode(stages) + `}`,
  )
}

fn stock(api: web.Client) {
  supply_variety(api, "cane", 100)
  months = List.filled(12, `{"low":15,"high":20}`).join(",")
  for station in 0..10 {
    put(api, "/stations/{station}", `{"place":` + place + `,"monthly_averages":[` + months + `]}`)
    upload(api, station, 20)
  }
}

pub fn plant(api: web.Client, variety: Str = "cane", on: Date = planted_on) -> Field {
  body = json.object()
    .put("name", "ã".repeat(200))
    .object("place", json.object().put("latitude", -12).put("longitude", -55))
    .put("variety", variety)
    .put("planted_on", on)

  api.post_json<Field>("/fields", body.finish())
}

// The best of many tries, so that a busy machine doesn't count.
fn time_to_get(api: web.Client, path: Url) -> Duration {
  var best = 1h
  for _ in 0..50 {
    began = Clock.monotonic()
    _ = api.request(path, web.Request {})
    best = min(best, Clock.monotonic() - began)
  }

  best
}

// A page of a list has to cost about the same however many rows it leaves out.
fn plant_the_rest(api: web.Client) {
  lists: List<Url> = [
    "/fields?limit=1", "/visits?show=missed&limit=1", "/visits?show=on_time&limit=1",
    "/visits?limit=1",
  ]
  before = lists.map(path => time_to_get(api, path))
  for _ in 1..field_count { _ = plant(api) }
  for at, path in lists {
    after = time_to_get(api, path)
    if after > before[at] * 5 + 2ms {
      Log.line("list {at} took {before[at]}, and now takes {after}")
      panic("a page costs more as fields are added")
    }
  }
}

pub fn get_plan(member: web.Client) -> List<u8> {
  member.request("/members/me/plan?days=30", web.Request { max_body: 1 << 30, timeout: 2m }).body
}

// A plan grows with every window that's announced, so no limit is high enough for a server that
// holds or copies a whole one. These callers' plans wouldn't fit in its memory together.
pub fn check_largest_plan(member: web.Client) {
  replies = tasks.map_index(6, _ => get_plan(member))
  if replies.any(reply => reply != replies[0]) { panic("two callers got different plans") }
  plan = json.decode<Plan>(replies[0])
  if plan.days.sum(planned => planned.visits.size) + plan.unplaced.size != 200_000 {
    panic("the plan doesn't have each visit once")
  }
}

// All 200,000 of Ana's visits close within her plan. Making her a grower has to work even then.
fn overload_one_member(office: web.Client, url: Url) {
  var ana = web.Client { site: web.site(url) }
  session = ana.post_json<Session>("/join", `{"name":"ana","password":"a long password"}`)
  ana.auth = web.bearer_from_secret(copy session.token, url)
  put(office, "/members/{session.id}/role", `{"role":"agronomist"}`)
  supply_variety(office, "cress", 3)
  today = ana.get_json<Plan>("/members/me/plan").days[0].date
  for _ in 0..5_000 {
    field = plant(ana, "cress", today)
    put(office, "/fields/{field.id}/agronomist", json.object().put("member", session.id).finish())
  }

  check_largest_plan(ana)
  put(office, "/members/{session.id}/role", `{"role":"grower"}`)
  if not office.get_json<Fields>("/fields?agronomist={session.id}").items.is_empty() {
    panic("a grower still has fields assigned")
  }
}

fn main() {
  url = settings.url("URL") else panic("URL isn't set")
  var api = web.Client { site: web.site(url) }, server = start()
  token = api.post_json<Session>("/login", `{"name":"chief","password":"a long password"}`).token
  api.auth = web.bearer_from_secret(copy token, url)
  stock(api)
  oldest = plant(api)  // A sweep reaches this one last.
  plant_the_rest(api)
  if oldest.stages[39].reached_on != day(400) { panic("the forecast is wrong") }

  upload(api, 0, 30)
  _ = exec.stop(server, :kill, 0s)
  server = start()
  deadline = Clock.monotonic() + 50s
  while api.get_json<Field>("/fields/{oldest.id}").is_updating {
    if Clock.monotonic() > deadline { panic("the sweep didn't finish") }
    _ = tasks.sleep(100ms)
  }

  corrected = api.get_json<Field>("/fields/{oldest.id}")
  if corrected.stages[39].reached_on != day(200) { panic("the correction is lost") }
  overload_one_member(api, url)

  // On Windows, :term is a kill.
  stopped = exec.stop(server, :term, 10s)
  if stopped is not :exited(0) and Process.system() is not :windows {
    panic("the server didn't stop cleanly")
  }
}
