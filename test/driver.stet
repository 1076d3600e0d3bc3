// Starts the built server and calls it, for run.stet and slow/largest_plan.stet.
import exec
import json { Json }
import settings
import tasks
import time { Date }
import web

const password: Literal = "a long password"

// Waits until the server says that it's ready.
pub fn start() -> exec.Child {
  program = settings.program("PROGRAM") else panic("PROGRAM isn't set")
  options = exec.Start {
    output: :pipe,
    settings: [
      exec.EnvVar { name: "ADMIN_NAME", value: "chief" },
      exec.EnvVar { name: "ADMIN_PASSWORD", value: "{password}" },
      exec.EnvVar { name: "STET_MEMORY", value: "1G" },
    ],
    overrides: exec.any_environment(),
  }

  :started(server) = exec.start(program, options) else panic("the server didn't start")
  if Exec.stream(server, :output)?.next() is none { panic("the server didn't start") }
  server
}

pub data Member { id: Text, api: web.Client }
data Session is Json { id: Text, token: Text }

fn enter(path: Url, name: Str) -> Member {
  url = settings.url("URL") else panic("URL isn't set")
  var api = web.Client { site: web.site(url) }
  body = json.object().put("name", name).put("password", password)
  session = api.post_json<Session>(path, body.finish())
  api.auth = web.bearer_from_secret(copy session.token, url)
  Member { id: session.id, api }
}

pub fn admin() -> Member { enter("/login", "chief") }

pub fn join(name: Str) -> Member { enter("/join", name) }

pub fn put(api: web.Client, path: Url, body: Str) {
  _ = api.request(path, web.Request {
    method: "PUT",
    body: :bytes("application/json", copy body.bytes),
  })
}

pub fn days_after(date: Date, days: Int) -> Date {
  date.plus_days(days) else panic("that's a date")
}

data Stage is Json { code: Text, warmth: Int, visit_span: Int }

// It has 40 stages, which is the most allowed. Each needs `step` more warmth than the one before.
pub fn save_variety(office: web.Client, code: Str, first: Int, step: Int) {
  stages =
    List.filled_by(40, at => Stage { code: "S{at}", warmth: first + step * at, visit_span: 50 })
  body = `{"growing_range":{"base":10,"cap":30},"stages":` + json.encode(stages) + `}`
  put(office, "/varieties/{code}", body)
}

// Every month has the same averages.
pub fn save_station(office: web.Client, code: Str, low: Int, high: Int) {
  months = List.filled(12, json.object().put("low", low).put("high", high).finish()).join(",")
  body = `{"place":{"latitude":-12,"longitude":-55},"monthly_averages":[` + months + `]}`
  put(office, "/stations/{code}", body)
}

data Reading is Json { date: Date, low: Int, high: Int }

pub fn upload(office: web.Client, station: Str, degrees: Int, dates: [Date]) {
  readings = dates.map(date => Reading { date, low: degrees, high: degrees })
  body = json.object().put("readings", readings)
  _ = office.post("/stations/{station}/readings", :json(body.finish()))
}

data Agenda is Json { is_updating: Bool }

pub fn wait_for_forecasts(api: web.Client, limit: Duration) {
  deadline = Clock.monotonic() + limit
  while api.get_json<Agenda>("/visits?limit=1").is_updating {
    if Clock.monotonic() > deadline { panic("the sweep didn't finish") }
    _ = tasks.sleep(100ms)
  }
}

pub data Reached { reached_on: Date }
pub data Field is Json { id: Text, stages: List<Reached> }

pub fn plant(api: web.Client, variety: Str, on: Date) -> Field {
  body = json.object()
    .put("name", "ã".repeat(200))
    .object("place", json.object().put("latitude", -12).put("longitude", -55))
    .put("variety", variety)
    .put("planted_on", on)

  api.post_json<Field>("/fields", body.finish())
}

// The member enters as many fields as anyone may, and is assigned them all.
pub fn plant_most_fields(office: web.Client, member: Member, variety: Str, on: Date) {
  for _ in 0..5_000 {
    field = plant(member.api, variety, on)
    put(office, "/fields/{field.id}/agronomist", json.object().put("member", member.id).finish())
  }
}

data Visit { stage: Text }
data PlannedDay { date: Date, visits: List<Visit> }
data Plan is Json { days: List<PlannedDay>, unplaced: List<Visit> }

// The server's date, which is the first of any plan.
pub fn today(member: Member) -> Date { member.api.get_json<Plan>("/members/me/plan").days[0].date }

pub fn get_plan(member: Member) -> List<u8> {
  request = web.Request { max_body: 1 << 30, timeout: 2m }
  member.api.request("/members/me/plan?days=30", request).body
}

// A plan grows with every window that's announced, so no limit is high enough for a server that
// holds or copies a whole one. These callers' plans wouldn't fit in its memory together.
pub fn check_largest_plan(member: Member) {
  replies = tasks.map_index(6, _ => get_plan(member))
  if replies.any(reply => reply != replies[0]) { panic("two callers got different plans") }
  plan = json.decode<Plan>(replies[0])
  if plan.days.sum(planned => planned.visits.size) + plan.unplaced.size != 200_000 {
    panic("the plan doesn't have each visit once")
  }
}
