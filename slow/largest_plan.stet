// Asks the built server again and again for the largest plan, whose 200,000 visits have each had
// their window moved many times. It takes minutes, so the gate doesn't run it. AGENTS.md says how
// to.
import exec
import json { Json }
import settings
import tasks
import time { Date }
import web
import ../test/run {
  Field, Plan, Reading, Session, Stage, check_largest_plan, get_plan, place, plant, put, start,
}

fn days_before(date: Date, days: Int) -> Date { date.plus_days(-days) else panic("that's a date") }

fn stock(api: web.Client) {
  stages = List.filled_by(40, at => Stage { code: "S{at}", warmth: 103 + 3 * at, visit_span: 50 })
  put(
    api,
    "/varieties/cress",
    `{"growing_range":{"base":10,"cap":30},"stages":` + json.encode(stages) + `}`,
  )
  months = List.filled(12, `{"low":15,"high":25}`).join(",")
  put(api, "/stations/home", `{"place":` + place + `,"monthly_averages":[` + months + `]}`)
}

data Agenda is Json { is_updating: Bool }

fn set_weather(api: web.Client, date: Date, degrees: Int) {
  readings: List<Reading> = [Reading { date, low: degrees, high: degrees }]
  _ = api.post("/stations/home/readings", :json(json.object().put("readings", readings).finish()))
  deadline = Clock.monotonic() + 2m
  while api.get_json<Agenda>("/visits?limit=1").is_updating {
    if Clock.monotonic() > deadline { panic("the sweep didn't finish") }
    _ = tasks.sleep(100ms)
  }
}

fn main() {
  url = settings.url("URL") else panic("URL isn't set")
  var api = web.Client { site: web.site(url) }, server = start()
  session = api.post_json<Session>("/login", `{"name":"chief","password":"a long password"}`)
  api.auth = web.bearer_from_secret(copy session.token, url)
  stock(api)
  today = api.get_json<Plan>("/members/me/plan").days[0].date
  for _ in 0..5_000 {
    field = plant(api, "cress", days_before(today, 8))
    put(api, "/fields/{field.id}/agronomist", json.object().put("member", session.id).finish())
  }

  for ago in reverse 1..8 { set_weather(api, days_before(today, ago), 30) }
  check_largest_plan(api)
  first = get_plan(api)
  for _ in 1..20 {
    if get_plan(api) != first { panic("the plan has changed") }
  }

  _ = exec.stop(server, :term, 10s)
}
