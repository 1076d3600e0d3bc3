// Runs the built server on real sockets and files, with the costliest fields that it allows: 40
// stages each, among ten stations that have a reading for every day of the season. It's killed as
// it spreads a correction, and has to finish that when it's started again. Then one member
// gets the largest plan that one grower's fields can make.
import exec
import json { Json }
import time { Date }
import unix
import web
import ./driver { Field, days_after }

const field_count = 500
const planted_on = Date { year: 2020, month: 1, day: 1 }

// About as many days as one upload can hold.
const recorded_days: List<Date> = List.filled_by(1_400, at => days_after(planted_on, at))

fn stock(office: web.Client) {
  driver.save_variety(office, "cane", first: 100, step: 100)
  for station in 0..10 {
    driver.save_station(office, "{station}", low: 15, high: 20)
    driver.upload(office, "{station}", degrees: 20, dates: recorded_days)
  }
}

// The best of many tries, so that a busy machine doesn't count.
fn time_to_get(api: web.Client, path: Url) -> Duration {
  var best = 1h
  for _ in 0..50 {
    began = Clock.monotonic()
    _ = api.request(path, web.Request {})
    best = min(best, Clock.monotonic() - began)
  }

  best
}

// A page of a list has to cost about the same however many rows it leaves out.
fn plant_the_rest(api: web.Client) {
  lists: List<Url> = [
    "/fields?limit=1", "/visits?show=missed&limit=1", "/visits?show=on_time&limit=1",
    "/visits?limit=1",
  ]
  before = lists.map(path => time_to_get(api, path))
  for _ in 1..field_count { _ = driver.plant(api, "cane", planted_on) }
  for at, path in lists {
    after = time_to_get(api, path)
    if after > before[at] * 5 + 2ms {
      Log.line("list {at} took {before[at]}, and now takes {after}")
      panic("a page costs more as fields are added")
    }
  }
}

data Fields is Json { items: List<Field> }

// All 200,000 of Ana's visits close within her plan. Making her a grower has to work even then.
fn overload_one_member(office: web.Client) {
  ana = driver.join("ana")
  driver.put(office, "/members/{ana.id}/role", `{"role":"agronomist"}`)
  driver.save_variety(office, "cress", first: 3, step: 3)
  driver.plant_most_fields(office, ana, "cress", driver.today(ana))
  driver.check_largest_plan(ana)
  driver.put(office, "/members/{ana.id}/role", `{"role":"grower"}`)
  if not office.get_json<Fields>("/fields?agronomist={ana.id}").items.is_empty() {
    panic("a grower still has fields assigned")
  }
}

fn days_to_last_stage(field: Field) -> Int {
  time.days_between(planted_on, field.stages[39].reached_on)
}

fn main() {
  var server = driver.start()
  office = driver.admin().api
  stock(office)
  oldest = driver.plant(office, "cane", planted_on)  // A sweep reaches this one last.
  plant_the_rest(office)
  if days_to_last_stage(oldest) != 400 { panic("the forecast is wrong") }

  driver.upload(office, "0", degrees: 30, dates: recorded_days)
  _ = exec.stop(server, :kill, 0s)
  server = driver.start()
  driver.wait_for_forecasts(office, 50s)
  corrected = office.get_json<Field>("/fields/{oldest.id}")
  if days_to_last_stage(corrected) != 200 { panic("the correction is lost") }
  overload_one_member(office)

  // On Windows, :term is a kill.
  stopped = exec.stop(server, :term, 10s)
  if stopped is not :exited(0) and Process.system() is not :windows {
    panic("the server didn't stop cleanly")
  }
}
