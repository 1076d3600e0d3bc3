// Asks the built server again and again for the largest plan, whose 200,000 visits have each had
// their window moved many times. It takes minutes, so the gate doesn't run it. AGENTS.md says how
// to.
import exec
import ../test/driver { days_after }

fn main() {
  server = driver.start()
  chief = driver.admin()
  driver.save_variety(chief.api, "cress", first: 103, step: 3)
  driver.save_station(chief.api, "home", low: 15, high: 25)
  today = driver.today(chief)
  driver.plant_most_fields(chief.api, chief, "cress", days_after(today, -8))
  for ago in reverse 1..8 {
    driver.upload(chief.api, "home", degrees: 30, dates: [days_after(today, -ago)])
    driver.wait_for_forecasts(chief.api, 2m)
  }

  driver.check_largest_plan(chief)
  first = driver.get_plan(chief)
  for _ in 1..20 {
    if driver.get_plan(chief) != first { panic("the plan has changed") }
  }

  _ = exec.stop(server, :term, 10s)
}
