// The routes for stations and their daily readings, which the office supplies.
import error
import json { Json }
import server/http { Request, Response, SignedIn, Staff }
import server/verbs { Verbs }
import ./code { Code }
import ./dates { GivenDate }
import ./paging { Listing, PageQuery }
import ./place { Place }
import ./state { database }
import ./sweep
import ./warmth { Celsius, Temperatures }
import ./weather { Station }

pub fn add_routes(edit router: http.Router<Text>) {
  router.read("GET /stations", list)
  router.read("GET /stations/:code/readings", list_readings)

  // These may wait for a sweep, which can take over the usual 30 seconds with the costliest fields.
  router.with(http.Options { time_limit: 10m }, group => {
    // allow(mass-assignment): the office sets the whole of a station.
    group.write("PUT /stations/:code", save)
    group.write("POST /stations/:code/readings", save_readings)
    group.write("DELETE /stations/:code/readings/:date", remove_reading)
  })
}

data StationView is Json { code: Text, place: Place, monthly_averages: List<Temperatures> }

fn view(code: Str, station: Station) -> StationView {
  StationView { code, place: station.place, monthly_averages: station.monthly_averages }
}

fn list(_: SignedIn<Text>, request: Request, query: PageQuery) -> Listing<StationView> {
  database.read(request, state => {
    rows = state.stations.all()
    paging.listing(rows.page(query.from, query.limit, (code, row) => view(code, row)))
  })
}

fn save(caller: Staff<Text>, request: Request, code: Code, station: Station) -> Response {
  sweep.write_weather(request, caller, (state, _) => {
    state.stations.put(code, station)
    http.json_of(200, view(code, station))
  })
}

data Reading { date: GivenDate, low: Celsius, high: Celsius }
  where low <= high, "low can't be above high"

Reading is Json

fn list_readings(
  _: Staff<Text>,
  request: Request,
  code: Code,
  query: PageQuery,
) -> Listing<Reading> {
  database.read(request, state => {
    if not state.stations.has(code) { fail error.not_found() }
    page = state.readings.all()
      .under(code)
      .reversed()
      .page(query.from, query.limit, ((_, date), row) => {
        Reading { date, low: row.low, high: row.high }
      })

    paging.listing(page)
  })
}

data Upload is Json { readings: List<Reading> }

// A reading for a day that already has one is a correction, and replaces it.
fn save_readings(caller: Staff<Text>, request: Request, code: Code, upload: Upload) -> Response {
  days = Set.of(upload.readings.map(reading => reading.date))
  error.check(days.size == upload.readings.size, "A date is given twice.", code: "repeated_date")
  sweep.write_weather(request, caller, (state, tx) => {
    if not state.stations.has(code) { fail error.not_found() }
    today = dates.date_at(tx.now)
    for Reading { date, low, high } in upload.readings {
      error.check(date <= today, "A reading can't be in the future.", code: "future_date")
      state.readings.put((code, date), Temperatures { low, high })
    }

    http.empty(204)
  })
}

fn remove_reading(caller: Staff<Text>, request: Request, code: Code, date: GivenDate) -> Response {
  sweep.write_weather(request, caller, (state, _) => {
    if not state.readings.has((code, date)) { fail error.not_found() }
    state.readings.remove((code, date))
    http.empty(204)
  })
}
