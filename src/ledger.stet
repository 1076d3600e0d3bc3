// The route that shows the warmth of each of a field's days, and where its weather came from.
import json { Json }
import time { Date }
import server/http { Request, SignedIn }
import server/verbs { Verbs }
import ./access
import ./calendar
import ./state { database }
import ./warmth { Degrees, Warmth }
import ./weather { Source }

pub fn add_routes(edit router: http.Router<Text>) { router.read("GET /fields/:id/warmth", show) }

// `through` is today unless it's given.
data Period is http.Query { through: Date? = none }

data Entry {
  date: Date,
  low: Degrees,
  high: Degrees,
  is_estimate: Bool,
  source: Source,
  station: Text,
  warmth: Warmth,
  total: Warmth,
}

data Ledger is Json { field: Text, total: Warmth, estimated_days: Int, days: List<Entry> }

fn show(caller: SignedIn<Text>, request: Request, id: Str, period: Period) -> Ledger {
  through = period.through else calendar.date_at(Clock.now())
  database.read(request, state => {
    field = access.find_field(state, access.viewer_for(caller), id)
    var days = List<Entry>(), total = Warmth(0)
    for weather.Day { date, temperatures, source, station } in state.season_of(field) {
      if date > through { break }
      gained = field.variety.growing_range.warmth_from(temperatures)
      total += gained
      days.push(Entry {
        date,
        low: temperatures.low,
        high: temperatures.high,
        is_estimate: source.is_estimate,
        source,
        station,
        warmth: gained,
        total,
      })
    }

    Ledger { field: id, total, estimated_days: days.count(day => day.is_estimate), days }
  })
}
