// The route that shows the warmth of each of a field's days, and where its weather came from.
import json { Json }
import time { Date }
import server/http { Request, SignedIn }
import server/verbs { Verbs }
import ./access { Viewer }
import ./dates as calendar
import ./seasons
import ./state { State, database }
import ./warmth { Degrees, GrowingRange, Warmth }
import ./weather { Source }

pub fn add_routes(edit router: http.Router<Text>) { router.read("GET /fields/:id/warmth", show) }

// `through` is today unless it's given.
data Period is http.Query { through: Date? = none }

pub data Entry {
  date: Date,
  low: Degrees,
  high: Degrees,
  is_estimate: Bool,
  source: Source,
  station: Text,
  warmth: Warmth,
  total: Warmth,
}

pub data Ledger {
  field: Text,
  is_updating: Bool,
  total: Warmth,
  estimated_days: Int,
  days: List<Entry>,
}

pub Ledger is Json

fn show(caller: SignedIn<Text>, request: Request, id: Str, period: Period) -> Ledger {
  through = period.through else calendar.date_at(Clock.now())
  database.read(request, state => of_field(state, access.viewer_for(caller), id, through))
}

pub fn of_field(state: State, viewer: Viewer, id: Str, through: Date) -> Ledger {
  field = access.find_field(state, viewer, id)
  add_up(
    id,
    state.is_updating(),
    field.variety.growing_range,
    seasons.of_field(state, field),
    through,
  )
}

fn add_up(
  id: Str,
  is_updating: Bool,
  range: GrowingRange,
  season: [weather.Day],
  through: Date,
) -> Ledger {
  // It has each day up to `through` once, and marks all that weren't measured.
  claim result.days.size == (season.find_where(day => day.date > through) else season.size)
  claim every at, day in result.days {
    day.date == season[at].date
      and day.low == season[at].temperatures.low
      and day.high == season[at].temperatures.high
      and day.warmth == range.warmth_from(season[at].temperatures)
      and day.is_estimate == (season[at].source is not :measured)
  }

  claim result.total == result.days.sum(day => day.warmth)
  claim every at, day in result.days {
    day.total.units == day.warmth.units + if at == 0 { 0 } else { result.days[at - 1].total.units }
  }

  var days = List<Entry>(), total = Warmth(0)
  for weather.Day { date, temperatures, source, station } in season {
    if date > through { break }
    gained = range.warmth_from(temperatures)
    total += gained
    days.push(Entry {
      date,
      low: temperatures.low,
      high: temperatures.high,
      is_estimate: source.is_estimate,
      source,
      station,
      warmth: gained,
      total,
    })
  }

  Ledger { field: id, is_updating, total, estimated_days: days.count(day => day.is_estimate), days }
}
