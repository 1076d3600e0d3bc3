// Fetches the weather of a field's season from the store.
import time { Date }
import server/store
import ./field { Field }
import ./state { State }
import ./warmth { Temperatures }
import ./weather { Station }

// There is always a station, since a field can't be entered without one, and none is ever removed.
pub fn of_field(state: State, field: Field) -> List<weather.Day> {
  fetch(state.stations, state.readings, field)
}

// This is given just these two tables, so that a proof knows that it reads no others.
fn fetch(
  stations: store.Table<Text, Station>,
  readings: store.Table<(Text, Date), Temperatures>,
  field: Field,
) -> List<weather.Day> {
  (first, last) = (field.planted_on, field.season_ends())
  around = weather.surroundings(field.place, stations.all().to_list(), code => {
    rows = readings.all().after((code, first)).through((code, last))
    var by_date = Map<Date, Temperatures>()
    for row in rows { by_date[row.key().1] = row.value() }
    by_date
  })

  around.season(field.planted_on)
}
