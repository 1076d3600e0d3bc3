// Weather stations, and the temperatures that stand for a field's on each day.
import json { Json }
import time { Date }
import ./dates
import ./place { Place }
import ./warmth { Temperatures }

// The usual daily low and high of each month, from January to December.
pub type MonthlyAverages = List<Temperatures> where it.size == 12, "must have twelve months"

pub data Station { place: Place, monthly_averages: MonthlyAverages }
pub Station is Json

const nearby_km = 100.0
const max_nearby_stations = 10

// Two years, which is enough for sugarcane and cassava.
pub const season_days = 730

pub data Record { station: Text, readings: Map<Date, Temperatures> }

// What is known of one field's weather. `records` are those of the nearby stations, nearest first.
// The averages are the `nearest` station's, however far away that is.
pub data Surroundings { nearest: Text, monthly_averages: MonthlyAverages, records: List<Record> }

// Of two stations at the same distance, the earlier in `stations` counts as nearer.
pub fn surroundings(
  place: Place,
  stations: [(Text, Station)],
  readings_of: fn(Str) -> Map<Date, Temperatures>,
) -> Surroundings {
  require not stations.is_empty()

  distances = stations.map(((_, station)) => place.km_to(station.place))
  order = List.filled_by(stations.size, at => at).sorted_by(at => distances[at])
  nearby = order.first_items(max_nearby_stations).filter(at => distances[at] <= nearby_km)
  records =
    nearby.map(at => Record { station: stations[at].0, readings: readings_of(stations[at].0) })
  (nearest, station) = stations[order[0]]
  Surroundings { nearest, monthly_averages: station.monthly_averages, records }
}

pub table Source   | is_estimate: Bool {
  measured         | false
  nearby_station   | true
  seasonal_average | true
}

pub data Day { date: Date, temperatures: Temperatures, source: Source, station: Text }

pub fn Surroundings.on(self, date: Date) -> Day {
  claim result.date == date
  claim result.source.is_estimate == (@records.is_empty() or not @records[0].readings.has(date))
  claim match @records.first_where(record => record.readings.has(date)) {
    some(best) => best.readings.get(date) == result.temperatures
      and result.source is not :seasonal_average
      and result.station == best.station
    none => result.temperatures == @monthly_averages[date.month - 1]
      and result.source is :seasonal_average
      and result.station == @nearest
  }

  for rank, record in @records {
    temperatures = record.readings.get(date) else continue
    source: Source = if rank == 0 { :measured } else { :nearby_station }
    return Day { date, temperatures, source, station: record.station }
  }

  average = @monthly_averages[date.month - 1]
  Day { date, temperatures: average, source: :seasonal_average, station: @nearest }
}

// Every day of a season, once each and in order, from the day after planting.
pub fn Surroundings.season(self, planted_on: Date) -> List<Day> {
  claim result.size == season_days
  claim every at, day in result { day.date.day_number() == planted_on.day_number() + at + 1 }
  claim every day in result { day == @on(day.date) }

  List.filled_by(season_days, at => @on(dates.days_after(planted_on, at + 1)))
}
