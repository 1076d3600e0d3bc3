// Every date in the service is a day in Brasília.
import time { Date }
import tzdata
import zone

// A date from a caller. The range leaves room to count a season on from it.
pub type GivenDate = Date where 1900 <= it.year <= 2999, "must be in the years 1900 to 2999"

const brasilia: zone.Zone = tzdata.load("America/Sao_Paulo") else panic("tzdata has this zone")

pub fn date_at(moment: Moment) -> Date { brasilia.to_local(moment).date }

pub fn days_after(date: Date, days: Int) -> Date {
  date.plus_days(days) else panic("a season ends long before the year 10000")
}
