// When a member works, and how many visits they can make.
import json { Json }
import time { Date }

pub type Room = Int where 0 <= it <= 20

// From Monday to Sunday.
pub type Week = List<Room> where it.size == 7, "must have seven numbers"
pub type DaysOff = List<Date> where it.size <= 366, "must have at most 366 dates"

pub data Calendar { visits_per_day: Week, days_off: DaysOff }
pub Calendar is Json

pub const usual = Calendar { visits_per_day: [4, 4, 4, 4, 4, 0, 0], days_off: [] }

pub fn Calendar.tidied(self) -> Calendar {
  var days_off = @days_off.sorted()
  days_off.dedup()
  Calendar { ..self, days_off }
}

// How many more visits a day has room for, after the ones that were already `made` on it.
pub fn Calendar.room_on(self, date: Date, made: Size) -> Size {
  claim result == 0
    or (not @days_off.has(date) and result + made == @visits_per_day[date.weekday() - 1])
  claim result > 0 or @days_off.has(date) or made >= @visits_per_day[date.weekday() - 1]

  if @days_off.has(date) { 0 } else { max(@visits_per_day[date.weekday() - 1] - made, 0) }
}
