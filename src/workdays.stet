// When a member works, and how many visits they can make.
import json { Json }
import time { Date }

pub type Room = Int where 0 <= it <= 20

// From Monday to Sunday.
pub type Week = List<Room> where it.size == 7, "must have seven numbers"
pub type DaysOff = List<Date> where it.size <= 366, "must have at most 366 dates"

pub data Calendar { visits_per_day: Week, days_off: DaysOff }
pub Calendar is Json

pub const usual = Calendar { visits_per_day: [4, 4, 4, 4, 4, 0, 0], days_off: [] }

pub fn Calendar.tidied(self) -> Calendar {
  var days_off = @days_off.sorted()
  days_off.dedup()
  Calendar { ..self, days_off }
}
