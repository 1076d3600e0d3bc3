// Tests that work with numbered days all number them as days of March 2027, when scenes begin.
import time { Date }
import ./promise { Window }

// The numbers run on past both ends of the month, so 0 is February 28, and 32 is April 1.
pub fn march(day: Int) -> Date {
  Date { year: 2027, month: 2, day: 28 }.plus_days(day) else panic("that's a date")
}

pub fn march_days(first: Int, last: Int) -> Window {
  Window { opens: march(first), closes: march(last) }
}
