// Temperatures, and the warmth that a crop gets from them.
import json { Json }

pub type Degrees = Decimal(1)

// The range refuses a station's codes for "no data", such as -9999 and 99.9.
pub type Celsius = Degrees where -60 <= it <= 60

// Degree-days. The second place makes the mean of two temperatures exact.
pub type Warmth = Decimal(2)

// A crop doesn't grow below `base`, and grows no faster above `cap`.
pub data GrowingRange { base: Celsius, cap: Celsius } where base < cap, "base must be below cap"

// One day's lowest and highest temperature.
pub data Temperatures { low: Celsius, high: Celsius } where low <= high, "low can't be above high"
pub Temperatures is Json

pub type DayWarmth = Warmth where 0 <= it <= 120

// The mean of the low and the high, each first brought within the range, less the base.
pub fn GrowingRange.warmth_from(self, day: Temperatures) -> DayWarmth {
  claim result * 2 == @above_base(day.low) + @above_base(day.high)
  claim if day.high <= @base { result == 0 }
  claim result.units <= (@cap - @base).units * 10

  Warmth.units((@above_base(day.low) + @above_base(day.high)).units / 2)
}

fn GrowingRange.above_base(self, temperature: Celsius) -> Warmth {
  claim result.units
    == 10
      * if temperature <= @base {
        0
      } else if temperature >= @cap {
        @cap.units - @base.units
      } else {
        temperature.units - @base.units
      }

  Warmth.units((min(max(temperature, @base), @cap) - @base).units * 10)
}

test "a day's warmth leaves out what is below the base or above the cap" {
  range = GrowingRange { base: 10, cap: 30 }
  expect range.warmth_from(Temperatures { low: 18.1, high: 29 }) == 13.55
  expect range.warmth_from(Temperatures { low: 4, high: 38 }) == 10
  expect range.warmth_from(Temperatures { low: -3, high: 9 }) == 0
  expect range.warmth_from(Temperatures { low: 31, high: 40 }) == 20
}
