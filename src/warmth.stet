// Temperatures, and the warmth that a crop gets from them.
import json { Json }

pub type Degrees = Decimal(1)

// The range refuses a station's codes for "no data", such as -9999 and 99.9.
pub type Celsius = Degrees where -60 <= it <= 60

// Degree-days. The second place makes the mean of two temperatures exact.
pub type Warmth = Decimal(2)

// A crop doesn't grow below `base`, and grows no faster above `cap`.
pub data GrowingRange { base: Celsius, cap: Celsius } where base < cap, "base must be below cap"

// One day's lowest and highest temperature.
pub data Temperatures { low: Celsius, high: Celsius } where low <= high, "low can't be above high"
pub Temperatures is Json
