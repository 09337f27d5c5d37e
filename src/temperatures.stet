// Temperatures are exact decimals, so a reading that's at a limit is never taken to be past it.

pub type Degrees = Decimal(2)

// A number outside this range is a logger's error code or a slip, and not a measurement.
pub type Celsius = Degrees where -273.15 < it <= 1000, "must be above -273.15 and at most 1000"

// The extremes of one or more readings.
pub data Extremes { coldest: Celsius, hottest: Celsius } where coldest <= hottest

pub spec fn Extremes.includes(self, other: Extremes) -> Bool {
  @coldest <= other.coldest and other.hottest <= @hottest
}

pub fn Extremes.widened(self, other: Extremes?) -> Extremes {
  more = other else return self
  Extremes { coldest: min(@coldest, more.coldest), hottest: max(@hottest, more.hottest) }
}

// A reading with more than two decimals is kept as the hundredths on either side of it, so that
// rounding can't hide a broken limit.
pub fn Extremes.around(reading: F64) -> Extremes? {
  coldest = try Celsius.of(try Degrees.from_float(reading, :floor))
  hottest = try Celsius.of(try Degrees.from_float(reading, :ceiling))
  Extremes { coldest, hottest }
}
