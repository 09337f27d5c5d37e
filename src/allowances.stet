// What a manufacturer allows, and whether an exposure is within that.
import ./exposure { Exposure, Totals, count_above }
import ./minutes { Minutes }
import ./surroundings { OuterReading }
import ./temperatures { Celsius, Extremes }

pub data Allowance {
  absolute_min: Celsius,
  absolute_max: Celsius,
  hot_above: Celsius,  // the top of the labeled storage range
  max_hot_time: Minutes,
  max_mkt: Celsius,
  max_unknown_time: Minutes,
}

// Whether none of these limits is stricter than the other's.
pub fn Allowance.is_as_lenient_as(self, other: Allowance) -> Bool {
  @absolute_min <= other.absolute_min
    and @absolute_max >= other.absolute_max
    and @max_hot_time >= other.max_hot_time
    and @max_mkt >= other.max_mkt
    and @max_unknown_time >= other.max_unknown_time
}

// A reason to hold a lot, with what was measured.
pub type Concern =
  | too_hot(Celsius)
  | too_cold(Celsius)
  | too_hot_outside(place: Text, Celsius)
  | too_cold_outside(place: Text, Celsius)
  | unknown_too_long(Minutes)
  | hot_too_long(Minutes)
  | mkt_too_high(Celsius)

// Whether a journey calls for a hold, whatever their average.
pub spec fn Allowance.rules_out(self, counted: [Extremes?], felt: [Extremes]) -> Bool {
  counted.count(minute => minute is none) > @max_unknown_time or any reading in felt {
    reading.coldest < @absolute_min or reading.hottest > @absolute_max
  }
}

pub spec fn Allowance.is_met(
  self,
  counted: [Extremes?],
  felt: [Extremes],
  outside: [OuterReading],
  mkt: Celsius?,
) -> Bool {
  not @rules_out(counted, felt)
    and (every each in outside {
      @absolute_min <= each.temperature.coldest and each.temperature.hottest <= @absolute_max
    })
    and count_above(counted, @hot_above) <= @max_hot_time
    and not (mkt is some(mean) and mean > @max_mkt)
}

pub spec fn Allowance.admits(self, reading: Extremes) -> Bool {
  @absolute_min <= reading.coldest and reading.hottest <= @absolute_max
}

pub spec fn Allowance.admits_all(self, total: Exposure) -> Bool {
  total.is_between(@absolute_min, @absolute_max)
}

pub spec fn Allowance.admits_totals(self, totals: Totals) -> Bool {
  totals.unknown <= @max_unknown_time
    and totals.hot <= @max_hot_time
    and not (totals.mkt is some(mean) and mean > @max_mkt)
}

pub proof fn met_in_two_parts(allowance: Allowance, total: Exposure, totals: Totals) {
  require totals.unknown == total.unknown,
    totals.hot == count_above(total.counted, allowance.hot_above)
  claim allowance.is_met(total.counted, total.felt, total.outside.readings, totals.mkt)
    == (allowance.admits_all(total) and allowance.admits_totals(totals))
}

// Reaching a limit is allowed, and passing it isn't.
pub fn Allowance.concerns(self, readings: Exposure, totals: Totals) -> List<Concern> {
  claim result.is_empty() == (@admits_all(readings) and @admits_totals(totals))

  @broken_limits(readings) + @overruns(totals)
}

// The concerns that a release leaves, if it accepts the limits `accepted`. All the `readings` have
// to meet those, and the `later` ones, which the release doesn't reach, have to meet the product's.
pub fn Allowance.uncovered(
  self,
  accepted: Allowance,
  readings: Exposure,
  take later: Exposure,
  totals: Totals,
) -> List<Concern> {
  require accepted.is_as_lenient_as(self)
  claim result.is_empty()
    == (accepted.admits_all(readings) and @admits_all(old later) and accepted.admits_totals(totals))

  @add_excess(accepted, readings, edit later)
  @broken_limits(later) + accepted.overruns(totals)
}

// An earlier reading that's beyond what was accepted is judged along with the later ones, so that
// each reason is given once, with its most extreme reading.
fn Allowance.add_excess(self, accepted: Allowance, earlier: Exposure, edit later: Exposure) {
  require accepted.is_as_lenient_as(self)
  claim @admits_all(later) == (accepted.admits_all(earlier) and @admits_all(old later))

  if earlier.extremes is some(Extremes { coldest, hottest }) {
    if hottest > accepted.absolute_max { later.feel(Extremes.exactly(hottest)) }
    if coldest < accepted.absolute_min { later.feel(Extremes.exactly(coldest)) }
  }

  if earlier.outside.hottest is some(outer) and outer.temperature.hottest > accepted.absolute_max {
    later.add_outside(OuterReading {
      ..outer,
      temperature: Extremes.exactly(outer.temperature.hottest),
    })
  }

  if earlier.outside.coldest is some(outer) and outer.temperature.coldest < accepted.absolute_min {
    later.add_outside(OuterReading {
      ..outer,
      temperature: Extremes.exactly(outer.temperature.coldest),
    })
  }
}

// The concerns about single readings.
fn Allowance.broken_limits(self, total: Exposure) -> List<Concern> {
  claim result.is_empty() == @admits_all(total)

  var found = List<Concern>()
  if total.extremes is some(extremes) {
    if extremes.hottest > @absolute_max { found.push(:too_hot(extremes.hottest)) }
    if extremes.coldest < @absolute_min { found.push(:too_cold(extremes.coldest)) }
  }

  if total.outside.hottest is some(outer) and outer.temperature.hottest > @absolute_max {
    found.push(:too_hot_outside(outer.place, outer.temperature.hottest))
  }

  if total.outside.coldest is some(outer) and outer.temperature.coldest < @absolute_min {
    found.push(:too_cold_outside(outer.place, outer.temperature.coldest))
  }

  found
}

// The concerns about a whole journey's totals.
fn Allowance.overruns(self, totals: Totals) -> List<Concern> {
  Totals { unknown, hot, mkt } = totals
  var found = List<Concern>()
  if unknown > @max_unknown_time { found.push(:unknown_too_long(unknown)) }
  if hot > @max_hot_time { found.push(:hot_too_long(hot)) }
  if mkt is some(mean) and mean > @max_mkt { found.push(:mkt_too_high(mean)) }
  found
}
