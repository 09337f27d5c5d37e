// What a manufacturer allows, and whether an exposure is within that.
import ./exposure { Exposure, Totals, count_above }
import ./minutes { Minutes }
import ./peaks { Peaks }
import ./temperatures { Celsius, Extremes }

pub data Allowance {
  absolute_min: Celsius,
  absolute_max: Celsius,
  hot_above: Celsius,  // the top of the labeled storage range
  max_hot_time: Minutes,
  max_mkt: Celsius,
  max_unknown_time: Minutes,
}

// Whether none of these limits is stricter than the other's.
pub fn Allowance.is_as_lenient_as(self, other: Allowance) -> Bool {
  @absolute_min <= other.absolute_min
    and @absolute_max >= other.absolute_max
    and @max_hot_time >= other.max_hot_time
    and @max_mkt >= other.max_mkt
    and @max_unknown_time >= other.max_unknown_time
}

// A reason to hold a lot, with what was measured.
pub type Concern =
  | too_hot(Celsius)
  | too_cold(Celsius)
  | too_hot_outside(place: Text, Celsius)
  | too_cold_outside(place: Text, Celsius)
  | unknown_too_long(Minutes)
  | hot_too_long(Minutes)
  | mkt_too_high(Celsius)

// Whether a journey of these minutes and readings is within every limit.
pub spec fn Allowance.is_met(self, counted: [Extremes?], peaks: Peaks, mkt: Celsius?) -> Bool {
  (every reading in peaks.felt { @admits(reading) })
    and (every outer in peaks.outside.readings { @admits(outer.temperature) })
    and counted.count(minute => minute is none) <= @max_unknown_time
    and count_above(counted, @hot_above) <= @max_hot_time
    and not (mkt is some(mean) and mean > @max_mkt)
}

pub spec fn Allowance.admits(self, reading: Extremes) -> Bool {
  @absolute_min <= reading.coldest and reading.hottest <= @absolute_max
}

pub spec fn Allowance.admits_all(self, peaks: Peaks) -> Bool {
  peaks.is_between(@absolute_min, @absolute_max)
}

pub spec fn Allowance.admits_totals(self, totals: Totals) -> Bool {
  totals.unknown <= @max_unknown_time
    and totals.hot <= @max_hot_time
    and not (totals.mkt is some(mean) and mean > @max_mkt)
}

pub proof fn met_in_two_parts(allowance: Allowance, total: Exposure, totals: Totals) {
  require totals.unknown == total.unknown,
    totals.hot == count_above(total.counted, allowance.hot_above)
  claim allowance.is_met(total.counted, total.peaks, totals.mkt)
    == (allowance.admits_all(total.peaks) and allowance.admits_totals(totals))
}

// The ways in which a reading can pass an absolute limit, in the order that they're reported.
type Breach = hot | cold | hot_outside | cold_outside

// Reaching a limit is allowed, and passing it isn't.
pub fn Allowance.concerns(self, peaks: Peaks, totals: Totals) -> List<Concern> {
  claim result.is_empty() == (@admits_all(peaks) and @admits_totals(totals))

  Breach.all.filter_map(kind => @breach(kind, peaks)) + @overruns(totals)
}

// The concerns that a release leaves, if it accepts the limits `accepted`. The `overall` peaks have
// to meet those, and the ones among them that came `since_release` have to meet the product's too.
pub fn Allowance.uncovered(
  self,
  accepted: Allowance,
  overall: Peaks,
  since_release: Peaks,
  totals: Totals,
) -> List<Concern> {
  require accepted.is_as_lenient_as(self)
  claim result.is_empty()
    == (accepted.admits_all(overall)
      and @admits_all(since_release)
      and accepted.admits_totals(totals))

  // Each reason is given once, with its most extreme reading, so the overall peak goes first.
  Breach.all.filter_map(kind => accepted.breach(kind, overall) else @breach(kind, since_release))
    + accepted.overruns(totals)
}

fn Allowance.breach(self, kind: Breach, peaks: Peaks) -> Concern? {
  match kind {
    :hot => {
      peak = try peaks.extremes?.hottest
      if peak > @absolute_max { :too_hot(peak) } else { none }
    }
    :cold => {
      low = try peaks.extremes?.coldest
      if low < @absolute_min { :too_cold(low) } else { none }
    }
    :hot_outside => {
      outer = try peaks.outside.hottest
      peak = outer.temperature.hottest
      if peak > @absolute_max { :too_hot_outside(outer.place, peak) } else { none }
    }
    :cold_outside => {
      outer = try peaks.outside.coldest
      low = outer.temperature.coldest
      if low < @absolute_min { :too_cold_outside(outer.place, low) } else { none }
    }
  }
}

// The concerns about a whole journey's totals.
fn Allowance.overruns(self, totals: Totals) -> List<Concern> {
  Totals { unknown, hot, mkt } = totals
  var found = List<Concern>()
  if unknown > @max_unknown_time { found.push(:unknown_too_long(unknown)) }
  if hot > @max_hot_time { found.push(:hot_too_long(hot)) }
  if mkt is some(mean) and mean > @max_mkt { found.push(:mkt_too_high(mean)) }
  found
}
