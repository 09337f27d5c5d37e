// Joins where a lot was to how hot it was there.
import ./exposure { Exposure }
import ./logs { TemperatureLog }
import ./minutes { Minute }
import ./packing { Leg, Lot, Packing }
import ./peaks { Peaks }
import ./surroundings { OuterReading }
import ./temperatures { Celsius, Extremes }

// The log of each place that has a logger, even if none of its readings were supplied.
pub type Logs = Map<Text, TemperatureLog>

pub data Tracking { packing: Packing, logs: Logs }

// What the nearest logger among `places` says of one minute.
spec fn Tracking.temperature(self, places: [Text], minute: Int) -> Extremes? {
  logger = try places.first_where(place => @logs.has(place))
  @logs[logger].at(minute)
}

// One entry for each minute of a part of a lot's journey: its temperature, or none if unknown.
pub spec fn Tracking.minutes_between(self, lot: Lot, from: Int, until: Int) -> [Extremes?] {
  range_list(from, until).map(minute => @temperature(@packing.whereabouts(lot, minute), minute))
}

// Whether the logger that speaks for a minute showed `reading`, in that minute or the next. Even if
// the lot leaves in the next, it may be there when the reading is taken.
spec fn Tracking.shows(self, places: [Text], minute: Int, reading: Extremes) -> Bool {
  @temperature(places, minute) == reading or @temperature(places, minute + 1) == reading
}

spec fn Tracking.reading(self, place: Text, minute: Int) -> Extremes? {
  log = try @logs.get(place)
  log.at(minute)
}

// Whether a place around a lot has `reading` for a minute, and no place further in has one.
pub spec fn Tracking.is_nearest(self, reading: Extremes, lot: Lot, minute: Int) -> Bool {
  places = @packing.whereabouts(lot, minute)
  any depth, place in places {
    @reading(place, minute) == reading
      and every inner in 0..depth { @reading(places[inner], minute) is none }
  }
}

// The innermost of `places` that has a reading for a minute, and that reading.
spec fn Tracking.nearest(self, places: [Text], minute: Int) -> OuterReading? {
  depth = try places.find_where(place => @reading(place, minute) is not none)
  OuterReading { place: places[depth], temperature: try @reading(places[depth], minute) }
}

// Whether a minute is unknown, and `outer` is the nearest reading in it, or in the next minute
// unless the logger has resumed by then.
spec fn Tracking.shows_outside(self, places: [Text], minute: Int, outer: OuterReading) -> Bool {
  @temperature(places, minute) is none
    and (@nearest(places, minute) == outer
      or (@temperature(places, minute + 1) is none and @nearest(places, minute + 1) == outer))
}

// Whether `total` has just the minutes and readings of a part of a lot's journey.
pub spec fn Tracking.is_measured(self, total: Exposure, lot: Lot, from: Int, until: Int) -> Bool {
  total.counted == @minutes_between(lot, from, until)
    and (every reading: Extremes {
      total.peaks.felt.has(reading)
        == any minute in from..until { @shows(@packing.whereabouts(lot, minute), minute, reading) }
    })
    and every outer: OuterReading {
      total.peaks.outside.readings.has(outer) == any minute in from..until {
        @shows_outside(@packing.whereabouts(lot, minute), minute, outer)
      }
    }
}

// Whether one of a lot's minutes makes the absolute limits apply to `reading`.
pub spec fn Tracking.checks(self, lot: Lot, minute: Int, reading: Extremes) -> Bool {
  places = @packing.whereabouts(lot, minute)
  @shows(places, minute, reading) or any outer: OuterReading {
    outer.temperature == reading and @shows_outside(places, minute, outer)
  }
}

// A minute's nearest reading always counts, since it's either the lot's own logger's, or an outer
// reading of an unknown minute.
pub proof fn nearest_counts(tracking: Tracking, lot: Lot, minute: Int) {
  claim every reading: Extremes {
    if tracking.is_nearest(reading, lot, minute) { tracking.checks(lot, minute, reading) }
  }

  places = tracking.packing.whereabouts(lot, minute)
  prove every reading: Extremes {
    if tracking.is_nearest(reading, lot, minute) {
      tracking.shows(places, minute, reading)
        or (tracking.nearest(places, minute) is some(outer)
          and outer.temperature == reading
          and tracking.shows_outside(places, minute, outer))
    }
  }
}

// After any split or repacking, a lot's minutes begin with all those from before.
pub proof fn exposure_is_kept(
  before: Tracking,
  source: Lot,
  after: Tracking,
  lot: Lot,
  at: Int,
  end: Int,
) {
  require after.packing.carries_on(lot, before.packing, source, at)
  require identical(after.logs, before.logs), source.start <= at <= end
  claim after.minutes_between(lot, lot.start, end)[..at - source.start]
    == before.minutes_between(source, source.start, at)
}

spec fn reached(legs: [Leg], lot: Lot) -> Int { legs.last()?.until else lot.start }

spec fn Tracking.is_journey(self, legs: [Leg], lot: Lot) -> Bool {
  every index, leg in legs {
    leg.from == reached(legs[..index], lot)
      and lot.start <= leg.from < leg.until
      and every minute in leg.from..leg.until { leg.places == @packing.whereabouts(lot, minute) }
  }
}

// Returns a lot's journey up to `end`, as legs that follow each other with no gap or overlap.
pub fn Tracking.legs(self, lot: Lot, end: Minute) -> List<Leg> {
  claim @is_journey(result, lot) and reached(result, lot) == max(lot.start, end)

  var legs = List<Leg>(), minute = lot.start
  while minute < end {
    leg = @packing.leg(lot, minute, end)
    minute = leg.until
    legs.push(leg)
  }

  legs
}

// Only the nearest logger speaks for a lot. If it falls silent, one further out can hold the lot
// but can't vouch for it, since a box that was left in the sun stays hot in a cool room.
pub fn Tracking.logger(self, leg: Leg) -> Text? {
  leg.places.first_where(place => @logs.has(place))
}

// Adds a lot's minutes from `from` to `until` to what has been measured before them.
pub fn Tracking.carry_on(self, lot: Lot, from: Minute, until: Minute, edit total: Exposure) {
  require from <= until
  claim every first: Minute {
    if first <= from and @is_measured(old total, lot, first, from) {
      @is_measured(total, lot, first, until)
    }
  }

  var minute = from
  while minute < until {
    invariant from <= minute <= until
    invariant every first: Minute {
      if first <= from and @is_measured(old total, lot, first, from) {
        @is_measured(total, lot, first, minute)
      }
    }

    leg = @packing.leg(lot, minute, until)
    @count_leg(leg, edit total)
    minute = leg.until
  }
}

pub proof fn measured_before_split(
  tracking: Tracking,
  total: Exposure,
  lot: Lot,
  source: Lot,
  from: Int,
  until: Int,
) {
  require lot.began_as(source), until <= lot.created
  require tracking.is_measured(total, source, from, until)
  claim tracking.is_measured(total, lot, from, until)

  prove every minute in from..until {
    tracking.packing.whereabouts(lot, minute) == tracking.packing.whereabouts(source, minute)
  }
}

pub proof fn measured_peaks(tracking: Tracking, total: Exposure, lot: Lot, from: Int, until: Int) {
  require tracking.is_measured(total, lot, from, until)
  claim every reading: Extremes {
    total.peaks.checks(reading)
      == any minute in from..until { tracking.checks(lot, minute, reading) }
  }

  claim every low: Celsius, high: Celsius {
    total.peaks.is_between(low, high) == tracking.stays_between(lot, from, until, low, high)
  }
}

// Whether the readings that count for some of a lot's minutes all lie from `low` to `high`.
pub spec fn Tracking.stays_between(
  self,
  lot: Lot,
  from: Int,
  end: Int,
  low: Celsius,
  high: Celsius,
) -> Bool {
  every minute in from..end {
    every reading: Extremes {
      if @checks(lot, minute, reading) { low <= reading.coldest and reading.hottest <= high }
    }
  }
}

// The same, for a returned lot from its split to its return.
pub spec fn Tracking.was_away_between(
  self,
  name: Text,
  until: Minute,
  low: Celsius,
  high: Celsius,
) -> Bool {
  lot = @packing.lots.get(name) else return false
  @stays_between(lot, lot.created, min(until, lot.finished() else until), low, high)
}

pub spec fn Tracking.are_leftovers_between(
  self,
  lot: Lot,
  until: Minute,
  low: Celsius,
  high: Celsius,
) -> Bool {
  every name: Text {
    if lot.has_leftover(name, until) { @was_away_between(name, until, low, high) }
  }
}

// Whether `found` passes a limit exactly when the lot's own readings or its leftovers' do.
pub spec fn Tracking.has_peaks(self, found: Peaks, lot: Lot, until: Minute) -> Bool {
  every low: Celsius, high: Celsius {
    found.is_between(low, high)
      == (@stays_between(lot, lot.start, min(until, lot.finished() else until), low, high)
        and @are_leftovers_between(lot, until, low, high))
  }
}

// Whether `after` has the outer readings of `before`, and just those of these minutes as well.
spec fn Tracking.adds_outside(
  self,
  before: Exposure,
  after: Exposure,
  places: [Text],
  from: Int,
  until: Int,
) -> Bool {
  every outer: OuterReading {
    after.peaks.outside.readings.has(outer)
      == (before.peaks.outside.readings.has(outer)
        or any each in from..until { @shows_outside(places, each, outer) })
  }
}

// Every minute is measured here, be it for a verdict or for a row of --lot.
pub fn Tracking.count_leg(self, leg: Leg, edit total: Exposure) {
  require leg.from < leg.until
  claim total.counted
    == old total.counted
      + range_list(leg.from, leg.until).map(each => @temperature(leg.places, each))

  claim every reading: Extremes {
    total.peaks.felt.has(reading)
      == ((old total.peaks.felt).has(reading)
        or any each in leg.from..leg.until { @shows(leg.places, each, reading) })
  }

  claim @adds_outside(old total, total, leg.places, leg.from, leg.until)

  logger = @logger(leg) else {
    total.add(none, leg.until - leg.from)
    return
  }

  log = @logs[logger]
  var minute = leg.from, next: Size = 0
  while minute < leg.until {
    invariant total.counted
      == old total.counted
        + range_list(leg.from, minute).map(each => @temperature(leg.places, each))

    invariant every reading: Extremes {
      total.peaks.felt.has(reading)
        == ((old total.peaks.felt).has(reading)
          or any each in leg.from..minute { log.at(each) == reading })
    }

    invariant @adds_outside(old total, total, leg.places, leg.from, minute)

    (temperature, until) = log.next_stretch(minute, leg.until, edit next)
    total.add(temperature, until - minute)
    if temperature is none {
      // The following minute counts too, unless the logger has resumed by then.
      last = if log.value_at(until) is none { until } else { until - 1 }
      @look_outside(leg.places, minute, last, edit total)
    }

    minute = until
  }

  // A reading in the minute that ends the leg may have been taken before the lot left.
  if log.value_at(leg.until) is some(parting) { total.feel(parting) }
}

// Takes in the nearest reading for each minute from `first` to `last`, including both.
fn Tracking.look_outside(self, places: [Text], first: Minute, last: Minute, edit total: Exposure) {
  require first <= last
  claim total.counted == old total.counted and total.peaks.felt == old total.peaks.felt
  claim every outer: OuterReading {
    total.peaks.outside.readings.has(outer)
      == ((old total.peaks.outside.readings).has(outer)
        or any each in first..=last { @nearest(places, each) == outer })
  }

  var minute = first
  loop {
    invariant first <= minute <= last
    invariant every outer: OuterReading {
      total.peaks.outside.readings.has(outer)
        == ((old total.peaks.outside.readings).has(outer)
          or any each in first..minute { @nearest(places, each) == outer })
    }

    (nearest, until) = @nearest_stretch(places, minute, last)
    if nearest is some(outer) { total.add_outside(outer) }
    if minute == last { return }
    minute = until
  }
}

// Returns the nearest reading at `from`, and the minute at which it may next change, or `limit` if
// that's sooner.
fn Tracking.nearest_stretch(
  self,
  places: [Text],
  from: Minute,
  limit: Minute,
) -> (OuterReading?, Minute) {
  require from <= limit
  claim min(from + 1, limit) <= result.1 <= limit
  claim @nearest(places, from) == result.0
  claim every minute in from..result.1 { @nearest(places, minute) == result.0 }

  var until = limit
  for depth, place in places {
    invariant min(from + 1, limit) <= until <= limit
    invariant every inner in 0..depth { @reading(places[inner], from) is none }
    invariant every inner in 0..depth, minute in from..until {
      @reading(places[inner], minute) is none
    }

    log = @logs.get(place) else continue
    (found, changed) = log.stretch(from, until)
    if found is some(temperature) { return (OuterReading { place, temperature }, changed) }
    until = changed
  }

  (none, until)
}
