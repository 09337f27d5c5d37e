// Joins where a lot was to how hot it was there.
import ./exposure { Exposure }
import ./logs { TemperatureLog }
import ./minutes { Minute }
import ./packing { Leg, Lot, Packing }
import ./temperatures { Extremes }

// The log of each place that has a logger, even if none of its readings were supplied.
pub type Logs = Map<Text, TemperatureLog>

pub data Tracking { packing: Packing, logs: Logs }

// What the nearest logger among `places` says of one minute.
spec fn Tracking.temperature(self, places: [Text], minute: Int) -> Extremes? {
  logger = try places.first_where(place => @logs.has(place))
  @logs[logger].at(minute)
}

// One entry for each minute of a lot's journey up to `end`: its temperature, or none if unknown.
pub spec fn Tracking.every_minute(self, lot: Lot, end: Int) -> [Extremes?] {
  range_list(lot.start, end).map(minute => @temperature(@packing.whereabouts(lot, minute), minute))
}

// Whether the logger that speaks for one of a lot's minutes up to `end` showed `reading`, in that
// minute or the next. Even if the lot leaves in the next, it may be there when the reading is
// taken.
pub spec fn Tracking.may_have_felt(self, lot: Lot, end: Int, reading: Extremes) -> Bool {
  any minute in lot.start..end { @shows(@packing.whereabouts(lot, minute), minute, reading) }
}

spec fn Tracking.shows(self, places: [Text], minute: Int, reading: Extremes) -> Bool {
  @temperature(places, minute) == reading or @temperature(places, minute + 1) == reading
}

// Whether `felt` has every reading that a lot may have felt up to `end`, and no other.
pub spec fn Tracking.is_all_felt(self, felt: [Extremes], lot: Lot, end: Int) -> Bool {
  every reading: Extremes { felt.has(reading) == @may_have_felt(lot, end, reading) }
}

spec fn Tracking.reading(self, place: Text, minute: Int) -> Extremes? {
  log = try @logs.get(place)
  log.at(minute)
}

// Whether a place around a lot has `reading` for a minute, and no place further in has one.
pub spec fn Tracking.is_nearest(self, reading: Extremes, lot: Lot, minute: Int) -> Bool {
  places = @packing.whereabouts(lot, minute)
  any depth, place in places {
    @reading(place, minute) == reading
      and every inner in 0..depth { @reading(places[inner], minute) is none }
  }
}

// After any split or repacking, a lot's minutes begin with all those from before.
pub proof fn exposure_is_kept(
  before: Tracking,
  source: Lot,
  after: Tracking,
  lot: Lot,
  at: Int,
  end: Int,
) {
  require after.packing.carries_on(lot, before.packing, source, at)
  require identical(after.logs, before.logs), source.start <= at <= end
  claim after.every_minute(lot, end)[..at - source.start] == before.every_minute(source, at)
}

spec fn reached(legs: [Leg], lot: Lot) -> Int { legs.last()?.until else lot.start }

spec fn Tracking.is_journey(self, legs: [Leg], lot: Lot) -> Bool {
  every index, leg in legs {
    leg.from == reached(legs[..index], lot)
      and lot.start <= leg.from < leg.until
      and every minute in leg.from..leg.until { leg.places == @packing.whereabouts(lot, minute) }
  }
}

// Returns a lot's journey up to `end`, as legs that follow each other with no gap or overlap.
pub fn Tracking.legs(self, lot: Lot, end: Minute) -> List<Leg> {
  claim @is_journey(result, lot) and reached(result, lot) == max(lot.start, end)

  var legs = List<Leg>(), minute = lot.start
  while minute < end {
    leg = @packing.leg(lot, minute, end)
    minute = leg.until
    legs.push(leg)
  }

  legs
}

// Only the nearest logger speaks for a lot. If it falls silent, one further out can't stand in,
// since a box that was left in the sun stays hot in a cool room.
pub fn Tracking.logger(self, leg: Leg) -> Text? {
  leg.places.first_where(place => @logs.has(place))
}

pub fn Tracking.measure(self, legs: [Leg]) -> Exposure {
  claim every lot: Lot {
    if @is_journey(legs, lot) { result.counted == @every_minute(lot, reached(legs, lot)) }
  }

  claim every lot: Lot {
    if @is_journey(legs, lot) { @is_all_felt(result.felt, lot, reached(legs, lot)) }
  }

  var total = Exposure.new()
  for index, leg in legs {
    invariant every lot: Lot {
      if @is_journey(legs, lot) {
        total.counted == @every_minute(lot, reached(legs[..index], lot))
      }
    }

    invariant every lot: Lot {
      if @is_journey(legs, lot) { @is_all_felt(total.felt, lot, reached(legs[..index], lot)) }
    }

    @count_leg(leg, edit total)
  }

  total
}

fn Tracking.count_leg(self, leg: Leg, edit total: Exposure) {
  require leg.from < leg.until
  claim total.counted
    == old total.counted
      + range_list(leg.from, leg.until).map(each => @temperature(leg.places, each))

  claim every reading: Extremes {
    total.felt.has(reading)
      == ((old total.felt).has(reading)
        or any each in leg.from..leg.until { @shows(leg.places, each, reading) })
  }

  logger = @logger(leg) else {
    total.add(none, leg.until - leg.from)
    return
  }

  log = @logs[logger]
  var minute = leg.from
  while minute < leg.until {
    invariant total.counted
      == old total.counted
        + range_list(leg.from, minute).map(each => @temperature(leg.places, each))

    invariant every reading: Extremes {
      total.felt.has(reading)
        == ((old total.felt).has(reading)
          or any each in leg.from..minute { log.at(each) == reading })
    }

    (temperature, until) = log.stretch(minute, leg.until)
    total.add(temperature, until - minute)
    minute = until
  }

  // A reading in the minute that ends the leg may have been taken before the lot left.
  if log.value_at(leg.until) is some(parting) { total.feel(parting) }
}
