// Joins where a lot was to how hot it was there.
import ./exposure { Exposure }
import ./logs { TemperatureLog }
import ./minutes { Minute }
import ./packing { Leg, Lot, Packing }

// The log of each place that has a logger, even if none of its readings were supplied.
pub type Logs = Map<Text, TemperatureLog>

pub data Tracking { packing: Packing, logs: Logs }

// Returns a lot's journey up to `end`, as legs that follow each other with no gap or overlap.
pub fn Tracking.legs(self, lot: Lot, end: Minute) -> List<Leg> {
  var legs = List<Leg>(), minute = lot.start
  while minute < end {
    leg = @packing.leg(lot, minute, end)
    minute = leg.until
    legs.push(leg)
  }

  legs
}

// Only the nearest logger speaks for a lot. If it falls silent, one further out can't stand in,
// since a box that was left in the sun stays hot in a cool room.
pub fn Tracking.logger(self, leg: Leg) -> Text? {
  leg.places.first_where(place => @logs.has(place))
}

pub fn Tracking.measure(self, legs: [Leg]) -> Exposure {
  var total = Exposure.new()
  for leg in legs { @count_leg(leg, edit total) }
  total
}

fn Tracking.count_leg(self, leg: Leg, edit total: Exposure) {
  logger = @logger(leg) else {
    total.add(none, leg.until - leg.from)
    return
  }

  log = @logs[logger]
  var minute = leg.from
  while minute < leg.until {
    (temperature, until) = log.stretch(minute, leg.until)
    total.add(temperature, until - minute)
    minute = until
  }
}
