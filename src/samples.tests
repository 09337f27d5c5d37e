// Sample data that several test files share.
import ./allowances { Allowance }
import ./logs { Reading, TemperatureLog }
import ./minutes { Minute }
import ./packing { Action, Event, Packing }
import ./temperatures { Celsius, Extremes }

// An event's minute, item and action.
pub type Step = (Minute, Text, Action)

pub fn replayed(places: [Text], steps: [Step]) -> Packing {
  var history = Packing.new(places)
  for (minute, item, action) in steps { history.apply(Event { minute, item, action }) }
  history
}

pub fn exactly(temperature: Celsius) -> Extremes {
  Extremes { coldest: temperature, hottest: temperature }
}

pub fn every_ten_minutes(readings: [(Minute, Celsius)]) -> TemperatureLog {
  logs.merge(readings.map(((minute, value)) => Reading { minute, temperature: exactly(value) }), 10)
}

pub const chilled = Allowance {
  absolute_min: 0,
  absolute_max: 40,
  hot_above: 8,
  max_hot_time: 30,
  max_mkt: 25,
  max_unknown_time: 20,
}
