// Sample data that several test files share.
import ./logs { Reading, TemperatureLog }
import ./minutes { Minute }
import ./temperatures { Celsius, Extremes }

pub fn every_ten_minutes(readings: [(Minute, Celsius)]) -> TemperatureLog {
  logs.merge(
    readings.map(((minute, value)) => Reading { minute, temperature: Extremes.exactly(value) }),
    10,
  )
}
