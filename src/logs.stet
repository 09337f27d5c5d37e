// Turns a place's readings into its temperature at each minute.
import ./minutes { Minute, Minutes }
import ./temperatures { Extremes }
import ./timeline { Timeline }

pub data Reading { minute: Minute, temperature: Extremes }

// How often a logger takes a reading, and so how long each one stands for.
pub type Interval = Minutes where it >= 1

pub type TemperatureLog = Timeline<Extremes>

// Readings overlap if a place has two loggers, or a log was supplied twice. A minute then has the
// extremes of all that cover it. A minute that none covers has no temperature.
pub fn merge(take readings: List<Reading>, interval: Interval) -> TemperatureLog {
  readings.sort_by_int(reading => reading.minute)
  merge_sorted(readings, interval)
}

fn merge_sorted(readings: [Reading], interval: Interval) -> TemperatureLog {
  var log = timeline.empty<Extremes>(), next = readings.first()?.minute
  while next is some(minute) {
    lapsed = readings.partition_point(reading => reading.minute + interval <= minute)
    taken = readings.partition_point(reading => reading.minute <= minute)
    log.set(minute, extremes_of(readings[lapsed..taken]))

    // The temperature can next change when a reading is taken, or when the oldest one lapses.
    next_lapse = if lapsed < taken { Minute.of(readings[lapsed].minute + interval) } else { none }
    next = sooner(readings.get(taken)?.minute, next_lapse)
  }

  log
}

fn extremes_of(readings: [Reading]) -> Extremes? {
  var extremes: Extremes? = none
  for reading in readings { extremes = reading.temperature.widened(extremes) }
  extremes
}

fn sooner(a: Minute?, b: Minute?) -> Minute? {
  if a is some(first) and b is some(second) { min(first, second) } else { a else b }
}
