// Turns a place's readings into its temperature at each minute.
import ./minutes { Minute, Minutes }
import ./temperatures { Extremes }
import ./timeline { Timeline }

pub data Reading { minute: Minute, temperature: Extremes }

// How often a logger takes a reading, and so how long each one stands for.
pub type Interval = Minutes where it >= 1

pub type TemperatureLog = Timeline<Extremes>

spec fn Reading.covers(self, minute: Int, interval: Int) -> Bool {
  @minute <= minute < @minute + interval
}

// Whether a minute's temperature takes in every reading that covers it, and makes nothing up.
pub spec fn is_faithful(
  temperature: Extremes?,
  minute: Int,
  readings: [Reading],
  interval: Int,
) -> Bool {
  found = temperature else return every each in readings { not each.covers(minute, interval) }
  (every each in readings {
    if each.covers(minute, interval) { found.includes(each.temperature) }
  })
    and (any each in readings {
      each.covers(minute, interval) and each.temperature.hottest == found.hottest
    })
    and (any each in readings {
      each.covers(minute, interval) and each.temperature.coldest == found.coldest
    })
}

// Readings overlap if a place has two loggers, or a log was supplied twice. A minute then has the
// extremes of all that cover it. A minute that none covers has no temperature.
pub fn merge(take readings: List<Reading>, interval: Interval) -> TemperatureLog {
  claim every minute: Minute {
    is_faithful(result.at(minute), minute, old readings, interval)
  }

  readings.sort_by_int(reading => reading.minute)
  merge_sorted(readings, interval)
}

fn merge_sorted(readings: [Reading], interval: Interval) -> TemperatureLog {
  proved require every i in 0..readings.size, j in 0..i { readings[j].minute <= readings[i].minute }
  claim every minute: Minute { is_faithful(result.at(minute), minute, readings, interval) }

  var log = timeline.empty<Extremes>(), next = readings.first()?.minute
  while next is some(minute) {
    invariant every done: Minute {
      (next is some(pending) and pending <= done)
        or is_faithful(log.at(done), done, readings, interval)
    }

    lapsed = readings.partition_point(reading => reading.minute + interval <= minute)
    taken = readings.partition_point(reading => reading.minute <= minute)
    log.set(minute, extremes_of(readings[lapsed..taken]))

    // The temperature can next change when a reading is taken, or when the oldest one lapses.
    next_lapse = if lapsed < taken { Minute.of(readings[lapsed].minute + interval) } else { none }
    next = sooner(readings.get(taken)?.minute, next_lapse)
  }

  log
}

fn extremes_of(readings: [Reading]) -> Extremes? {
  coldest = try readings.min_by(reading => reading.temperature.coldest)
  hottest = try readings.max_by(reading => reading.temperature.hottest)
  Extremes { coldest: coldest.temperature.coldest, hottest: hottest.temperature.hottest }
}

fn sooner(a: Minute?, b: Minute?) -> Minute? {
  if a is some(first) and b is some(second) { min(first, second) } else { a else b }
}
