// Takes the rows of the log files to their places' logs. In the claims, a row is anything that the
// CSV library has decoded as a LogRow.
part of records

data LogRow { time: WrittenTime, place: Name, celsius: F64 }

LogRow is csv.Csv

// The temperature that a row gives for a place at one minute, if it covers that minute.
spec fn LogRow.at(self, place: Text, minute: Int, places: Intervals) -> Extremes? {
  some(some(interval)) = places.get(place) else return none
  if @place == place and @time.minute <= minute < @time.minute + interval {
    Extremes.around(@celsius)
  } else {
    none
  }
}

// Every row that has been read is in its own place's log, at each minute that it covers.
spec fn hides_no_row(merged: Logs, places: Intervals) -> Bool {
  every csv.Reader.decode<LogRow>(_, _) returned row {
    merged.has(row.place) and Extremes.around(row.celsius) is not none and every minute: Minute {
      if row.at(row.place, minute, places) is some(read) {
        merged[row.place].at(minute) is some(found) and found.includes(read)
      }
    }
  }
}

// Each temperature in a log is from a row for that place that covers that minute.
spec fn makes_nothing_up(merged: Logs, places: Intervals) -> Bool {
  every place, log in merged {
    every minute: Minute {
      if log.at(minute) is some(found) {
        (any csv.Reader.decode<LogRow>(_, _) returned row {
          row.at(place, minute, places)?.hottest == found.hottest
        })
          and any csv.Reader.decode<LogRow>(_, _) returned row {
            row.at(place, minute, places)?.coldest == found.coldest
          }
      }
    }
  }
}

spec fn has_each_logger(merged: Logs, places: Intervals) -> Bool {
  every place: Text { merged.has(place) == (places.get(place) is some(some(_))) }
}

spec fn is_as_logged(merged: Logs, places: Intervals) -> Bool {
  has_each_logger(merged, places)
    and hides_no_row(merged, places)
    and makes_nothing_up(merged, places)
}

spec fn was_read_as_log(sheet: Sheet) -> Bool {
  any Sheet.rows<LogRow>(read) returned _ { read == sheet }
}

fn read_logs(log_sheets: [Sheet], places: Intervals) -> Logs {
  claim if succeeds {
    every sheet in log_sheets { was_read_as_log(sheet) }
  }

  claim if succeeds { is_as_logged(result, places) }

  merge_logs(gather_readings(log_sheets, places), places)
}

type Readings = Map<Text, List<Reading>>

spec fn LogRow.is_read_as(self, place: Text, reading: Reading) -> Bool {
  @place == place
    and @time.minute == reading.minute
    and Extremes.around(@celsius) == reading.temperature
}

// Whether these are the readings of all the rows decoded so far, each under its own place.
spec fn has_each_row(readings: Readings, places: Intervals) -> Bool {
  every csv.Reader.decode<LogRow>(_, _) returned row {
    places.get(row.place) is some(some(_))
      and readings.get(row.place) is some(found)
      and any reading in found { row.is_read_as(row.place, reading) }
  }
}

spec fn has_only_rows(readings: Readings) -> Bool {
  every place, found in readings {
    every reading in found {
      any csv.Reader.decode<LogRow>(_, _) returned row { row.is_read_as(place, reading) }
    }
  }
}

fn gather_readings(log_sheets: [Sheet], places: Intervals) -> Readings {
  claim if succeeds { has_each_row(result, places) and has_only_rows(result) }
  claim if succeeds {
    every sheet in log_sheets { was_read_as_log(sheet) }
  }

  // Each sheet is read to its end.
  claim before Sheet.rows<LogRow>(_) { Sheet.rows<LogRow> never called or has_ended() }
  claim if succeeds and log_sheets.size > 0 { has_ended() }

  var readings: Readings = Map()
  for index, sheet in log_sheets {
    invariant every done in log_sheets[..index] { was_read_as_log(done) }
    invariant has_each_row(readings, places) and has_only_rows(readings)

    var rows = sheet.rows<LogRow>()
    while rows.next() is some((row, line)) {
      invariant has_each_row(readings, places) and has_only_rows(readings)

      if places.get(row.place) is not some(some(_)) {
        fail sheet.mistake(line, "{row.place} isn't listed as a place with a logger")
      }

      temperature = Extremes.around(row.celsius)
        else fail sheet.mistake(line, "celsius must be above -273.15 and at most 1000")
      readings.get_or_insert(row.place, []).push(Reading { minute: row.time.minute, temperature })
    }
  }

  readings
}

spec fn has_ended() -> Bool { last Rows<LogRow>.next(_) returned none }

fn merge_logs(take readings: Readings, places: Intervals) -> Logs {
  claim has_each_logger(result, places)
  claim every place, log in result {
    places.get(place) is some(some(interval)) and every minute: Minute {
      logs.is_faithful(log.at(minute), minute, (old readings).get(place) else [], interval)
    }
  }

  var merged: Logs = Map()
  for place, logs_every in places {
    invariant every name: Text {
      not _rest.has(name) or identical(readings.get(name), (old readings).get(name))
    }

    invariant every name, log in merged {
      places.get(name) is some(some(interval)) and every minute: Minute {
        logs.is_faithful(log.at(minute), minute, (old readings).get(name) else [], interval)
      }
    }

    interval = logs_every else continue
    merged[place] = logs.merge(readings.swap_remove(place) else [], interval)
  }

  merged
}
