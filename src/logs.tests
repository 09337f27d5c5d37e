import ./samples { every_ten_minutes, exactly }

fn during(log: TemperatureLog, minute: Minute) -> Extremes? { log.stretch(minute, minute + 1).0 }

test "a reading stands for one interval, and a gap isn't filled in" {
  log = every_ten_minutes([(30, 7), (0, 5), (10, 6)])
  expect during(log, each(-1, 20, 29, 40, 9999)) is none
  expect during(log, each(0, 9)) == exactly(5)
  expect during(log, each(10, 19)) == exactly(6)
  expect during(log, each(30, 39)) == exactly(7)
}

test "a second logger hides neither heat nor cold" {
  log = every_ten_minutes([(0, 45), (0, 20), (1, -3), (2, 20)])
  expect during(log, 0) == Extremes { coldest: 20, hottest: 45 }
  expect during(log, each(1..10)) == Extremes { coldest: -3, hottest: 45 }
  expect during(log, 10) == Extremes { coldest: -3, hottest: 20 }
  expect during(log, 11) == exactly(20)
}

test "an empty log knows nothing" { expect during(every_ten_minutes([]), 0) is none }

test "a reading can outlast the calendar" {
  expect during(every_ten_minutes([(4_223_371_675, 5)]), 4_223_371_678) == exactly(5)
}
