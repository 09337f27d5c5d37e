import ./samples { chilled, exactly }
import ./surroundings { OuterReading }
import ./temperatures { Extremes }

fn exposure_of(stays: [(Celsius?, Minutes)]) -> Exposure {
  var total = Exposure.new()
  for (temperature, length) in stays { total.add(temperature.map(value => exactly(value)), length) }

  total
}

fn concerns_after(stays: [(Celsius?, Minutes)]) -> List<Concern> {
  total = exposure_of(stays)
  chilled.concerns(total.peaks, total.totals(chilled.hot_above))
}

test "a lot may reach every limit" {
  expect concerns_after([(0, 9000), (8, 100), (40, 30), (none, 20)]) == []
  expect concerns_after([(25, 30)]) == []
}

test "one minute past an absolute limit holds a lot with a fine average" {
  expect concerns_after([(5, 90_000), (40.01, 1)]) == [:too_hot(40.01)]
  expect concerns_after([(5, 90_000), (-0.01, 1)]) == [:too_cold(-0.01)]
}

test "separate gaps and separate hot spells add up" {
  expect concerns_after([(none, 10), (5, 90_000), (none, 11)]) == [:unknown_too_long(21)]
  expect concerns_after([(8.01, 15), (5, 90_000), (20, 16)]) == [:hot_too_long(31)]
}

test "the kinetic mean holds a lot that the plain average would pass" {
  expect concerns_after([(20, 10), (30, 10)]) == [:mkt_too_high(26.26)]
}

test "every reason is given" {
  expect concerns_after([(41, 90_000), (-1, 1), (none, 21)]) == [
    :too_hot(41),
    :too_cold(-1),
    :unknown_too_long(21),
    :hot_too_long(90_000),
    :mkt_too_high(41),
  ]
}

test "the reasons from further out follow a lot's own limits, and ties go by name" {
  var total = Exposure.new()
  total.feel(Extremes { coldest: -1, hottest: 41 })
  total.add(none, 21)
  var outside: List<(Text, Celsius)> = [
    ("yard", 50),
    ("van", 50),
    ("apron", 45),
    ("shed", -9),
    ("hold", -9),
    ("bay", -2),
  ]
  if each(true, false) { outside.reverse() }
  for (place, value) in outside {
    total.add_outside(OuterReading { place, temperature: exactly(value) })
  }

  expect chilled.concerns(total.peaks, total.totals(chilled.hot_above)) == [
    :too_hot(41),
    :too_cold(-1),
    :too_hot_outside("van", 50),
    :too_cold_outside("hold", -9),
    :unknown_too_long(21),
  ]
}

test "a lot with nothing logged is judged by its unknown time" {
  expect concerns_after([(none, 20)]) == []
  expect concerns_after([(none, 21)]) == [:unknown_too_long(21)]
}

const lenient = Allowance { ..chilled, absolute_min: -5, absolute_max: 45, max_unknown_time: 60 }

fn uncovered_after(earlier: [(Celsius?, Minutes)], later: [(Celsius?, Minutes)]) -> List<Concern> {
  whole = exposure_of(earlier + later)
  totals = Totals { ..whole.totals(chilled.hot_above), mkt: none }
  chilled.uncovered(lenient, whole.peaks, exposure_of(later).peaks, totals)
}

test "accepted absolute limits cover earlier readings alone" {
  expect uncovered_after([(45, 1), (-5, 1)], [(40, 1), (0, 1)]) == []
  expect uncovered_after([(45, 1), (-5, 1)], [(40.01, 1), (-0.01, 1)])
    == [:too_hot(40.01), :too_cold(-0.01)]
}

test "each reason has its most extreme uncovered reading, whether it's earlier or later" {
  expect uncovered_after([(45.01, 1), (-6, 1)], [(41, 1), (-7, 1)])
    == [:too_hot(45.01), :too_cold(-7)]
  expect uncovered_after([(46, 1), (-5.01, 1)], [(47, 1), (-1, 1)])
    == [:too_hot(47), :too_cold(-5.01)]
  expect uncovered_after([(46, 1), (-5, 1)], []) == [:too_hot(46)]
}

test "uncovered readings from further out tie by name, across the release" {
  (first, second) = each(("van", "yard"), ("yard", "van"))
  var overall = Peaks.new(), later = Peaks.new()
  overall.add_outside(OuterReading {
    place: first,
    temperature: Extremes { coldest: -9, hottest: 50 },
  })

  later.add_outside(OuterReading {
    place: second,
    temperature: Extremes { coldest: -9, hottest: 50 },
  })

  overall.include(later)
  expect chilled.uncovered(lenient, overall, later, Totals { unknown: 0, hot: 0, mkt: none })
    == [:too_hot_outside("van", 50), :too_cold_outside("van", -9)]
}

test "an accepted time is for the whole journey, and isn't a fresh allowance" {
  expect uncovered_after([(none, 30)], [(none, 30)]) == []
  expect uncovered_after([(none, 30)], [(none, 31)]) == [:unknown_too_long(61)]
  expect uncovered_after([(45, 16)], [(20, 15)]) == [:hot_too_long(31)]
}
