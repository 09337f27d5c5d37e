import ./samples { exactly }

test "a reading with two decimals is kept exactly" (temperature: Celsius) {
  reading = temperature.text().to_float() else panic("that's a number")
  expect Extremes.around(reading) == exactly(temperature)
}

test "a finer reading is rounded outward" {
  expect Extremes.around(40.001) == Extremes { coldest: 40, hottest: 40.01 }
  expect Extremes.around(-0.001) == Extremes { coldest: -0.01, hottest: 0 }
}

test "a number that can't be a temperature is refused" {
  expect Extremes.around(each(-273.15, -999.0, 1000.001, 1e300, F64.infinity())) is none
}

expect exactly(5).widened(none) == exactly(5)
expect exactly(5).widened(exactly(-2)) == Extremes { coldest: -2, hottest: 5 }
