// These tests call the real C library.
import sim
import tasks

type Stay = Int where 1 <= it <= 5_000_000_000

// The answers were worked out separately, in decimal arithmetic with 28 digits.
test "known means" {
  expect mean(Map.of_pairs([(20, 60), (30, 60)])) == 26.26
  expect mean(Map.of_pairs([(5, 1380), (40, 60)])) == 14.49
  expect mean(Map.of_pairs([(-80, 100_000), (-20, 1)])) == -75.64
}

test "nothing logged has no mean" { expect mean(Map()) is none }

test "a steady temperature is exactly its own mean" (temperature: Celsius, minutes: Stay) {
  expect mean(Map.of_pairs([(temperature, minutes)])) == temperature
}

test "the ends of the range don't underflow" {
  expect mean(Map.of_pairs([(-273.14, 1)])) == -273.14
  expect mean(Map.of_pairs([(-273.14, 5_000_000_000), (-273.13, 1)])) == -273.13
}

test "the mean is between the plain average and the hottest minute" (stays: List<(Celsius, Stay)>) {
  hottest = stays.map(stay => stay.0).max() else return
  var minutes_at = Map<Celsius, Int>()
  for (temperature, minutes) in stays { minutes_at.get_or_insert(temperature, 0) += minutes }

  answer = mean(minutes_at) else panic("there's something to average")
  plain = stays.sum(stay => stay.0.units * stay.1).floor_div(stays.sum(stay => stay.1))
  expect plain <= answer.units <= hottest.units
}

// A log of -0.6 would give 24.58, which is within the range but below the plain average of 25.
test "a wild answer from C is never reported as a mean" {
  sim.allow_panics(1)
  Glibc.log.answer_next(each(-5.0, 5.0, F64.infinity(), -0.6))
  expect tasks.isolated(() => mean(Map.of_pairs([(20, 60), (30, 60)]))) fails tasks.StopReport {
    reason: :panic,
    ..,
  }
}
