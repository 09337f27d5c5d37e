test "a time is read in its own zone" {
  expect parse_time("1970-01-01T01:00Z") == 60
  expect parse_time("1970-01-01T04:00+03:00") == 60
  expect parse_time("1969-12-31T20:00-05:00") == 60
}

test "seconds belong to the minute that they're in" {
  expect parse_time("1970-01-01T01:00:59.9Z") == 60
  expect parse_time("1969-12-31T23:59:59.9Z") == -1
}

fn exactly(text: Str) -> (Minute, Seconds) {
  found = ExactTime.read(text) else panic("the time is valid")
  (found.minute, found.seconds)
}

test "exact times are in order, through long fractions and a leap second" {
  times: List<Text> = [
    "2016-12-31T23:59:59.9Z",
    "2016-12-31T23:59:60Z",
    "2016-12-31T23:59:60.5Z",
    "2017-01-01T00:00:00Z",
    "2017-01-01T00:00:00.0000000001Z",
    "2017-01-01T00:00:00.25Z",
    "2017-01-01T00:00:00.3Z",
    "2017-01-01T00:00:10Z",
  ]

  for index in 1..times.size { expect exactly(times[index - 1]) < exactly(times[index]) }
  for text in times {
    expect ExactTime.read(text).map(found => found.text()) == text
  }
}

test "an exact time is the same however it's written" {
  expect exactly(each("2027-01-04T08:00Z", "2027-01-04T11:00+03:00", "2027-01-04T08:00:00.00Z"))
    == exactly("2027-01-04T08:00:00Z")
  expect exactly(each("2027-01-04 13:30:10.50+0530", "2027-01-04t03:00:10.500-05"))
    == exactly("2027-01-04T08:00:10.5z")
}

test "a time that's ambiguous or impossible is refused" {
  expect parse_time(each("", "2027-01-04", "2027-01-04T08:00", "2027-02-30T08:00Z")) is none
  expect parse_time(each("2027-01-04T08:0éZ", "9999-12-31T23:59-01:00")) is none
}

test "lengths of time are in days, hours and minutes" {
  expect parse_length("90m") == 90 and parse_length("2d 12h") == 3600
  expect format_length(0) == "0m" and format_length(1445) == "1d 5m"
  expect parse_length(each("", "48", "h", "-1h", "1.5h", "1hh", "99999999999d")) is none
}

test "what's printed reads back the same" (minute: Minute, length: Minutes) {
  expect parse_time(format_time(minute)) == minute
  expect parse_length(format_length(length)) == length
}
