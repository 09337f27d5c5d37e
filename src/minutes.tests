test "a time is read in its own zone" {
  expect parse_time("1970-01-01T01:00Z") == 60
  expect parse_time("1970-01-01T04:00+03:00") == 60
  expect parse_time("1969-12-31T20:00-05:00") == 60
}

test "seconds belong to the minute that they're in" {
  expect parse_time("1970-01-01T01:00:59.9Z") == 60
  expect parse_time("1969-12-31T23:59:59.9Z") == -1
}

test "a time that's ambiguous or impossible is refused" {
  expect parse_time(each("", "2027-01-04", "2027-01-04T08:00", "2027-02-30T08:00Z")) is none
  expect parse_time(each("2027-01-04T08:0éZ", "9999-12-31T23:59-01:00")) is none
}

test "lengths of time are in days, hours and minutes" {
  expect parse_length("90m") == 90 and parse_length("2d 12h") == 3600
  expect format_length(0) == "0m" and format_length(1445) == "1d 5m"
  expect parse_length(each("", "48", "h", "-1h", "1.5h", "1hh", "99999999999d")) is none
}

test "what's printed reads back the same" (minute: Minute, length: Minutes) {
  expect parse_time(format_time(minute)) == minute
  expect parse_length(format_length(length)) == length
}
