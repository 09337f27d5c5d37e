// Time in whole minutes, which is how journeys are counted, and its written forms.
import time

// A minute of the years 0 to 9999, numbered from the start of 1970 in UTC.
pub type Minute = Int where -1_036_120_320 <= it <= 4_223_371_679

// A length of time, up to all of those years.
pub type Minutes = Int where 0 <= it <= 5_259_492_000

table Unit | suffix: Str | minutes: Int {
  day      | "d"         | 1440
  hour     | "h"         | 60
  minute   | "m"         | 1
}

pub fn minute_of(moment: Moment) -> Minute? { Minute.of(moment.seconds().floor_div(60)) }

const seconds_at = "2027-01-04T08:00".size
const number_chars = ascii_set("0123456789.")

// Reads a time such as 2027-01-04T08:00+03:00. Journeys cross time zones, so the offset is
// required.
fn parse_time(text: Str) -> Minute? {
  // RFC 3339 needs seconds, which people leave out.
  before = try text.slice(0, seconds_at)
  after = try text.slice(seconds_at, text.size)
  seconds = if after.starts_with(":") { "" } else { ":00" }
  minute_of(try time.parse("{before}{seconds}{after}"))
}

// How far into its minute a time is. The fraction is kept as its digits, with no zeros at the end,
// so that it sorts exactly however long it is.
pub data Seconds { whole: Int, fraction: Text }

pub Seconds is Ordered

// `parse_time` puts 23:59:60 in the next minute, so it has to come before that minute's :00.
const leap_second = -1

// Reads the seconds of a time that `parse_time` has accepted.
fn parse_seconds(text: Str) -> Seconds? {
  rest = text[seconds_at..].strip_prefix(":") else return Seconds { whole: 0, fraction: "" }
  (digits, decimals) = rest[..rest.skip(0, number_chars)].cut('.')
  whole = try digits.to_int()
  var fraction = decimals else ""
  while fraction.strip_suffix("0") is some(shorter) { fraction = shorter }
  Seconds { whole: if whole == 60 { leap_second } else { whole }, fraction }
}

pub fn format_time(minute: Minute) -> Text {
  moment = Moment.from_seconds(minute * 60)
  clock = time.time_of_day(moment)
  "{time.date(moment)}T{clock.hour.zero_pad(2)}:{clock.minute.zero_pad(2)}Z"
}

// Reads a length of time such as "90m" or "2d 12h".
fn parse_length(text: Str) -> Minutes? {
  if text.is_blank() { return none }

  var total: Minutes = 0
  for word in text.words() {
    unit = try Unit.all.first_where(each => word.ends_with(each.suffix))
    digits = try word.strip_suffix(unit.suffix)
    count = try Minutes.of(try digits.parse_digits(10))
    total = try Minutes.of(total + count * unit.minutes)
  }

  total
}

pub fn format_length(length: Minutes) -> Text {
  var parts = List<Text>(), rest = length
  for unit in Unit.all {
    if rest >= unit.minutes { parts.push("{rest / unit.minutes}{unit.suffix}") }
    rest %= unit.minutes
  }

  if parts.is_empty() { "0m" } else { parts.join(" ") }
}

const time_misfit = "must be a time with its zone, such as 2027-01-04T08:00+03:00"

// A time as it's written in a file or an option.
pub data WrittenTime { minute: Minute }

pub WrittenTime is Shown, FromText {
  misfit = time_misfit
  fn text(self) -> Text { format_time(@minute) }
  fn read(text: Str) -> WrittenTime? { WrittenTime { minute: try parse_time(text) } }
}

// A written time that keeps its seconds, to tell which of two came first.
pub data ExactTime { minute: Minute, seconds: Seconds }

pub ExactTime is Shown, FromText {
  misfit = time_misfit

  fn text(self) -> Text {
    Seconds { whole, fraction } = @seconds
    (minute, second) = if whole == leap_second { (@minute - 1, 60) } else { (@minute, whole) }
    start = format_time(minute)
    point = if fraction.is_empty() { "" } else { "." }
    "{start[..seconds_at]}:{second.zero_pad(2)}{point}{fraction}Z"
  }

  fn read(text: Str) -> ExactTime? {
    ExactTime { minute: try parse_time(text), seconds: try parse_seconds(text) }
  }
}

// A length of time as it's written in a file.
pub data WrittenLength { minutes: Minutes }

pub WrittenLength is Shown, FromText {
  misfit = "must be a length of time, such as 90m, 48h or 2d 12h"
  fn text(self) -> Text { format_length(@minutes) }
  fn read(text: Str) -> WrittenLength? { WrittenLength { minutes: try parse_length(text) } }
}
