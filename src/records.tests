import random { Rng }
import ./model
import ./report
import ./review

// A small valid mission, with extra rows at the end of any of its files.
fn with_rows(allowance: Str = "", place: Str = "", event: Str = "", reading: Str = "") -> Records {
  limits = "product,absolute_min,absolute_max,hot_above,max_hot_time,max_mkt,max_unknown_time"
  Records {
    allowances: Sheet { name: "allowances", text: "{limits}\np,0,40,8,2d,25,1h\n{allowance}" },
    places: Sheet { name: "places", text: "place,logs_every\nfridge,10m\nbag,\n{place}" },
    packing: Sheet {
      name: "packing",
      text: "time,action,item,into,product,from\n1970-01-01T00:10Z,receive,A,bag,p,\n{event}",
    },
    logs: [Sheet { name: "log", text: "time,place,celsius\n{reading}" }],
  }
}

fn Records.complaint(self) -> Text {
  _ = @read() catch e { return "{e.sheet} {e.line}: {e.message}" }
  "none"
}

test "rows may come in any order of time" {
  mission = with_rows(
    event: "1970-01-01T00:00Z,move,bag,fridge,,",
    reading: "1970-01-01T03:20+03:00,fridge,9.5\n1970-01-01T00:10:30Z,fridge,4",
  ).read()

  total = review.one_lot(mission, "A", 35).own_exposure
  expect total.minutes_at == Map.of_pairs([(4, 10), (9.5, 10)]) and total.unknown == 5
}

// A is in the fridge from minute 10, and is still there when the fridge reads `celsius` in
// minute 20.
fn with_last_reading(celsius: Str, event: Str) -> Mission {
  with_rows(
    place: "van,",
    event: "1970-01-01T00:10Z,move,bag,fridge,,\n{event}",
    reading: "1970-01-01T00:10Z,fridge,4\n1970-01-01T00:20:10Z,fridge,{celsius}",
  ).read()
}

test "a limit that's broken just before a lot leaves a place holds it" {
  (lot, action) = each(
    ("A", "move,A,van,,"),
    ("A", "move,bag,van,,"),
    ("B", "split,B,van,,A"),
    ("A", "finish,A,,,"),
  )

  mission = with_last_reading(each("60", "-9"), "1970-01-01T00:20:50Z,{action}")
  found = review.one_lot(mission, lot, 30)
  expect found.status is :hold
  expect found.own_exposure.minutes_at == Map.of_pairs([(4, 10)])
}

test "a limit that's broken in the minute of the review holds a lot" {
  mission = with_last_reading(each("60", "-9"), "")
  expect review.one_lot(mission, "A", 19).status is :usable
  expect review.one_lot(mission, "A", 20).status is :hold
}

test "a silent logger is looked past, up to the calendar's last minute" {
  mission = with_rows(
    place: "room,10m",
    event: "9999-12-31T23:58Z,move,fridge,room,,\n9999-12-31T23:58Z,receive,B,fridge,p,",
    reading: "9999-12-31T23:59Z,room,60",
  ).read()

  expect review.one_lot(mission, "B", 4_223_371_679).concerns == [:too_hot_outside("room", 60)]
}

test "a spreadsheet's marks, spaces, empty rows and extra columns are accepted" {
  var records = with_rows()
  records.places.text =
    "\u{feff}Note, Logs_Every ,Place\r\n\"a, b\", 10m , fridge\r\n,,\r\n,,bag\r\n"
  expect records.read().tracking.logs.keys() == ["fridge"]
}

test "mistakes in the allowances" {
  expect with_rows(allowance: "p,0,40,8,2d,25,1h").complaint() == "allowances 3: p is listed twice"
  expect with_rows(allowance: each("q,40,0,8,2d,25,1h", "q,0,40,80,2d,25,1h", "q,0,40,8,2d,250,1h"))
      .complaint()
    == "allowances 3: hot_above and max_mkt must be from absolute_min to absolute_max"
  expect with_rows(allowance: "q,0,40,8,48,25,1h").complaint()
    == "allowances 3: max_hot_time must be a length of time, such as 90m, 48h or 2d 12h"
  expect with_rows(allowance: "q,0,,8,2d,25,1h")
    .complaint()
    .starts_with("allowances 3: absolute_max")
}

test "mistakes in the places" {
  expect with_rows(place: "bag,5m").complaint() == "places 4: bag is listed twice"
  expect with_rows(place: "van,0m").complaint() == "places 4: logs_every must be at least 1m"
  expect with_rows(place: each("\"a\nb\",", "\u{1b}[2J,")).complaint()
    == "places 4: place must be a name on one line"
}

test "mistakes in the packing history" {
  expect with_rows(event: "1970-01-01T00:20Z,pack,A,fridge,,").complaint()
    == "packing 3: action must be receive, split, move, finish or return"
  expect with_rows(event: "1970-01-01T00:20Z,move,bog,fridge,,").complaint()
    == "packing 3: bog isn't a place, or a lot that exists by then"
  expect with_rows(event: "1970-01-01T00:20Z,receive,B,bag,q,").complaint()
    == "packing 3: there are no allowances for q"
  expect with_rows(event: "1970-01-01T00:20Z,receive,B,bag,p,A").complaint()
    == "packing 3: receive takes into and product, and no from"
  expect with_rows(event: "1970-01-01T00:05Z,split,B,bag,,A").complaint()
    == "packing 3: no lot named A has been received or split off by then"
  expect with_rows(event: "1970-01-01T00:20,finish,A,,,").complaint()
    == "packing 3: time must be a time with its zone, such as 2027-01-04T08:00+03:00"
}

test "a contradiction is reported at its own line, wherever that is in the file" {
  at_20 = "1970-01-01T00:20Z"
  expect with_rows(event: "1970-01-01T00:05Z,receive,A,bag,p,").complaint()
    == "packing 2: there's already a lot or a place named A"
  expect with_rows(event: "{at_20},move,A,moon,,").complaint()
    == "packing 3: there's no place named moon"
  expect with_rows(event: "{at_20},move,A,fridge,,\n1970-01-01T00:15Z,finish,A,,,").complaint()
    == "packing 3: A is already finished by then"
  expect with_rows(event: "{at_20},move,A,fridge,,\n{at_20},move,A,bag,,").complaint()
    == "packing 4: A is put somewhere twice in the same minute"
}

test "mistakes in a return" {
  at_20 = "1970-01-01T00:20Z"
  expect with_rows(event: "{at_20},return,A,{each("bag,,", ",p,", ",,A")}").complaint()
    == "packing 3: return takes no into, product or from"
  expect with_rows(event: "{at_20},return,bag,,,").complaint()
    == "packing 3: no lot named bag has been received or split off by then"
}

// The report for a mission with these packing rows, or why it's refused.
fn outcome_of(rows: [Text]) -> Text {
  mission = with_rows(event: rows.join("\n")).read() catch e { return e.message }
  report.summary(review.all_lots(mission, 30))
}

test "a minute's rows, possible or not, are taken in the order of their times" (seed: Int) {
  actions: List<Text> = [
    "receive,B,bag,p,",
    "split,B,bag,,A",
    "split,C,fridge,,B",
    "move,A,fridge,,",
    "move,B,fridge,,",
    "move,bag,fridge,,",
    "move,fridge,bag,,",
    "finish,A,,,",
    "finish,B,,,",
    "return,B,,,",
    "return,C,,,",
  ]

  var rng = random.new(seed)
  happened = List.filled_by(2 + rng.below(3), _ => actions[rng.below(actions.size)])
  moments = rng.sample(List.filled_by(model.moments.size, index => index), happened.size).sorted()
  var shuffled = List<Text>()
  for index, cells in happened {
    shuffled.push("{model.written(20, moments[index], edit rng)},{cells}")
  }

  rng.shuffle(edit shuffled)
  expect outcome_of(shuffled) == outcome_of(happened.map(cells => "1970-01-01T00:20Z,{cells}"))
}

fn with_lots(first: Str, second: Str) -> Records {
  with_rows(
    event: [first, second].map(name => "1970-01-01T00:20Z,receive,{name},bag,p,\n").join("")
  )
}

test "two lots can't have names that differ only in what isn't seen" {
  twin = each("é 1\u{a0}", "é\u{a0}1", "é  1", "é \u{200b}1", "e\u{301} 1")
  expect with_lots("é 1", twin).complaint()
    == "packing 4: {twin} is written in two ways that look the same"
}

test "a second bag or product can't hide behind a no-break space" {
  expect with_rows(place: "bag\u{a0},").complaint()
    == "places 4: bag\u{a0} is written in two ways that look the same"
  expect with_rows(allowance: "p\u{a0},0,60,8,2d,55,1h").complaint()
    == "allowances 3: p\u{a0} is written in two ways that look the same"
}

test "a lot can't start afresh behind a no-break hyphen" {
  expect with_lots("PRO-1", "PRO\u{2011}1").complaint()
    == "packing 4: PRO\u{2011}1 is written in two ways that look the same"
}

test "a name has to show" {
  expect with_lots("B", each("\u{a0}", "\u{200b}", "\u{2800} \u{feff}")).complaint()
    == "packing 4: item must be a name on one line"
}

type Named = product | place | lot

fn with_names(names: [(Named, Text)]) -> Records {
  var allowance = "", place = "", event = ""
  for (kind, name) in names {
    match kind {
      :product => allowance.add("{name},0,40,8,2d,25,1h\n")
      :place => place.add("{name},\n")
      :lot => event.add("1970-01-01T00:20Z,receive,{name},bag,p,\n")
    }
  }

  with_rows(allowance, place, event)
}

// One of the many ways to type what reads as "é 1-x".
fn disguised(edit rng: Rng) -> Text {
  ways: List<List<Text>> = [
    ["", "\u{a0}", "\u{feff}"],
    ["é", "e\u{301}"],
    [" ", "  ", "\u{a0}", "\u{202f}", "\u{2800}"],
    ["1", "1\u{ad}", "\u{200b}1"],
    ["-", "\u{2010}", "\u{2011}", "\u{2013}", "\u{2212}"],
    ["x", "x\u{a0}", "x\u{2060}"],
  ]

  var name = ""
  for choices in ways { name.add(choices[rng.below(choices.size)]) }
  name
}

test "a name that reads one way stands for one thing, however it's typed" (seed: Int) {
  var rng = random.new(seed)
  (name, twin) = (disguised(edit rng), disguised(edit rng))
  (first, second) = (each(Named.all), each(Named.all))

  // Lots and places are named in the same column, and products have their own.
  can_share = (first is :product) != (second is :product)
  expect (with_names([(first, name), (second, twin)]).complaint() == "none") == can_share
  expect with_names([(first, name), (second, "{twin}2")]).complaint() == "none"
}

test "names that can be told apart are different lots" {
  expect with_lots("é 1", each("É 1", "e 1", "é1", "é-1")).complaint() == "none"
}

test "mistakes in a log" {
  place = each("Fridge", "bag")
  expect with_rows(reading: "1970-01-01T00:20Z,{place},4").complaint()
    == "log 2: {place} isn't listed as a place with a logger"
  expect with_rows(reading: "1970-01-01T00:20Z,fridge,{each("-999", "NaN", "", "4C")}")
    .complaint()
    .starts_with("log 2: celsius ")
  expect with_rows(reading: "1970-01-01T00:20Z,fridge,4,5").complaint().starts_with("log 2: ")
}

// Why these decisions are refused. Their rows leave out the date and the hour.
fn decisions_complaint(rows: [Text]) -> Text {
  text = rows.map(row => "\n1970-01-01T00:{row}").join("")
  sheet = Sheet { name: "decisions", text: model.decision_columns + text }
  Records {
    ..with_rows(event: "1970-01-01T00:20:50Z,split,B,bag,,A"),
    decisions: sheet,
  }.complaint()
}

test "mistakes in a decision" {
  expect decisions_complaint(["20Z,A,hold,Ann,,,,,"])
    == "decisions 2: decision must be release or reject"
  expect decisions_complaint(["20Z,A,release,Ann,,,, ,"])
    == "decisions 2: release takes at least one limit"
  expect decisions_complaint(["20Z,A,reject,{each("", " ", "\u{a0}")},,,,,"])
    == "decisions 2: by must be a name on one line"
  expect decisions_complaint(["20Z,A,release,Ann,,1000.01,,,"])
    .starts_with("decisions 2: absolute_max ")
}

test "a release may have any one of the product's limits, and a rejection has none" {
  limit = each("0,,,,", ",40,,,", ",,2d,,", ",,,25,", ",,,,1h")
  expect decisions_complaint(["20Z,A,release,Ann,{limit}"]) == "none"
  expect decisions_complaint(["20Z,A,reject,Ann,{limit}"]) == "decisions 2: reject takes no limits"
}

test "one stricter limit refuses a release, however lenient the others are" {
  limits = each("0.01,50,,,", "-5,39.99,,,", ",50,1d 23h 59m,,", ",50,,24.99,", ",50,,,59m")
  expect decisions_complaint(["20Z,B,release,Ann,{limits}"])
    == "decisions 2: a limit is stricter than the one for p"
}

test "a decision's seconds are dropped" {
  expect decisions_complaint(["20:10Z,B,reject,Ann,,,,,"]) == "none"
  expect decisions_complaint(["19:59Z,B,reject,Ann,,,,,"])
    == "decisions 2: B isn't a lot that has been received or split off by then"
  expect decisions_complaint(["30:40Z,A,reject,Ann,,,,,", "30:10Z,A,release,Bo,,50,,,"])
    == "decisions 3: A is decided twice in the same minute"
  expect decisions_complaint(["20:55Z,B,release,Bo,,50,,,", "20:59Z,A,reject,Ann,,,,,"])
    == "decisions 2: B is already rejected by then"
}

test "ditto marks in a column of notes don't hide a reading" {
  var records = with_rows()
  records.logs[0].text = [
    `time,place,celsius,note`,
    `1970-01-01T00:10Z,fridge,4,read by Ann`,
    `1970-01-01T00:20Z,fridge,4,"`,
    `1970-01-01T00:30Z,fridge,60,"`,
  ].join("\n")

  expect records.complaint() == "log 3: a quote runs on over what may be another row"
}

test "a file with no header, or a history with no lots, isn't taken as good news" {
  var records = with_rows()
  records.logs[0].text = each("", "1970-01-01T00:20Z,fridge,50")
  expect records.complaint() == "log 1: the column time is missing"

  records.packing.text = "time,action,item,into,product,from"
  expect records.complaint() == "packing 1: no lot is ever received"
}
