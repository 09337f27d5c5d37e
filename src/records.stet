// Builds a Mission from the logistics lead's files, and refuses files that don't agree. A row that
// names something unknown is never skipped, since it may be the one that shows the heat.
part decision_rows, readings

import csv
import ./allowances { Allowance }
import ./decisions { Accepted, Decision, Decisions, Ruling }
import ./history { Entry }
import ./journey { Logs, Tracking }
import ./logs { Interval, Reading }
import ./minutes { ExactTime, Minute, WrittenLength, WrittenTime }
import ./mission { Mission }
import ./names { Name, Spellings }
import ./packing { Action, Event, Packing }
import ./sheets { Rows, Sheet }
import ./temperatures { Celsius, Extremes }

pub data Records {
  allowances: Sheet,
  places: Sheet,
  packing: Sheet,
  logs: List<Sheet>,
  decisions: Sheet? = none,
}

pub fn Records.read(self) -> Mission {
  claim if succeeds { has_each_allowance(result.allowances) }
  claim if succeeds { is_as_packed(result.tracking.packing) }
  claim if succeeds {
    every sheet in @logs { was_read(sheet) }
  }

  claim if succeeds {
    (any Sheet.rows<AllowanceRow>(sheet) returned _ { sheet == @allowances })
      and (any Sheet.rows<PlaceRow>(sheet) returned _ { sheet == @places })
      and (any Sheet.rows<PackingRow>(sheet) returned _ { sheet == @packing })
  }

  claim if succeeds {
    any read_places(sheet) returned places {
      sheet == @places
        and has_each_place(places)
        and is_as_logged(result.tracking.logs, places)
        and has_just(result.tracking.packing, places)
    }
  }

  claim if succeeds and @decisions is some(given) {
    (any Sheet.rows<DecisionRow>(sheet) returned _ { sheet == given })
      and is_as_decided(result.decisions, result.tracking.packing)
  }

  claim if succeeds and @decisions is none {
    every name: Text, minute: Minute { result.decisions.at(name, minute) is none }
  }

  products = read_allowances(@allowances)
  places = read_places(@places)
  packing = read_packing(@packing, products, places)
  decided = if @decisions is some(sheet) {
    read_decisions(sheet, products, packing)
  } else {
    decisions.empty()
  }

  tracking = Tracking { packing, logs: read_logs(@logs, places) }
  Mission { allowances: products, tracking, decisions: decided }
}

data AllowanceRow {
  product: Name,
  absolute_min: Celsius,
  absolute_max: Celsius,
  hot_above: Celsius,
  max_hot_time: WrittenLength,
  max_mkt: Celsius,
  max_unknown_time: WrittenLength,
}

AllowanceRow is csv.Csv

// Each product has the limits that its row gives.
spec fn has_each_allowance(products: Map<Text, Allowance>) -> Bool {
  every csv.Reader.decode<AllowanceRow>(_, _) returned row {
    products.get(row.product) is some(allowed)
      and (allowed.absolute_min, allowed.absolute_max) == (row.absolute_min, row.absolute_max)
      and (allowed.hot_above, allowed.max_mkt) == (row.hot_above, row.max_mkt)
      and allowed.max_hot_time == row.max_hot_time.minutes
      and allowed.max_unknown_time == row.max_unknown_time.minutes
  }
}

fn read_allowances(sheet: Sheet) -> Map<Text, Allowance> {
  claim if succeeds {
    has_each_allowance(result) and last Rows<AllowanceRow>.next(_) returned none
  }

  var products = Map<Text, Allowance>(), spellings = Spellings.new()
  var rows = sheet.rows<AllowanceRow>()
  while rows.next() is some((row, line)) {
    invariant has_each_allowance(products)

    if products.has(row.product) { fail sheet.mistake(line, "{row.product} is listed twice") }
    spellings.add(row.product, sheet, line)
    if not [row.hot_above, row.max_mkt].all(
      limit => row.absolute_min <= limit <= row.absolute_max
    ) {
      fail sheet.mistake(line, "hot_above and max_mkt must be from absolute_min to absolute_max")
    }

    products[row.product] = Allowance {
      absolute_min: row.absolute_min,
      absolute_max: row.absolute_max,
      hot_above: row.hot_above,
      max_hot_time: row.max_hot_time.minutes,
      max_mkt: row.max_mkt,
      max_unknown_time: row.max_unknown_time.minutes,
    }
  }

  products
}

data PlaceRow { place: Name, logs_every: WrittenLength? }

PlaceRow is csv.Csv

// Every place, with its logger's interval if it has a logger.
type Intervals = Map<Text, Interval?>

// Each place has its row's interval, and there's no place without a row.
spec fn has_each_place(places: Intervals) -> Bool {
  (every csv.Reader.decode<PlaceRow>(_, _) returned row {
    places.get(row.place) is some(interval) and interval == row.logs_every?.minutes
  })
    and every name, _ in places {
      any csv.Reader.decode<PlaceRow>(_, _) returned row { row.place == name }
    }
}

fn read_places(sheet: Sheet) -> Intervals {
  claim if succeeds {
    has_each_place(result) and last Rows<PlaceRow>.next(_) returned none
  }

  var places: Intervals = Map(), spellings = Spellings.new()
  var rows = sheet.rows<PlaceRow>()
  while rows.next() is some((row, line)) {
    invariant has_each_place(places)

    if places.has(row.place) { fail sheet.mistake(line, "{row.place} is listed twice") }
    spellings.add(row.place, sheet, line)
    places[row.place] = if row.logs_every is some(length) {
      Interval.of(length.minutes) else fail sheet.mistake(line, "logs_every must be at least 1m")
    } else {
      none
    }
  }

  places
}

table Verb         | word: Str | columns: Str {
  receive          | "receive" | "into and product, and no from"
  split            | "split"   | "into and from, and no product"
  move             | "move"    | "into, and no product or from"
  finish           | "finish"  | "no into, product or from"
  return_to_parent | "return"  | "no into, product or from"
}

Verb is Shown, FromText {
  misfit = "must be receive, split, move, finish or return"
  fn text(self) -> Text { @word }
  fn read(text: Str) -> Verb? { Verb.all.first_where(verb => verb.word == text) }
}

data PackingRow {
  time: ExactTime,
  action: Verb,
  item: Name,
  into: Name?,
  product: Name?,
  from: Name?,
}

PackingRow is csv.Csv

fn PackingRow.to_action(self) -> Action? {
  match (@action, @into, @product, @from) {
    (:receive, some(into), some(product), none) => :receive(product, into)
    (:split, some(into), none, some(parent)) => :split(parent, into)
    (:move, some(into), none, none) => :move(into)
    (:finish, none, none, none) => :finish
    (:return_to_parent, none, none, none) => :return_to_parent
    else => none
  }
}

spec fn PackingRow.is_read_as(self, entry: Entry) -> Bool {
  event = entry.event
  event.minute == @time.minute
    and entry.seconds == @time.seconds
    and event.item == @item
    and event.action.destination() == @into
    and match event.action {
      :receive(product, _) => @action is :receive and @product == product
      :split(parent, _) => @action is :split and @from == parent
      :move(_) => @action is :move
      :finish => @action is :finish
      :return_to_parent => @action is :return_to_parent
    }
}

// There's an entry for each packing row, and for nothing else.
spec fn are_the_rows(entries: [Entry]) -> Bool {
  (every csv.Reader.decode<PackingRow>(_, _) returned row {
    any entry in entries { row.is_read_as(entry) }
  })
    and every entry in entries {
      any csv.Reader.decode<PackingRow>(_, _) returned row { row.is_read_as(entry) }
    }
}

spec fn is_as_packed(packing: Packing) -> Bool {
  any read_entries(_, _) returned entries {
    are_the_rows(entries) and history.follows(packing, entries)
  }
}

spec fn has_just(packing: Packing, places: Intervals) -> Bool {
  every name: Text { packing.places.has(name) == places.has(name) }
}

fn read_packing(sheet: Sheet, products: Map<Text, Allowance>, places: Intervals) -> Packing {
  claim if succeeds { is_as_packed(result) and has_just(result, places) }

  entries = read_entries(sheet, products)
  check_names_differ(sheet, entries, places.keys())
  packing = history.replay(places.keys(), entries) catch history.Contradiction(found) {
    fail sheet.mistake(found.line, found.conflict.message())
  }

  if packing.lots.is_empty() { fail sheet.mistake(1, "no lot is ever received") }
  packing
}

fn read_entries(sheet: Sheet, products: Map<Text, Allowance>) -> List<Entry> {
  claim if succeeds {
    are_the_rows(result) and last Rows<PackingRow>.next(_) returned none
  }

  var entries = List<Entry>()
  var rows = sheet.rows<PackingRow>()
  while rows.next() is some((row, line)) {
    invariant are_the_rows(entries)

    action =
      row.to_action() else fail sheet.mistake(line, "{row.action.word} takes {row.action.columns}")
    if row.product is some(product) and not products.has(product) {
      fail sheet.mistake(line, "there are no allowances for {product}")
    }

    event = Event { minute: row.time.minute, item: row.item, action }
    entries.push(Entry { event, seconds: row.time.seconds, line })
  }

  entries
}

// Lots and places are named in the same column, so a lot can't look like either.
fn check_names_differ(sheet: Sheet, entries: [Entry], place_names: [Text]) {
  var spellings = Spellings.new(place_names)
  for entry in entries {
    if entry.event.action is :move(_) | :finish | :return_to_parent { continue }
    spellings.add(entry.event.item, sheet, entry.line)
  }
}
