// Takes the rows of packing.csv to where each lot and box has been.
part of records

table Verb         | word: Str | columns: Str {
  receive          | "receive" | "into and product, and no from"
  split            | "split"   | "into and from, and no product"
  move             | "move"    | "into, and no product or from"
  finish           | "finish"  | "no into, product or from"
  return_to_parent | "return"  | "no into, product or from"
}

Verb is Shown, FromText {
  misfit = "must be receive, split, move, finish or return"
  fn text(self) -> Text { @word }
  fn read(text: Str) -> Verb? { Verb.all.first_where(verb => verb.word == text) }
}

data PackingRow {
  time: ExactTime,
  action: Verb,
  item: Name,
  into: Name?,
  product: Name?,
  from: Name?,
}

PackingRow is csv.Csv

fn PackingRow.to_action(self) -> Action? {
  match (@action, @into, @product, @from) {
    (:receive, some(into), some(product), none) => :receive(product, into)
    (:split, some(into), none, some(parent)) => :split(parent, into)
    (:move, some(into), none, none) => :move(into)
    (:finish, none, none, none) => :finish
    (:return_to_parent, none, none, none) => :return_to_parent
    else => none
  }
}

spec fn PackingRow.is_read_as(self, entry: history.Entry) -> Bool {
  event = entry.event
  event.minute == @time.minute
    and entry.seconds == @time.seconds
    and event.item == @item
    and event.action.destination() == @into
    and match event.action {
      :receive(product, _) => @action is :receive and @product == product
      :split(parent, _) => @action is :split and @from == parent
      :move(_) => @action is :move
      :finish => @action is :finish
      :return_to_parent => @action is :return_to_parent
    }
}

// There's an entry for each packing row, and for nothing else.
spec fn are_the_packing_rows(entries: [history.Entry]) -> Bool {
  (every csv.Reader.decode<PackingRow>(_, _) returned row {
    any entry in entries { row.is_read_as(entry) }
  })
    and every entry in entries {
      any csv.Reader.decode<PackingRow>(_, _) returned row { row.is_read_as(entry) }
    }
}

spec fn is_as_packed(packing: Packing) -> Bool {
  any read_packing_entries(_, _) returned entries {
    are_the_packing_rows(entries) and history.follows(packing, entries)
  }
}

spec fn has_just(packing: Packing, places: Intervals) -> Bool {
  every name: Text { packing.places.has(name) == places.has(name) }
}

fn read_packing(sheet: Sheet, products: Map<Text, Allowance>, places: Intervals) -> Packing {
  claim if succeeds { is_as_packed(result) and has_just(result, places) }

  entries = read_packing_entries(sheet, products)
  check_names_differ(sheet, entries, places.keys())
  packing = history.replay(places.keys(), entries) catch history.Contradiction(found) {
    fail sheet.mistake(found.line, found.conflict.message())
  }

  if packing.lots.is_empty() { fail sheet.mistake(1, "no lot is ever received") }
  packing
}

fn read_packing_entries(sheet: Sheet, products: Map<Text, Allowance>) -> List<history.Entry> {
  claim if succeeds {
    are_the_packing_rows(result) and last Rows<PackingRow>.next(_) returned none
  }

  var entries = List<history.Entry>()
  var rows = sheet.rows<PackingRow>()
  while rows.next() is some((row, line)) {
    invariant are_the_packing_rows(entries)

    action =
      row.to_action() else fail sheet.mistake(line, "{row.action.word} takes {row.action.columns}")
    if row.product is some(product) and not products.has(product) {
      fail sheet.mistake(line, "there are no allowances for {product}")
    }

    event = Event { minute: row.time.minute, item: row.item, action }
    entries.push(history.Entry { event, seconds: row.time.seconds, line })
  }

  entries
}

// Lots and places are named in the same column, so a lot can't look like either.
fn check_names_differ(sheet: Sheet, entries: [history.Entry], place_names: [Text]) {
  var spellings = Spellings.new(place_names)
  for entry in entries {
    if entry.event.action is :move(_) | :finish | :return_to_parent { continue }
    spellings.add(entry.event.item, sheet, entry.line)
  }
}
