// The report that the command should print for one of the model's missions. Like the model, it
// shares no code with the program.
import ./model { ModelLot, World, duration }

pub fn stamp(minute: Int) -> Text { "1970-01-01T00:{minute.zero_pad(2)}Z" }

pub fn summary(world: World, until: Int) -> Text {
  lots = world.lots_at(until)
  var text = preamble(world, until)
  for status in ["hold", "rejected", "released", "usable", "finished", "upcoming"] {
    listed = lots.filter(lot => lot.status() == status)
    if listed.size > 0 or status == "hold" or status == "usable" { text += section(status, listed) }
  }

  var offers = ""
  for product in model.Product.all {
    in_stock = lots.filter(lot => lot.product == product and lot.finished is none)
    names = in_stock.filter(lot => lot.status() == "released").map(lot => "{lot.name} (released)")
      + in_stock.filter(lot => lot.status() == "usable").map(lot => lot.name)
    if names.size > 0 { offers += "{product.name}: {names.join(", then ")}\n" }
  }

  "{text}\nUSE FIRST\n{if offers == "" { "none\n" } else { offers }}"
}

// What --lot prints.
pub fn journey(world: World, until: Int, lot: ModelLot) -> Text {
  var text = preamble(world, until) + section(lot.status(), [lot])
  if not lot.exists { return text }

  text += "\nJOURNEY\n"
  for each in lot.splits {
    text += "{each.child} was split from {each.parent} at {stamp(each.minute)}.\n"
  }

  alone = ModelLot { ..lot.undecided(), others: [] }
  if cells(lot) != cells(alone)
      or reasons(lot.undecided()) != reasons(alone)
      or remarks(lot).contains("has leftovers from") {
    names = lot.leftovers.map(each => each.name).sorted().join(", ")
    text += "Its exposure includes that of the leftovers from {names}, which these legs leave out.\n"
  }

  var rows: List<List<Text>> = [["From", "Where", "Logger", "Logged", "Unknown", "Hot", "Range"]]
  for index, minute in lot.minutes {
    if not minute.is_moved { continue }
    later = lot.minutes[index + 1..]
    stay = 1 + (later.find_where(each => each.is_moved) else later.size)
    minutes = copy lot.minutes[index..index + stay]
    rows.push(leg_cells(ModelLot { ..lot, start: lot.start + index, minutes, others: [] }))
  }

  text + rows.map(row => table_line(row, rows)).join("")
}

// `leg` is a lot that has just the minutes of one leg.
fn leg_cells(leg: ModelLot) -> List<Text> {
  [
    stamp(leg.start),
    leg.minutes[0].around.join(" in "),
    leg.minutes[0].logger else "-",
    duration(leg.logged()),
    duration(leg.unknown()),
    duration(leg.hot()),
    range(leg),
  ]
}

fn table_line(row: [Text], rows: [List<Text>]) -> Text {
  var text = ""
  for column in 0..6 {
    width = rows.map(each => each[column].size).max() else 0
    text += row[column].pad_end(width + 2)
  }

  "{text}{row[6]}\n"
}

fn preamble(world: World, until: Int) -> Text {
  var text = "Heat exposure until {stamp(until)}\n"
  text += "Temperatures are in °C. MKT is mean kinetic temperature.\n"
  if world.last_packed() > until {
    text += "Note: later packing entries, up to {stamp(world.last_packed())}, aren't counted.\n"
  }

  if world.last_decided() is some(minute) and minute > until {
    text += "Note: later decisions, up to {stamp(minute)}, aren't counted.\n"
  }

  text
}

fn section(status: Str, lots: [ModelLot]) -> Text {
  heading = match status {
    "hold" => "HOLD FOR A PHARMACIST'S REVIEW"
    "rejected" => "REJECTED BY A PHARMACIST"
    "released" => "RELEASED BY A PHARMACIST"
    "usable" => "WITHIN ALLOWANCES"
    "finished" => "FINISHED WITHIN ALLOWANCES"
    else => "NOT YET RECEIVED OR SPLIT OFF"
  }

  var text = "\n{heading}\n"
  if lots.is_empty() { return text + "none\n" }
  if status == "upcoming" {
    return text + lots.map(lot => "{lot.name} is dated {stamp(lot.created)}\n").join("")
  }

  titles: List<Text> = ["Lot", "Product", "Logged", "Unknown", "Hot", "MKT", "Range"]
  rows = [titles] + lots.map(lot => cells(lot))
  for index, row in rows {
    text += table_line(row, rows)
    if index > 0 { text += remarks(lots[index - 1]) }
  }

  text
}

fn cells(lot: ModelLot) -> List<Text> {
  [
    lot.name,
    lot.product.name,
    duration(lot.logged()),
    "{duration(lot.unknown())} of {duration(lot.product.max_unknown)}",
    "{duration(lot.hot())} of {duration(lot.product.max_hot)}",
    lot.mkt_in_hundredths().map(mkt => degrees(mkt)) else "-",
    range(lot),
  ]
}

fn range(lot: ModelLot) -> Text {
  readings = lot.readings()
  (some(low), some(high)) = (readings.min(), readings.max()) else return "-"
  "{degrees(low.floor_div(10))} to {degrees(high.ceil_div(10))}"
}

// The lines below a lot's row.
fn remarks(lot: ModelLot) -> Text {
  status = lot.status()
  returned = if lot.is_returned and lot.finished is some(minute) {
    "  - was returned to {lot.splits[0].parent} at {stamp(minute)}\n"
  } else {
    ""
  }

  if status == "usable" or status == "finished" { return returned }

  var text = if status == "hold" { reasons(lot) } else { reasons(lot.undecided()) }
  var may_be_used = status == "hold"
  if lot.decisions.last() is some(decision) {
    when = stamp(decision.minute)
    if status == "rejected" {
      text += "  - {decision.pharmacist} rejected {decision.lot} at {when}\n"
      may_be_used = lot.finished is some(minute) and minute < decision.minute
    } else {
      text += if status == "hold" { "  - not covered" } else { "  - covered" }
      text += " by the release of {decision.lot} by {decision.pharmacist} at {when}, "
      text += "which accepts {filled_limits(decision.accepts.cells())}\n"
    }
  }

  if lot.is_returned { return text + returned }
  if lot.finished is some(minute) {
    text += "  - was finished at {stamp(minute)}"
    text += if may_be_used { ", so it may have been used\n" } else { "\n" }
  }

  text
}

fn filled_limits(limits: [Text]) -> Text {
  columns = model.decision_columns.split(',').list()
  var filled = List<Text>()
  for index, cell in limits {
    if cell != "" { filled.push("{columns[4 + index]} {cell}") }
  }

  filled.join(", ")
}

// The reasons that the lot's release, if it has one, doesn't cover.
fn reasons(lot: ModelLot) -> Text {
  limits = lot.product
  uncovered = lot.without_covered_readings()
  readings = uncovered.readings()
  var text = ""
  if readings.max() is some(high) and high > limits.highest {
    text += "  - reached {degrees(high.ceil_div(10))}, "
    text += "above the absolute maximum of {degrees(limits.highest / 10)}\n"
  }

  if readings.min() is some(low) and low < limits.lowest {
    text += "  - fell to {degrees(low.floor_div(10))}, "
    text += "below the absolute minimum of {degrees(limits.lowest / 10)}\n"
  }

  outer = uncovered.outer_readings()
  if outer.sorted_by(each => -each.thousandths.ceil_div(10)).first() is some(high)
      and high.thousandths > limits.highest {
    text += "  - was unlogged while {high.place} reached {degrees(high.thousandths.ceil_div(10))}, "
    text += "above the absolute maximum of {degrees(limits.highest / 10)}\n"
  }

  if outer.sorted_by(each => each.thousandths.floor_div(10)).first() is some(low)
      and low.thousandths < limits.lowest {
    text += "  - was unlogged while {low.place} fell to {degrees(low.thousandths.floor_div(10))}, "
    text += "below the absolute minimum of {degrees(limits.lowest / 10)}\n"
  }

  if lot.is_unknown_too_long() {
    text += "  - unknown for {duration(lot.unknown())}, over the {duration(limits.max_unknown)} allowed\n"
  }

  if lot.is_hot_too_long() {
    text += "  - above {degrees(limits.hot / 10)} for {duration(lot.hot())}, "
    text += "over the {duration(limits.max_hot)} allowed\n"
  }

  if lot.mkt_in_hundredths() is some(mkt) and lot.is_mkt_too_high() {
    text += "  - MKT of {degrees(mkt)}, over the {degrees(limits.max_mkt / 10)} allowed\n"
  }

  if lot.late_held_trays().first() is some(tray) {
    text += "  - has leftovers from {tray}, which is held\n"
  }

  text
}

fn degrees(hundredths: Int) -> Text { (F64(hundredths) / 100.0).to_fixed(2) }
