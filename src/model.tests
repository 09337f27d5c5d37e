// A slow model that lives through a random mission a minute at a time, and writes the files that
// its logistics lead would. It shares no code with the program, and doesn't call C.
import random { Rng }

pub const length = 59
pub const allowances_csv = """
  product,absolute_min,absolute_max,hot_above,max_hot_time,max_mkt,max_unknown_time
  p,0,40,8,15m,24,20m
  q,-0.5,40.25,8.01,25m,12.5,12m
  r,2.25,50,27.5,3m,30,1h
  """

pub const decision_columns =
  "time,lot,decision,by,absolute_min,absolute_max,max_hot_time,max_mkt,max_unknown_time"

pub const places_csv = "place,logs_every\nbag,\ncarton,\ncooler,3m\nvan,4m\nroom,7m"

const places: List<Text> = ["bag", "carton", "cooler", "van", "room"]
const intervals: Map<Text, Int> = Map.of_pairs([("cooler", 3), ("van", 4), ("room", 7)])

// The same allowances. The model's temperatures are in thousandths of a degree.
pub table Product | lowest: Int | highest: Int | hot: Int | max_hot: Int | max_mkt: Int
    | max_unknown: Int {
  p | 0    | 40_000 | 8000   | 15 | 24_000 | 20
  q | -500 | 40_250 | 8010   | 25 | 12_500 | 12
  r | 2250 | 50_000 | 27_500 | 3  | 30_000 | 60
}

pub data ModelMinute {
  around: List<Text>,
  logger: Text?,
  is_moved: Bool,  // whether the lot, or anything around it, was put somewhere in this minute
  readings: List<Int>,  // those that cover it
  next_readings: List<Int> = [],  // those that its logger takes in the next minute
  outer_readings: List<ModelReading> = [],  // if it's unknown, those further out that count for it
}

pub data ModelSplit { child: Text, parent: Text, minute: Int }

pub data ModelLimits {
  lowest: Int? = none,
  highest: Int? = none,
  max_hot: Int? = none,
  max_mkt: Int? = none,
  max_unknown: Int? = none,
}

// It's a rejection if it accepts nothing.
pub data ModelDecision { minute: Int, lot: Text, pharmacist: Text, accepts: ModelLimits }

// One way that a vial may have come to be in a lot. Lots are given by their place in World.lots.
pub data ModelVial {
  since: Int,  // the minute of its last return
  lot_by_minute: List<Int>,
  returned_with: List<Int> = [],
}

pub data ModelLot {
  name: Text,
  product: Product,
  start: Int,
  created: Int,
  finished: Int? = none,
  exists: Bool = true,
  splits: List<ModelSplit> = [],  // latest first
  minutes: List<ModelMinute> = [],
  decisions: List<ModelDecision> = [],  // those that it inherited, and then its own
  is_returned: Bool = false,
  vials: List<ModelVial>,  // every possible one, beginning with one that was never returned
  taken_back: List<(Int, Int)> = [],  // the minute and lot of each return to it, or inherited
  // A review fills these in: the other vials' journeys, the returned lots that they were in, and
  // the minute and name of each held lot in `taken_back`.
  others: List<ModelLot> = [],
  leftovers: List<ModelLot> = [],
  held_trays: List<(Int, Text)> = [],
}

pub data ModelReading { minute: Int, place: Text, thousandths: Int }

pub type World {
  lots: List<ModelLot> = [],
  packing_rows: List<(Int, Text)> = [],  // each row's minute, and the cells after its time
  inside: Map<Text, Text> = Map(),
  moved_this_minute: Set<Text> = Set(),
  readings: List<ModelReading> = [],
  decisions: List<ModelDecision> = [],
  now: Int = 0,
}

pub fn World.new(seed: Int, has_pharmacist: Bool, has_trays: Bool = false) -> World {
  var world = World {}, rng = random.new(seed)
  world.receive(:p, "cooler")
  if rng.below(2) == 0 { world.put("move", "cooler", "van", ",") }
  if rng.below(2) == 0 { world.put("move", "van", "room", ",") }
  for _ in 0..length {
    while rng.below(5) < 2 { world.repack(edit rng) }
    while has_trays and rng.below(5) == 0 { world.send_or_return_tray(edit rng) }
    while rng.below(2) == 0 { world.take_reading(edit rng) }
    world.tick()
  }

  world.look_past_silent_loggers()
  if has_pharmacist { world.decide(edit rng) }
  world
}

// One carton overheats and then goes unlogged, so that all its trays, and theirs, need a release.
// Many go out and come back within a few minutes of each other, and of the pharmacist's decisions.
pub fn World.with_hot_carton(seed: Int) -> World {
  var world = World {}, rng = random.new(seed)
  world.receive(:q, "cooler")
  world.log("cooler", 5000)
  for minute in 0..length {
    if minute == 1 {
      world.log("cooler", 50_010)
      world.put("move", "L0", "bag", ",")
    }

    while 10 <= minute < 20 and rng.below(5) < 3 {
      newest = world.lots.find_last_where(lot => lot.finished is none)
      world.send_or_return_tray(edit rng, if rng.below(3) > 0 { newest } else { none })
    }

    world.tick()
  }

  reading_alone = ModelLimits { highest: 50_010 }
  world.decide(edit rng, [reading_alone, ModelLimits { ..reading_alone, max_unknown: 60 }])
  world
}

// The lots as a review at `until` should find them, in the order that it should list them.
pub fn World.lots_at(self, until: Int) -> List<ModelLot> {
  lots = @lots.map(lot => ModelLot {
    ..lot,
    exists: lot.created <= until,
    finished: if lot.finished is some(minute) and minute <= until { minute } else { none },
    minutes: copy lot.minutes.first_items(max(until - lot.start, 0)),
    decisions: lot.decisions.filter(decision => decision.minute <= until),
  })

  lots
    .map(lot => lot.with_leftovers(lots, until))
    .sorted_by(
      lot => (
        lot.product.name,
        if lot.status() == "released" { 0 } else { 1 },
        -lot.hot() - lot.unknown(),
        -(lot.mkt_in_hundredths() else 9999),
        lot.name,
      )
    )
}

fn ModelLot.with_leftovers(self, lots: [ModelLot], until: Int) -> ModelLot {
  var lot = self
  back = @vials[1..].filter(vial => vial.since <= until)
  for vial in back {
    minutes = List.filled_by(@minutes.size, index => lots[vial.lot_by_minute[index]].minutes[index])
    lot.others.push(ModelLot { ..self, minutes, vials: [] })
  }

  for index, returned in lots {
    if back.any(vial => vial.returned_with.has(index)) { lot.leftovers.push(returned) }
  }

  for (minute, index) in @taken_back {
    if minute <= until and lots[index].with_leftovers(lots, until).status() == "hold" {
      lot.held_trays.push((minute, lots[index].name))
    }
  }

  rejections =
    lot.leftovers.flat_map(each => each.decisions).filter(each => each.accepts == ModelLimits {})
  if not @is_rejected()
      and rejections.sorted_by(each => (each.minute, each.lot)).first() is some(first) {
    lot.decisions.push(first)
  }

  lot
}

pub fn World.last_packed(self) -> Int { @packing_rows[@packing_rows.size - 1].0 }

pub fn World.last_decided(self) -> Int? { @decisions.last()?.minute }

// Some moments within a minute, earliest first, each with its ways of being written.
pub const moments: List<List<Text>> = [
  ["", ":00", ":00.000"],
  [":00.000000000000000000001"],
  [":00.000000000000000000002", ":00.0000000000000000000020"],
  [":00.0000001"],
  [":09.999"],
  [":10", ":10.0"],
  [":10.05"],
  [":10.25"],
  [":10.5", ":10.50"],
  [":10.51"],
  [":40"],
  [":59.9999999999"],
]

// Writes a time in one of the ways that people, scanners and loggers do.
pub fn written(minute: Int, moment: Int, edit rng: Rng) -> Text {
  seconds = moments[moment][rng.below(moments[moment].size)]
  match rng.below(3) {
    0 => "1970-01-01T00:{minute.zero_pad(2)}{seconds}Z"
    1 => "1970-01-01T03:{minute.zero_pad(2)}{seconds}+03:00"
    else => "1969-12-31T19:{minute.zero_pad(2)}{seconds}-05:00"
  }
}

// The rows come in any order, except that those with the very same time stay in theirs.
pub fn World.packing_csv(self, edit rng: Rng) -> Text {
  times = @packing_rows.map(row => (row.0, rng.below(moments.size))).sorted()
  rows = List.filled_by(times.size, index => (times[index], @packing_rows[index].1))
  var groups = rows.group_by(row => row.0).values()
  rng.shuffle(edit groups)
  var text = "time,action,item,into,product,from\n"
  for ((minute, moment), cells) in groups.join([]) {
    text.add("{written(minute, moment, edit rng)},{cells}\n")
  }

  text
}

// Deals the readings out to a few files, in any order and whatever their place. Some are dealt
// twice, which changes nothing.
pub fn World.log_csvs(self, edit rng: Rng) -> List<Text> {
  var dealt = @readings + rng.sample(@readings, rng.below(@readings.size + 1))
  rng.shuffle(edit dealt)
  var files = List.filled(1 + rng.below(4), copy "time,place,celsius\n")
  for each in dealt {
    celsius = (F64(each.thousandths) / 1000.0).to_fixed(3)
    moment = rng.below(moments.size)
    row = "{written(each.minute, moment, edit rng)},{each.place},{celsius}\n"
    files[rng.below(files.size)].add(row)
  }

  files
}

// The rows come in any order, at any moment of their minutes.
pub fn World.decisions_csv(self, edit rng: Rng) -> Text? {
  if @decisions.is_empty() { return none }

  var shuffled = @decisions
  rng.shuffle(edit shuffled)
  var text = "{decision_columns}\n"
  for each in shuffled {
    moment = rng.below(moments.size)
    verb = if each.accepts == ModelLimits {} { "reject" } else { "release" }
    cells = each.accepts.cells().join(",")
    text.add(
      "{written(each.minute, moment, edit rng)},{each.lot},{verb},{each.pharmacist},{cells}\n"
    )
  }

  text
}

pub fn ModelLimits.cells(self) -> List<Text> {
  [
    degrees_cell(@lowest),
    degrees_cell(@highest),
    @max_hot.map(minutes => duration(minutes)) else "",
    degrees_cell(@max_mkt),
    @max_unknown.map(minutes => duration(minutes)) else "",
  ]
}

fn degrees_cell(thousandths: Int?) -> Text {
  thousandths.map(value => (F64(value) / 1000.0).to_fixed(2)) else ""
}

// Nothing in the model lasts more than an hour.
pub fn duration(minutes: Int) -> Text {
  if minutes == 60 { "1h" } else { "{minutes}m" }
}

// Lives through the mission again, with a pharmacist. A lot is often decided in the minute that it
// appears or has a child split off, and may be decided once it's finished. Most decisions accept
// one of the `usual` limits, if there are any.
fn World.decide(edit self, edit rng: Rng, usual: [ModelLimits] = []) {
  for minute in 0..length {
    for index in 0..@lots.size {
      lot = @lots[index]
      if lot.created == minute and lot.splits.first() is some(split) {
        parent = @lots.first_where(each => each.name == split.parent) else panic("it has a parent")
        @lots[index].decisions = parent.decisions
      }

      is_busy = lot.created == minute
        or @lots.any(each => each.created == minute and each.splits.first()?.parent == lot.name)
      if lot.created > minute
          or @lots[index].is_rejected()
          or rng.below(if is_busy { 4 } else { 16 }) > 0 {
        continue
      }

      accepts = if usual.size > 0 and rng.below(10) > 0 {
        usual[rng.below(usual.size)]
      } else if rng.below(10) == 0 {
        ModelLimits {}
      } else {
        lenient_limits(lot.product, edit rng)
      }

      decision = ModelDecision {
        minute,
        lot: lot.name,
        pharmacist: ["Ann", "Dr Bo"][rng.below(2)],
        accepts,
      }

      @lots[index].decisions.push(decision)
      @decisions.push(decision)
    }
  }
}

// At least one limit, each of which is the product's or looser. Many are at or near a reading.
fn lenient_limits(product: Product, edit rng: Rng) -> ModelLimits {
  loop {
    var limits = ModelLimits {}
    if rng.below(4) > 0 {
      limits.lowest = [product.lowest, product.lowest - 10, -500, -510][rng.below(4)]
    }

    if rng.below(4) > 0 {
      limits.highest = [product.highest, product.highest + 10, 50_000, 50_010][rng.below(4)]
    }

    if rng.below(4) > 0 { limits.max_hot = product.max_hot + rng.below(30) }
    if rng.below(4) > 0 { limits.max_mkt = product.max_mkt + 1000 * rng.below(15) }
    if rng.below(4) > 0 {
      limits.max_unknown = 60 - rng.below(61 - product.max_unknown)
    }

    if limits != ModelLimits {} { return limits }
  }
}

// Many readings are at a limit, or within a hundredth of one.
fn World.take_reading(edit self, edit rng: Rng) {
  product = Product.all[rng.below(3)]
  nudge = [-10, -1, 0, 0, 1, 10][rng.below(6)]
  thousandths = match rng.below(16) {
    0 => product.lowest + nudge
    1 => product.highest + nudge
    2..=7 => product.hot + nudge
    else => 3000 + rng.below(7000)
  }

  @log(["room", "van", "cooler", "cooler"][rng.below(4)], thousandths)
}

fn World.log(edit self, place: Str, thousandths: Int) {
  @readings.push(ModelReading { minute: @now, place, thousandths })

  // It bears on each lot that was there as this minute began, even one that has since left.
  for edit lot in @lots {
    if edit lot.minutes.get(@now - 1 - lot.start) is some(last) and last.logger == place {
      last.next_readings.push(thousandths)
    }
  }
}

fn World.repack(edit self, edit rng: Rng) {
  into = places[rng.below(places.size)]
  box = places[rng.below(places.size)]
  index = rng.below(@lots.size)
  lot = @lots[index]
  match rng.below(8) {
    0 => @receive(Product.all[rng.below(3)], into)
    1 | 2 if lot.finished is none => @split(lot, into)
    3 | 4 if lot.finished is none => @put("move", lot.name, into, ",")
    5 if lot.finished is none => {
      @lots[index].finished = @now
      @packing_rows.push((@now, "finish,{lot.name},,,"))
    }
    else => if box != into and not @around(into).has(box) { @put("move", box, into, ",") }
  }
}

// Each return can double a lot's possible vials, and the model follows every one.
const max_vials = 24

fn World.send_or_return_tray(edit self, edit rng: Rng, preferred: Int? = none) {
  is_returning = rng.below(3) > 0
  first = preferred else rng.below(@lots.size)
  for offset in 0..@lots.size {
    index = (first + offset) % @lots.size
    lot = @lots[index]
    if lot.finished is not none { continue }
    if not is_returning {
      @split(lot, places[rng.below(places.size)])
      return
    }

    parent = @lots.find_where(
      each => each.name == lot.splits.first()?.parent and each.finished is none
    ) else continue
    if lot.vials.size + @lots[parent].vials.size > max_vials { continue }
    @lots[index].finished = @now
    @lots[index].is_returned = true
    @lots[parent].taken_back.push((@now, index))
    for vial in lot.vials {
      @lots[parent].vials.push(ModelVial {
        ..vial,
        since: @now,
        returned_with: vial.returned_with + [index],
      })
    }

    @packing_rows.push((@now, "return,{lot.name},,,"))
    return
  }
}

fn World.receive(edit self, product: Product, into: Str) {
  name = "L{@lots.size}"
  @lots.push(ModelLot {
    name,
    product,
    start: @now,
    created: @now,
    vials: [ModelVial { since: @now, lot_by_minute: [] }],
  })

  @put("receive", name, into, "{product.name},")
}

fn World.split(edit self, parent: ModelLot, into: Str) {
  name = "L{@lots.size}"
  splits = [ModelSplit { child: name, parent: parent.name, minute: @now }] + parent.splits
  @lots.push(ModelLot { ..parent, name, created: @now, splits })
  @put("split", name, into, ",{parent.name}")
}

fn World.put(edit self, action: Str, item: Str, into: Str, rest: Str) {
  if @moved_this_minute.has(item) { return }
  @moved_this_minute.add(item)
  @inside[item] = into
  @packing_rows.push((@now, "{action},{item},{into},{rest}"))
}

fn World.around(self, item: Str) -> List<Text> {
  place = @inside.get(item) else return []
  [place] + @around(place)
}

fn World.this_minute(self, item: Str) -> ModelMinute {
  around = @around(item)
  logger: Text? = around.first_where(place => intervals.has(place))
  is_moved = @moved_this_minute.has(item) or around.any(place => @moved_this_minute.has(place))
  current =
    @readings.filter(each => each.place == logger and @now - each.minute < intervals[each.place])
  ModelMinute { around, logger, is_moved, readings: current.map(each => each.thousandths) }
}

fn World.tick(edit self) {
  for index in 0..@lots.size {
    current = @this_minute(@lots[index].name)
    if @lots[index].finished is not none { continue }
    @lots[index].minutes.push(current)
    for edit vial in @lots[index].vials { vial.lot_by_minute.push(index) }
  }

  @moved_this_minute = Set()
  @now += 1
}

// The readings that cover a minute, in the innermost of the places that has any.
fn nearest(readings: [ModelReading], around: [Text], minute: Int) -> List<ModelReading> {
  covering = readings.filter(each => 0 <= minute - each.minute < intervals[each.place])
  for place in around {
    found = covering.filter(each => each.place == place)
    if found.size > 0 { return found }
  }

  []
}

fn World.look_past_silent_loggers(edit self) {
  for edit lot in @lots {
    for index in 0..lot.minutes.size {
      edit minute = lot.minutes[index]
      if minute.readings.size > 0 { continue }

      minute.outer_readings = nearest(@readings, minute.around, lot.start + index)
      following = nearest(@readings, minute.around, lot.start + index + 1)
      has_resumed = following.any(each => each.place == minute.logger)
      if not has_resumed { minute.outer_readings += following }
    }
  }
}

// In the order of their places' names.
pub fn ModelLot.outer_readings(self) -> List<ModelReading> {
  found =
    @minutes.flat_map(each => each.outer_readings) + @others.flat_map(each => each.outer_readings())
  found.sorted_by(each => each.place)
}

pub fn ModelLot.readings(self) -> List<Int> {
  @minutes.flat_map(each => each.readings + each.next_readings)
    + @others.flat_map(each => each.readings())
}

fn ModelLot.peaks(self) -> List<Int> { @minutes.filter_map(each => each.readings.max()) }
pub fn ModelLot.logged(self) -> Int { @minutes.size - @unknown() }

pub fn ModelLot.unknown(self) -> Int {
  max(
    @minutes.count(each => each.readings.is_empty()),
    @others.map(each => each.unknown()).max() else 0,
  )
}

pub fn ModelLot.hot(self) -> Int {
  max(@peaks().count(peak => peak > @product.hot), @others.map(each => each.hot()).max() else 0)
}

pub fn ModelLot.mkt_in_hundredths(self) -> Int? {
  var all = @others.filter_map(each => each.own_mkt())
  if @own_mkt() is some(own) { all.push(own) }
  all.max()
}

fn ModelLot.own_mkt(self) -> Int? {
  peaks = @peaks().map(peak => F64(peak.ceil_div(10)) / 100.0)
  if peaks.is_empty() { return none }
  rate = peaks.sum(peak => (-10_000.0 / (peak + 273.15)).exp()) / F64(peaks.size)
  ((10_000.0 / -rate.ln() - 273.15) * 100.0).round().to_int()
}

pub fn ModelLot.is_rejected(self) -> Bool { @decisions.any(each => each.accepts == ModelLimits {}) }

// The lot as it would be if no pharmacist had seen it.
pub fn ModelLot.undecided(self) -> ModelLot { ModelLot { ..self, decisions: [] } }

fn ModelLot.accepted(self) -> ModelLimits { @decisions.last()?.accepts else ModelLimits {} }

// The lot without the readings that its release covers.
pub fn ModelLot.without_covered_readings(self) -> ModelLot {
  release = @decisions.last() else return self
  lowest = release.accepts.lowest else @product.lowest
  highest = release.accepts.highest else @product.highest
  var lot = self
  for index in 0..min(@minutes.size, release.minute - @start) {
    edit minute = lot.minutes[index]
    minute.readings.retain(each => not (lowest <= each <= highest))
    minute.next_readings.retain(each => not (lowest <= each <= highest))
    minute.outer_readings.retain(each => not (lowest <= each.thousandths <= highest))
  }

  // It covers any vial's readings, except those above.
  lot.others = @others.map(
    each => ModelLot {
      ..each,
      decisions: [ModelDecision { ..release, minute: length }],
    }.without_covered_readings()
  )

  lot
}

// The held lots that came back after its release, earliest first and then by name.
pub fn ModelLot.late_held_trays(self) -> List<Text> {
  release = @decisions.last() else return []
  @held_trays.sorted().filter(each => each.0 > release.minute).map(each => each.1)
}

pub fn ModelLot.is_unknown_too_long(self) -> Bool {
  @unknown() > (@accepted().max_unknown else @product.max_unknown)
}

pub fn ModelLot.is_hot_too_long(self) -> Bool {
  @hot() > (@accepted().max_hot else @product.max_hot)
}

pub fn ModelLot.is_mkt_too_high(self) -> Bool {
  @mkt_in_hundredths() is some(mkt) and mkt * 10 > (@accepted().max_mkt else @product.max_mkt)
}

fn ModelLot.is_held(self) -> Bool {
  uncovered = @without_covered_readings()
  checked = uncovered.readings() + uncovered.outer_readings().map(each => each.thousandths)
  checked.any(reading => reading < @product.lowest or reading > @product.highest)
    or @is_unknown_too_long()
    or @is_hot_too_long()
    or @is_mkt_too_high()
    or @late_held_trays().size > 0
}

pub fn ModelLot.status(self) -> Str {
  if not @exists { return "upcoming" }
  if @is_rejected() { return "rejected" }
  if @undecided().is_held() {
    return if @is_held() { "hold" } else { "released" }
  }

  if @finished is not none { "finished" } else { "usable" }
}

pub fn ModelLot.exit_code(self) -> u8 {
  if @status() == "hold" or (@status() == "rejected" and @finished is none) { 1 } else { 0 }
}
