// A slow model that lives through a random mission a minute at a time, and writes the files that
// its logistics lead would. It shares no code with the program, and doesn't call C.
import random { Rng }

pub const length = 59
pub const allowances_csv = """
  product,absolute_min,absolute_max,hot_above,max_hot_time,max_mkt,max_unknown_time
  p,0,40,8,15m,24,20m
  """

pub const places_csv = "place,logs_every\nbag,\ncarton,\ncooler,3m\nroom,7m"

const places: List<Text> = ["bag", "carton", "cooler", "room"]
const intervals: Map<Text, Int> = Map.of_pairs([("cooler", 3), ("room", 7)])

pub data ModelLot {
  name: Text,
  is_finished: Bool = false,
  minutes: List<List<Int>> = [],  // for each minute, the readings that cover it
}

data ModelReading { minute: Int, place: Text, celsius: Int }

pub type World {
  pub readonly lots: List<ModelLot> = [],
  pub readonly packing_csv: Text = "time,action,item,into,product,from\n",
  inside: Map<Text, Text> = Map(),
  moved_this_minute: Set<Text> = Set(),
  readings: List<ModelReading> = [],
  now: Int = 0,
}

pub fn World.new(seed: Int) -> World {
  var world = World {}, rng = random.new(seed)
  world.add_lot([], "receive", "cooler", "p,")
  for _ in 0..length {
    while rng.below(5) < 2 { world.repack(edit rng) }
    while rng.below(5) < 2 { world.take_reading(edit rng) }
    world.tick()
  }

  world
}

fn stamp(minute: Int) -> Text { "1970-01-01T00:{minute.zero_pad(2)}Z" }

pub fn World.log_csv(self) -> Text {
  rows = @readings.reversed().map(each => "{stamp(each.minute)},{each.place},{each.celsius}\n")
  "time,place,celsius\n" + rows.join("")
}

fn World.take_reading(edit self, edit rng: Rng) {
  choices = if rng.below(8) == 0 { [-1, 0, 40, 41] } else { [4, 8, 9, 27] }
  place = if rng.below(3) == 0 { "room" } else { "cooler" }
  @readings.push(ModelReading { minute: @now, place, celsius: choices[rng.below(4)] })
}

fn World.repack(edit self, edit rng: Rng) {
  into = places[rng.below(4)]
  box = places[rng.below(4)]
  index = rng.below(@lots.size)
  lot = @lots[index]
  match rng.below(8) {
    0 => @add_lot([], "receive", into, "p,")
    1 | 2 if not lot.is_finished => @add_lot(lot.minutes, "split", into, ",{lot.name}")
    3 | 4 if not lot.is_finished => @put("move", lot.name, into, ",")
    5 if not lot.is_finished => {
      @lots[index].is_finished = true
      @packing_csv.add("{stamp(@now)},finish,{lot.name},,,\n")
    }
    else => if box != into and not @around(into).has(box) { @put("move", box, into, ",") }
  }
}

fn World.add_lot(edit self, take minutes: List<List<Int>>, action: Str, into: Str, rest: Str) {
  name = "L{@lots.size}"
  @lots.push(ModelLot { name, minutes })
  @put(action, name, into, rest)
}

fn World.put(edit self, action: Str, item: Str, into: Str, rest: Str) {
  if @moved_this_minute.has(item) { return }
  @moved_this_minute.add(item)
  @inside[item] = into
  @packing_csv.add("{stamp(@now)},{action},{item},{into},{rest}\n")
}

fn World.around(self, item: Str) -> List<Text> {
  place = @inside.get(item) else return []
  [place] + @around(place)
}

fn World.readings_for(self, item: Str) -> List<Int> {
  around = @around(item)
  logger = around.first_where(place => intervals.has(place)) else return []
  current =
    @readings.filter(each => each.place == logger and @now - each.minute < intervals[logger])
  current.map(each => each.celsius)
}

fn World.tick(edit self) {
  for index in 0..@lots.size {
    current = @readings_for(@lots[index].name)
    if not @lots[index].is_finished { @lots[index].minutes.push(current) }
  }

  @moved_this_minute = Set()
  @now += 1
}

pub fn ModelLot.peaks(self) -> List<Int> { @minutes.filter_map(readings => readings.max()) }
pub fn ModelLot.unknown(self) -> Int { @minutes.count(readings => readings.is_empty()) }
pub fn ModelLot.hot(self) -> Int { @peaks().count(peak => peak > 8) }

pub fn ModelLot.mkt_in_hundredths(self) -> Int? {
  peaks = @peaks()
  if peaks.is_empty() { return none }
  rate = peaks.sum(peak => (-10_000.0 / (F64(peak) + 273.15)).exp()) / F64(peaks.size)
  ((10_000.0 / -rate.ln() - 273.15) * 100.0).round().to_int()
}

pub fn ModelLot.status(self) -> Str {
  is_held = @minutes.any(readings => readings.any(celsius => celsius < 0 or celsius > 40))
    or @unknown() > 20
    or @hot() > 15
    or (@mkt_in_hundredths() is some(mkt) and mkt > 2400)

  if is_held { "hold" } else if @is_finished { "finished" } else { "usable" }
}
