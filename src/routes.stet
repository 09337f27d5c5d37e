// Once a lot has taken others back, its vials have had different journeys, and nothing records
// which went where. Each journey that a vial may have had is a route, and the lot is judged by the
// worst. Every return can double the routes, so they're kept as the stages that they share.
import ./exposure { Exposure, Totals }
import ./journey { Tracking }
import ./kinetic { MinutesByTemperature }
import ./minutes { Minute, Minutes }
import ./packing { Lot, Packing }
import ./temperatures { Celsius }

// A part of one lot's journey in which it takes nothing back.
pub data Stage {
  lot: Text,
  from: Minute,
  until: Minute,
  follows: List<Size>,  // the stages that met in the return at `from`, or none at the start
}

// A lot's stages, each after those that it follows. Every route ends with the last.
pub fn stages_of(packing: Packing, name: Str, until: Minute) -> List<Stage> {
  lot = packing.lots[name]
  leftovers = lot.leftovers_by(until)
  var stages = List<Stage>(), meetings = Map<Text?, Meeting>()
  meetings[none] = Meeting { minute: lot.start, stages: [] }
  for each in leftovers {
    returned = packing.lots[each]
    parent = returned.parent else panic("only a lot that was split off can be returned")
    minute = returned.end_by(until)
    meetings[each] = Meeting { minute, stages: [stages.size, stages.size + 1] }
    stages.push(meetings[returned.returned_after].onward(parent, minute))
    stages.push(meetings[returned.last_taken_back()].onward(each, minute))
  }

  stages.push(meetings[leftovers.last()].onward(name, lot.end_by(until)))
  stages
}

// When a lot was returned, and the two stages that ended then. The journey's start has no stages.
data Meeting { minute: Minute, stages: List<Size> }

fn Meeting.onward(self, lot: Str, until: Minute) -> Stage {
  Stage { lot, from: @minute, until, follows: @stages }
}

// Returns the route whose stages weigh most, from its last stage back to its first.
fn heaviest(stages: [Stage], weights: [Int]) -> List<Size> {
  require weights.size == stages.size > 0

  var most = List<Int>()  // for each stage, the weight of the heaviest route to its end
  for index, stage in stages {
    most.push(weights[index] + (stage.follows.map(earlier => most[earlier]).max() else 0))
  }

  var route = List<Size>(), next: Size? = stages.size - 1
  while next is some(index) {
    route.push(index)
    next = stages[index].follows.max_by(earlier => most[earlier])
  }

  route
}

fn longest(stages: [Stage], lengths: [Int]) -> Minutes {
  heaviest(stages, lengths).sum(index => lengths[index])
}

// A stage's weight is a whole number of billionths of a minute.
const weight_per_minute = 1_000_000_000.0

// Routes differ in how many of their minutes are logged, so the one that ages a product most
// needn't have the highest mean. Each round finds the route that's furthest ahead of the best rate
// so far, until none is ahead. This is Dinkelbach's method, and takes a few rounds.
fn highest_mkt(stages: [Stage], parts: [Exposure]) -> Celsius? {
  aging = kinetic.aging(parts.map(part => part.minutes_at))
  logged = parts.map(part => F64(part.logged()))
  var warmest = List<Size>(), best_rate = 0.0
  loop {
    leads = List.filled_by(parts.size, index => {
      lead = aging[index] - best_rate * logged[index]
      (lead * weight_per_minute).to_int() else panic("the C library's rates are from 0 to 1")
    })

    route = heaviest(stages, leads)
    minutes = route.sum(index => logged[index])
    if minutes == 0.0 { break }
    rate = route.sum(index => aging[index]) / minutes
    if rate <= best_rate { break }
    (warmest, best_rate) = (route, rate)
  }

  var minutes_at: MinutesByTemperature = Map()
  for index in warmest {
    for temperature, minutes in parts[index].minutes_at {
      minutes_at.get_or_insert(temperature, 0) += minutes
    }
  }

  kinetic.mean(minutes_at)
}

// Raises each total of a lot's `own` journey to that of the route on which it's highest.
pub fn worst(
  tracking: Tracking,
  name: Str,
  until: Minute,
  hot_above: Celsius,
  own: Totals,
) -> Totals {
  claim result.is_at_least(own)
  claim result == own or any each: Text { tracking.packing.lots[name].has_leftover(each, until) }

  if tracking.packing.lots[name].leftovers_by(until).is_empty() { return own }

  stages = stages_of(tracking.packing, name, until)
  parts = stages.map(
    stage => tracking.measure_between(tracking.packing.lots[stage.lot], stage.from, stage.until)
  )
  Totals {
    unknown: max(own.unknown, longest(stages, parts.map(part => Int(part.unknown)))),
    hot: max(own.hot, longest(stages, parts.map(part => Int(part.minutes_above(hot_above))))),
    mkt: [own.mkt, highest_mkt(stages, parts)].filter_map(mkt => mkt).max(),
  }
}
