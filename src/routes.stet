// Once a lot has taken others back, its vials have had different journeys, and nothing records
// which went where. Each journey that a vial may have had is a route, and the lot is judged by the
// worst. Every return can double the routes, so they're kept as the stages that they share.
import ./exposure { Exposure, Totals, count_above }
import ./journey { Tracking }
import ./kinetic { MinutesByTemperature }
import ./minutes { Minute, Minutes }
import ./packing { Branch, Lot, Packing, Return }
import ./survey { Survey }
import ./temperatures { Celsius, Extremes }

// A part of one lot's journey in which it takes nothing back.
pub data Stage {
  lot: Text,
  from: Minute,
  until: Minute,
  follows: List<Size>,  // the stages that met in the return at `from`, or none at the start
}

// A lot's stages, each after those that it follows. Every route ends with the last.
//
// A return ends two stages, the carton's and the tray's, and the stage that begins then follows
// both. So the list has a pair for each of the lot's returns in turn, and then its current stage.
pub fn stages_of(packing: Packing, name: Str, until: Minute) -> List<Stage> {
  lot = packing.lots[name]
  returns = lot.leftovers_by(until)
    .map(tray => return_of(packing.lots[tray]))
    .sorted_by(back => back.number)

  var stages = List<Stage>()
  for back in returns {
    stages.push(stage_of(back.carton, back.minute, returns, lot.start))
    stages.push(stage_of(back.tray, back.minute, returns, lot.start))
  }

  current = Branch { lot: name, last_return: returns.last()?.number }
  stages.push(stage_of(current, lot.end_by(until), returns, lot.start))
  stages
}

fn return_of(tray: Lot) -> read Return {
  some(:returned(back)) = tray.ending else panic("only a returned lot leaves leftovers")
  back
}

// A branch's stage runs from its last return, or from the `start` that its whole family shares.
// That return is among `returns`, since a lot has all the leftovers of whatever it took back.
fn stage_of(branch: Branch, until: Minute, returns: [read Return], start: Minute) -> Stage {
  Branch { lot, last_return } = branch
  number = last_return else return Stage { lot, from: start, until, follows: [] }
  index = returns.partition_point(back => back.number < number)
  Stage { lot, from: returns[index].minute, until, follows: [2 * index, 2 * index + 1] }
}

// Whether `route` leads back from the stage `last`, through stages that each follow the next.
spec fn leads_back(stages: [Stage], route: [Size], last: Int) -> Bool {
  stage = stages.get(last) else return false
  if route.size == 0 or route[0] != last { return false }
  if route.size == 1 { return stage.follows.is_empty() }
  stage.follows.has(route[1]) and leads_back(stages, route[1..], route[1])
}

spec fn weight_of(route: [Size], weights: [Int]) -> Int {
  route.sum(index => weights.get(index) else 0)
}

spec fn none_weighs_more(stages: [Stage], weights: [Int], limit: Int) -> Bool {
  every route: List<Size> {
    if leads_back(stages, route, stages.size - 1) { weight_of(route, weights) <= limit }
  }
}

// Whether each of `most` is its stage's weight, plus the greatest among those that it follows.
spec fn adds_up(stages: [Stage], weights: [Int], most: [Int]) -> Bool {
  most.size <= stages.size == weights.size and every index in 0..most.size {
    follows = stages[index].follows
    (every earlier in follows {
      earlier < index and most[index] >= weights[index] + most[earlier]
    })
      and if follows.is_empty() {
        most[index] == weights[index]
      } else {
        any earlier in follows {
          earlier < index and most[index] == weights[index] + most[earlier]
        }
      }
  }
}

proof fn bounds_route(stages: [Stage], weights: [Int], most: [Int], route: [Size], last: Int) {
  require adds_up(stages, weights, most), most.size == stages.size
  claim if leads_back(stages, route, last) { weight_of(route, weights) <= most[last] }

  if route.size > 1 { bounds_route(stages, weights, most, route[1..], route[1]) }
}

// Returns the route whose stages weigh most, from its last stage back to its first.
fn heaviest(stages: [Stage], weights: [Int]) -> List<Size> {
  require weights.size == stages.size > 0
  claim none_weighs_more(stages, weights, weight_of(result, weights))

  var most = List<Int>()  // for each stage, the weight of the heaviest route to its end
  for index, stage in stages {
    most.push(weights[index] + (stage.follows.map(earlier => most[earlier]).max() else 0))
  }

  prove every other: List<Size> {
    if leads_back(stages, other, stages.size - 1) {
      weight_of(other, weights) <= most[stages.size - 1]
    }
  } by {
    bounds_route(stages, weights, most, other, stages.size - 1)
  }

  var route = List<Size>(), next: Size? = stages.size - 1
  while next is some(index) {
    invariant weight_of(route, weights) + (if next is some(at) { most.get(at) else 0 } else { 0 })
      == most[stages.size - 1]

    route.push(index)
    next = stages[index].follows.max_by(earlier => most[earlier])
  }

  route
}

fn longest(stages: [Stage], lengths: [Int]) -> Minutes {
  claim none_weighs_more(stages, lengths, result)

  heaviest(stages, lengths).sum(index => lengths[index])
}

// A stage's weight is a whole number of billionths of a minute.
const weight_per_minute = 1_000_000_000.0

// Routes differ in how many of their minutes are logged, so the one that ages a product most
// needn't have the highest mean. Each round finds the route that's furthest ahead of the best rate
// so far, until none is ahead. This is Dinkelbach's method, and takes a few rounds.
fn highest_mkt(stages: [Stage], parts: [Frozen<Exposure>]) -> Celsius? {
  aging = kinetic.aging(parts.map(part => part.minutes_at))
  logged = parts.map(part => F64(part.logged()))
  var warmest = List<Size>(), best_rate = 0.0
  loop {
    leads = List.filled_by(parts.size, index => {
      lead = aging[index] - best_rate * logged[index]
      (lead * weight_per_minute).to_int() else panic("the C library's rates are from 0 to 1")
    })

    route = heaviest(stages, leads)
    minutes = route.sum(index => logged[index])
    if minutes == 0.0 { break }
    rate = route.sum(index => aging[index]) / minutes
    if rate <= best_rate { break }
    (warmest, best_rate) = (route, rate)
  }

  var minutes_at: MinutesByTemperature = Map()
  for index in warmest {
    for temperature, minutes in parts[index].minutes_at {
      minutes_at.get_or_insert(temperature, 0) += minutes
    }
  }

  kinetic.mean(minutes_at)
}

spec fn Stage.minutes(self, tracking: Tracking) -> [Extremes?] {
  lot = tracking.packing.lots.get(@lot) else return []
  tracking.minutes_between(lot, @from, @until)
}

// Whether no route through these stages has more unknown or hot time than `totals` says.
pub spec fn hides_no_time(
  totals: Totals,
  stages: [Stage],
  tracking: Tracking,
  hot_above: Celsius,
) -> Bool {
  unknown = stages.map(stage => stage.minutes(tracking).count(minute => minute is none))
  hot = stages.map(stage => count_above(stage.minutes(tracking), hot_above))
  none_weighs_more(stages, unknown, totals.unknown) and none_weighs_more(stages, hot, totals.hot)
}

// Raises each total of a lot's `own` journey to that of the route on which it's highest.
pub fn worst_totals(
  edit survey: Survey,
  name: Str,
  until: Minute,
  hot_above: Celsius,
  own: Totals,
) -> Totals {
  claim result.is_at_least(own)
  claim identical(survey.tracking, old survey.tracking)
  claim result == own
    or any each: Text { survey.tracking.packing.lots[name].has_leftover(each, until) }
  claim survey.tracking.packing.lots[name].leftovers_by(until).is_empty()
    or hides_no_time(
      result,
      stages_of(survey.tracking.packing, name, until),
      survey.tracking,
      hot_above,
    )

  tracking = survey.tracking
  if tracking.packing.lots[name].leftovers_by(until).is_empty() { return own }

  stages = stages_of(tracking.packing, name, until)
  var parts = List<Frozen<Exposure>>()
  for index, stage in stages {
    invariant identical(survey.tracking, tracking) and parts.size == index
    invariant every done in 0..index { parts[done].counted == stages[done].minutes(tracking) }

    parts.push(survey.measure_shared(stage.lot, stage.from, stage.until))
  }

  unknown = parts.map(part => Int(part.unknown))
  hot = parts.map(part => Int(part.minutes_above(hot_above)))
  prove every index, stage in stages { parts[index].counted == stage.minutes(tracking) }
  prove unknown == stages.map(stage => stage.minutes(tracking).count(minute => minute is none))
  prove hot == stages.map(stage => count_above(stage.minutes(tracking), hot_above))
  Totals {
    unknown: max(own.unknown, longest(stages, unknown)),
    hot: max(own.hot, longest(stages, hot)),
    mkt: [own.mkt, highest_mkt(stages, parts)].filter_map(mkt => mkt).max(),
  }
}
