import random
import tasks
import ./against_model { records_of }
import ./journey { Logs, Tracking }
import ./model { World }
import ./samples { Step, chilled, every_ten_minutes, replayed }

fn review_at_30(events: [Step]) -> Text {
  history = replayed(["fridge", "cooler", "ward", "tarmac", "road"], events)
  var logged: Logs = Map()
  logged["fridge"] = every_ten_minutes([(0, 4), (10, 4), (20, 4)])
  logged["cooler"] = every_ten_minutes([(0, 7), (10, 7), (20, 7)])
  logged["ward"] = every_ten_minutes([(0, 20), (10, 20), (20, 20)])
  logged["tarmac"] = every_ten_minutes([(0, 20), (10, 45), (20, 20)])
  tracking = Tracking { packing: history, logs: logged }
  mission = Mission { allowances: Map.of_pairs([("p", chilled), ("q", chilled)]), tracking }
  all_lots(mission, 30).map(each => "{each.name} {each.status.name}").join(", ")
}

test "the lot that may have had most hot time is first, then the warmer, then by name" {
  order = review_at_30([
    (0, "other", :receive("q", "ward")),
    (0, "cold-2", :receive("p", "fridge")),
    (0, "cold-1", :receive("p", "fridge")),
    (0, "cool", :receive("p", "cooler")),
    (18, "unknown-12", :receive("p", "road")),
    (20, "hot-10", :receive("p", "ward")),
    (20, "unknown-10", :receive("p", "road")),
  ])

  expect order.replace(" usable", "")
    == "unknown-12, unknown-10, hot-10, cool, cold-1, cold-2, other"
}

test "a split saves a lot only from heat that comes after it" {
  expect review_at_30([
    (0, "A", :receive("p", "tarmac")),
    (9, "early", :split("A", "fridge")),
    (10, "tied", :split("A", "fridge")),
    (11, "late", :split("A", "fridge")),
  ]) == "A hold, late hold, tied hold, early usable"
}

test "finishing a lot ends its journey, and doesn't hide what happened before" {
  expect review_at_30([(0, "A", :receive("p", "tarmac")), (9, "A", :finish)]) == "A finished"
  expect review_at_30([(0, "A", :receive("p", "tarmac")), (each(10, 11), "A", :finish)]) == "A hold"
}

test "what's dated after the review hasn't happened yet" {
  expect review_at_30([
    (0, "A", :receive("p", "fridge")),
    (31, "B", :split("A", "ward")),
    (31, "A", :finish),
    (99, "C", :receive("q", "ward")),
  ]) == "A usable, B upcoming, C upcoming"
}

test "each lot is judged after all its leftovers, in whatever order they're named" (seed: Int) {
  lots = records_of(World.with_hot_carton(seed), seed).read().tracking.packing.lots
  var names = lots.keys(), rng = random.new(seed)
  rng.shuffle(edit names)
  ordered = trays_first(names, lots)
  for index, name in ordered {
    expect lots[name].leftovers.all((tray, _) => ordered[..index].has(tray))
  }
}

// Returns how many lots were reviewed. Fails if that takes more than 4 KB for each packing row.
fn review_in_small_memory(events: [Step]) -> Int {
  history = replayed(["bag", "van", "fridge", "ward"], events)
  tracking = Tracking { packing: history, logs: Map() }
  mission = Mission { allowances: Map.of_pairs([("p", chilled)]), tracking }
  tasks.isolated(
    limits: tasks.Limits { memory: 4096 * events.size },
    () => all_lots(mission, 9999).size,
  )
}

test "many lots in a bag that's often moved don't fill memory" {
  var events = List<Step>()
  for lot in 0..300 { events.push((0, "L{lot}", :receive("p", "bag"))) }
  for minute in 0..300 {
    events.push((minute, "bag", :move(["fridge", "ward"][minute % 2])))
  }

  expect review_in_small_memory(events) == 300
}

test "however boxes are nested and moved, a review's memory follows its rows" {
  var rng = random.new(each(0..5))
  var events: List<Step> = [(0, "L0", :receive("p", "bag"))]
  for minute in 1..800 {
    box = ["bag", "van"][rng.below(2)]
    events.push(match rng.below(4) {
      0 => (minute, "L{minute}", :receive("p", box))
      1 => (minute, "L{minute}", :split("L0", box))
      2 => (minute, "bag", :move(["van", "fridge", "ward"][rng.below(3)]))
      else => (minute, "van", :move(["fridge", "ward"][rng.below(2)]))
    })
  }

  expect review_in_small_memory(events) == events.count(event => event.2 is not :move(_))
}
