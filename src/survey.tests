import random
import ./against_model { records_of }
import ./model { World }
import ./samples { every_ten_minutes, replayed }

// A is in the hangar throughout. B is split from it into the fridge at minute 10, and C from B into
// a bag with no logger at minute 20. B is returned at minute 30.
fn three_generations() -> Tracking {
  Tracking {
    packing: replayed(
      ["hangar", "fridge", "bag"],
      [
        (0, "A", :receive("p", "hangar")),
        (10, "B", :split("A", "fridge")),
        (20, "C", :split("B", "bag")),
        (30, "B", :return_to_parent),
      ],
    ),
    logs: Map.of_pairs([
      ("hangar", every_ten_minutes([(0, 30), (10, 35), (20, 35), (30, 35)])),
      ("fridge", every_ten_minutes([(10, 5), (20, 3)])),
    ]),
  }
}

test "a split lot is measured from its ancestors' minutes, which are kept" {
  tracking = three_generations()
  var survey = Survey.new(tracking)
  total = survey.measure("C", 0, 40)
  expect total.minutes_at == Map.of_pairs([(30, 10), (5, 10)]) and total.unknown == 20
  expect survey.kept.keys() == [("A", 0), ("B", 0)]
}

test "a part that's kept is carried on for a longer one, and adds nothing to a shorter one" {
  tracking = three_generations()
  var survey = Survey.new(tracking)
  _ = survey.measure_shared("A", 0, 15)
  expect survey.measure("A", 0, 25).minutes_at == Map.of_pairs([(30, 10), (35, 15)])
  expect survey.measure("A", 0, 5).minutes_at == Map.of_pairs([(30, 5)])
}

test "a carton's peaks take in its tray's, once that's back" {
  tracking = three_generations()
  (until, coldest): (Minute, Celsius) = each((29, 30), (30, 3))
  var survey = Survey.new(tracking)
  own = survey.measure("A", 0, until)
  expect survey.worst_peaks(tracking.packing.lots["A"], own, until).extremes
    == Extremes { coldest, hottest: 35 }
}

test "whatever was measured before, a survey agrees with a plain walk" (seed: Int) {
  world = World.new(seed, has_pharmacist: false, has_trays: true)
  tracking = records_of(world, seed).read().tracking
  names = tracking.packing.lots.keys()
  var survey = Survey.new(tracking), rng = random.new(seed)
  for _ in 0..100 {
    name = names[rng.below(names.size)]
    lot = tracking.packing.lots[name]
    from = lot.start + 10 * rng.below(3)  // With so few starts, parts are often found again.
    until = from + rng.below(model.length)
    var walked = Exposure.new()
    tracking.carry_on(lot, from, until, edit walked)
    found = if rng.below(2) == 0 {
      survey.measure(name, from, until)
    } else {
      survey.measure_shared(name, from, until).value
    }

    expect found.unknown == walked.unknown and found.minutes_at == walked.minutes_at
    expect found.peaks.extremes == walked.peaks.extremes
    expect found.peaks.outside.hottest == walked.peaks.outside.hottest
    expect found.peaks.outside.coldest == walked.peaks.outside.coldest
  }
}
