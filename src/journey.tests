import ./samples { Step, every_ten_minutes, replayed }
import ./temperatures { Extremes }

// The carton has no logger, and the cooler's is silent from minute 10 to minute 30.
fn first_40_minutes(name: Str, events: [Step]) -> Exposure {
  history = replayed(["carton", "cooler", "hangar"], events)
  var logged: Logs = Map()
  logged["cooler"] = every_ten_minutes([(0, 5), (30, 7)])
  logged["hangar"] = every_ten_minutes([(0, 30), (10, 35), (20, 45), (30, 25)])
  tracking = Tracking { packing: history, logs: logged }
  lot = history.lots[name]
  var total = Exposure.new()
  tracking.carry_on(lot, lot.start, 40, edit total)
  total
}

test "a box with no logger is as hot as its surroundings, once those are known" {
  total =
    first_40_minutes("A", [(0, "A", :receive("p", "carton")), (15, "carton", :move("hangar"))])
  expect total.unknown == 15 and total.logged() == 25
  expect total.minutes_above(25) == 15 and total.minutes_above(24.99) == 25
  expect total.peaks.extremes == Extremes { coldest: 25, hottest: 45 }
}

test "a gap in a box's own log is unknown, even in a room that's logged" {
  total = first_40_minutes("A", [(0, "A", :receive("p", "cooler")), (0, "cooler", :move("hangar"))])
  expect total.unknown == 20 and total.minutes_at == Map.of_pairs([(5, 10), (7, 10)])
}

test "the minute of a repacking is counted once, in the new place" {
  total = first_40_minutes("A", [(0, "A", :receive("p", "cooler")), (9, "A", :move("hangar"))])
  expect total.minutes_at == Map.of_pairs([(5, 9), (30, 1), (35, 10), (45, 10), (25, 10)])
}

test "a lot that's split off into a cooler keeps the heat that it has had" {
  total =
    first_40_minutes("B", [(0, "A", :receive("p", "hangar")), (30, "B", :split("A", "cooler"))])
  expect total.minutes_above(8) == 30
    and total.peaks.extremes == Extremes { coldest: 7, hottest: 45 }
}

test "a journey that has only just begun has no minutes" {
  total = first_40_minutes("A", [(40, "A", :receive("p", "hangar"))])
  expect total.unknown == 0 and total.logged() == 0 and total.peaks.extremes is none
}
