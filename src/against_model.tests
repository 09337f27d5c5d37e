// Compares the program's verdicts and reports with the slow model's, on its random missions.
import random
import server/scenarios { CommandResult, run_command, write_file }
import ./assessment { Assessment }
import ./main
import ./model { ModelLot, World }
import ./model_report { stamp }
import ./records { Records }
import ./report
import ./review
import ./sheets { Sheet }

// The sheets that the logistics lead would write for one of the model's missions.
pub fn records_of(world: World, seed: Int) -> Records {
  var rng = random.stream(seed, 1)
  packing = world.packing_csv(edit rng)
  logs = world.log_csvs(edit rng)
  Records {
    allowances: Sheet { name: "allowances.csv", text: model.allowances_csv },
    places: Sheet { name: "places.csv", text: model.places_csv },
    packing: Sheet { name: "packing.csv", text: packing },
    logs: List.filled_by(logs.size, index => Sheet { name: "logs/{index}.csv", text: logs[index] }),
    decisions: world.decisions_csv(edit rng).map(text => Sheet { name: "decisions.csv", text }),
  }
}

// Puts the same sheets in m/, as files.
fn write_mission(world: World, seed: Int) {
  Records { allowances, places, packing, logs, decisions } = records_of(world, seed)
  for sheet in [allowances, places, packing] + logs { write_file("m/{sheet.name}", sheet.text) }
  if decisions is some(sheet) { write_file("m/{sheet.name}", sheet.text) }
}

fn expect_same(actual: [Assessment], expected: [ModelLot]) {
  expect actual.map(each => each.name) == expected.map(lot => lot.name)
  for index, lot in expected {
    found = actual[index]
    expect found.lot.product == lot.product.name
    expect found.logged() == lot.logged() and found.worst_totals.unknown == lot.unknown()
    expect found.worst_totals.hot == lot.hot()
    expect found.worst_totals.mkt.map(mkt => mkt.units) == lot.mkt_in_hundredths()
    expect found.status.name == lot.status()
  }
}

test "a random mission's report and exit code agree with the model" (seed: Int) with scenarios {
  world = World.new(seed, has_pharmacist: each(false, true), has_trays: each(false, true))
  scenarios.run(main.main, autostart: false, () => {
    write_mission(world, seed)
    for until in [seed.floor_mod(15), seed.floor_mod(model.length), model.length] {
      expect run_command("m --until {stamp(until)}") == CommandResult {
        exit_code: if world.lots_at(until).any(lot => lot.exit_code() == 1) { 1 } else { 0 },
        stdout: model_report.summary(world, until),
      }
    }
  })
}

test "with --lot, each lot has the model's journey and exit code" (seed: Int) with scenarios {
  world = World.new(seed, has_pharmacist: each(false, true), has_trays: each(false, true))
  until = seed.floor_mod(model.length + 1)
  scenarios.run(main.main, autostart: false, () => {
    write_mission(world, seed)
    for lot in world.lots_at(until) {
      result = run_command("m --until {stamp(until)} --lot {lot.name}")
      expect result.stdout == model_report.journey(world, until, lot)
      expect result.exit_code == lot.exit_code()
    }
  })
}

test "a review at any minute agrees with the model" (seed: Int) {
  world = World.new(seed, has_pharmacist: each(false, true))
  mission = records_of(world, seed).read()
  for until in -1..=model.length {
    expect_same(review.all_lots(mission, until), world.lots_at(until))
  }
}

fn is_held_from_outside_alone(found: Assessment) -> Bool {
  found.status is :hold
    and found.concerns.all(concern => concern is :too_hot_outside(_, _) | :too_cold_outside(_, _))
}

test "the model's missions often reach each status" {
  var statuses = Map<Text, Int>(), held_from_outside = 0
  for seed in 0..200 {
    world = World.new(seed, has_pharmacist: false)
    mission = records_of(world, seed).read()
    for until in [seed % model.length, model.length] {
      expected = world.lots_at(until)
      actual = review.all_lots(mission, until)
      expect_same(actual, expected)
      held_from_outside += actual.count(is_held_from_outside_alone)
      for lot in expected { statuses.increment(lot.status()) }
    }
  }

  expect ["hold", "usable", "finished", "upcoming"].all(status => statuses[status] > 100)
  expect held_from_outside > 50
}

// What a pharmacist's decision did for a lot, in the ways that are easy to get wrong.
fn effects_of_decision(found: Assessment) -> List<Text> {
  decision = found.decision else return []
  var effects: List<Text> = [found.status.name]
  if decision.lot != found.name { effects.push("inherited {found.status.name}") }
  if found.finished is not none { effects.push("finished {found.status.name}") }
  if found.status is :hold and found.uncovered.any(concern => not found.concerns.has(concern)) {
    effects.push("held for a milder reading")
  }

  effects
}

test "the model's pharmacist often releases, fails to release and rejects" {
  set_time_limit(120s)
  var effects = Map<Text, Int>()
  for seed in 0..600 {
    world = World.new(seed, has_pharmacist: true)
    actual = review.all_lots(records_of(world, seed).read(), model.length)
    expect model_report.summary(world, model.length).ends_with(report.summary(actual))
    for effect in actual.flat_map(effects_of_decision) { effects.increment(effect) }
  }

  for status in ["hold", "rejected", "released"] {
    expect effects["inherited {status}"] > 20 and effects["finished {status}"] > 20
  }

  expect effects["usable"] > 100 and effects["held for a milder reading"] > 20
}

test "with trays too, a review at any minute agrees with the model" {
  seed = each(0..12)
  world = World.new(seed, has_pharmacist: true, has_trays: true)
  mission = records_of(world, seed).read()
  for until in -1..=model.length {
    expect_same(review.all_lots(mission, until), world.lots_at(until))
  }
}

// What returns did to a lot, in the ways that are easy to get wrong.
fn effects_of_returns(found: Assessment) -> List<Text> {
  var effects = List<Text>()
  if found.lot.ending is some(:returned(_)) { effects.push("returned {found.status.name}") }
  if not found.lot.leftovers.is_empty() { effects.push("mixed {found.status.name}") }
  if found.worst_totals.unknown > found.own_totals.unknown { effects.push("unknown") }
  if found.worst_totals.hot > found.own_totals.hot { effects.push("hot") }
  if found.worst_totals.mkt != found.own_totals.mkt { effects.push("mkt") }
  if found.worst_peaks.extremes != found.own_exposure.peaks.extremes { effects.push("range") }
  effects
}

test "the model's trays often change their cartons' figures, in every section" {
  set_time_limit(120s)
  var effects = Map<Text, Int>()
  for seed in 0..300 {
    world = World.new(seed, has_pharmacist: true, has_trays: true)
    actual = review.all_lots(records_of(world, seed).read(), model.length)
    expect model_report.summary(world, model.length).ends_with(report.summary(actual))
    for effect in actual.flat_map(effects_of_returns) { effects.increment(effect) }
  }

  for status in ["hold", "rejected", "released", "finished"] {
    expect effects["returned {status}"] > 20 and effects["mixed {status}"] > 20
  }

  expect ["unknown", "hot", "mkt", "range"].all(figure => effects[figure] > 100)
}

// How a lot's trays bear on its release, in the ways that are easy to get wrong.
fn effects_of_trays(lot: ModelLot, lots: [ModelLot]) -> List<Text> {
  late = lot.late_held_trays()
  var effects = List<Text>()
  if lot.status() == "hold" and ModelLot { ..lot, held_trays: [] }.status() == "released" {
    effects.push(if late.size > 1 { "held by several" } else { "held by one" })
    if lot.held_trays.all(each => each.0 < lot.created) { effects.push("inherited") }
  }

  held = lots.filter(each => each.status() == "hold").map(each => each.name)
  if lot.status() == "released" and lot.leftovers.any(each => held.has(each.name)) {
    effects.push(if lot.held_trays.is_empty() { "held inside a tray" } else { "released since" })
  }

  effects
}

test "a released carton has the model's verdict and reasons, whatever its trays' are" {
  set_time_limit(120s)
  var effects = Map<Text, Int>()
  for seed in 0..400 {
    world = World.with_hot_carton(seed)
    until = 20 + seed % 5
    expected = world.lots_at(until)
    mission = records_of(world, seed).read()
    actual = review.all_lots(mission, until)
    expect_same(actual, expected)
    expect model_report.summary(world, until).ends_with(report.summary(actual))
    for lot in expected {
      expect model_report.journey(world, until, lot)
        .ends_with(report.journey(mission, review.one_lot(mission, lot.name, until), until))
    }

    for effect in expected.flat_map(lot => effects_of_trays(lot, expected)) {
      effects.increment(effect)
    }
  }

  expect effects.size == 5 and effects.all((_, count) => count > 10)
}
