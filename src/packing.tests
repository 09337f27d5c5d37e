import ./samples { Step, replayed }

// Lot A is received into the box at minute 0, and then these events follow.
fn after(events: [Step]) -> Packing {
  received: Step = (0, "A", :receive("oxytocin", "box"))
  replayed(["box", "crate", "depot", "truck"], [received] + events)
}

fn Packing.route(self, name: Str) -> Text {
  lot = @lots[name]
  var legs = List<Text>(), minute = lot.start
  while minute < 100 {
    leg = @leg(lot, minute, 100)
    legs.push("{leg.from} {leg.places.join("/")}")
    minute = leg.until
  }

  legs.join(", ")
}

test "a lot goes where its box goes, for as long as it's inside" {
  packing = after([
    (10, "box", :move("crate")),
    (20, "crate", :move("truck")),
    (30, "A", :move("depot")),
    (40, "crate", :move("depot")),
  ])

  expect packing.route("A") == "0 box, 10 box/crate, 20 box/crate/truck, 30 depot"
}

test "a split lot has its ancestors' history up to the split, and none of it after" {
  packing = after([
    (10, "B", :split("A", "crate")),
    (20, "A", :move("depot")),
    (30, "B", :move("depot")),
    (30, "C", :split("B", "truck")),
    (30, "B", :finish),
  ])

  expect packing.route("A") == "0 box, 20 depot"
  expect packing.route("C") == "0 box, 10 crate, 30 truck"
  expect packing.lots["C"].product == "oxytocin" and packing.lots["C"].ending is none
}

test "a lot can't start afresh under its old name" {
  expect after([(5, "A", :receive("oxytocin", "box"))]) fails :name_taken("A")
  expect after([(5, "A", :finish), (6, "A", :receive("oxytocin", "box"))]) fails :name_taken("A")
  expect after([(5, "B", :split("A", "box")), (6, "A", :split("B", "box"))]) fails :name_taken("A")
}

test "a history that can't have happened is refused" {
  expect after([(5, "crate", :receive("oxytocin", "box"))]) fails :name_taken("crate")
  expect after([(5, "B", :move("box"))]) fails :no_such_item("B")
  expect after([(5, "B", :split("box", "crate"))]) fails :no_such_lot("box")
  expect after([(5, each("A", "box"), :move("moon"))]) fails :no_such_place("moon")
  expect after([(5, "B", :split("A", "A"))]) fails :no_such_place("A")
  expect after([(0, "A", :move("crate"))]) fails :moved_twice("A")
  expect after([(5, "box", :move("crate")), (5, "box", :move("depot"))]) fails :moved_twice("box")
}

test "nothing happens to a finished lot" {
  expect after([(5, "A", :finish), (6, "A", :move("crate"))]) fails :finished("A")
  expect after([(5, "A", :finish), (6, "B", :split("A", "crate"))]) fails :finished("A")
  expect after([(5, "A", :finish), (6, "A", :finish)]) fails :finished("A")
}

test "a returned lot counts as finished, and its parent stays where it is" {
  returned: List<Step> = [(5, "B", :split("A", "crate")), (5, "B", :return_to_parent)]
  expect after(returned).route("A") == "0 box"
  expect after(
    returned + [(6, "B", each(Action.move("box"), Action.finish, Action.return_to_parent))]
  ) fails :finished("B")
  expect after(returned + [(6, "C", :split("B", "box"))]) fails :finished("B")
  expect after(returned + [(6, "B", :split("A", "box"))]) fails :name_taken("B")
}

test "a return stays direct for a later split, and isn't for a lot that came inside another" {
  packing = after([
    (5, "B", :split("A", "box")),
    (5, "C", :split("B", "box")),
    (6, "C", :return_to_parent),
    (6, "B", :return_to_parent),
    (7, "D", :split("A", "box")),
    (8, "D", :return_to_parent),
  ])

  leftovers = packing.lots[each("A", "D")].leftovers
  expect leftovers["B"] == Arrival { minute: 6, is_direct: true }
  expect leftovers["C"] == Arrival { minute: 6, is_direct: false }
}

test "a lot can't be returned to a finished parent" {
  expect after([
    (5, "B", :split("A", "box")),
    (6, "A", :finish),
    (6, "B", :return_to_parent),
  ]) fails :finished("A")
}

test "a box can't be inside itself" {
  expect after([(5, "box", :move("box"))]) fails :inside_itself("box")
  expect after([
    (5, "box", :move("crate")),
    (6, "crate", :move("truck")),
    (7, "truck", :move("box")),
  ]) fails :inside_itself("truck")
}
