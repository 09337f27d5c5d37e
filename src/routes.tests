import ./samples { Step, replayed }

// The stages of a lot at `until`, each with the places in the list of those that it follows. The
// carton A is received at minute 0, and then these events follow.
fn stages_after(events: [Step], name: Str, until: Minute) -> List<Text> {
  received: Step = (0, "A", :receive("p", "box"))
  stages = stages_of(replayed(["box"], [received] + events), name, until)
  stages.map(stage => "{stage.lot} {stage.from}-{stage.until} {stage.follows}")
}

const in_turn: List<Step> = [
  (10, "B", :split("A", "box")),
  (20, "B", :return_to_parent),
  (30, "C", :split("A", "box")),
  (40, "C", :return_to_parent),
]

test "a tray that left after another came back follows that return" {
  expect stages_after(in_turn, "A", 50)
    == ["A 0-20 []", "B 0-20 []", "A 20-40 [0, 1]", "C 20-40 [0, 1]", "A 40-50 [2, 3]"]
}

test "a return after the review ends no stage" {
  expect stages_after(in_turn, "A", 39) == ["A 0-20 []", "B 0-20 []", "A 20-39 [0, 1]"]
  expect stages_after(in_turn, "A", 19) == ["A 0-19 []"]
}

test "a tray that left before another came back doesn't follow that return, even in its minute" {
  together: List<Step> = [
    (10, "B", :split("A", "box")),
    (20, "C", :split("A", "box")),
    (20, "B", :return_to_parent),
    (20, "C", :return_to_parent),
  ]

  expect stages_after(together, "A", 50)
    == ["A 0-20 []", "B 0-20 []", "A 20-20 [0, 1]", "C 0-20 []", "A 20-50 [2, 3]"]
}

test "a lot has the stages of returns into its trays and its ancestors, and of no others" {
  nested: List<Step> = [
    (1, "X", :split("A", "box")),
    (2, "Y", :split("X", "box")),
    (3, "Y", :return_to_parent),
    (10, "B", :split("A", "box")),
    (10, "C", :split("B", "box")),
    (10, "D", :split("A", "box")),
    (20, "C", :return_to_parent),
    (30, "D", :return_to_parent),
    (40, "B", :return_to_parent),
    (45, "E", :split("A", "box")),
    (48, "E", :finish),
  ]

  expect stages_after(nested, "E", 50) == [
    "B 0-20 []", "C 0-20 []", "A 0-30 []", "D 0-30 []", "A 30-40 [2, 3]", "B 20-40 [0, 1]",
    "E 40-48 [4, 5]",
  ]
}
