import ./samples { Step, replayed }

const release = Ruling.release(Accepted { absolute_max: 45 })

// A is received at minute 10. B and C are split from it at 20 and 30, and D from C at 40.
fn after(rows: [(Minute, Text, Ruling)]) -> Decisions {
  events: List<Step> = [
    (10, "A", :receive("p", "box")),
    (20, "B", :split("A", "box")),
    (30, "C", :split("A", "box")),
    (40, "D", :split("C", "box")),
    (50, "A", :finish),
  ]

  history = replayed(["box"], events)
  var entries = List<Entry>()
  for index, (minute, lot, ruling) in rows {
    entries.push(Entry {
      decision: Decision { minute, lot, pharmacist: "Ann", ruling },
      line: index + 2,
    })
  }

  replay(history.lots, entries)
}

// For each lot in turn, the lot and minute of the decision that stands.
fn Decisions.summary(self, minute: Minute) -> Text {
  names: List<Text> = ["A", "B", "C", "D"]
  names.map(name => @at(name, minute).map(found => "{found.lot}{found.minute}") else "-").join(" ")
}

fn complaint(rows: [(Minute, Text, Ruling)]) -> Text {
  _ = after(rows) catch Contradiction(e) { return "{e.entry.line} {e.conflict.name}" }
  "none"
}

test "a decision passes to lots that are split off in its minute or later" {
  ruling = each(release, Ruling.reject)
  expect after([(30, "A", ruling)]).summary(29) == "- - - -"
  expect after([(30, "A", ruling)]).summary(30) == "A30 - A30 -"
  expect after([(30, "A", ruling)]).summary(99) == "A30 - A30 A30"
  expect after([(31, "A", ruling)]).summary(99) == "A31 - - -"
}

test "a lot's own latest decision replaces the others, in whatever order they're listed" {
  var rows: List<(Minute, Text, Ruling)> = [
    (10, "A", release),
    (30, "A", release),
    (30, "C", release),
    (41, "C", :reject),
    (60, "A", :reject),
  ]
  if each(true, false) { rows.reverse() }

  expect after(rows).summary(40) == "A30 A10 C30 C30"
  expect after(rows).summary(60) == "A60 A10 C41 C30"
  expect after(rows).latest == 60
}

test "a lot can't be decided before it exists, or twice in a minute" {
  expect complaint([(19, each("B", "box", "Z"), release)]) == "2 no_such_lot"
  expect complaint([
    (20, "B", each(release, Ruling.reject)),
    (25, "A", release),
    (20, "B", release),
  ]) == "4 decided_twice"
}

test "a rejection is final, even one that's inherited in the same minute" {
  (minute, lot): (Minute, Text) = each((31, "A"), (30, "C"), (40, "D"), (99, "D"))
  ruling = each(release, Ruling.reject)
  expect complaint([(minute, lot, ruling), (30, "A", :reject)]) == "2 already_rejected"
  expect complaint([(30, "A", :reject), (minute, lot, ruling)]) == "3 already_rejected"
  expect complaint([(30, "A", :reject), (minute, "B", ruling)]) == "none"
}
