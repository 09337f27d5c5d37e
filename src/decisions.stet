// A pharmacist's releases and rejections, and which of them stands for each lot over time.
import ./allowances { Allowance }
import ./minutes { Minute, Minutes }
import ./packing { Lot }
import ./temperatures { Celsius }
import ./timeline { Timeline }

// The limits that a pharmacist accepts. Where there's none, the product's applies.
pub data Accepted {
  absolute_min: Celsius? = none,
  absolute_max: Celsius? = none,
  max_hot_time: Minutes? = none,
  max_mkt: Celsius? = none,
  max_unknown_time: Minutes? = none,
}

pub fn Accepted.applied_to(self, product: Allowance) -> Allowance {
  // Each limit is the one that's stated, or else the product's.
  claim result.absolute_min == (@absolute_min else product.absolute_min)
    and result.absolute_max == (@absolute_max else product.absolute_max)
    and result.hot_above == product.hot_above
    and result.max_hot_time == (@max_hot_time else product.max_hot_time)
    and result.max_mkt == (@max_mkt else product.max_mkt)
    and result.max_unknown_time == (@max_unknown_time else product.max_unknown_time)

  Allowance {
    absolute_min: @absolute_min else product.absolute_min,
    absolute_max: @absolute_max else product.absolute_max,
    hot_above: product.hot_above,
    max_hot_time: @max_hot_time else product.max_hot_time,
    max_mkt: @max_mkt else product.max_mkt,
    max_unknown_time: @max_unknown_time else product.max_unknown_time,
  }
}

pub type Ruling = release(Accepted) | reject

pub data Decision { minute: Minute, lot: Text, pharmacist: Text, ruling: Ruling }
pub data Entry { decision: Decision, line: Int }

pub table Conflict | complaint: Str {
  no_such_lot      | "isn't a lot that has been received or split off by then"
  decided_twice    | "is decided twice in the same minute"
  already_rejected | "is already rejected by then"
}

pub data Contradiction { conflict: Conflict, entry: Entry }

// For each lot, the decision that stands at each minute, whether it's the lot's own or inherited.
type Standing = Map<Text, Timeline<Decision>>

pub type Decisions { standing: Standing, pub readonly latest: Minute? }

pub fn empty() -> Decisions { Decisions { standing: Map(), latest: none } }

pub fn Decisions.at(self, name: Str, minute: Minute) -> Decision? {
  decided = try @standing.get(name)
  decided.value_at(minute)
}

// Whether `found` is the latest of a lot's own decisions by `minute`, or `otherwise` if it has
// none.
spec fn is_latest(
  found: Decision?,
  name: Text,
  minute: Int,
  entries: [Entry],
  otherwise: Decision?,
) -> Bool {
  if not (any each in entries { each.decision.counts(name, minute) }) { return found == otherwise }
  latest = found else return false
  latest.counts(name, minute)
    and (any each in entries { each.decision == latest })
    and every each in entries {
      if each.decision.counts(name, minute) {
        each.decision == latest or each.decision.minute < latest.minute
      }
    }
}

spec fn Decision.counts(self, name: Text, minute: Int) -> Bool {
  @lot == name and @minute <= minute
}

// Whether a lot has its own latest decision at each minute, or else the one that it inherited.
spec fn keeps_latest(
  decided: Timeline<Decision>,
  name: Text,
  created: Int,
  inherited: Decision?,
  entries: [Entry],
) -> Bool {
  every minute: Int {
    is_latest(
      decided.at(minute),
      name,
      minute,
      entries,
      if minute < created { none } else { inherited },
    )
  }
}

// Whether a rejection, be it the lot's own or inherited, stands for good.
spec fn keeps_rejections(
  decided: Timeline<Decision>,
  name: Text,
  created: Int,
  inherited: Decision?,
  entries: [Entry],
) -> Bool {
  (if inherited?.ruling == :reject {
    every minute: Int { minute < created or decided.at(minute) == inherited }
  })
    and every each in entries {
      if each.decision.lot == name and each.decision.ruling is :reject {
        every minute: Int {
          minute < each.decision.minute or decided.at(minute) == each.decision
        }
      }
    }
}

// What stood for a lot's parent in the minute of the split.
spec fn inheritance(standing: Standing, lot: Lot) -> Decision? {
  decided = try standing.get(try lot.parent)
  decided.at(lot.created)
}

spec fn is_replayed(standing: Standing, name: Text, lot: Lot, entries: [Entry]) -> Bool {
  decided = standing.get(name) else return false
  (if lot.parent is some(parent) { standing.has(parent) })
    and keeps_latest(decided, name, lot.created, inheritance(standing, lot), entries)
    and keeps_rejections(decided, name, lot.created, inheritance(standing, lot), entries)
}

spec fn is_possible(decision: Decision, lots: Map<Text, Lot>) -> Bool {
  lots.get(decision.lot) is some(lot) and lot.created <= decision.minute
}

// Whether these have the effect of every entry, and no other.
pub spec fn Decisions.follows(self, lots: Map<Text, Lot>, entries: [Entry]) -> Bool {
  (every each in entries { is_possible(each.decision, lots) })
    and every name, lot in lots { is_replayed(@standing, name, lot, entries) }
}

// Whether each lot in `line` was split from the one before it, no sooner than that one appeared,
// and none before `from`.
spec fn is_descent(line: [Text], lots: Map<Text, Lot>, from: Int) -> Bool {
  (every name in line { lots.has(name) }) and every index in 1..line.size {
    lots[line[index]].parent == line[index - 1]
      and lots[line[index]].created >= max(from, lots[line[index - 1]].created)
  }
}

// No row can undo a rejection, for its lot or for anything split from it from then on.
pub proof fn rejection_reaches_every_split(
  decided: Decisions,
  lots: Map<Text, Lot>,
  entries: [Entry],
  rejection: Entry,
  line: [Text],
  minute: Minute,
) {
  require decided.follows(lots, entries),
    entries.has(rejection),
    rejection.decision.ruling is :reject
  require line.size > 0,
    line[0] == rejection.decision.lot,
    is_descent(line, lots, rejection.decision.minute)
  require minute >= rejection.decision.minute, minute >= lots[line[line.size - 1]].created
  claim decided.at(line[line.size - 1], minute) == rejection.decision

  if line.size > 1 {
    split = lots[line[line.size - 1]].created
    rejection_reaches_every_split(decided, lots, entries, rejection, line[..line.size - 1], split)
  }
}

// `lots` has to list each lot after its parent, as a packing history does.
pub fn replay(lots: Map<Text, Lot>, entries: [Entry]) -> Decisions {
  claim if succeeds { result.follows(lots, entries) }

  by_lot = entries.group_by(entry => entry.decision.lot)
  for index, entry in entries {
    invariant every done in entries[..index] { is_possible(done.decision, lots) }

    if not (lots.get(entry.decision.lot) is some(lot) and lot.created <= entry.decision.minute) {
      fail Contradiction { conflict: :no_such_lot, entry }
    }
  }

  var standing: Standing = Map()
  for name, lot in lots {
    invariant every done: Text {
      standing.has(done) == (lots.has(done) and not _rest.has(done))
    }

    invariant every done, each in lots {
      _rest.has(done) or is_replayed(standing, done, each, entries)
    }

    inherited = if lot.parent is some(parent) {
      standing[parent].value_at(lot.created)
    } else {
      none
    }

    own = (by_lot.get(name) else []).sorted_by(entry => entry.decision.minute)
    decided = replay_lot(name, lot.created, inherited, own)

    proof others_change_nothing(decided, name, lot.created, inherited, own, entries)
    spec before = standing
    standing[name] = decided
    prove every done, each in lots {
      if before.has(done) { is_replayed(standing, done, each, entries) }
    } by {
      stays_replayed(before, standing, done, each, entries)
    }
  }

  Decisions { standing, latest: entries.map(entry => entry.decision.minute).max() }
}

proof fn others_change_nothing(
  decided: Timeline<Decision>,
  name: Text,
  created: Int,
  inherited: Decision?,
  own: [Entry],
  entries: [Entry],
) {
  require every each: Entry {
    own.has(each) == (entries.has(each) and each.decision.lot == name)
  }

  require keeps_latest(decided, name, created, inherited, own),
    keeps_rejections(decided, name, created, inherited, own)
  claim keeps_latest(decided, name, created, inherited, entries)
  claim keeps_rejections(decided, name, created, inherited, entries)
}

proof fn stays_replayed(before: Standing, after: Standing, name: Text, lot: Lot, entries: [Entry]) {
  require every done: Text {
    if before.has(done) { identical(after.get(done), before.get(done)) }
  }

  claim if is_replayed(before, name, lot, entries) { is_replayed(after, name, lot, entries) }
}

// Starts from what a lot inherited, and takes its own decisions in order of time.
fn replay_lot(
  name: Str,
  created: Minute,
  inherited: Decision?,
  own: [Entry],
) -> Timeline<Decision> {
  proved require every i in 0..own.size, j in 0..i {
    own[j].decision.minute <= own[i].decision.minute
  }

  proved require every each in own {
    each.decision.lot == name and created <= each.decision.minute
  }

  claim if succeeds {
    keeps_latest(result, name, created, inherited, own)
      and keeps_rejections(result, name, created, inherited, own)
  }

  var decided = timeline.empty<Decision>()
  decided.set(created, inherited)
  for index, entry in own {
    minute = entry.decision.minute
    if index > 0 and own[index - 1].decision.minute == minute {
      fail Contradiction { conflict: :decided_twice, entry }
    }

    if decided.value_at(minute)?.ruling == :reject {
      fail Contradiction { conflict: :already_rejected, entry }
    }

    decided.set(minute, entry.decision)
  }

  decided
}
