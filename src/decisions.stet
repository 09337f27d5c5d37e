// A pharmacist's releases and rejections, and which of them stands for each lot over time.
import ./allowances { Allowance }
import ./minutes { Minute, Minutes }
import ./packing { Lot }
import ./temperatures { Celsius }
import ./timeline { Timeline }

// The limits that a pharmacist accepts. Where there's none, the product's applies.
pub data Accepted {
  absolute_min: Celsius? = none,
  absolute_max: Celsius? = none,
  max_hot_time: Minutes? = none,
  max_mkt: Celsius? = none,
  max_unknown_time: Minutes? = none,
}

pub fn Accepted.applied_to(self, product: Allowance) -> Allowance {
  // Each limit is the one that's stated, or else the product's.
  claim result.absolute_min == (@absolute_min else product.absolute_min)
    and result.absolute_max == (@absolute_max else product.absolute_max)
    and result.hot_above == product.hot_above
    and result.max_hot_time == (@max_hot_time else product.max_hot_time)
    and result.max_mkt == (@max_mkt else product.max_mkt)
    and result.max_unknown_time == (@max_unknown_time else product.max_unknown_time)

  Allowance {
    absolute_min: @absolute_min else product.absolute_min,
    absolute_max: @absolute_max else product.absolute_max,
    hot_above: product.hot_above,
    max_hot_time: @max_hot_time else product.max_hot_time,
    max_mkt: @max_mkt else product.max_mkt,
    max_unknown_time: @max_unknown_time else product.max_unknown_time,
  }
}

pub type Ruling = release(Accepted) | reject

pub data Decision { minute: Minute, lot: Text, pharmacist: Text, ruling: Ruling }
pub data Entry { decision: Decision, line: Int }

pub table Conflict | complaint: Str {
  no_such_lot      | "isn't a lot that has been received or split off by then"
  decided_twice    | "is decided twice in the same minute"
  already_rejected | "is already rejected by then"
}

pub data Contradiction { conflict: Conflict, entry: Entry }

// For each lot, the decision that stands at each minute, whether it's the lot's own or inherited.
type Standing = Map<Text, Timeline<Decision>>

pub type Decisions { standing: Standing, pub readonly latest: Minute? }

pub fn empty() -> Decisions { Decisions { standing: Map(), latest: none } }

pub fn Decisions.at(self, name: Str, minute: Minute) -> Decision? {
  decided = try @standing.get(name)
  decided.value_at(minute)
}

// `lots` has to list each lot after its parent, as a packing history does.
pub fn replay(lots: Map<Text, Lot>, entries: [Entry]) -> Decisions {
  by_lot = entries.group_by(entry => entry.decision.lot)
  for entry in entries {
    if not (lots.get(entry.decision.lot) is some(lot) and lot.created <= entry.decision.minute) {
      fail Contradiction { conflict: :no_such_lot, entry }
    }
  }

  var standing: Standing = Map()
  for name, lot in lots {
    inherited = if lot.parent is some(parent) {
      standing[parent].value_at(lot.created)
    } else {
      none
    }

    own = (by_lot.get(name) else []).sorted_by(entry => entry.decision.minute)
    standing[name] = replay_lot(lot.created, inherited, own)
  }

  Decisions { standing, latest: entries.map(entry => entry.decision.minute).max() }
}

// Starts from what a lot inherited, and takes its own decisions in order of time.
fn replay_lot(created: Minute, inherited: Decision?, own: [Entry]) -> Timeline<Decision> {
  var decided = timeline.empty<Decision>()
  decided.set(created, inherited)
  for index, entry in own {
    minute = entry.decision.minute
    if index > 0 and own[index - 1].decision.minute == minute {
      fail Contradiction { conflict: :decided_twice, entry }
    }

    if decided.value_at(minute)?.ruling == :reject {
      fail Contradiction { conflict: :already_rejected, entry }
    }

    decided.set(minute, entry.decision)
  }

  decided
}
