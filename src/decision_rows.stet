// Takes the rows of decisions.csv to the decisions that stand for each lot.
part of records

table Choice | columns: Str {
  release    | "at least one limit"
  reject     | "no limits"
}

Choice is Shown, FromText {
  misfit = "must be release or reject"
  fn text(self) -> Text { @name }
  fn read(text: Str) -> Choice? { Choice.from_name(text) }
}

data DecisionRow {
  time: WrittenTime,
  lot: Name,
  decision: Choice,
  by: Name,
  absolute_min: Celsius?,
  absolute_max: Celsius?,
  max_hot_time: WrittenLength?,
  max_mkt: Celsius?,
  max_unknown_time: WrittenLength?,
}

DecisionRow is csv.Csv

fn DecisionRow.to_ruling(self) -> Ruling? {
  accepted = Accepted {
    absolute_min: @absolute_min,
    absolute_max: @absolute_max,
    max_hot_time: @max_hot_time?.minutes,
    max_mkt: @max_mkt,
    max_unknown_time: @max_unknown_time?.minutes,
  }

  has_limit = accepted != Accepted {}
  match (@decision, has_limit) {
    (:release, true) => :release(accepted)
    (:reject, false) => :reject
    else => none
  }
}

spec fn DecisionRow.is_read_as(self, read: Decision) -> Bool {
  (read.minute, read.lot, read.pharmacist) == (@time.minute, @lot, @by) and match read.ruling {
    :reject => @decision is :reject
    :release(accepted) => @decision is :release
      and (accepted.absolute_min, accepted.absolute_max) == (@absolute_min, @absolute_max)
      and accepted.max_hot_time == @max_hot_time?.minutes
      and accepted.max_mkt == @max_mkt
      and accepted.max_unknown_time == @max_unknown_time?.minutes
  }
}

// There's an entry for each decision's row, and for nothing else.
spec fn are_the_decision_rows(entries: [decisions.Entry]) -> Bool {
  (every csv.Reader.decode<DecisionRow>(_, _) returned row {
    any entry in entries { row.is_read_as(entry.decision) }
  })
    and every entry in entries {
      any csv.Reader.decode<DecisionRow>(_, _) returned row { row.is_read_as(entry.decision) }
    }
}

spec fn is_as_decided(decided: Decisions, packing: Packing) -> Bool {
  any read_decision_entries(_, _, _) returned entries {
    are_the_decision_rows(entries) and decided.follows(packing.lots, entries)
  }
}

fn read_decisions(sheet: Sheet, products: Map<Text, Allowance>, packing: Packing) -> Decisions {
  claim if succeeds { is_as_decided(result, packing) }

  entries = read_decision_entries(sheet, products, packing)
  decisions.replay(packing.lots, entries) catch decisions.Contradiction(found) {
    fail sheet.mistake(found.entry.line, "{found.entry.decision.lot} {found.conflict.complaint}")
  }
}

fn read_decision_entries(
  sheet: Sheet,
  products: Map<Text, Allowance>,
  packing: Packing,
) -> List<decisions.Entry> {
  claim if succeeds {
    are_the_decision_rows(result) and last Rows<DecisionRow>.next(_) returned none
  }

  var entries = List<decisions.Entry>()
  var rows = sheet.rows<DecisionRow>()
  while rows.next() is some((row, line)) {
    invariant are_the_decision_rows(entries)

    ruling = row.to_ruling()
      else fail sheet.mistake(line, "{row.decision.name} takes {row.decision.columns}")
    if ruling is :release(accepted)
        and packing.lots.get(row.lot) is some(lot)
        and not accepted.applied_to(products[lot.product]).is_as_lenient_as(products[lot.product]) {
      fail sheet.mistake(line, "a limit is stricter than the one for {lot.product}")
    }

    decision = Decision { minute: row.time.minute, lot: row.lot, pharmacist: row.by, ruling }
    entries.push(decisions.Entry { decision, line })
  }

  entries
}
