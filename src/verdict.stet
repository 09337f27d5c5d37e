// Reaches one lot's verdict.
import ./allowances { Concern }
import ./assessment { Assessment, Status }
import ./decisions { Decision }
import ./exposure { Totals }
import ./journey
import ./minutes { Minute }
import ./mission { Mission }
import ./packing { Lot }
import ./peaks { Peaks }
import ./routes
import ./survey { Survey }
import ./verdict_spec {
  admits_leftovers, is_covered, is_late, is_mkt_calculated, meets_spec, stands,
}

pub type Verdicts = Map<Text, Status>

// `verdicts` has to have each lot that this one took back after its release.
pub fn assess(
  mission: Mission,
  name: Str,
  until: Minute,
  verdicts: Verdicts,
  edit survey: Survey,
) -> Assessment {
  proved require identical(survey.tracking, mission.tracking)
  claim identical(survey.tracking, mission.tracking)
  claim result.name == name and meets_spec(mission, result, until) and is_mkt_calculated(result)
  claim is_held_tray(result.held_tray, result.lot, result.decision, until, verdicts)

  lot = mission.tracking.packing.lots[name]
  allowance = mission.allowances[lot.product]
  finished = lot.finished_by(until)
  end = finished else until
  total = survey.measure(name, lot.start, max(lot.start, end))
  proof journey.measured_peaks(mission.tracking, total, lot, lot.start, end)
  own = total.totals(allowance.hot_above)
  worst = routes.worst(edit survey, name, until, allowance.hot_above, own)
  readings = survey.worst_peaks(lot, total, until)
  concerns = allowance.concerns(readings, worst)
  prove allowance.admits_all(readings)
    == (allowance.admits_all(total.peaks) and admits_leftovers(mission, allowance, lot, until))
  proof allowances.met_in_two_parts(allowance, total, own)
  prove concerns.is_empty()
    == (allowance.is_met(total.counted, total.peaks, own.mkt)
      and allowance.admits_totals(worst)
      and admits_leftovers(mission, allowance, lot, until))
  decision = decision_for(mission, name, lot, until)
  uncovered = if concerns.is_empty() {
    concerns
  } else {
    left_by_release(mission, decision, name, until, readings, worst, edit survey) else concerns
  }

  held_tray = first_held_tray(lot, decision, until, verdicts)
  status = status_of(lot, concerns, uncovered.is_empty() and held_tray is none, decision, until)
  Assessment {
    name,
    lot,
    allowance,
    finished,
    own_exposure: total,
    own_totals: own,
    worst_totals: worst,
    worst_peaks: readings,
    concerns,
    uncovered,
    decision,
    held_tray,
    status,
  }
}

// A lot is rejected along with any of its leftovers, since they can't be told from the rest of it.
fn decision_for(mission: Mission, name: Str, lot: Lot, until: Minute) -> Decision? {
  claim stands(mission, result, name, lot, until)

  own = mission.decisions.at(name, until)
  if own?.ruling == :reject { return own }
  rejections = lot.leftovers_by(until)
    .filter_map(returned => mission.decisions.at(returned, until))
    .filter(decision => decision.ruling is :reject)
  earliest = rejections.min_by(decision => (decision.minute, decision.lot)) else return own
  earliest
}

// The reasons to hold a lot that `decision` doesn't cover, or none if it isn't a release.
fn left_by_release(
  mission: Mission,
  decision: Decision?,
  name: Str,
  until: Minute,
  readings: Peaks,
  totals: Totals,
  edit survey: Survey,
) -> List<Concern>? {
  proved require identical(survey.tracking, mission.tracking),
    mission.tracking.packing.lots.has(name)
  proved require mission.tracking.has_peaks(readings, mission.tracking.packing.lots[name], until)
  claim identical(survey.tracking, mission.tracking)
  claim (result is some(left) and left.is_empty())
    == is_covered(mission, mission.tracking.packing.lots[name], until, totals, decision)

  some(Decision { minute, ruling: :release(limits), .. }) = decision else return none
  lot = mission.tracking.packing.lots[name]
  product = mission.allowances[lot.product]
  end = lot.end_by(until)
  released = min(minute, end)  // A lot may be released after it's finished.
  later = survey.measure(name, released, end)
  accepted = limits.applied_to(product)
  proof journey.measured_peaks(mission.tracking, later, lot, released, end)
  prove accepted.admits_all(readings)
    == (mission.tracking.stays_between(
      lot, lot.start, end, accepted.absolute_min, accepted.absolute_max,
    ) and admits_leftovers(mission, accepted, lot, until))
  product.uncovered(accepted, readings, later.peaks, totals)
}

// Whether `found` is a late tray that's held, or is none and no late tray is.
spec fn is_held_tray(
  found: Text?,
  lot: Lot,
  decision: Decision?,
  until: Minute,
  verdicts: Verdicts,
) -> Bool {
  if found is some(held) {
    is_late(held, lot, decision, until) and verdicts.get(held) == :hold
  } else {
    every tray: Text {
      if is_late(tray, lot, decision, until) {
        verdicts.get(tray) is some(status) and status is not :hold
      }
    }
  }
}

// A release can't speak for what came back after it, so each such tray's own verdict counts.
fn first_held_tray(lot: Lot, decision: Decision?, until: Minute, verdicts: Verdicts) -> Text? {
  claim is_held_tray(result, lot, decision, until, verdicts)

  held = late_trays(lot, decision, until).filter(tray => verdicts[tray] is :hold)
  held.min_by(tray => (lot.leftovers[tray].minute, tray))
}

pub fn late_trays(lot: Lot, decision: Decision?, until: Minute) -> List<Text> {
  claim every tray: Text { result.has(tray) == is_late(tray, lot, decision, until) }

  some(Decision { minute, ruling: :release(_), .. }) = decision else return []
  lot.leftovers_by(until)
    .filter(tray => lot.leftovers[tray].is_direct and lot.leftovers[tray].minute > minute)
}

// A finished lot can be held too, since it may have reached patients.
fn status_of(
  lot: Lot,
  concerns: [Concern],
  is_cleared: Bool,
  decision: Decision?,
  until: Minute,
) -> Status {
  if lot.created > until { return :upcoming }
  if decision?.ruling == :reject { return :rejected }
  if not concerns.is_empty() {
    return if is_cleared { :released } else { :hold }
  }

  if lot.finished_by(until) is none { :usable } else { :finished }
}
