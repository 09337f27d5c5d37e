// Reaches one lot's verdict.
import ./allowances { Concern }
import ./assessment { Assessment, Status }
import ./decisions { Accepted, Decision }
import ./journey
import ./minutes { Minute }
import ./mission { Mission }
import ./packing { Lot }
import ./routes
import ./survey { Survey }
import ./verdict_spec {
  admits_leftovers, has_right_figures, has_traced_totals, heeds_trays, is_covered, is_late,
  meets_allowances, meets_spec, stands,
}

// The verdicts that have been reached so far.
pub type Verdicts { pub readonly all: List<Assessment> = [], statuses: Map<Text, Status> = Map() }
  claim every name, status in @statuses {
    any each in @all { each.name == name and each.status == status }
  }

pub fn Verdicts.new() -> Verdicts { Verdicts {} }

pub fn Verdicts.add(edit self, take found: Assessment) {
  claim identical(@all, old @all + [old found])

  @statuses[found.name] = found.status
  @all.push(found)
}

pub fn Verdicts.into_list(take self) -> List<Assessment> { take @all }

// The `earlier` verdicts have to include each tray that the lot took back after its release.
pub fn assess(
  mission: Mission,
  name: Str,
  until: Minute,
  earlier: Verdicts,
  edit survey: Survey,
) -> Assessment {
  proved require identical(survey.tracking, mission.tracking)
  claim identical(survey.tracking, mission.tracking)
  claim result.name == name and meets_spec(mission, result, until)
  claim has_traced_totals(mission, result, until)
  claim heeds_trays(result, earlier.all, until)

  var found = assess_without_release(mission, name, until, edit survey)

  // A release matters only to a lot that would otherwise be held.
  if found.status is :hold
      and found.decision is some(Decision { minute, ruling: :release(limits), .. }) {
    found.uncovered = left_by_release(mission, found, minute, limits, until, edit survey)
    found.held_tray = late_trays(found.lot, found.decision, until)
      .filter(tray => earlier.statuses[tray] is :hold)
      .min_by(tray => (found.lot.leftovers[tray].minute, tray))
    if found.uncovered.is_empty() and found.held_tray is none { found.status = :released }
  }

  found
}

// Measures a lot, and gives it the status that it has if no release counts.
fn assess_without_release(
  mission: Mission,
  name: Str,
  until: Minute,
  edit survey: Survey,
) -> Assessment {
  proved require identical(survey.tracking, mission.tracking)
  claim identical(survey.tracking, mission.tracking)
  claim result.name == name and has_right_figures(mission, result, until)
  claim has_traced_totals(mission, result, until)
  claim mission.tracking.has_peaks(result.worst_peaks, result.lot, until)
  claim result.concerns.is_empty() == meets_allowances(mission, result, until)
  claim stands(mission, result.decision, name, result.lot, until)
  claim result.status == status_of(result.lot, result.concerns, result.decision, until)
  claim result.held_tray is none

  lot = mission.tracking.packing.lots[name]
  allowance = mission.allowances[lot.product]
  own_exposure = survey.measure(name, lot.start, max(lot.start, lot.end_by(until)))
  own_totals = own_exposure.totals(allowance.hot_above)
  worst_totals = routes.worst_totals(edit survey, name, until, allowance.hot_above, own_totals)
  worst_peaks = survey.worst_peaks(lot, own_exposure, until)
  concerns = allowance.concerns(worst_peaks, worst_totals)
  proof allowances.met_in_two_parts(allowance, own_exposure, own_totals)
  decision = decision_for(mission, name, lot, until)
  Assessment {
    name,
    lot,
    allowance,
    finished: lot.finished_by(until),
    own_exposure,
    own_totals,
    worst_totals,
    worst_peaks,
    concerns,
    uncovered: concerns,
    decision,
    held_tray: none,
    status: status_of(lot, concerns, decision, until),
  }
}

// A lot is rejected along with any of its leftovers, since they can't be told from the rest of it.
fn decision_for(mission: Mission, name: Str, lot: Lot, until: Minute) -> Decision? {
  claim stands(mission, result, name, lot, until)

  own = mission.decisions.at(name, until)
  if own?.ruling == :reject { return own }
  rejections = lot.leftovers_by(until)
    .filter_map(returned => mission.decisions.at(returned, until))
    .filter(decision => decision.ruling is :reject)
  earliest = rejections.min_by(decision => (decision.minute, decision.lot)) else return own
  earliest
}

// A finished lot can be held too, since it may have reached patients.
fn status_of(lot: Lot, concerns: [Concern], decision: Decision?, until: Minute) -> Status {
  if lot.created > until { return :upcoming }
  if decision?.ruling == :reject { return :rejected }
  if not concerns.is_empty() { return :hold }
  if lot.finished_by(until) is none { :usable } else { :finished }
}

// The lot's concerns that its release, at `minute` and with these `limits`, doesn't cover.
fn left_by_release(
  mission: Mission,
  found: Assessment,
  minute: Minute,
  limits: Accepted,
  until: Minute,
  edit survey: Survey,
) -> List<Concern> {
  proved require identical(survey.tracking, mission.tracking)
  proved require has_right_figures(mission, found, until),
    mission.tracking.has_peaks(found.worst_peaks, found.lot, until)
  proved require found.decision?.minute == minute, found.decision?.ruling == :release(limits)
  claim identical(survey.tracking, mission.tracking)
  claim result.is_empty()
    == is_covered(mission, found.lot, until, found.worst_totals, found.decision)

  Assessment { name, lot, allowance, worst_peaks, worst_totals, .. } = found
  end = lot.end_by(until)
  released = min(minute, end)  // A lot may be released after it's finished.
  since_release = survey.measure(name, released, end)
  accepted = limits.applied_to(allowance)
  proof journey.measured_peaks(mission.tracking, since_release, lot, released, end)
  prove accepted.admits_all(worst_peaks)
    == (mission.tracking.stays_between(
      lot, lot.start, end, accepted.absolute_min, accepted.absolute_max,
    ) and admits_leftovers(mission, accepted, lot, until))
  allowance.uncovered(accepted, worst_peaks, since_release.peaks, worst_totals)
}

// A release can't speak for the trays that came back after it, so their own verdicts count.
pub fn late_trays(lot: Lot, decision: Decision?, until: Minute) -> List<Text> {
  claim every tray: Text { result.has(tray) == is_late(tray, lot, decision, until) }

  some(Decision { minute, ruling: :release(_), .. }) = decision else return []
  lot.leftovers_by(until)
    .filter(tray => lot.leftovers[tray].is_direct and lot.leftovers[tray].minute > minute)
}
