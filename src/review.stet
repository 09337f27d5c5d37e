// Decides which lots to hold, and in what order to use the rest.
import ./allowances { Allowance, Concern }
import ./decisions { Decision, Decisions }
import ./exposure {
  Exposure, Totals, could_be_mkt, count_above, count_logged, total_heat, was_averaged,
}
import ./journey { Tracking }
import ./minutes { Minute, Minutes }
import ./packing { Lot }
import ./peaks { Peaks }
import ./routes
import ./survey { Survey }
import ./temperatures { Celsius, Extremes }

pub data Mission {
  allowances: Map<Text, Allowance>,
  tracking: Tracking,
  decisions: Decisions = decisions.empty(),
}

pub type Status = hold | rejected | released | usable | finished | upcoming

pub data Assessment {
  name: Text,
  lot: Lot,
  allowance: Allowance,
  finished: Minute?,       // when it was finished, unless that's after the review
  own_exposure: Exposure,  // of its own journey, as if it had taken nothing back
  own_totals: Totals,
  worst_totals: Totals,  // the highest that any of its vials may have
  worst_peaks: Peaks,    // the most extreme that it or any of its leftovers met
  concerns: List<Concern>,
  uncovered: List<Concern>,  // those that no release covers
  decision: Decision?,       // the one that stands at the review
  held_tray: Text?,          // the first held lot that it took back after its release
  status: Status,
}

type Verdicts = Map<Text, Status>

// Whether the readings that count for a lot's minutes meet the limits that `decision` accepts, if
// it's a release. From its minute on, or if it isn't one, they have to meet the product's.
spec fn Mission.is_excused(
  self,
  lot: Lot,
  from: Int,
  until: Minute,
  product: Allowance,
  decision: Decision?,
) -> Bool {
  every minute in from..min(until, lot.finished() else until) {
    every reading: Extremes {
      if @tracking.checks(lot, minute, reading) {
        if decision is some(Decision { minute: released, ruling: :release(limits), .. })
            and minute < released {
          limits.applied_to(product).admits(reading)
        } else {
          product.admits(reading)
        }
      }
    }
  }
}

// Whether the readings that a lot's leftovers met while they were away are within these limits.
spec fn Mission.admits_leftovers(self, limits: Allowance, lot: Lot, until: Minute) -> Bool {
  @tracking.are_leftovers_between(lot, until, limits.absolute_min, limits.absolute_max)
}

// Whether `decision` is a release that covers the lot's totals, its readings and its leftovers'.
spec fn Mission.is_covered(
  self,
  lot: Lot,
  until: Minute,
  totals: Totals,
  decision: Decision?,
) -> Bool {
  product = @allowances.get(lot.product) else return false
  some(Decision { ruling: :release(limits), .. }) = decision else return false
  accepted = limits.applied_to(product)
  accepted.admits_totals(totals)
    and @is_excused(lot, lot.start, until, product, decision)
    and @admits_leftovers(accepted, lot, until)
}

// Whether `decision` is a release, and the lot took `tray` back after its minute.
spec fn is_late(tray: Text, lot: Lot, decision: Decision?, until: Minute) -> Bool {
  decision is some(Decision { minute: released, ruling: :release(_), .. })
    and lot.took_back(tray) is some(returned)
    and released < returned <= until
}

// Whether it has a held tray exactly when `others` hold a lot that it took back after its release.
spec fn Assessment.heeds_trays(self, others: [Assessment], until: Minute) -> Bool {
  if @held_tray is some(held) {
    is_late(held, @lot, @decision, until)
      and any other in others { other.name == held and other.status is :hold }
  } else {
    every tray: Text {
      if is_late(tray, @lot, @decision, until) {
        any other in others { other.name == tray and other.status is not :hold }
      }
    }
  }
}

// Whether `found` is the lot's own decision, unless only one of its leftovers' is a rejection.
spec fn Mission.stands(self, found: Decision?, name: Text, lot: Lot, until: Minute) -> Bool {
  own = @decisions.at(name, until)
  is_tainted = any each: Text {
    lot.has_leftover(each, until) and @decisions.at(each, until)?.ruling == :reject
  }

  if own?.ruling == :reject or not is_tainted { return found == own }
  found?.ruling == :reject and any each: Text {
    lot.has_leftover(each, until) and @decisions.at(each, until) == found
  }
}

// Whether an assessment counts each minute of its lot's journey once, and has the verdict that
// those minutes call for.
spec fn Mission.is_right(self, found: Assessment, until: Minute) -> Bool {
  lot = @tracking.packing.lots.get(found.name) else return false
  allowance = @allowances.get(lot.product) else return false
  end = min(until, lot.finished() else until)
  minutes = @tracking.minutes_between(lot, lot.start, end)
  exists = lot.created <= until
  is_finished = lot.finished() is some(minute) and minute <= until
  is_met = allowance.is_met(minutes, found.own_exposure.peaks, found.own_totals.mkt)
    and allowance.admits_totals(found.worst_totals)
    and @admits_leftovers(allowance, lot, until)
  is_rejected = found.decision?.ruling == :reject
  is_covered =
    @is_covered(lot, until, found.worst_totals, found.decision) and found.held_tray is none

  identical(found.lot, lot)
    and found.allowance == allowance
    and @tracking.is_measured(found.own_exposure, lot, lot.start, end)
    and could_be_mkt(found.own_totals.mkt, minutes)
    and found.own_totals.unknown == minutes.count(minute => minute is none)
    and found.own_totals.hot == count_above(minutes, allowance.hot_above)
    and found.worst_totals.is_at_least(found.own_totals)
    and (found.worst_totals == found.own_totals or any name: Text { lot.has_leftover(name, until) })
    and found.finished == (if is_finished { lot.finished() } else { none })
    and @stands(found.decision, found.name, lot, until)
    and (found.status is :rejected) == (exists and is_rejected)
    and (found.status is :hold) == (exists and not is_rejected and not is_met and not is_covered)
    and (found.status is :released) == (exists and not is_met and is_covered)
    and (found.status is :usable) == (exists and not is_rejected and is_met and not is_finished)
    and (found.status is :finished) == (exists and not is_rejected and is_met and is_finished)
    and found.is_offered()
      == (exists and not is_rejected and not is_finished and (is_met or is_covered))
}

// Whether it's right, and its MKT and its vials' times come from the right minutes too.
spec fn Mission.is_assessed(self, found: Assessment, until: Minute) -> Bool {
  @is_right(found, until)
    and was_averaged(found.own_exposure.counted, found.own_totals.mkt)
    and (found.lot.leftovers_by(until).is_empty()
      or routes.hides_no_time(
        found.worst_totals,
        routes.stages_of(@tracking.packing, found.name, until),
        @tracking,
        found.allowance.hot_above,
      ))
}

// `verdicts` has to have each lot that this one took back after its release.
fn Mission.judge(
  self,
  name: Str,
  until: Minute,
  verdicts: Verdicts,
  edit survey: Survey,
) -> Assessment {
  proved require identical(survey.tracking, @tracking)
  claim identical(survey.tracking, @tracking)
  claim result.name == name and @is_right(result, until)
  claim was_averaged(result.own_exposure.counted, result.own_totals.mkt)
  claim is_held_tray(result.held_tray, result.lot, result.decision, until, verdicts)

  // Whatever C answers, no lot is within its allowances if it's known to have frozen or overheated.
  // That holds up to the moment that it leaves each place, and for a finished lot too.
  claim if result.status is :usable | :finished {
    @tracking.stays_between(
      result.lot,
      result.lot.start,
      min(until, result.lot.finished() else until),
      @allowances[result.lot.product].absolute_min,
      @allowances[result.lot.product].absolute_max,
    )
  }

  // Whichever loggers failed, the nearest reading around such a lot was always within its limits.
  claim if result.status is :usable | :finished {
    every minute in result.lot.start..min(until, result.lot.finished() else until) {
      every reading: Extremes {
        if @tracking.is_nearest(reading, result.lot, minute) {
          @allowances[result.lot.product].absolute_min <= reading.coldest
            and reading.hottest <= @allowances[result.lot.product].absolute_max
        }
      }
    }
  }

  // A release is no blank check. Whichever loggers failed, the nearest reading around the lot was
  // always within what the pharmacist accepted, and since then within the product's own limits.
  claim if result.status is :released {
    result.decision is some(Decision { minute: released, ruling: :release(limits), .. })
      and every minute in result.lot.start..min(until, result.lot.finished() else until) {
        every reading: Extremes {
          if @tracking.is_nearest(reading, result.lot, minute) {
            (result.allowance.absolute_min <= reading.coldest
                or (minute < released
                  and limits.absolute_min is some(lowest)
                  and lowest <= reading.coldest))
              and (reading.hottest <= result.allowance.absolute_max
                or (minute < released
                  and limits.absolute_max is some(highest)
                  and reading.hottest <= highest))
          }
        }
      }
  }

  // Nobody is told to use a lot that's rejected, held, finished or not yet there.
  claim if result.is_offered() {
    @decisions.at(name, until)?.ruling != :reject
      and result.status is not :hold
      and result.lot.created <= until
      and not (result.lot.finished() is some(minute) and minute <= until)
  }

  // Going back in the carton clears nothing. Nobody is told to use the vials of a rejected lot, or,
  // without a release, those of one that froze or overheated while it was away.
  claim every returned, tray in @tracking.packing.lots {
    if result.is_offered() and result.lot.has_leftover(returned, until) {
      @decisions.at(returned, until)?.ruling != :reject
        and (result.status is :released
          or @tracking.stays_between(
            tray,
            tray.created,
            min(until, tray.finished() else until),
            result.allowance.absolute_min,
            result.allowance.absolute_max,
          ))
    }
  }

  // Nor does it reset the hot or unknown time of any vial, whichever trays it went out on.
  claim result.lot.leftovers_by(until).is_empty()
    or routes.hides_no_time(
      result.worst_totals,
      routes.stages_of(@tracking.packing, name, until),
      @tracking,
      result.allowance.hot_above,
    )

  // Nobody is told to use a lot whose plain average, rounded down, is over the limit for its MKT.
  claim if result.status is :usable and count_logged(result.own_exposure.counted) > 0 {
    total_heat(result.own_exposure.counted)
      < (result.allowance.max_mkt.units + 1) * count_logged(result.own_exposure.counted)
  }

  lot = @tracking.packing.lots[name]
  allowance = @allowances[lot.product]
  finished = lot.finished_by(until)
  end = finished else until
  total = survey.measure(name, lot.start, max(lot.start, end))
  proof journey.measured_peaks(@tracking, total, lot, lot.start, end)
  prove every minute in lot.start..end {
    every reading: Extremes {
      if @tracking.is_nearest(reading, lot, minute) { @tracking.checks(lot, minute, reading) }
    }
  } by {
    journey.nearest_counts(@tracking, lot, minute)
  }

  own = total.totals(allowance.hot_above)
  worst = routes.worst(edit survey, name, until, allowance.hot_above, own)
  readings = survey.worst_peaks(lot, total, until)
  concerns = allowance.concerns(readings, worst)
  prove allowance.admits_all(readings)
    == (allowance.admits_all(total.peaks) and @admits_leftovers(allowance, lot, until))
  proof allowances.met_in_two_parts(allowance, total, own)
  prove concerns.is_empty()
    == (allowance.is_met(total.counted, total.peaks, own.mkt)
      and allowance.admits_totals(worst)
      and @admits_leftovers(allowance, lot, until))
  decision = @decision_for(name, lot, until)
  uncovered = if concerns.is_empty() {
    concerns
  } else {
    @left_by_release(decision, name, until, readings, worst, edit survey) else concerns
  }

  held_tray = first_held_tray(lot, decision, until, verdicts)
  status = status_of(lot, concerns, uncovered.is_empty() and held_tray is none, decision, until)
  Assessment {
    name,
    lot,
    allowance,
    finished,
    own_exposure: total,
    own_totals: own,
    worst_totals: worst,
    worst_peaks: readings,
    concerns,
    uncovered,
    decision,
    held_tray,
    status,
  }
}

// A lot is rejected along with any of its leftovers, since they can't be told from the rest of it.
fn Mission.decision_for(self, name: Str, lot: Lot, until: Minute) -> Decision? {
  claim @stands(result, name, lot, until)

  own = @decisions.at(name, until)
  if own?.ruling == :reject { return own }
  rejections = lot.leftovers_by(until)
    .filter_map(returned => @decisions.at(returned, until))
    .filter(decision => decision.ruling is :reject)
  earliest = rejections.min_by(decision => (decision.minute, decision.lot)) else return own
  earliest
}

// The reasons to hold a lot that `decision` doesn't cover, or none if it isn't a release.
fn Mission.left_by_release(
  self,
  decision: Decision?,
  name: Str,
  until: Minute,
  readings: Peaks,
  totals: Totals,
  edit survey: Survey,
) -> List<Concern>? {
  proved require identical(survey.tracking, @tracking), @tracking.packing.lots.has(name)
  proved require @tracking.has_peaks(readings, @tracking.packing.lots[name], until)
  claim identical(survey.tracking, @tracking)
  claim (result is some(left) and left.is_empty())
    == @is_covered(@tracking.packing.lots[name], until, totals, decision)

  some(Decision { minute, ruling: :release(limits), .. }) = decision else return none
  lot = @tracking.packing.lots[name]
  product = @allowances[lot.product]
  end = lot.end_by(until)
  released = min(minute, end)  // A lot may be released after it's finished.
  later = survey.measure(name, released, end)
  accepted = limits.applied_to(product)
  proof journey.measured_peaks(@tracking, later, lot, released, end)
  prove accepted.admits_all(readings)
    == (@tracking.stays_between(lot, lot.start, end, accepted.absolute_min, accepted.absolute_max)
      and @admits_leftovers(accepted, lot, until))
  product.uncovered(accepted, readings, later.peaks, totals)
}

// Whether `found` is a late tray that's held, or is none and no late tray is.
spec fn is_held_tray(
  found: Text?,
  lot: Lot,
  decision: Decision?,
  until: Minute,
  verdicts: Verdicts,
) -> Bool {
  if found is some(held) {
    is_late(held, lot, decision, until) and verdicts.get(held) == :hold
  } else {
    every tray: Text {
      if is_late(tray, lot, decision, until) {
        verdicts.get(tray) is some(status) and status is not :hold
      }
    }
  }
}

// A release can't speak for what came back after it, so each such tray's own verdict counts.
fn first_held_tray(lot: Lot, decision: Decision?, until: Minute, verdicts: Verdicts) -> Text? {
  claim is_held_tray(result, lot, decision, until, verdicts)

  held = late_trays(lot, decision, until).filter(tray => verdicts[tray] is :hold)
  held.min_by(tray => (lot.leftovers[tray].minute, tray))
}

fn late_trays(lot: Lot, decision: Decision?, until: Minute) -> List<Text> {
  claim every tray: Text { result.has(tray) == is_late(tray, lot, decision, until) }

  some(Decision { minute, ruling: :release(_), .. }) = decision else return []
  lot.leftovers_by(until)
    .filter(tray => lot.leftovers[tray].is_direct and lot.leftovers[tray].minute > minute)
}

// A finished lot can be held too, since it may have reached patients.
fn status_of(
  lot: Lot,
  concerns: [Concern],
  is_covered: Bool,
  decision: Decision?,
  until: Minute,
) -> Status {
  if lot.created > until { return :upcoming }
  if decision?.ruling == :reject { return :rejected }
  if not concerns.is_empty() {
    return if is_covered { :released } else { :hold }
  }

  if lot.finished_by(until) is none { :usable } else { :finished }
}

// Whether the lot is held, or is rejected and still in stock.
pub fn Assessment.needs_action(self) -> Bool {
  claim result == (@status is :hold or (@status is :rejected and @finished is none))

  match @status {
    :hold => true
    :rejected => @finished is none
    :released | :usable | :finished | :upcoming => false
  }
}

pub fn Assessment.is_offered(self) -> Bool { @status is :released | :usable and @finished is none }

pub fn Assessment.logged(self) -> Minutes {
  claim result + @worst_totals.unknown == @own_exposure.counted.size

  @own_exposure.logged() + @own_exposure.unknown - @worst_totals.unknown
}

// The most hot time that the lot can have had.
fn Assessment.worst_case(self) -> Int { @worst_totals.hot + @worst_totals.unknown }

// How many of the lot's minutes were hot or unknown.
spec fn Assessment.at_risk(self) -> Int { @worst_totals.hot + @worst_totals.unknown }

// Released lots come before the others, and in each group, those with most time at risk.
spec fn Assessment.may_precede(self, other: Assessment) -> Bool {
  if (@status is :released) == (other.status is :released) {
    @at_risk() >= other.at_risk()
  } else {
    @status is :released
  }
}

// A lot's verdict can depend on its trays', so `names` has to list it after them.
fn Mission.assess_in_order(self, names: [Text], until: Minute) -> List<Assessment> {
  claim result.map(each => each.name) == names
  claim every each in result { @is_assessed(each, until) }
  claim every each in result { each.heeds_trays(result, until) }

  var assessments = List<Assessment>(), verdicts: Verdicts = Map(), survey = Survey.new(@tracking)
  for name in names {
    invariant every done, status in verdicts {
      any each in assessments { each.name == done and each.status == status }
    }

    // Families share nothing, so only one at a time is kept in memory.
    if assessments.last()?.lot.family != @tracking.packing.lots[name].family {
      survey = Survey.new(@tracking)
    }

    assessment = @judge(name, until, verdicts, edit survey)
    verdicts[name] = assessment.status
    assessments.push(assessment)
  }

  assessments
}

// Assesses one lot, and no others unless its verdict depends on them.
pub fn Mission.assess(self, name: Str, until: Minute) -> Assessment {
  claim result.name == name and @is_assessed(result, until)
  claim any Mission.assess_in_order(_, _, _) returned others {
    result.heeds_trays(others, until) and every each in others {
      @is_assessed(each, until) and each.heeds_trays(others, until)
    }
  }

  lot = @tracking.packing.lots[name]
  has_late_trays = not late_trays(lot, @decisions.at(name, until), until).is_empty()
  trays: List<Text> = if has_late_trays { lot.leftovers_by(until) } else { [] }
  @assess_in_order(trays + [copy name], until)[trays.size]
}

// Returning a held lot never leaves its carton offered on a release from an earlier minute.
spec fn clears_no_held_tray(all: [Assessment], until: Minute) -> Bool {
  every carton in all, tray in all {
    if carton.status is :released
        and tray.status is :hold
        and carton.lot.took_back(tray.name) is some(returned)
        and returned <= until {
      carton.decision is some(release) and release.minute >= returned
    }
  }
}

proof fn one_verdict_each(all: [Assessment], lots: Map<Text, Lot>, until: Minute) {
  require is_permutation(all.map(each => each.name), lots.keys())
  require every each in all { each.heeds_trays(all, until) }
  require every each in all {
    if each.status is :released {
      each.held_tray is none and each.decision?.ruling is some(:release(_))
    }
  }

  claim clears_no_held_tray(all, until)

  prove every i in 0..all.size, j in 0..i {
    all.map(each => each.name)[i] != all.map(each => each.name)[j]
  }
}

// Assesses every lot. They're grouped by product, each in the order that its lots should be used.
pub fn Mission.review(self, until: Minute) -> List<Assessment> {
  claim is_permutation(result.map(each => each.name), @tracking.packing.lots.keys())
  claim every each in result { @is_assessed(each, until) }
  claim every each in result { each.heeds_trays(result, until) }
  claim clears_no_held_tray(result, until)
  claim every i in 0..result.size, j in 0..i {
    if result[j].lot.product == result[i].lot.product { result[j].may_precede(result[i]) }
  }

  // A lot has all of its trays' leftovers and the trays too, so this puts it after them.
  lots = @tracking.packing.lots
  names = lots.keys().sorted_by(name => (lots[name].family, lots[name].leftovers.size))
  var assessments = @assess_in_order(names, until)
  assessments.sort_by(each => {
    // With no log, assume the worst.
    warmth = each.worst_totals.mkt.map(mkt => mkt.units) else Int.max_value()
    (each.lot.product, each.status is not :released, -each.worst_case(), -warmth, each.name)
  })

  proof one_verdict_each(assessments, lots, until)
  assessments
}
