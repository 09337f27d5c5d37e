// Says what a lot's verdict has to be. Only claims use this, and verdict.stet is proved to meet it.
import ./allowances { Allowance }
import ./assessment { Assessment }
import ./decisions { Decision }
import ./exposure { Totals, could_be_mkt, count_above, was_averaged }
import ./minutes { Minute }
import ./mission { Mission }
import ./packing { Lot }
import ./routes
import ./temperatures { Extremes }

// What's asked of one assessment by itself. `heeds_trays` says how it depends on the others.
pub spec fn meets_spec(mission: Mission, found: Assessment, until: Minute) -> Bool {
  has_right_figures(mission, found, until)
    and stands(mission, found.decision, found.name, found.lot, until)
    and has_right_status(mission, found, until)
}

// Whether its MKT was calculated from just its own minutes, and no route through its stages has
// more hot or unknown time than it's given. This is apart from `meets_spec` because it asks about
// calls, which a lemma can't, and because nothing there should rest on `stages_of`.
pub spec fn has_traced_totals(mission: Mission, found: Assessment, until: Minute) -> Bool {
  was_averaged(found.own_exposure.counted, found.own_totals.mkt)
    and (found.lot.leftovers_by(until).is_empty()
      or routes.hides_no_time(
        found.worst_totals,
        routes.stages_of(mission.tracking.packing, found.name, until),
        mission.tracking,
        found.allowance.hot_above,
      ))
}

// Whether it's about its own lot and product, counts each minute of that lot's journey once, and
// has worse totals than that journey's only if it has leftovers.
pub spec fn has_right_figures(mission: Mission, found: Assessment, until: Minute) -> Bool {
  tracking = mission.tracking
  lot = tracking.packing.lots.get(found.name) else return false
  allowance = mission.allowances.get(lot.product) else return false
  end = min(until, lot.finished() else until)
  minutes = tracking.minutes_between(lot, lot.start, end)
  is_finished = lot.finished() is some(minute) and minute <= until
  (own, worst) = (found.own_totals, found.worst_totals)

  identical(found.lot, lot)
    and found.allowance == allowance
    and found.finished == (if is_finished { lot.finished() } else { none })
    and tracking.is_measured(found.own_exposure, lot, lot.start, end)
    and own.unknown == minutes.count(minute => minute is none)
    and own.hot == count_above(minutes, allowance.hot_above)
    and could_be_mkt(own.mkt, minutes)
    and worst.is_at_least(own)
    and (worst == own or any name: Text { lot.has_leftover(name, until) })
}

// Whether it has the status that its figures and its decision call for.
pub spec fn has_right_status(mission: Mission, found: Assessment, until: Minute) -> Bool {
  exists = found.lot.created <= until
  is_finished = found.finished is not none
  is_rejected = found.decision?.ruling == :reject
  is_met = meets_allowances(mission, found, until)
  is_cleared = is_covered(mission, found.lot, until, found.worst_totals, found.decision)
    and found.held_tray is none

  (found.status is :rejected) == (exists and is_rejected)
    and (found.status is :hold) == (exists and not is_rejected and not is_met and not is_cleared)
    and (found.status is :released) == (exists and not is_met and is_cleared)
    and (found.status is :usable) == (exists and not is_rejected and is_met and not is_finished)
    and (found.status is :finished) == (exists and not is_rejected and is_met and is_finished)
    and found.is_offered()
      == (exists and not is_rejected and not is_finished and (is_met or is_cleared))
}

// Whether its product allows its own journey, its worst totals and its leftovers' readings.
pub spec fn meets_allowances(mission: Mission, found: Assessment, until: Minute) -> Bool {
  Assessment { lot, allowance, own_exposure, own_totals, worst_totals, .. } = found
  allowance.is_met(own_exposure.counted, own_exposure.peaks, own_totals.mkt)
    and allowance.admits_totals(worst_totals)
    and admits_leftovers(mission, allowance, lot, until)
}

// Whether the readings that count for a lot's minutes meet the limits that `decision` accepts, if
// it's a release. From its minute on, or if it isn't one, they have to meet the product's.
spec fn is_excused(
  mission: Mission,
  lot: Lot,
  from: Int,
  until: Minute,
  product: Allowance,
  decision: Decision?,
) -> Bool {
  every minute in from..min(until, lot.finished() else until) {
    every reading: Extremes {
      if mission.tracking.checks(lot, minute, reading) {
        if decision is some(Decision { minute: released, ruling: :release(limits), .. })
            and minute < released {
          limits.applied_to(product).admits(reading)
        } else {
          product.admits(reading)
        }
      }
    }
  }
}

// Whether the readings that a lot's leftovers met while they were away are within these limits.
pub spec fn admits_leftovers(mission: Mission, limits: Allowance, lot: Lot, until: Minute) -> Bool {
  mission.tracking.are_leftovers_between(lot, until, limits.absolute_min, limits.absolute_max)
}

// Whether `decision` is a release that covers the lot's totals, its readings and its leftovers'.
pub spec fn is_covered(
  mission: Mission,
  lot: Lot,
  until: Minute,
  totals: Totals,
  decision: Decision?,
) -> Bool {
  product = mission.allowances.get(lot.product) else return false
  some(Decision { ruling: :release(limits), .. }) = decision else return false
  accepted = limits.applied_to(product)
  accepted.admits_totals(totals)
    and is_excused(mission, lot, lot.start, until, product, decision)
    and admits_leftovers(mission, accepted, lot, until)
}

// Whether `decision` is a release, and the lot took `tray` back after its minute.
pub spec fn is_late(tray: Text, lot: Lot, decision: Decision?, until: Minute) -> Bool {
  decision is some(Decision { minute: released, ruling: :release(_), .. })
    and lot.took_back(tray) is some(returned)
    and released < returned <= until
}

// Whether a lot that needs its release is held for a tray exactly when `others` hold one that it
// took back after that release. No other lot names a tray.
pub spec fn heeds_trays(found: Assessment, others: [Assessment], until: Minute) -> Bool {
  if found.held_tray is some(held) {
    found.status is :hold
      and is_late(held, found.lot, found.decision, until)
      and any other in others { other.name == held and other.status is :hold }
  } else {
    every tray: Text {
      if found.status is :hold | :released and is_late(tray, found.lot, found.decision, until) {
        any other in others { other.name == tray and other.status is not :hold }
      }
    }
  }
}

// Whether `found` is the lot's own decision, unless only one of its leftovers' is a rejection.
pub spec fn stands(
  mission: Mission,
  found: Decision?,
  name: Text,
  lot: Lot,
  until: Minute,
) -> Bool {
  own = mission.decisions.at(name, until)
  is_tainted = any each: Text {
    lot.has_leftover(each, until) and mission.decisions.at(each, until)?.ruling == :reject
  }

  if own?.ruling == :reject or not is_tainted { return found == own }
  found?.ruling == :reject and any each: Text {
    lot.has_leftover(each, until) and mission.decisions.at(each, until) == found
  }
}
