// Says what a lot's verdict has to be. Only claims use this, and verdict.stet is proved to meet it.
import ./allowances { Allowance }
import ./assessment { Assessment }
import ./decisions { Decision }
import ./exposure { Totals, could_be_mkt, count_above, was_averaged }
import ./minutes { Minute }
import ./mission { Mission }
import ./packing { Lot }
import ./routes
import ./temperatures { Extremes }

// Whether the readings that count for a lot's minutes meet the limits that `decision` accepts, if
// it's a release. From its minute on, or if it isn't one, they have to meet the product's.
spec fn is_excused(
  mission: Mission,
  lot: Lot,
  from: Int,
  until: Minute,
  product: Allowance,
  decision: Decision?,
) -> Bool {
  every minute in from..min(until, lot.finished() else until) {
    every reading: Extremes {
      if mission.tracking.checks(lot, minute, reading) {
        if decision is some(Decision { minute: released, ruling: :release(limits), .. })
            and minute < released {
          limits.applied_to(product).admits(reading)
        } else {
          product.admits(reading)
        }
      }
    }
  }
}

// Whether the readings that a lot's leftovers met while they were away are within these limits.
pub spec fn admits_leftovers(mission: Mission, limits: Allowance, lot: Lot, until: Minute) -> Bool {
  mission.tracking.are_leftovers_between(lot, until, limits.absolute_min, limits.absolute_max)
}

// Whether `decision` is a release that covers the lot's totals, its readings and its leftovers'.
pub spec fn is_covered(
  mission: Mission,
  lot: Lot,
  until: Minute,
  totals: Totals,
  decision: Decision?,
) -> Bool {
  product = mission.allowances.get(lot.product) else return false
  some(Decision { ruling: :release(limits), .. }) = decision else return false
  accepted = limits.applied_to(product)
  accepted.admits_totals(totals)
    and is_excused(mission, lot, lot.start, until, product, decision)
    and admits_leftovers(mission, accepted, lot, until)
}

// Whether `decision` is a release, and the lot took `tray` back after its minute.
pub spec fn is_late(tray: Text, lot: Lot, decision: Decision?, until: Minute) -> Bool {
  decision is some(Decision { minute: released, ruling: :release(_), .. })
    and lot.took_back(tray) is some(returned)
    and released < returned <= until
}

// Whether it has a held tray exactly when `others` hold a lot that it took back after its release.
pub spec fn heeds_trays(found: Assessment, others: [Assessment], until: Minute) -> Bool {
  if found.held_tray is some(held) {
    is_late(held, found.lot, found.decision, until)
      and any other in others { other.name == held and other.status is :hold }
  } else {
    every tray: Text {
      if is_late(tray, found.lot, found.decision, until) {
        any other in others { other.name == tray and other.status is not :hold }
      }
    }
  }
}

// Whether `found` is the lot's own decision, unless only one of its leftovers' is a rejection.
pub spec fn stands(
  mission: Mission,
  found: Decision?,
  name: Text,
  lot: Lot,
  until: Minute,
) -> Bool {
  own = mission.decisions.at(name, until)
  is_tainted = any each: Text {
    lot.has_leftover(each, until) and mission.decisions.at(each, until)?.ruling == :reject
  }

  if own?.ruling == :reject or not is_tainted { return found == own }
  found?.ruling == :reject and any each: Text {
    lot.has_leftover(each, until) and mission.decisions.at(each, until) == found
  }
}

// Whether an assessment counts each minute of its lot's journey once, and has the verdict that
// those minutes call for.
pub spec fn is_right(mission: Mission, found: Assessment, until: Minute) -> Bool {
  lot = mission.tracking.packing.lots.get(found.name) else return false
  allowance = mission.allowances.get(lot.product) else return false
  end = min(until, lot.finished() else until)
  minutes = mission.tracking.minutes_between(lot, lot.start, end)
  exists = lot.created <= until
  is_finished = lot.finished() is some(minute) and minute <= until
  is_met = allowance.is_met(minutes, found.own_exposure.peaks, found.own_totals.mkt)
    and allowance.admits_totals(found.worst_totals)
    and admits_leftovers(mission, allowance, lot, until)
  is_rejected = found.decision?.ruling == :reject
  is_cleared =
    is_covered(mission, lot, until, found.worst_totals, found.decision) and found.held_tray is none

  identical(found.lot, lot)
    and found.allowance == allowance
    and mission.tracking.is_measured(found.own_exposure, lot, lot.start, end)
    and could_be_mkt(found.own_totals.mkt, minutes)
    and found.own_totals.unknown == minutes.count(minute => minute is none)
    and found.own_totals.hot == count_above(minutes, allowance.hot_above)
    and found.worst_totals.is_at_least(found.own_totals)
    and (found.worst_totals == found.own_totals or any name: Text { lot.has_leftover(name, until) })
    and found.finished == (if is_finished { lot.finished() } else { none })
    and stands(mission, found.decision, found.name, lot, until)
    and (found.status is :rejected) == (exists and is_rejected)
    and (found.status is :hold) == (exists and not is_rejected and not is_met and not is_cleared)
    and (found.status is :released) == (exists and not is_met and is_cleared)
    and (found.status is :usable) == (exists and not is_rejected and is_met and not is_finished)
    and (found.status is :finished) == (exists and not is_rejected and is_met and is_finished)
    and found.is_offered()
      == (exists and not is_rejected and not is_finished and (is_met or is_cleared))
}

// Whether it's right, and its MKT and its vials' times come from the right minutes too.
pub spec fn is_assessed(mission: Mission, found: Assessment, until: Minute) -> Bool {
  is_right(mission, found, until)
    and was_averaged(found.own_exposure.counted, found.own_totals.mkt)
    and (found.lot.leftovers_by(until).is_empty()
      or routes.hides_no_time(
        found.worst_totals,
        routes.stages_of(mission.tracking.packing, found.name, until),
        mission.tracking,
        found.allowance.hot_above,
      ))
}
