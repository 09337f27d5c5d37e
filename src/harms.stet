// What must never happen to those who rely on a verdict. These are worded without looking at the
// rules, and then proved of every assessment that meets them, so a slip in the rules shows here.
import ./assessment { Assessment }
import ./decisions { Decision }
import ./exposure { count_logged, total_heat }
import ./journey
import ./minutes { Minute }
import ./mission { Mission }
import ./packing { Lot }
import ./temperatures { Extremes }
import ./verdict_spec { heeds_trays, meets_spec }

// Whatever C answers, no lot is within its allowances if it's known to have frozen or overheated.
// That holds up to the moment that it leaves each place, and for a finished lot too.
pub proof fn no_broken_limit_passes(mission: Mission, found: Assessment, until: Minute) {
  require meets_spec(mission, found, until), found.status is :usable | :finished
  claim mission.tracking.stays_between(
    found.lot,
    found.lot.start,
    min(until, found.lot.finished() else until),
    mission.allowances[found.lot.product].absolute_min,
    mission.allowances[found.lot.product].absolute_max,
  )
}

// Whichever loggers failed, the nearest reading around such a lot was always within its limits.
pub proof fn no_silent_logger_helps(
  mission: Mission,
  found: Assessment,
  until: Minute,
  minute: Int,
  reading: Extremes,
) {
  require meets_spec(mission, found, until), found.status is :usable | :finished
  require found.lot.start <= minute < min(until, found.lot.finished() else until)
  require mission.tracking.is_nearest(reading, found.lot, minute)
  claim mission.allowances[found.lot.product].absolute_min <= reading.coldest
  claim reading.hottest <= mission.allowances[found.lot.product].absolute_max

  no_broken_limit_passes(mission, found, until)
  journey.nearest_counts(mission.tracking, found.lot, minute)
}

// Whichever loggers failed, the nearest reading around a released lot was always within what the
// pharmacist accepted, and since then within the product's own limits.
pub proof fn no_release_is_a_blank_check(mission: Mission, found: Assessment, until: Minute) {
  require meets_spec(mission, found, until), found.status is :released
  claim found.decision is some(Decision { minute: released, ruling: :release(limits), .. })
    and every minute in found.lot.start..min(until, found.lot.finished() else until) {
      every reading: Extremes {
        if mission.tracking.is_nearest(reading, found.lot, minute) {
          (found.allowance.absolute_min <= reading.coldest
              or (minute < released
                and limits.absolute_min is some(lowest)
                and lowest <= reading.coldest))
            and (reading.hottest <= found.allowance.absolute_max
              or (minute < released
                and limits.absolute_max is some(highest)
                and reading.hottest <= highest))
        }
      }
    }

  prove every minute: Int, reading: Extremes {
    if mission.tracking.is_nearest(reading, found.lot, minute) {
      mission.tracking.checks(found.lot, minute, reading)
    }
  } by {
    journey.nearest_counts(mission.tracking, found.lot, minute)
  }
}

// Nobody is told to use a lot that's rejected, held, finished or not yet there.
pub proof fn no_unfit_lot_is_offered(mission: Mission, found: Assessment, until: Minute) {
  require meets_spec(mission, found, until), found.is_offered()
  claim mission.decisions.at(found.name, until)?.ruling != :reject
  claim found.status is not :hold and found.lot.created <= until
  claim not (found.lot.finished() is some(minute) and minute <= until)
}

// Going back in the carton clears nothing. Nobody is told to use the vials of a rejected lot, or,
// without a release, those of one that froze or overheated while it was away.
pub proof fn no_unfit_leftover_is_offered(mission: Mission, found: Assessment, until: Minute) {
  require meets_spec(mission, found, until), found.is_offered()
  claim every returned, tray in mission.tracking.packing.lots {
    if found.lot.has_leftover(returned, until) {
      mission.decisions.at(returned, until)?.ruling != :reject
        and (found.status is :released
          or mission.tracking.stays_between(
            tray,
            tray.created,
            min(until, tray.finished() else until),
            found.allowance.absolute_min,
            found.allowance.absolute_max,
          ))
    }
  }
}

// Without a release, nobody is told to use a lot whose plain average, rounded down, is over the
// limit for its MKT.
pub proof fn no_warm_average_passes(mission: Mission, found: Assessment, until: Minute) {
  require meets_spec(mission, found, until), found.status is :usable
  require count_logged(found.own_exposure.counted) > 0
  claim total_heat(found.own_exposure.counted)
    < (found.allowance.max_mkt.units + 1) * count_logged(found.own_exposure.counted)
}

// Returning a held lot never leaves its carton offered on a release from an earlier minute.
pub spec fn clears_no_held_tray(all: [Assessment], until: Minute) -> Bool {
  every carton in all, tray in all {
    if carton.status is :released
        and tray.status is :hold
        and carton.lot.took_back(tray.name) is some(returned)
        and returned <= until {
      carton.decision is some(release) and release.minute >= returned
    }
  }
}

// That follows from the rule on trays, since each lot has just one verdict.
pub proof fn no_held_tray_is_cleared(all: [Assessment], lots: Map<Text, Lot>, until: Minute) {
  require is_permutation(all.map(each => each.name), lots.keys())
  require every each in all { heeds_trays(each, all, until) }
  require every each in all {
    if each.status is :released {
      each.held_tray is none and each.decision?.ruling is some(:release(_))
    }
  }

  claim clears_no_held_tray(all, until)

  prove every i in 0..all.size, j in 0..i {
    all.map(each => each.name)[i] != all.map(each => each.name)[j]
  }
}
