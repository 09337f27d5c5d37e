// Reviews a mission's lots, in an order that lets a carton's verdict depend on its trays'.
import ./assessment { Assessment }
import ./minutes { Minute }
import ./mission { Mission }
import ./packing { Lot }
import ./survey { Survey }
import ./use_order
import ./verdict { Verdicts, assess, late_trays }
import ./verdict_spec { heeds_trays, is_mkt_calculated, meets_spec }

// A lot's verdict can depend on its trays', so `names` has to list it after them.
fn assess_in_order(mission: Mission, names: [Text], until: Minute) -> List<Assessment> {
  claim result.map(each => each.name) == names
  claim every each in result { meets_spec(mission, each, until) and is_mkt_calculated(each) }
  claim every each in result { heeds_trays(each, result, until) }

  var verdicts = Verdicts.new(), survey = Survey.new(mission.tracking)
  for name in names {
    // Families share nothing, so only one at a time is kept in memory.
    if verdicts.all.last()?.lot.family != mission.tracking.packing.lots[name].family {
      survey = Survey.new(mission.tracking)
    }

    verdicts.add(assess(mission, name, until, verdicts, edit survey))
  }

  verdicts.into_list()
}

// Assesses one lot, and no others unless its verdict depends on them.
pub fn one_lot(mission: Mission, name: Str, until: Minute) -> Assessment {
  claim result.name == name and meets_spec(mission, result, until) and is_mkt_calculated(result)
  claim any assess_in_order(_, _, _) returned others {
    heeds_trays(result, others, until) and every each in others {
      meets_spec(mission, each, until)
        and is_mkt_calculated(each)
        and heeds_trays(each, others, until)
    }
  }

  lot = mission.tracking.packing.lots[name]
  has_late_trays = not late_trays(lot, mission.decisions.at(name, until), until).is_empty()
  trays: List<Text> = if has_late_trays { lot.leftovers_by(until) } else { [] }
  assess_in_order(mission, trays + [copy name], until)[trays.size]
}

// Returning a held lot never leaves its carton offered on a release from an earlier minute.
spec fn clears_no_held_tray(all: [Assessment], until: Minute) -> Bool {
  every carton in all, tray in all {
    if carton.status is :released
        and tray.status is :hold
        and carton.lot.took_back(tray.name) is some(returned)
        and returned <= until {
      carton.decision is some(release) and release.minute >= returned
    }
  }
}

proof fn one_verdict_each(all: [Assessment], lots: Map<Text, Lot>, until: Minute) {
  require is_permutation(all.map(each => each.name), lots.keys())
  require every each in all { heeds_trays(each, all, until) }
  require every each in all {
    if each.status is :released {
      each.held_tray is none and each.decision?.ruling is some(:release(_))
    }
  }

  claim clears_no_held_tray(all, until)

  prove every i in 0..all.size, j in 0..i {
    all.map(each => each.name)[i] != all.map(each => each.name)[j]
  }
}

// Assesses every lot. They're grouped by product, each in the order that its lots should be used.
pub fn all_lots(mission: Mission, until: Minute) -> List<Assessment> {
  claim is_permutation(result.map(each => each.name), mission.tracking.packing.lots.keys())
  claim every each in result { meets_spec(mission, each, until) and is_mkt_calculated(each) }
  claim every each in result { heeds_trays(each, result, until) }
  claim clears_no_held_tray(result, until)
  claim use_order.is_ranked(result)

  // A lot has all of its trays' leftovers and the trays too, so this puts it after them.
  lots = mission.tracking.packing.lots
  names = lots.keys().sorted_by(name => (lots[name].family, lots[name].leftovers.size))
  var assessments = assess_in_order(mission, names, until)
  use_order.rank(edit assessments)
  proof one_verdict_each(assessments, lots, until)
  assessments
}
