// Reviews a mission's lots, in an order that lets a carton's verdict depend on its trays'.
import ./assessment { Assessment }
import ./harms
import ./minutes { Minute }
import ./mission { Mission }
import ./packing { Lot }
import ./survey { Survey }
import ./use_order
import ./verdict { Verdicts, assess, late_trays }
import ./verdict_spec { has_traced_totals, heeds_trays, meets_spec }

// Assesses every lot. They're grouped by product, each in the order that its lots should be used.
pub fn all_lots(mission: Mission, until: Minute) -> List<Assessment> {
  claim is_permutation(result.map(each => each.name), mission.tracking.packing.lots.keys())
  claim every each in result { meets_spec(mission, each, until) }
  claim every each in result { has_traced_totals(mission, each, until) }
  claim every each in result { heeds_trays(each, result, until) }
  claim harms.clears_no_held_tray(result, until)
  claim use_order.is_ranked(result)

  lots = mission.tracking.packing.lots
  var assessments = assess_each(mission, lots.keys(), until)
  use_order.rank(edit assessments)
  proof harms.no_held_tray_is_cleared(assessments, lots, until)
  assessments
}

// Assesses one lot, and no others unless its verdict depends on them.
pub fn one_lot(mission: Mission, name: Str, until: Minute) -> Assessment {
  claim result.name == name and meets_spec(mission, result, until)
  claim has_traced_totals(mission, result, until)
  claim any assess_each(_, _, _) returned others {
    heeds_trays(result, others, until) and every each in others {
      meets_spec(mission, each, until)
        and has_traced_totals(mission, each, until)
        and heeds_trays(each, others, until)
    }
  }

  lot = mission.tracking.packing.lots[name]
  has_late_trays = not late_trays(lot, mission.decisions.at(name, until), until).is_empty()
  trays: List<Text> = if has_late_trays { lot.leftovers_by(until) } else { [] }
  assessments = assess_each(mission, trays + [copy name], until)
  assessments.first_where(each => each.name == name) else panic("each name is assessed")
}

// `names` may be in any order, but has to include the trays that their verdicts depend on.
fn assess_each(mission: Mission, names: [Text], until: Minute) -> List<Assessment> {
  claim is_permutation(result.map(each => each.name), names)
  claim every each in result { meets_spec(mission, each, until) }
  claim every each in result { has_traced_totals(mission, each, until) }
  claim every each in result { heeds_trays(each, result, until) }

  lots = mission.tracking.packing.lots
  ordered = trays_first(names, lots)
  var verdicts = Verdicts.new(), survey = Survey.new(mission.tracking)
  for index, name in ordered {
    invariant verdicts.all.map(each => each.name) == ordered[..index]

    // Families share nothing, so only one at a time is kept in memory.
    if verdicts.all.last()?.lot.family != lots[name].family {
      survey = Survey.new(mission.tracking)
    }

    verdicts.add(assess(mission, name, until, verdicts, edit survey))
  }

  verdicts.into_list()
}

// Orders lots a family at a time, with each after all its leftovers. Taking a tray back gives a lot
// the tray's leftovers and the tray itself, so it always has more than any lot among them has.
fn trays_first(names: [Text], lots: Map<Text, Lot>) -> List<Text> {
  names.sorted_by(name => (lots[name].family, lots[name].leftovers.size))
}
