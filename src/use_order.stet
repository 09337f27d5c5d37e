// Ranks lots in the order that they should be used.
import ./assessment { Assessment }

// How many of the lot's minutes were hot or unknown.
spec fn at_risk(found: Assessment) -> Int { found.worst_totals.hot + found.worst_totals.unknown }

// Released lots come before the others, and in each group, those with most time at risk.
spec fn may_precede(found: Assessment, other: Assessment) -> Bool {
  if (found.status is :released) == (other.status is :released) {
    at_risk(found) >= at_risk(other)
  } else {
    found.status is :released
  }
}

pub spec fn is_ranked(all: [Assessment]) -> Bool {
  every i in 0..all.size, j in 0..i {
    if all[j].lot.product == all[i].lot.product { may_precede(all[j], all[i]) }
  }
}

// Groups the lots by product, each with the first to use first.
pub fn rank(edit assessments: List<Assessment>) {
  claim is_permutation(assessments, old assessments) and is_ranked(assessments)

  assessments.sort_by(each => {
    // With no log, assume the worst.
    warmth = each.worst_totals.mkt.map(mkt => mkt.units) else Int.max_value()
    (each.lot.product, each.status is not :released, -worst_case(each), -warmth, each.name)
  })
}

// The most hot time that the lot can have had.
fn worst_case(found: Assessment) -> Int { found.worst_totals.hot + found.worst_totals.unknown }
