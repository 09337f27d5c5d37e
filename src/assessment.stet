// What a review finds for one lot: its figures, its reasons and its verdict.
import ./allowances { Allowance, Concern }
import ./decisions { Decision }
import ./exposure { Exposure, Totals }
import ./minutes { Minute, Minutes }
import ./packing { Lot }
import ./peaks { Peaks }

pub type Status = hold | rejected | released | usable | finished | upcoming

pub data Assessment {
  name: Text,
  lot: Lot,
  allowance: Allowance,
  finished: Minute?,       // when it was finished, unless that's after the review
  own_exposure: Exposure,  // of its own journey, as if it had taken nothing back
  own_totals: Totals,
  worst_totals: Totals,  // the highest that any of its vials may have
  worst_peaks: Peaks,    // the most extreme that it or any of its leftovers met
  concerns: List<Concern>,
  uncovered: List<Concern>,  // those that no release covers
  decision: Decision?,       // the one that stands at the review
  held_tray: Text?,          // the tray that holds it despite its release, if one does
  status: Status,
}

// Whether the lot is held, or is rejected and still in stock.
pub fn Assessment.needs_action(self) -> Bool {
  claim result == (@status is :hold or (@status is :rejected and @finished is none))

  match @status {
    :hold => true
    :rejected => @finished is none
    :released | :usable | :finished | :upcoming => false
  }
}

pub fn Assessment.is_offered(self) -> Bool { @status is :released | :usable and @finished is none }

pub fn Assessment.logged(self) -> Minutes {
  claim result + @worst_totals.unknown == @own_exposure.counted.size

  @own_exposure.logged() + @own_exposure.unknown - @worst_totals.unknown
}
