// Builds a Mission from the logistics lead's files, and refuses files that don't agree. A row that
// names something unknown is never skipped, since it may be the one that shows the heat.
//
// Each kind of sheet has a part, with its row, its reader and what that reader claims.
part allowance_rows, decision_rows, log_rows, packing_rows, place_rows

import csv
import ./allowances { Allowance }
import ./decisions { Accepted, Decision, Decisions, Ruling }
import ./history
import ./journey { Logs, Tracking }
import ./logs { Interval, Reading }
import ./minutes { ExactTime, Minute, WrittenLength, WrittenTime }
import ./mission { Mission }
import ./names { Name, Spellings }
import ./packing { Action, Event, Packing }
import ./sheets { Rows, Sheet }
import ./temperatures { Celsius, Extremes }

pub data Records {
  allowances: Sheet,
  places: Sheet,
  packing: Sheet,
  logs: List<Sheet>,
  decisions: Sheet? = none,
}

pub fn Records.read(self) -> Mission {
  claim if succeeds { has_each_allowance(result.allowances) }
  claim if succeeds { is_as_packed(result.tracking.packing) }
  claim if succeeds {
    every sheet in @logs { was_read_as_log(sheet) }
  }

  claim if succeeds {
    (any Sheet.rows<AllowanceRow>(sheet) returned _ { sheet == @allowances })
      and (any Sheet.rows<PlaceRow>(sheet) returned _ { sheet == @places })
      and (any Sheet.rows<PackingRow>(sheet) returned _ { sheet == @packing })
  }

  claim if succeeds {
    any read_places(sheet) returned places {
      sheet == @places
        and has_each_place(places)
        and is_as_logged(result.tracking.logs, places)
        and has_just(result.tracking.packing, places)
    }
  }

  claim if succeeds and @decisions is some(given) {
    (any Sheet.rows<DecisionRow>(sheet) returned _ { sheet == given })
      and is_as_decided(result.decisions, result.tracking.packing)
  }

  claim if succeeds and @decisions is none {
    every name: Text, minute: Minute { result.decisions.at(name, minute) is none }
  }

  products = read_allowances(@allowances)
  places = read_places(@places)
  packing = read_packing(@packing, products, places)
  decided = if @decisions is some(sheet) {
    read_decisions(sheet, products, packing)
  } else {
    decisions.empty()
  }

  tracking = Tracking { packing, logs: read_logs(@logs, places) }
  Mission { allowances: products, tracking, decisions: decided }
}
