// Writes a review out for people to read.
import unicode
import ./allowances { Allowance, Concern }
import ./exposure { Exposure }
import ./minutes { Minute, format_length, format_time }
import ./review { Assessment, Mission, Status }
import ./temperatures { Celsius }

pub fn preamble(mission: Mission, until: Minute) -> Text {
  var text = "Heat exposure until {format_time(until)}\n"
  text.add("Temperatures are in °C. MKT is mean kinetic temperature.\n")
  if mission.tracking.packing.latest is some(latest) and latest > until {
    text.add("Note: later packing entries, up to {format_time(latest)}, aren't counted.\n")
  }

  text
}

pub fn summary(assessments: [Assessment]) -> Text {
  var text = ""
  for status in Status.all {
    listed = assessments.filter(each => each.status == status)
    if listed.is_empty() and status is :finished | :upcoming { continue }
    text.add(section(status, listed))
  }

  text + order_of_use(assessments)
}

// One lot's verdict, where it came from, and each leg of its journey.
pub fn journey(mission: Mission, assessment: Assessment) -> Text {
  verdict = section(assessment.status, [assessment])
  if assessment.status is :upcoming { return verdict }

  "{verdict}\nJOURNEY\n{ancestry(mission, assessment.name)}{legs(mission, assessment)}"
}

table heading(status: Status) -> Str {
  :hold     => "HOLD FOR A PHARMACIST'S REVIEW"
  :usable   => "WITHIN ALLOWANCES"
  :finished => "FINISHED WITHIN ALLOWANCES"
  :upcoming => "NOT YET RECEIVED OR SPLIT OFF"
}

fn section(status: Status, listed: [Assessment]) -> Text {
  body = if listed.is_empty() {
    "none\n"
  } else if status is :upcoming {
    listed.map(each => "{each.name} is dated {format_time(each.lot.created)}\n").join("")
  } else {
    totals(listed)
  }

  "\n{heading(status)}\n{body}"
}

// A table with a row for each lot, and below the row, any reasons to hold it.
fn totals(listed: [Assessment]) -> Text {
  var rows: List<List<Text>> = [["Lot", "Product", "Logged", "Unknown", "Hot", "MKT", "Range"]]
  for each in listed {
    rows.push([
      each.name,
      each.lot.product,
      format_length(each.total.logged()),
      "{format_length(each.total.unknown)} of {format_length(each.allowance.max_unknown_time)}",
      "{format_length(each.hot_time())} of {format_length(each.allowance.max_hot_time)}",
      format_mkt(each.mkt),
      format_range(each.total),
    ])
  }

  aligned = unicode.format_table(rows, [])
  lines = aligned.lines()
  var text = "{lines[0]}\n"
  for index, each in listed { text.add("{lines[index + 1]}\n{reasons(each)}") }
  text
}

fn reasons(assessment: Assessment) -> Text {
  var lines = assessment.concerns.map(concern => explain(concern, assessment.allowance))
  if assessment.status is :hold and assessment.finished is some(minute) {
    lines.push("was finished at {format_time(minute)}, so it may have been used")
  }

  lines.map(line => "  - {line}\n").join("")
}

fn explain(concern: Concern, allowed: Allowance) -> Text {
  match concern {
    :too_hot(peak) => "reached {peak}, above the absolute maximum of {allowed.absolute_max}"
    :too_cold(low) => "fell to {low}, below the absolute minimum of {allowed.absolute_min}"
    :unknown_too_long(length) => "unknown for {format_length(length)}, over the {format_length(allowed.max_unknown_time)} allowed"
    :hot_too_long(length) => {
      limit = format_length(allowed.max_hot_time)
      "above {allowed.hot_above} for {format_length(length)}, over the {limit} allowed"
    }
    :mkt_too_high(mkt) => "MKT of {mkt}, over the {allowed.max_mkt} allowed"
  }
}

fn order_of_use(assessments: [Assessment]) -> Text {
  usable = assessments.filter(each => each.status is :usable)
  var text = "\nUSE FIRST\n"
  for product, lots in usable.group_by(each => each.lot.product) {
    text.add("{product}: {lots.map(each => each.name).join(", then ")}\n")
  }

  if usable.is_empty() { text.add("none\n") }
  text
}

fn ancestry(mission: Mission, name: Str) -> Text {
  lots = mission.tracking.packing.lots
  var text = "", child = name
  while lots[child].parent is some(parent) {
    text.add("{child} was split from {parent} at {format_time(lots[child].created)}.\n")
    child = parent
  }

  text
}

fn legs(mission: Mission, assessment: Assessment) -> Text {
  var rows: List<List<Text>> = [["From", "Where", "Logger", "Logged", "Unknown", "Hot", "Range"]]
  for leg in assessment.legs {
    total = mission.tracking.measure([leg])
    rows.push([
      format_time(leg.from),
      leg.places.join(" in "),
      mission.tracking.logger(leg) else "-",
      format_length(total.logged()),
      format_length(total.unknown),
      format_length(total.minutes_above(assessment.allowance.hot_above)),
      format_range(total),
    ])
  }

  unicode.format_table(rows, [])
}

fn format_mkt(mkt: Celsius?) -> Text { mkt.map(mean => "{mean}") else "-" }

fn format_range(total: Exposure) -> Text {
  total.extremes.map(extremes => "{extremes.coldest} to {extremes.hottest}") else "-"
}
