// Writes a review out for people to read.
import unicode
import ./allowances { Allowance, Concern }
import ./assessment { Assessment, Status }
import ./decisions { Accepted, Decision }
import ./exposure { Exposure }
import ./minutes { Minute, format_length, format_time }
import ./mission { Mission }
import ./peaks { Peaks }
import ./temperatures { Celsius }

pub fn preamble(mission: Mission, until: Minute) -> Text {
  var text = "Heat exposure until {format_time(until)}\n"
  text.add("Temperatures are in °C. MKT is mean kinetic temperature.\n")
  if mission.tracking.packing.latest is some(latest) and latest > until {
    text.add("Note: later packing entries, up to {format_time(latest)}, aren't counted.\n")
  }

  if mission.decisions.latest is some(latest) and latest > until {
    text.add("Note: later decisions, up to {format_time(latest)}, aren't counted.\n")
  }

  text
}

pub fn summary(assessments: [Assessment]) -> Text {
  // Each section is written from the lots that have its status, and sees no others.
  claim result
    == section(:hold, having(:hold, assessments))
      + section(:rejected, having(:rejected, assessments))
      + section(:released, having(:released, assessments))
      + section(:usable, having(:usable, assessments))
      + section(:finished, having(:finished, assessments))
      + section(:upcoming, having(:upcoming, assessments))
      + order_of_use(offers(assessments))

  // No lot is left out.
  claim every each in assessments { is_listed(result, each) }

  var text = ""
  for status in Status.all { text.add(section(status, having(status, assessments))) }
  text + order_of_use(offers(assessments))
}

// Whether a line of the text begins with the lot's name.
pub spec fn is_listed(text: [u8], lot: Assessment) -> Bool { text.contains("\n" + lot.name + " ") }

fn having(status: Status, assessments: [Assessment]) -> List<Assessment> {
  claim identical(result, assessments.filter(each => each.status == status))

  assessments.filter(each => each.status == status)
}

// One lot's verdict, where it came from, and each leg of its journey.
pub fn journey(mission: Mission, assessment: Assessment, until: Minute) -> Text {
  claim result.starts_with(section(assessment.status, [assessment]))

  verdict = section(assessment.status, [assessment])
  if assessment.status is :upcoming { return verdict }

  origins = ancestry(mission, assessment.name) + leftovers(assessment, until)
  "{verdict}\nJOURNEY\n{origins}{legs(mission, assessment, until)}"
}

table heading(status: Status) -> Str {
  :hold     => "HOLD FOR A PHARMACIST'S REVIEW"
  :rejected => "REJECTED BY A PHARMACIST"
  :released => "RELEASED BY A PHARMACIST"
  :usable   => "WITHIN ALLOWANCES"
  :finished => "FINISHED WITHIN ALLOWANCES"
  :upcoming => "NOT YET RECEIVED OR SPLIT OFF"
}

fn section(status: Status, listed: [Assessment]) -> Text {
  claim if listed.size > 0 { result.starts_with("\n{heading(status)}\n") }
  claim every each in listed { is_listed(result, each) }

  if listed.is_empty() {
    return if status is :hold | :usable { "\n{heading(status)}\nnone\n" } else { "" }
  }

  (titles, details) = if status is :upcoming { dates(listed) } else { totals(listed) }
  var text = "\n{heading(status)}\n"
  if titles is some(line) { text.add("{line}\n") }
  for index, each in listed {
    invariant text.ends_with("\n") and text.starts_with("\n{heading(status)}\n")

    // Each name begins a line, and stays there as more is added.
    invariant every done in listed[..index] { is_listed(text, done) }

    text.add("{each.name} {details[index]}\n")
  }

  text
}

// A section's column titles, if it has any, and what follows each lot's name.
type Body = (Text?, List<Text>)

fn dates(listed: [Assessment]) -> Body {
  (none, listed.map(each => "is dated {format_time(each.lot.created)}"))
}

// A table with a row for each lot, and below the row, any reasons to hold it. The names are left
// for `section` to write, since a proof can't follow them through `format_table`.
fn totals(listed: [Assessment]) -> Body {
  var rows: List<List<Text>> = [["Product", "Logged", "Unknown", "Hot", "MKT", "Range"]]
  var width = "Lot".size
  for each in listed {
    width = max(width, unicode.display_width(each.name))
    rows.push([
      each.lot.product,
      format_length(each.logged()),
      "{format_length(each.worst_totals.unknown)} of {format_length(each.allowance.max_unknown_time)}",
      "{format_length(each.worst_totals.hot)} of {format_length(each.allowance.max_hot_time)}",
      format_mkt(each.worst_totals.mkt),
      format_range(each.worst_peaks),
    ])
  }

  aligned = unicode.format_table(rows, [])
  lines = aligned.lines()
  var details = List<Text>()
  for index, each in listed {
    padding = " ".repeat(width - unicode.display_width(each.name))
    details.push("{padding} {lines[index + 1]}{reasons(each)}")
  }

  ("{"Lot".pad_end(width)}  {lines[0]}", details)
}

fn reasons(assessment: Assessment) -> Text {
  listed = if assessment.status is :hold { assessment.uncovered } else { assessment.concerns }
  var lines = listed.map(concern => explain(concern, assessment.allowance))
  if assessment.held_tray is some(tray) { lines.push("has leftovers from {tray}, which is held") }

  if assessment.status is :hold | :rejected | :released and assessment.decision is some(decision) {
    lines.push(describe(decision, assessment.status))
  }

  if ending(assessment) is some(line) { lines.push(line) }
  lines.map(line => "\n  - {line}").join("")
}

// How a lot's journey ended, unless it was simply finished within its allowances.
fn ending(assessment: Assessment) -> Text? {
  minute = try assessment.finished
  if assessment.lot.ending is some(:returned(back)) {
    return "was returned to {back.carton.lot} at {format_time(minute)}"
  }

  if assessment.status is :finished { return none }
  warning = if needs_warning(assessment, minute) { ", so it may have been used" } else { "" }
  "was finished at {format_time(minute)}{warning}"
}

// A lot that's finished once it has been rejected is taken to be discarded.
fn needs_warning(assessment: Assessment, finished: Minute) -> Bool {
  assessment.status is :hold
    or (assessment.decision is some(decision)
      and decision.ruling is :reject
      and finished < decision.minute)
}

fn describe(decision: Decision, status: Status) -> Text {
  Decision { minute, lot, pharmacist, ruling } = decision
  match ruling {
    :reject => "{pharmacist} rejected {lot} at {format_time(minute)}"
    :release(accepted) => {
      coverage = if status is :released { "covered" } else { "not covered" }
      release = "the release of {lot} by {pharmacist} at {format_time(minute)}"
      "{coverage} by {release}, which accepts {format_limits(accepted)}"
    }
  }
}

fn format_limits(accepted: Accepted) -> Text {
  filled = [
    accepted.absolute_min.map(limit => "absolute_min {limit}"),
    accepted.absolute_max.map(limit => "absolute_max {limit}"),
    accepted.max_hot_time.map(limit => "max_hot_time {format_length(limit)}"),
    accepted.max_mkt.map(limit => "max_mkt {limit}"),
    accepted.max_unknown_time.map(limit => "max_unknown_time {format_length(limit)}"),
  ]

  filled.filter_map(limit => limit).join(", ")
}

fn explain(concern: Concern, allowed: Allowance) -> Text {
  match concern {
    :too_hot(peak) => "reached {peak}, above the absolute maximum of {allowed.absolute_max}"
    :too_cold(low) => "fell to {low}, below the absolute minimum of {allowed.absolute_min}"
    :too_hot_outside(place, peak) => "was unlogged while {place} {explain(:too_hot(peak), allowed)}"
    :too_cold_outside(place, low) => "was unlogged while {place} {explain(:too_cold(low), allowed)}"
    :unknown_too_long(length) => "unknown for {format_length(length)}, over the {format_length(allowed.max_unknown_time)} allowed"
    :hot_too_long(length) => {
      limit = format_length(allowed.max_hot_time)
      "above {allowed.hot_above} for {format_length(length)}, over the {limit} allowed"
    }
    :mkt_too_high(mkt) => "MKT of {mkt}, over the {allowed.max_mkt} allowed"
  }
}

// The lots that are offered for use, by product, in the order that they were given.
fn offers(assessments: [Assessment]) -> Map<Text, List<Text>> {
  claim every product, names in result {
    names == assessments
      .filter(each => each.is_offered() and each.lot.product == product)
      .map(each => label(each))
  }

  claim every each in assessments {
    if each.is_offered() { result.has(each.lot.product) }
  }

  var found = Map<Text, List<Text>>()
  for index, each in assessments {
    invariant every product: Text {
      (found.get(product) else [])
        == assessments[..index]
          .filter(done => done.is_offered() and done.lot.product == product)
          .map(done => label(done))
    }

    if each.is_offered() { found.get_or_insert(each.lot.product, []).push(label(each)) }
  }

  found
}

fn label(offered: Assessment) -> Text {
  claim result == offered.name + if offered.status is :released { " (released)" } else { "" }

  if offered.status is :released { "{offered.name} (released)" } else { offered.name }
}

fn order_of_use(offered: Map<Text, List<Text>>) -> Text {
  claim result
    == "\nUSE FIRST\n"
      + if offered.is_empty() {
        "none\n"
      } else {
        offered.entry_list()
          .flat_map(entry => entry.key + ": " + entry.value.join(", then ") + "\n")
      }

  if offered.is_empty() { return "\nUSE FIRST\nnone\n" }
  var text = "\nUSE FIRST\n"
  for product, names in offered { text.add("{product}: {names.join(", then ")}\n") }
  text
}

fn ancestry(mission: Mission, name: Str) -> Text {
  lots = mission.tracking.packing.lots
  var text = "", child = name
  while lots[child].parent is some(parent) {
    text.add("{child} was split from {parent} at {format_time(lots[child].created)}.\n")
    child = parent
  }

  text
}

// Says why a lot's figures or reasons are more than its legs account for, if they are.
fn leftovers(assessment: Assessment, until: Minute) -> Text {
  Assessment { lot, allowance, own_exposure, own_totals, .. } = assessment
  if assessment.worst_totals == own_totals
      and assessment.worst_peaks.extremes == own_exposure.peaks.extremes
      and assessment.concerns == allowance.concerns(own_exposure.peaks, own_totals)
      and assessment.held_tray is none {
    return ""
  }

  "Its exposure includes that of the leftovers from {lot.leftovers_by(until).sorted().join(", ")}, which these legs leave out.\n"
}

fn legs(mission: Mission, assessment: Assessment, until: Minute) -> Text {
  var rows: List<List<Text>> = [["From", "Where", "Logger", "Logged", "Unknown", "Hot", "Range"]]
  for leg in mission.tracking.legs(assessment.lot, assessment.finished else until) {
    var total = Exposure.new()
    mission.tracking.count_leg(leg, edit total)
    rows.push([
      format_time(leg.from),
      leg.places.join(" in "),
      mission.tracking.logger(leg) else "-",
      format_length(total.logged()),
      format_length(total.unknown),
      format_length(total.minutes_above(assessment.allowance.hot_above)),
      format_range(total.peaks),
    ])
  }

  unicode.format_table(rows, [])
}

fn format_mkt(mkt: Celsius?) -> Text { mkt.map(mean => "{mean}") else "-" }

fn format_range(peaks: Peaks) -> Text {
  peaks.extremes.map(extremes => "{extremes.coldest} to {extremes.hottest}") else "-"
}
