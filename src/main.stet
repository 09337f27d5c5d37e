// heat-budget FOLDER [--until TIME] [--lot NAME]
//
// Reads a mission's files and prints the review, or one lot's journey.
import cli
import io
import ./assessment { Assessment }
import ./minutes { Minute, WrittenTime }
import ./mission { Mission }
import ./records { Records }
import ./report
import ./review
import ./sheets { Mistake, Sheet }

const program = "heat-budget"
const known_files: List<Text> = ["allowances.csv", "places.csv", "packing.csv", "decisions.csv"]

data StrayFiles { names: List<Text> }

table Outcome  | exit_code: u8 {
  all_clear    | 0
  needs_action | 1
  bad_input    | 2
  output_lost  | 3
}

// Totals each lot's heat exposure, and lists which lots to hold and which to use first.
data Options {
  folder: cli.File,     // has allowances.csv, places.csv, packing.csv, logs/ and any decisions.csv
  until: WrittenTime?,  // count up to this time, such as 2027-01-06T15:00+03:00, instead of now
  lot: Text?,           // show this lot's journey, leg by leg
}

Options is cli.Cli {
  folder as "FOLDER", until as "--until TIME", lot as "--lot NAME"
}

fn path_in(folder: Path, name: Str) -> Path { "{folder}/{name}" }

fn read_sheet(folder: Path, name: Str) -> Sheet {
  claim if succeeds {
    any io.read_text(path, _) returned text {
      path == path_in(folder, name) and text == result.text
    }
  }

  Sheet { name, text: io.read_text(path_in(folder, name)) }
}

spec fn is_file(sheet: Sheet, folder: Path, name: Text) -> Bool {
  any read_sheet(from, file) returned read { from == folder and file == name and read == sheet }
}

// Whether each visible CSV file that's directly in the folder was read.
spec fn has_read_each_csv(folder: Path) -> Bool {
  any io.list_names(listed) returned names {
    listed == folder and every name in names {
      name.starts_with(".")
        or not name.lower_ascii().ends_with(".csv")
        or any read_sheet(from, file) returned _ { from == folder and file == name }
    }
  }
}

fn read_records(folder: Path) -> Records {
  claim if succeeds { has_read_each_csv(folder) }
  claim if succeeds { has_each_log(result.logs, path_in(folder, "logs")) }
  claim if succeeds {
    is_file(result.allowances, folder, "allowances.csv")
      and is_file(result.places, folder, "places.csv")
      and is_file(result.packing, folder, "packing.csv")
  }

  claim if succeeds {
    if result.decisions is some(sheet) {
      is_file(sheet, folder, "decisions.csv")
    } else {
      any io.list_names(listed) returned names {
        listed == folder and not names.has("decisions.csv")
      }
    }
  }

  names = io.list_names(folder) catch e {
    _ = read_sheet(folder, "allowances.csv")  // If that fails too, its message says what's wanted.
    fail e
  }

  strays = names.filter(name => is_stray(name))
  if not strays.is_empty() { fail StrayFiles { names: strays } }

  Records {
    allowances: read_sheet(folder, "allowances.csv"),
    places: read_sheet(folder, "places.csv"),
    packing: read_sheet(folder, "packing.csv"),
    logs: read_logs(path_in(folder, "logs")),
    // A broken link is listed, and so is refused. Passing over it could undo a rejection.
    decisions: if names.has("decisions.csv") { read_sheet(folder, "decisions.csv") } else { none },
  }
}

fn is_stray(name: Str) -> Bool {
  name.lower_ascii().ends_with(".csv") and not name.starts_with(".") and not known_files.has(name)
}

// Whether a file is hidden, or else was read and has its text among the sheets that were found.
spec fn has_log(found: [Sheet], folder: Path, name: Text) -> Bool {
  name.starts_with(".") or any read_sheet(from, file) returned read {
    from == folder and file == name and any sheet in found { sheet.text == read.text }
  }
}

spec fn has_each_log(found: [Sheet], folder: Path) -> Bool {
  any io.list_names(listed) returned names {
    listed == folder and every name in names { has_log(found, folder, name) }
  }
}

// Every file that isn't hidden is read, so that no log is passed over because of its extension.
fn read_logs(folder: Path) -> List<Sheet> {
  claim if succeeds { has_each_log(result, folder) }

  names = io.list_names(folder)
  var found = List<Sheet>()
  for index, name in names {
    invariant every done in names[..index] { has_log(found, folder, done) }

    if name.starts_with(".") { continue }
    found.push(Sheet { ..read_sheet(folder, name), name: "logs/{name}" })
  }

  found
}

// Whether `mission` was made from the files in the folder that the options name.
spec fn was_read(mission: Mission, options: Options) -> Bool {
  any read_records(folder) returned records {
    folder == options.folder.path()
      and any Records.read(given) returned made { given == records and identical(made, mission) }
  }
}

spec fn is_asked_for(until: Minute, options: Options) -> Bool {
  if options.until is some(asked) {
    until == asked.minute
  } else {
    any Clock.now() returned now { minutes.minute_of(now) == until }
  }
}

fn run(options: Options) -> Outcome {
  // Nothing is printed unless the records were accepted.
  claim before io.write_stdout(_) { Records.read returned _ }

  // Nor while a CSV file goes unread, since it may hold a rejection or a hot log.
  claim before io.write_stdout(_) { has_read_each_csv(options.folder.path()) }

  // A verdict comes with the whole report of the review that it's from.
  claim if succeeds and result is :all_clear | :needs_action and options.lot is none {
    any review.all_lots(mission, until) returned assessments {
      was_read(mission, options)
        and is_asked_for(until, options)
        and io.printed() == report.preamble(mission, until) + report.summary(assessments)
        and (result is :all_clear) == every each in assessments { not each.needs_action() }
    }
  }

  claim if succeeds and result is :all_clear | :needs_action and options.lot is some(name) {
    any review.one_lot(mission, _, until) returned assessment {
      assessment.name == name
        and was_read(mission, options)
        and is_asked_for(until, options)
        and io.printed()
          == report.preamble(mission, until) + report.journey(mission, assessment, until)
        and (result is :all_clear) == (not assessment.needs_action())
    }
  }

  mission = read_records(options.folder.path()).read()
  until = options.until?.minute
    else minutes.minute_of(Clock.now())
    else panic("the clock is within the years 0 to 9999")

  preamble = report.preamble(mission, until)
  if options.lot is some(name) {
    if not mission.tracking.packing.lots.has(name) {
      return complain(:bad_input, "there's no lot named {name}")
    }

    assessment = review.one_lot(mission, name, until)
    return publish(preamble + report.journey(mission, assessment, until), [assessment])
  }

  assessments = review.all_lots(mission, until)
  publish(preamble + report.summary(assessments), assessments)
}

fn publish(text: Str, assessments: [Assessment]) -> Outcome {
  io.write_stdout(text) catch e {
    return complain(:output_lost, "the report is incomplete: {e}")
  }

  if assessments.any(each => each.needs_action()) { :needs_action } else { :all_clear }
}

fn complain(outcome: Outcome, message: Str) -> Outcome {
  io.print_error("{program}: {message}")
  outcome
}

fn main() -> u8 {
  // Once the options are read, the codes 0 and 1 are only ever verdicts.
  claim every cli.read<Options>(_, _, _, _, _) returned options {
    (result == 0) == (run(options: options) returned :all_clear)
      and (result == 1) == (run(options: options) returned :needs_action)
  }

  options = cli.read<Options>(program) catch e { return cli.report(e) }
  outcome = run(options) catch e {
    complain(:bad_input, match e {
      Mistake(mistake) => "{mistake.sheet}, line {mistake.line}: {mistake.message}"
      StrayFiles(strays) => {
        wanted = "{known_files.join(", ")} and logs/"
        "{strays.names.join(", ")} would go unread: a mission has only {wanted}"
      }
      io.Error(error) => "{error.unquoted()}"
    })
  }

  outcome.exit_code
}
