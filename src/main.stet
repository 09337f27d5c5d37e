// heat-budget FOLDER [--until TIME] [--lot NAME]
//
// Reads a mission's files and prints the review, or one lot's journey.
import cli
import io
import ./assessment { Assessment }
import ./folder { StrayFiles, has_read_each_csv, read_records }
import ./minutes { Minute, WrittenTime }
import ./mission { Mission }
import ./records { Records }
import ./report
import ./review
import ./sheets { Mistake }

const program = "heat-budget"

table Outcome  | exit_code: u8 {
  all_clear    | 0
  needs_action | 1
  bad_input    | 2
  output_lost  | 3
}

// Totals each lot's heat exposure, and lists which lots to hold and which to use first.
data Options {
  folder: cli.File,     // has allowances.csv, places.csv, packing.csv, logs/ and any decisions.csv
  until: WrittenTime?,  // count up to this time, such as 2027-01-06T15:00+03:00, instead of now
  lot: Text?,           // show this lot's journey, leg by leg
}

Options is cli.Cli {
  folder as "FOLDER", until as "--until TIME", lot as "--lot NAME"
}

// Whether `mission` was made from the files in the folder that the options name.
spec fn is_from_folder(mission: Mission, options: Options) -> Bool {
  any read_records(path) returned records {
    path == options.folder.path()
      and any Records.read(given) returned made { given == records and identical(made, mission) }
  }
}

spec fn is_asked_for(until: Minute, options: Options) -> Bool {
  if options.until is some(asked) {
    until == asked.minute
  } else {
    any Clock.now() returned now { minutes.minute_of(now) == until }
  }
}

fn run(options: Options) -> Outcome {
  // Nothing is printed unless the records were accepted.
  claim before io.write_stdout(_) { Records.read returned _ }

  // Nor while a CSV file goes unread, since it may hold a rejection or a hot log.
  claim before io.write_stdout(_) { has_read_each_csv(options.folder.path()) }

  // A verdict comes with the whole report of the review that it's from.
  claim if succeeds and result is :all_clear | :needs_action and options.lot is none {
    any review.all_lots(mission, until) returned assessments {
      is_from_folder(mission, options)
        and is_asked_for(until, options)
        and io.printed() == report.preamble(mission, until) + report.summary(assessments)
        and (result is :all_clear) == every each in assessments { not each.needs_action() }
    }
  }

  claim if succeeds and result is :all_clear | :needs_action and options.lot is some(name) {
    any review.one_lot(mission, _, until) returned assessment {
      assessment.name == name
        and is_from_folder(mission, options)
        and is_asked_for(until, options)
        and io.printed()
          == report.preamble(mission, until) + report.journey(mission, assessment, until)
        and (result is :all_clear) == (not assessment.needs_action())
    }
  }

  mission = read_records(options.folder.path()).read()
  until = options.until?.minute
    else minutes.minute_of(Clock.now())
    else panic("the clock is within the years 0 to 9999")

  preamble = report.preamble(mission, until)
  if options.lot is some(name) {
    if not mission.tracking.packing.lots.has(name) {
      return complain(:bad_input, "there's no lot named {name}")
    }

    assessment = review.one_lot(mission, name, until)
    return publish(preamble + report.journey(mission, assessment, until), [assessment])
  }

  assessments = review.all_lots(mission, until)
  publish(preamble + report.summary(assessments), assessments)
}

fn publish(text: Str, assessments: [Assessment]) -> Outcome {
  io.write_stdout(text) catch e {
    return complain(:output_lost, "the report is incomplete: {e}")
  }

  if assessments.any(each => each.needs_action()) { :needs_action } else { :all_clear }
}

fn complain(outcome: Outcome, message: Str) -> Outcome {
  io.print_error("{program}: {message}")
  outcome
}

fn main() -> u8 {
  // Once the options are read, the codes 0 and 1 are only ever verdicts.
  claim every cli.read<Options>(_, _, _, _, _) returned options {
    (result == 0) == (run(options: options) returned :all_clear)
      and (result == 1) == (run(options: options) returned :needs_action)
  }

  options = cli.read<Options>(program) catch e { return cli.report(e) }
  outcome = run(options) catch e {
    complain(:bad_input, match e {
      Mistake(mistake) => "{mistake.sheet}, line {mistake.line}: {mistake.message}"
      StrayFiles(strays) => strays.message()
      io.Error(error) => "{error.unquoted()}"
    })
  }

  outcome.exit_code
}
