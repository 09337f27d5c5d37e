// Which files in a mission's folder are read, refused or passed over.
import server/scenarios { CommandResult, run_command, write_file }
import ../main
import ../model
import ./helpers { Day, add_row, expected_summary, on_arrival, refusal, with_example }

fn unread(names: Str) -> CommandResult {
  wanted = "allowances.csv, places.csv, packing.csv, decisions.csv and logs/"
  refusal("{names} would go unread: a mission has only {wanted}")
}

test "every log is read, and a finished lot is still reviewed" with scenarios {
  with_example(() => {
    write_file("m/logs/.hidden", "not a log")
    write_file("m/logs/SPARE.TXT", "time,place,celsius\n2027-01-06T09:29Z,storeroom,50.001\n")
    expect run_command(on_arrival).stdout.contains("""
        - reached 50.01, above the absolute maximum of 50.00
        - was finished at 2027-01-06T09:30Z, so it may have been used

      WITHIN
      """)
  })
}

test "a misnamed decisions file is refused" with scenarios {
  day = Day {
    limits: "2,40,25,2h,35,2h",
    places: ["store,1d"],
    packing: ["00:00Z,receive,A,store,propofol,"],
    readings: ["00:00Z,store,20"],
  }

  day.play(() => {
    write_file("m/Decisions.csv", "{model.decision_columns}\n")
    add_row("m/Decisions.csv", "2027-01-04T02:00Z,A,reject,Pharmacy,,,,,")
    expect run_command("m --until 2027-01-04T05:00Z") == unread("Decisions.csv")
  })
}

test "a log that's saved beside logs/ is refused" with scenarios {
  with_example(() => {
    write_file("m/spare.CSV", "time,place,celsius\n2027-01-06T09:29Z,storeroom,60\n")
    expect run_command("{on_arrival}{each("", " --lot PRO-2")}") == unread("spare.CSV")
  })
}

test "each stray CSV is named, even a folder, or one that stands in for a missing file"
    with scenarios {
  scenarios.run(main.main, autostart: false, () => {
    write_file("m/Allowances.cSv", "")
    write_file("m/old.csv/notes.txt", "")
    expect run_command(on_arrival) == unread("Allowances.cSv, old.csv")
  })
}

test "hidden files, other endings and other folders are passed over" with scenarios {
  with_example(() => {
    for name in [".old.csv", ".csv", "csv", "notes.txt", "decisions.csv.bak", "old/a.csv"] {
      write_file("m/{name}", "x")
    }

    expect run_command(on_arrival) == CommandResult { exit_code: 1, stdout: expected_summary }
  })
}
