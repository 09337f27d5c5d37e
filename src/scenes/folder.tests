// Which files in a mission's folder are read, refused or passed over.
import server/scenarios { CommandResult, run_command, write_file }
import ../main
import ../model
import ./helpers { Day, add_row, expected_summary, on_arrival, refusal, verdict, with_example }

fn unread(names: Str) -> CommandResult {
  wanted = "allowances.csv, places.csv, packing.csv, decisions.csv and logs/"
  refusal("{names} would go unread: a mission has only {wanted}")
}

test "every log is read, and a finished lot is still reviewed" with scenarios {
  with_example(() => {
    write_file("m/logs/.hidden", "not a log")
    write_file("m/logs/SPARE.TXT", "time,place,celsius\n2027-01-06T09:29Z,storeroom,50.001\n")
    expect run_command(on_arrival).stdout.contains("""
        - reached 50.01, above the absolute maximum of 50.00
        - was finished at 2027-01-06T09:30Z, so it may have been used

      WITHIN
      """)
  })
}

test "a misnamed decisions file is refused" with scenarios {
  day = Day {
    limits: "2,40,25,2h,35,2h",
    places: ["store,1d"],
    packing: ["00:00Z,receive,A,store,propofol,"],
    readings: ["00:00Z,store,20"],
  }

  day.play(() => {
    write_file("m/Decisions.csv", "{model.decision_columns}\n")
    add_row("m/Decisions.csv", "2027-01-04T02:00Z,A,reject,Pharmacy,,,,,")
    expect run_command("m --until 2027-01-04T05:00Z") == unread("Decisions.csv")
  })
}

test "a log that's saved beside logs/ is refused" with scenarios {
  with_example(() => {
    write_file("m/spare.CSV", "time,place,celsius\n2027-01-06T09:29Z,storeroom,60\n")
    expect run_command("{on_arrival}{each("", " --lot PRO-2")}") == unread("spare.CSV")
  })
}

test "each stray CSV is named, even a folder, or one that stands in for a missing file"
    with scenarios {
  scenarios.run(main.main, autostart: false, () => {
    write_file("m/Allowances.cSv", "")
    write_file("m/old.csv/notes.txt", "")
    expect run_command(on_arrival) == unread("Allowances.cSv, old.csv")
  })
}

test "hidden files, other endings and other folders are passed over" with scenarios {
  with_example(() => {
    for name in [".old.csv", ".csv", "csv", "notes.txt", "decisions.csv.bak", "old/a.csv"] {
      write_file("m/{name}", "x")
    }

    expect run_command(on_arrival) == CommandResult { exit_code: 1, stdout: expected_summary }
  })
}

test "a second logger's file counts, whatever its ending, columns and zones" with scenarios {
  day = Day {
    limits: "2,40,25,2h,35,2h",
    places: ["box,1h", "bin,1h"],
    packing: ["00:00Z,receive,A,box,propofol,", "00:00Z,receive,B,bin,propofol,"],
    readings: ["01:00Z,box,20", "00:00Z,box,20", "00:00Z,bin,20", "01:00Z,bin,20"],
  }

  day.play(() => {
    write_file("m/logs/spare.txt", "place,celsius,time,note\n")
    add_row("m/logs/spare.txt", "box,26,2027-01-04T03:30:45+03:00,spare")
    add_row("m/logs/spare.txt", "bin,1.999,2027-01-03T20:00-05:00,")
    expect run_command("m --until 2027-01-04T02:00Z") == verdict(1, """
      Heat exposure until 2027-01-04T02:00Z
      Temperatures are in °C. MKT is mean kinetic temperature.

      HOLD FOR A PHARMACIST'S REVIEW
      Lot  Product   Logged  Unknown   Hot       MKT    Range
      B    propofol  2h      0m of 2h  0m of 2h  20.00  1.99 to 20.00
        - fell to 1.99, below the absolute minimum of 2.00

      WITHIN ALLOWANCES
      Lot  Product   Logged  Unknown   Hot       MKT    Range
      A    propofol  2h      0m of 2h  1h of 2h  23.47  20.00 to 26.00

      USE FIRST
      propofol: A
      """)
  })
}
