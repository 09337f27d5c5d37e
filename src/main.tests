// These tests run the real main on a simulated machine, which has the example mission in m/.
import random
import server/scenarios { CommandResult, read_file, run_command, start_command, write_file }
import ./model { World }
import ./model_report { stamp }
import ./scenes/helpers {
  Day, add_row, at_nine, expected_summary, figures, hourly, offered, on_arrival, operating_day,
  refusal, verdict, with_example,
}

const expected_journey: Str = embed "../test/expected/journey.txt"

test "the example's review" with scenarios {
  with_example(() => {
    expect run_command(on_arrival) == CommandResult { exit_code: 1, stdout: expected_summary }
  })
}

test "a split lot's journey begins with its parent's" with scenarios {
  with_example(() => {
    expect run_command("{on_arrival} --lot OXY-1B")
      == CommandResult { exit_code: 1, stdout: expected_journey }
  })
}

test "with --lot, the exit code is about that lot alone" with scenarios {
  with_example(() => {
    expect run_command("{on_arrival} --lot OXY-1").exit_code == 0
    expect run_command("{on_arrival} --lot cooler") == refusal("there's no lot named cooler")
  })
}

test "an earlier review holds nothing, and says what it leaves out" with scenarios {
  with_example(() => {
    result = run_command("m --until 2027-01-04T12:00Z")
    expect result.exit_code == 0 and result.stdout.contains("REVIEW\nnone\n")
    expect result.stdout.contains("later packing entries, up to 2027-01-06T09:30Z, aren't counted")
    expect result.stdout.contains("SPLIT OFF\nOXY-1B is dated 2027-01-05T13:00Z\n")
  })
}

test "later decisions are noted after later packing entries" with scenarios {
  with_example(() => {
    write_file("m/decisions.csv", "{model.decision_columns}\n")
    expect run_command(on_arrival) == CommandResult { exit_code: 1, stdout: expected_summary }

    add_row("m/decisions.csv", "2027-01-07T03:00:59+03:00,PRO-1,reject,Ann,,,,,")
    add_row("m/decisions.csv", "2027-01-06T00:00Z,PRO-2,reject,Ann,,,,,")
    expect run_command("m --until 2027-01-04T12:00Z").stdout.contains("""
      Note: later packing entries, up to 2027-01-06T09:30Z, aren't counted.
      Note: later decisions, up to 2027-01-07T00:00Z, aren't counted.
      """)
    expect not run_command("m --until 2027-01-07T00:00Z").stdout.contains("Note:")
  })
}

test "a log that's added after a release holds the lot, unless it's covered" with scenarios {
  with_example(() => {
    write_file("m/decisions.csv", "{model.decision_columns}\n")
    add_row("m/decisions.csv", "2027-01-06T06:00Z,PRO-1,release,Ann,,43.5,,30,")
    write_file("m/logs/spare.csv", "time,place,celsius\n2027-01-05T10:30Z,crate,43.5\n")
    expect run_command("{on_arrival} --lot PRO-1").exit_code == 0

    (row, reason) = each(
      ("2027-01-05T10:30Z,crate,43.501", "reached 43.51, above the absolute maximum of 40.00"),
      ("2027-01-05T01:00Z,crate,1.99", "fell to 1.99, below the absolute minimum of 2.00"),
      ("2027-01-06T06:01Z,storeroom,40.5", "reached 40.50, above the absolute maximum of 40.00"),
    )

    add_row("m/logs/spare.csv", row)
    result = run_command("{on_arrival} --lot PRO-1")
    expect result.exit_code == 1
    expect result.stdout.contains("\n  - {reason}\n  - not covered by the release of PRO-1 ")
  })
}

test "without --until, the time since the last reading is unknown" with scenarios {
  with_example(() => {
    now = minutes.minute_of(Clock.now()) else panic("the clock is in range")
    add_row("m/packing.csv", "{minutes.format_time(now - 300)},receive,OLD,fridge,oxytocin,")
    add_row("m/logs/fridge.csv", "{minutes.format_time(now - 300)},fridge,5")
    expect run_command("m").stdout.contains("  - unknown for 3h, over the 2h allowed\n")
  })
}

test "every log is read, and a finished lot is still reviewed" with scenarios {
  with_example(() => {
    write_file("m/logs/.hidden", "not a log")
    write_file("m/logs/SPARE.TXT", "time,place,celsius\n2027-01-06T09:29Z,storeroom,50.001\n")
    expect run_command(on_arrival).stdout.contains("""
        - reached 50.01, above the absolute maximum of 50.00
        - was finished at 2027-01-06T09:30Z, so it may have been used

      WITHIN
      """)
  })
}

test "each reason for a hold is explained" with scenarios {
  with_example(() => {
    add_row("m/allowances.csv", "gel,22,40,24,1h,22.5,0m")
    add_row("m/packing.csv", "2027-01-05T16:00Z,receive,GEL,storeroom,gel,")
    expect run_command(on_arrival).stdout.contains("""
        - fell to 21.00, below the absolute minimum of 22.00
        - above 24.00 for 4h, over the 1h allowed
        - MKT of 22.99, over the 22.50 allowed
      """)
  })
}

test "columns line up after a name whose letters are wide" with scenarios {
  with_example(() => {
    add_row("m/packing.csv", "2027-01-06T11:00Z,receive,縫合糸-é,fridge,sutures,")
    add_row("m/packing.csv", "2027-01-06T11:30Z,finish,縫合糸-é,,,")
    stdout = run_command(on_arrival).stdout
    expect stdout.contains("\nLot       Product  Logged")
      and stdout.contains("\nSUT-1B    sutures  2d 30m")
    expect stdout.contains("\n縫合糸-é  sutures  30m")
  })
}

test "bad input gives a message and no report" with scenarios {
  with_example(() => {
    expect run_command("x") == refusal("x/allowances.csv: no such file or folder")
    expect run_command("m --until 2027-01-06").exit_code == 2

    add_row("m/packing.csv", "2027-01-05T00:00Z,move,crate,carton,,")
    expect run_command(on_arrival) == refusal("packing.csv, line 19: crate would be inside itself")
  })
}

fn unread(names: Str) -> CommandResult {
  wanted = "allowances.csv, places.csv, packing.csv, decisions.csv and logs/"
  refusal("{names} would go unread: a mission has only {wanted}")
}

test "a rejection in a misnamed file isn't skipped" with scenarios {
  day = Day {
    limits: "2,40,25,2h,35,2h",
    places: ["store,1d"],
    packing: ["00:00Z,receive,A,store,propofol,"],
    readings: ["00:00Z,store,20"],
  }

  day.play(() => {
    write_file("m/Decisions.csv", "{model.decision_columns}\n")
    add_row("m/Decisions.csv", "2027-01-04T02:00Z,A,reject,Pharmacy,,,,,")
    expect run_command("m --until 2027-01-04T05:00Z") == unread("Decisions.csv")
  })
}

test "nor is a log that's saved beside logs/" with scenarios {
  with_example(() => {
    write_file("m/spare.CSV", "time,place,celsius\n2027-01-06T09:29Z,storeroom,60\n")
    expect run_command("{on_arrival}{each("", " --lot PRO-2")}") == unread("spare.CSV")
  })
}

test "each stray is named, even a folder, or one that stands in for a missing file" with scenarios {
  scenarios.run(main, autostart: false, () => {
    write_file("m/Allowances.cSv", "")
    write_file("m/old.csv/notes.txt", "")
    expect run_command(on_arrival) == unread("Allowances.cSv, old.csv")
  })
}

test "hidden files, other endings and other folders are passed over" with scenarios {
  with_example(() => {
    for name in [".old.csv", ".csv", "csv", "notes.txt", "decisions.csv.bak", "old/a.csv"] {
      write_file("m/{name}", "x")
    }

    expect run_command(on_arrival) == CommandResult { exit_code: 1, stdout: expected_summary }
  })
}

test "a report that's lost isn't taken as a verdict" with scenarios {
  with_example(() => {
    process = start_command(on_arrival)
    process.close_output()
    expect process.wait_for_exit(1m) == 3
  })
}

// Writes the files of one of the model's missions to m/.
fn write_mission(world: World, seed: Int) {
  var rng = random.stream(seed, 1)
  write_file("m/allowances.csv", model.allowances_csv)
  write_file("m/places.csv", model.places_csv)
  write_file("m/packing.csv", world.packing_csv(edit rng))
  for index, text in world.log_csvs(edit rng) { write_file("m/logs/{index}.csv", text) }
  if world.decisions_csv(edit rng) is some(text) { write_file("m/decisions.csv", text) }
}

test "a random mission's report and exit code agree with the model" (seed: Int) with scenarios {
  world = World.new(seed, has_pharmacist: each(false, true), has_trays: each(false, true))
  scenarios.run(main, autostart: false, () => {
    write_mission(world, seed)
    for until in [seed.floor_mod(15), seed.floor_mod(model.length), model.length] {
      expect run_command("m --until {stamp(until)}") == CommandResult {
        exit_code: if world.lots_at(until).any(lot => lot.exit_code() == 1) { 1 } else { 0 },
        stdout: model_report.summary(world, until),
      }
    }
  })
}

test "with --lot, each lot has the model's journey and exit code" (seed: Int) with scenarios {
  world = World.new(seed, has_pharmacist: each(false, true), has_trays: each(false, true))
  until = seed.floor_mod(model.length + 1)
  scenarios.run(main, autostart: false, () => {
    write_mission(world, seed)
    for lot in world.lots_at(until) {
      result = run_command("m --until {stamp(until)} --lot {lot.name}")
      expect result.stdout == model_report.journey(world, until, lot)
      expect result.exit_code == lot.exit_code()
    }
  })
}

test "a lot is held if its room passes a limit while its logger is silent" with scenarios {
  day = Day {
    places: ["box,1h", "room,1h"],
    packing: ["00:00Z,move,box,room,,", "00:00Z,receive,A,box,propofol,"],
    readings: [
      "00:00Z,box,20",
      "02:00Z,box,20",
      "00:00Z,room,22",
      "01:00Z,room,60",
      "02:00Z,room,22",
    ],
  }

  day.play(() => {
    expect run_command("m --until 2027-01-04T03:00Z") == verdict(1, """
      Heat exposure until 2027-01-04T03:00Z
      Temperatures are in °C. MKT is mean kinetic temperature.

      HOLD FOR A PHARMACIST'S REVIEW
      Lot  Product   Logged  Unknown   Hot       MKT    Range
      A    propofol  2h      1h of 4h  0m of 2h  20.00  20.00 to 20.00
        - was unlogged while room reached 60.00, above the absolute maximum of 40.00

      WITHIN ALLOWANCES
      none

      USE FIRST
      none
      """)
  })
}

test "a room counts for nothing while the lot's logger covers the minute" with scenarios {
  day = Day {
    places: ["box,1h", "room,1h"],
    packing: ["00:00Z,move,box,room,,", "00:00Z,receive,A,box,propofol,"],
    readings: [
      "00:00Z,box,20",
      "02:00Z,box,20",
      "00:00Z,room,60",
      "01:00Z,room,40",
      "02:00Z,room,60",
      "03:00Z,room,60",
    ],
  }

  day.play(() => {
    expect run_command("m --until 2027-01-04T03:00Z") == verdict(0, """
      Heat exposure until 2027-01-04T03:00Z
      Temperatures are in °C. MKT is mean kinetic temperature.

      HOLD FOR A PHARMACIST'S REVIEW
      none

      WITHIN ALLOWANCES
      Lot  Product   Logged  Unknown   Hot       MKT    Range
      A    propofol  2h      1h of 4h  0m of 2h  20.00  20.00 to 20.00

      USE FIRST
      propofol: A
      """)
  })
}

test "only the nearest reading around a silent logger counts" with scenarios {
  day = Day {
    places: ["box,1h", "crate,1h", "tub,1h", "carton,", "van,1h", "yard,1h"],
    packing: [
      "00:00Z,move,crate,yard,,",
      "00:00Z,move,box,crate,,",
      "00:00Z,move,van,yard,,",
      "00:00Z,move,carton,van,,",
      "00:00Z,move,tub,carton,,",
      "00:00Z,receive,A,box,propofol,",
      "00:00Z,receive,B,tub,propofol,",
    ],
    readings: [
      "00:00Z,box,20",
      "00:00Z,tub,20",
      "00:00Z,crate,10",
      "01:00Z,crate,10",
      "00:00Z,van,10",
      "00:00Z,yard,-30",
      "01:00Z,yard,-20",
    ],
  }

  day.play(() => {
    expect run_command("m --until 2027-01-04T02:00Z") == verdict(1, """
      Heat exposure until 2027-01-04T02:00Z
      Temperatures are in °C. MKT is mean kinetic temperature.

      HOLD FOR A PHARMACIST'S REVIEW
      Lot  Product   Logged  Unknown   Hot       MKT    Range
      B    propofol  1h      1h of 4h  0m of 2h  20.00  20.00 to 20.00
        - was unlogged while yard fell to -20.00, below the absolute minimum of 2.00

      WITHIN ALLOWANCES
      Lot  Product   Logged  Unknown   Hot       MKT    Range
      A    propofol  1h      1h of 4h  0m of 2h  20.00  20.00 to 20.00

      USE FIRST
      propofol: A
      """)
  })
}

test "a lot inherits a silent spell from before it was split off" with scenarios {
  day = Day {
    places: ["box,1h", "room,1h", "shelf,4h"],
    packing: [
      "00:00Z,move,box,room,,",
      "00:00Z,receive,A,box,propofol,",
      "00:30Z,split,B,shelf,,A",
      "02:30Z,split,C,shelf,,A",
      "02:45Z,finish,A,,,",
    ],
    readings: [
      "00:00Z,box,20",
      "02:00Z,box,20",
      "00:00Z,room,60",
      "01:00Z,room,40.001",
      "00:00Z,shelf,20",
    ],
  }

  day.play(() => {
    expect run_command("m --until 2027-01-04T03:00Z") == verdict(1, """
      Heat exposure until 2027-01-04T03:00Z
      Temperatures are in °C. MKT is mean kinetic temperature.

      HOLD FOR A PHARMACIST'S REVIEW
      Lot  Product   Logged  Unknown   Hot       MKT    Range
      A    propofol  1h 45m  1h of 4h  0m of 2h  20.00  20.00 to 20.00
        - was unlogged while room reached 40.01, above the absolute maximum of 40.00
        - was finished at 2027-01-04T02:45Z, so it may have been used
      C    propofol  2h      1h of 4h  0m of 2h  20.00  20.00 to 20.00
        - was unlogged while room reached 40.01, above the absolute maximum of 40.00

      WITHIN ALLOWANCES
      Lot  Product   Logged  Unknown   Hot       MKT    Range
      B    propofol  3h      0m of 4h  0m of 2h  20.00  20.00 to 20.00

      USE FIRST
      propofol: B
      """)
  })
}

test "a room's reading counts in the very minute that a lot leaves a silent box" with scenarios {
  day = Day {
    places: ["box,1h", "room,30m", "shelf,4h"],
    packing: [
      "00:00Z,move,box,room,,",
      "00:00Z,receive,A,box,propofol,",
      "00:00Z,receive,B,box,propofol,",
      "01:29Z,move,B,shelf,,",
      "01:30Z,move,A,shelf,,",
    ],
    readings: ["00:00Z,box,20", "01:00Z,room,30", "01:30Z,room,60", "00:00Z,shelf,20"],
  }

  day.play(() => {
    expect run_command("m --until 2027-01-04T03:00Z") == verdict(1, """
      Heat exposure until 2027-01-04T03:00Z
      Temperatures are in °C. MKT is mean kinetic temperature.

      HOLD FOR A PHARMACIST'S REVIEW
      Lot  Product   Logged  Unknown    Hot       MKT    Range
      A    propofol  2h 30m  30m of 4h  0m of 2h  20.00  20.00 to 20.00
        - was unlogged while room reached 60.00, above the absolute maximum of 40.00

      WITHIN ALLOWANCES
      Lot  Product   Logged  Unknown    Hot       MKT    Range
      B    propofol  2h 31m  29m of 4h  0m of 2h  20.00  20.00 to 20.00

      USE FIRST
      propofol: B
      """)
  })
}

test "each reason for a silent spell is given once, and changes no leg" with scenarios {
  day = Day {
    places: ["box,1h", "van,1h", "apron,1h"],
    packing: ["00:00Z,move,box,van,,", "00:00Z,receive,A,box,propofol,", "03:00Z,move,box,apron,,"],
    readings: [
      "00:00Z,box,41",
      "01:00Z,van,45",
      "02:00Z,van,50",
      "03:00Z,apron,50",
      "04:00Z,apron,1",
      "04:00Z,apron,30",
      "05:00Z,apron,1.5",
    ],
  }

  day.play(() => {
    expect run_command("m --until 2027-01-04T06:00Z --lot A") == verdict(1, """
      Heat exposure until 2027-01-04T06:00Z
      Temperatures are in °C. MKT is mean kinetic temperature.

      HOLD FOR A PHARMACIST'S REVIEW
      Lot  Product   Logged  Unknown   Hot       MKT    Range
      A    propofol  1h      5h of 4h  1h of 2h  41.00  41.00 to 41.00
        - reached 41.00, above the absolute maximum of 40.00
        - was unlogged while apron reached 50.00, above the absolute maximum of 40.00
        - was unlogged while apron fell to 1.00, below the absolute minimum of 2.00
        - unknown for 5h, over the 4h allowed
        - MKT of 41.00, over the 25.00 allowed

      JOURNEY
      From               Where         Logger  Logged  Unknown  Hot  Range
      2027-01-04T00:00Z  box in van    box     1h      2h       1h   41.00 to 41.00
      2027-01-04T03:00Z  box in apron  box     0m      3h       0m   -
      """)
  })
}

test "packing rows that are seconds apart may be listed newest first" with scenarios {
  day = Day {
    places: ["box,1h"],
    packing: [
      "01:00:05Z,finish,A,,,",
      "04:00+03:00,split,C,box,,A",
      "00:00:40Z,split,B,box,,A",
      "00:00:10Z,receive,A,box,propofol,",
    ],
    readings: ["00:00Z,box,20", "01:00Z,box,20"],
  }

  day.play(() => {
    expect run_command("m --until 2027-01-04T02:00Z") == verdict(0, """
      Heat exposure until 2027-01-04T02:00Z
      Temperatures are in °C. MKT is mean kinetic temperature.

      HOLD FOR A PHARMACIST'S REVIEW
      none

      WITHIN ALLOWANCES
      Lot  Product   Logged  Unknown   Hot       MKT    Range
      B    propofol  2h      0m of 4h  0m of 2h  20.00  20.00 to 20.00
      C    propofol  2h      0m of 4h  0m of 2h  20.00  20.00 to 20.00

      FINISHED WITHIN ALLOWANCES
      Lot  Product   Logged  Unknown   Hot       MKT    Range
      A    propofol  1h      0m of 4h  0m of 2h  20.00  20.00 to 20.00

      USE FIRST
      propofol: B, then C
      """)
  })
}

test "a split that's seconds after its parent's finish is refused" with scenarios {
  day = Day {
    places: ["box,1h"],
    packing: [
      "01:00:40Z,split,B,box,,A",
      "01:00:10Z,finish,A,,,",
      "00:00:10Z,receive,A,box,propofol,",
    ],
    readings: ["00:00Z,box,20", "01:00Z,box,20"],
  }

  day.play(() => {
    expect run_command("m --until 2027-01-04T02:00Z")
      == refusal("packing.csv, line 2: A is already finished by then")
  })
}

test "a lot that inherited a rejection can't be released, even after the review" with scenarios {
  day = Day {
    limits: "2,40,25,2h,35,1h",
    places: ["store,1h"],
    packing: ["00:00Z,receive,A,store,propofol,", "02:00Z,split,B,store,,A"],
    readings: hourly("store", 0, "20 20 20 20"),
    decisions: ["04:00Z,B,release,Pharmacy,,45.00,,,", "01:00Z,A,reject,Pharmacy,,,,,"],
  }

  day.play(() => {
    expect run_command("m --until 2027-01-04T03:00Z")
      == refusal("decisions.csv, line 2: B is already rejected by then")
  })
}

test "a release can't be stricter than the product's limits" with scenarios {
  day = Day {
    limits: "2,40,25,2h,35,1h",
    places: ["store,1h"],
    packing: ["00:00Z,receive,A,store,propofol,"],
    readings: hourly("store", 0, "20 20 20 20"),
    decisions: ["01:00Z,A,release,Pharmacy,,45.00,,,", "02:00Z,A,release,Pharmacy,,45.00,,,59m"],
  }

  day.play(() => {
    expect run_command("m --until 2027-01-04T03:00Z")
      == refusal("decisions.csv, line 3: a limit is stricter than the one for propofol")
  })
}

test "a rejection passes to later splits alone, whatever their exposure" with scenarios {
  day = Day {
    limits: "2,40,25,2h,35,1h",
    places: ["store,1h"],
    packing: [
      "00:00Z,receive,A,store,propofol,", "01:00Z,split,Early,store,,A",
      "03:00Z,split,Late,store,,A", "04:00Z,finish,A,,,",
    ],
    readings: hourly("store", 0, "20 20 20 20 20 20"),
    decisions: ["02:00Z,A,reject,Pharmacy,,,,,", "06:00Z,Early,reject,Pharmacy,,,,,"],
  }

  day.play(() => {
    expect run_command("m --until 2027-01-04T05:00Z") == verdict(1, """
      Heat exposure until 2027-01-04T05:00Z
      Temperatures are in °C. MKT is mean kinetic temperature.
      Note: later decisions, up to 2027-01-04T06:00Z, aren't counted.

      HOLD FOR A PHARMACIST'S REVIEW
      none

      REJECTED BY A PHARMACIST
      Lot   Product   Logged  Unknown   Hot       MKT    Range
      A     propofol  4h      0m of 1h  0m of 2h  20.00  20.00 to 20.00
        - Pharmacy rejected A at 2027-01-04T02:00Z
        - was finished at 2027-01-04T04:00Z
      Late  propofol  5h      0m of 1h  0m of 2h  20.00  20.00 to 20.00
        - Pharmacy rejected A at 2027-01-04T02:00Z

      WITHIN ALLOWANCES
      Lot    Product   Logged  Unknown   Hot       MKT    Range
      Early  propofol  5h      0m of 1h  0m of 2h  20.00  20.00 to 20.00

      USE FIRST
      propofol: Early
      """)
  })
}

test "a lot that was finished before its rejection may have been used" with scenarios {
  day = Day {
    limits: "2,40,25,2h,35,1h",
    places: ["crate,1h", "store,1h"],
    packing: [
      "00:00Z,receive,A,crate,propofol,", "00:00Z,receive,B,store,propofol,",
      "01:00Z,move,A,store,,", "02:00Z,split,Used,store,,A", "03:00Z,finish,Used,,,",
      "04:00Z,finish,A,,,",
    ],
    readings: hourly("crate", 0, "50") + hourly("store", 0, "20 20 20 20 20 20"),
    decisions: [
      "04:00Z,A,reject,Pharmacy,,,,,", "04:00Z,Used,reject,Pharmacy,,,,,",
      "01:00Z,B,release,Pharmacy,,,,,6h",
    ],
  }

  day.play(() => {
    expect run_command("m --until 2027-01-04T05:00Z") == verdict(0, """
      Heat exposure until 2027-01-04T05:00Z
      Temperatures are in °C. MKT is mean kinetic temperature.

      HOLD FOR A PHARMACIST'S REVIEW
      none

      REJECTED BY A PHARMACIST
      Lot   Product   Logged  Unknown   Hot       MKT    Range
      Used  propofol  3h      0m of 1h  1h of 2h  39.71  20.00 to 50.00
        - reached 50.00, above the absolute maximum of 40.00
        - MKT of 39.71, over the 35.00 allowed
        - Pharmacy rejected Used at 2027-01-04T04:00Z
        - was finished at 2027-01-04T03:00Z, so it may have been used
      A     propofol  4h      0m of 1h  1h of 2h  37.29  20.00 to 50.00
        - reached 50.00, above the absolute maximum of 40.00
        - MKT of 37.29, over the 35.00 allowed
        - Pharmacy rejected A at 2027-01-04T04:00Z
        - was finished at 2027-01-04T04:00Z

      WITHIN ALLOWANCES
      Lot  Product   Logged  Unknown   Hot       MKT    Range
      B    propofol  5h      0m of 1h  0m of 2h  20.00  20.00 to 20.00

      USE FIRST
      propofol: B
      """)
  })
}

test "a release passes to later splits, which are offered first unless they're finished"
    with scenarios {
  day = Day {
    limits: "2,40,25,2h,35,1h",
    places: ["crate,1h", "store,1h", "shed,1h"],
    packing: [
      "00:00Z,receive,A,crate,propofol,", "00:00Z,receive,N,shed,propofol,",
      "01:00Z,move,A,store,,", "02:00Z,split,Early,store,,A", "03:00Z,split,Same,store,,A",
      "04:00Z,split,Late,store,,Same", "05:00Z,finish,Late,,,",
    ],
    readings: hourly("crate", 0, "41.2 20")
      + hourly("store", 0, "20 20 20 20 20 20 20")
      + hourly("shed", 0, "26 26 20 20 20 20 20"),
    decisions: ["03:00Z,A,release,Pharmacy,,41.20,,,"],
  }

  day.play(() => {
    expect run_command("m --until 2027-01-04T06:00Z") == verdict(1, """
      Heat exposure until 2027-01-04T06:00Z
      Temperatures are in °C. MKT is mean kinetic temperature.

      HOLD FOR A PHARMACIST'S REVIEW
      Lot    Product   Logged  Unknown   Hot       MKT    Range
      Early  propofol  6h      0m of 1h  1h of 2h  28.08  20.00 to 41.20
        - reached 41.20, above the absolute maximum of 40.00

      RELEASED BY A PHARMACIST
      Lot   Product   Logged  Unknown   Hot       MKT    Range
      Late  propofol  5h      0m of 1h  1h of 2h  29.11  20.00 to 41.20
        - reached 41.20, above the absolute maximum of 40.00
        - covered by the release of A by Pharmacy at 2027-01-04T03:00Z, which accepts absolute_max 41.20
        - was finished at 2027-01-04T05:00Z
      A     propofol  6h      0m of 1h  1h of 2h  28.08  20.00 to 41.20
        - reached 41.20, above the absolute maximum of 40.00
        - covered by the release of A by Pharmacy at 2027-01-04T03:00Z, which accepts absolute_max 41.20
      Same  propofol  6h      0m of 1h  1h of 2h  28.08  20.00 to 41.20
        - reached 41.20, above the absolute maximum of 40.00
        - covered by the release of A by Pharmacy at 2027-01-04T03:00Z, which accepts absolute_max 41.20

      WITHIN ALLOWANCES
      Lot  Product   Logged  Unknown   Hot       MKT    Range
      N    propofol  6h      0m of 1h  2h of 2h  22.45  20.00 to 26.00

      USE FIRST
      propofol: A (released), then Same (released), then N
      """)
  })
}

test "from a release's minute on, the product's absolute limits apply again" with scenarios {
  day = Day {
    limits: "2,40,25,2h,35,1h",
    places: ["crate,1h", "store,1h", "van,1h"],
    packing: [
      "00:00Z,receive,A,crate,propofol,", "00:00Z,receive,B,crate,propofol,",
      "00:00Z,receive,C,crate,propofol,", "02:00Z,move,A,store,,", "02:00Z,move,B,store,,",
      "02:01Z,move,C,store,,", "04:00Z,move,B,van,,", "04:30Z,move,B,store,,",
    ],
    readings: hourly("crate", 0, "20 20 43.5")
      + hourly("store", 0, "20 20 20 20 20 20 20")
      + hourly("van", 4, "40.5"),
    decisions: [
      "02:00Z,A,release,Pharmacy,,43.50,,,", "02:00Z,B,release,Pharmacy,,43.50,,,",
      "02:00Z,C,release,Pharmacy,,43.50,,,",
    ],
  }

  day.play(() => {
    expect run_command("m --until 2027-01-04T06:00Z") == verdict(1, """
      Heat exposure until 2027-01-04T06:00Z
      Temperatures are in °C. MKT is mean kinetic temperature.

      HOLD FOR A PHARMACIST'S REVIEW
      Lot  Product   Logged  Unknown   Hot        MKT    Range
      B    propofol  6h      0m of 1h  30m of 2h  24.59  20.00 to 43.50
        - reached 40.50, above the absolute maximum of 40.00
        - not covered by the release of B by Pharmacy at 2027-01-04T02:00Z, which accepts absolute_max 43.50
      C    propofol  6h      0m of 1h  1m of 2h   20.27  20.00 to 43.50
        - reached 43.50, above the absolute maximum of 40.00
        - not covered by the release of C by Pharmacy at 2027-01-04T02:00Z, which accepts absolute_max 43.50

      RELEASED BY A PHARMACIST
      Lot  Product   Logged  Unknown   Hot       MKT    Range
      A    propofol  6h      0m of 1h  0m of 2h  20.00  20.00 to 43.50
        - reached 43.50, above the absolute maximum of 40.00
        - covered by the release of A by Pharmacy at 2027-01-04T02:00Z, which accepts absolute_max 43.50

      WITHIN ALLOWANCES
      none

      USE FIRST
      propofol: A (released)
      """)
  })
}

test "a release covers the readings around a silent logger" with scenarios {
  day = Day {
    limits: "2,40,25,2h,35,1h",
    places: ["box,1h", "bag,1h", "room,1h", "yard,1h", "store,1h"],
    packing: [
      "00:00Z,move,box,room,,", "00:00Z,move,bag,yard,,", "00:00Z,receive,A,box,propofol,",
      "00:00Z,receive,B,box,propofol,", "00:00Z,receive,C,bag,propofol,", "02:00Z,move,A,store,,",
      "02:00Z,move,B,store,,", "02:00Z,move,C,store,,",
    ],
    readings: hourly("box", 1, "20")
      + hourly("bag", 1, "1.5")
      + hourly("room", 0, "45 20")
      + hourly("yard", 0, "-3 10")
      + hourly("store", 0, "20 20 20 20 20"),
    decisions: [
      "03:00Z,A,release,Pharmacy,,45.00,,,", "03:00Z,B,release,Pharmacy,,44.99,,,",
      "03:00Z,C,release,Pharmacy,-3.00,,,,",
    ],
  }

  day.play(() => {
    expect run_command("m --until 2027-01-04T04:00Z") == verdict(1, """
      Heat exposure until 2027-01-04T04:00Z
      Temperatures are in °C. MKT is mean kinetic temperature.

      HOLD FOR A PHARMACIST'S REVIEW
      Lot  Product   Logged  Unknown   Hot       MKT    Range
      B    propofol  3h      1h of 1h  0m of 2h  20.00  20.00 to 20.00
        - was unlogged while room reached 45.00, above the absolute maximum of 40.00
        - not covered by the release of B by Pharmacy at 2027-01-04T03:00Z, which accepts absolute_max 44.99

      RELEASED BY A PHARMACIST
      Lot  Product   Logged  Unknown   Hot       MKT    Range
      A    propofol  3h      1h of 1h  0m of 2h  20.00  20.00 to 20.00
        - was unlogged while room reached 45.00, above the absolute maximum of 40.00
        - covered by the release of A by Pharmacy at 2027-01-04T03:00Z, which accepts absolute_max 45.00
      C    propofol  3h      1h of 1h  0m of 2h  16.97  1.50 to 20.00
        - fell to 1.50, below the absolute minimum of 2.00
        - was unlogged while yard fell to -3.00, below the absolute minimum of 2.00
        - covered by the release of C by Pharmacy at 2027-01-04T03:00Z, which accepts absolute_min -3.00

      WITHIN ALLOWANCES
      none

      USE FIRST
      propofol: A (released), then C (released)
      """)
  })
}

test "a release's totals are for the whole journey, and replace an earlier one's" with scenarios {
  day = Day {
    limits: "2,40,25,1h,25,1h",
    places: ["truck,", "store,1h"],
    packing: [
      "00:00Z,receive,A,truck,propofol,", "00:00Z,receive,B,truck,propofol,",
      "00:00Z,receive,C,truck,propofol,", "02:00Z,move,A,store,,", "02:00Z,move,B,store,,",
      "02:00Z,move,C,store,,",
    ],
    readings: hourly("store", 2, "28 28 28 28"),
    decisions: [
      "04:30Z,C,release,Pharmacy,,,4h,,",
      "04:00Z,A,release,Pharmacy,,,3h,28.00,2h",
      "04:00Z,B,release,Pharmacy,,,2h 59m,28.00,2h",
      "04:00Z,C,release,Pharmacy,,,3h,28.00,2h",
    ],
  }

  day.play(() => {
    expect run_command("m --until 2027-01-04T05:00Z") == verdict(1, """
      Heat exposure until 2027-01-04T05:00Z
      Temperatures are in °C. MKT is mean kinetic temperature.

      HOLD FOR A PHARMACIST'S REVIEW
      Lot  Product   Logged  Unknown   Hot       MKT    Range
      B    propofol  3h      2h of 1h  3h of 1h  28.00  28.00 to 28.00
        - above 25.00 for 3h, over the 1h allowed
        - not covered by the release of B by Pharmacy at 2027-01-04T04:00Z, which accepts max_hot_time 2h 59m, max_mkt 28.00, max_unknown_time 2h
      C    propofol  3h      2h of 1h  3h of 1h  28.00  28.00 to 28.00
        - unknown for 2h, over the 1h allowed
        - MKT of 28.00, over the 25.00 allowed
        - not covered by the release of C by Pharmacy at 2027-01-04T04:30Z, which accepts max_hot_time 4h

      RELEASED BY A PHARMACIST
      Lot  Product   Logged  Unknown   Hot       MKT    Range
      A    propofol  3h      2h of 1h  3h of 1h  28.00  28.00 to 28.00
        - unknown for 2h, over the 1h allowed
        - above 25.00 for 3h, over the 1h allowed
        - MKT of 28.00, over the 25.00 allowed
        - covered by the release of A by Pharmacy at 2027-01-04T04:00Z, which accepts max_hot_time 3h, max_mkt 28.00, max_unknown_time 2h

      WITHIN ALLOWANCES
      none

      USE FIRST
      propofol: A (released)
      """)
  })
}

test "a returned lot is listed as finished, and isn't offered" with scenarios {
  day = Day {
    places: ["store,1h", "theatre,1h"],
    packing: [
      "00:00Z,receive,A,store,propofol,", "01:00Z,split,B,theatre,,A", "02:00Z,return,B,,,",
    ],
    readings: hourly("store", 0, "20 24 24 22") + hourly("theatre", 1, "21"),
  }

  day.play(() => {
    expect run_command("m --until 2027-01-04T04:00Z") == verdict(0, """
      Heat exposure until 2027-01-04T04:00Z
      Temperatures are in °C. MKT is mean kinetic temperature.

      HOLD FOR A PHARMACIST'S REVIEW
      none

      WITHIN ALLOWANCES
      Lot  Product   Logged  Unknown   Hot       MKT    Range
      A    propofol  4h      0m of 4h  0m of 2h  22.64  20.00 to 24.00

      FINISHED WITHIN ALLOWANCES
      Lot  Product   Logged  Unknown   Hot       MKT    Range
      B    propofol  2h      0m of 4h  0m of 2h  20.51  20.00 to 24.00
        - was returned to A at 2027-01-04T02:00Z

      USE FIRST
      propofol: A
      """)
    expect run_command("m --until 2027-01-04T04:00Z --lot B").stdout
      .contains("24.00\n  - was returned to A at 2027-01-04T02:00Z\n\nJOURNEY\n")
  })
}

test "a return after the review isn't counted" with scenarios {
  day = Day {
    places: ["store,1h", "theatre,1h"],
    packing: [
      "00:00Z,receive,A,store,propofol,", "01:00Z,split,B,theatre,,A", "02:00Z,return,B,,,",
    ],
    readings: hourly("store", 0, "20 24 24 22") + hourly("theatre", 1, "21"),
  }

  day.play(() => {
    expect run_command("m --until 2027-01-04T01:59Z") == verdict(0, """
      Heat exposure until 2027-01-04T01:59Z
      Temperatures are in °C. MKT is mean kinetic temperature.
      Note: later packing entries, up to 2027-01-04T02:00Z, aren't counted.

      HOLD FOR A PHARMACIST'S REVIEW
      none

      WITHIN ALLOWANCES
      Lot  Product   Logged  Unknown   Hot       MKT    Range
      A    propofol  1h 59m  0m of 4h  0m of 2h  22.20  20.00 to 24.00
      B    propofol  1h 59m  0m of 4h  0m of 2h  20.51  20.00 to 24.00

      USE FIRST
      propofol: A, then B
      """)
  })
}

test "a lot takes back any number of lots, each from its own splits" with scenarios {
  day = Day {
    places: ["store,1h", "tray,"],
    packing: [
      "00:00Z,move,tray,store,,", "00:00Z,receive,A,store,propofol,", "01:00Z,split,B,tray,,A",
      "01:30Z,split,C,tray,,B", "02:00Z,return,C,,,", "02:00Z,return,B,,,",
      "03:00Z,split,D,tray,,A", "03:00Z,split,E,tray,,A", "04:00Z,return,E,,,",
    ],
    readings: hourly("store", 0, "20 20 20 20"),
  }

  day.play(() => {
    expect run_command("m --until 2027-01-04T04:00Z") == verdict(0, """
      Heat exposure until 2027-01-04T04:00Z
      Temperatures are in °C. MKT is mean kinetic temperature.

      HOLD FOR A PHARMACIST'S REVIEW
      none

      WITHIN ALLOWANCES
      Lot  Product   Logged  Unknown   Hot       MKT    Range
      A    propofol  4h      0m of 4h  0m of 2h  20.00  20.00 to 20.00
      D    propofol  4h      0m of 4h  0m of 2h  20.00  20.00 to 20.00

      FINISHED WITHIN ALLOWANCES
      Lot  Product   Logged  Unknown   Hot       MKT    Range
      B    propofol  2h      0m of 4h  0m of 2h  20.00  20.00 to 20.00
        - was returned to A at 2027-01-04T02:00Z
      C    propofol  2h      0m of 4h  0m of 2h  20.00  20.00 to 20.00
        - was returned to B at 2027-01-04T02:00Z
      E    propofol  4h      0m of 4h  0m of 2h  20.00  20.00 to 20.00
        - was returned to A at 2027-01-04T04:00Z

      USE FIRST
      propofol: A, then D
      """)
  })
}

test "a held lot's return replaces the line about its finish" with scenarios {
  day = Day {
    limits: "2,40,25,2h,35,4h",
    places: ["store,1h", "tray,", "truck,30m"],
    packing: [
      "00:00Z,move,tray,store,,", "00:00Z,receive,A,truck,propofol,", "00:30Z,move,A,store,,",
      "01:00Z,split,B,tray,,A", "02:00Z,return,B,,,",
    ],
    readings: [
      "00:30Z,store,20", "01:30Z,store,20", "02:30Z,store,20", "03:30Z,store,20",
      "00:00Z,truck,41.2",
    ],
  }

  day.play(() => {
    expect run_command("m --until 2027-01-04T04:00Z") == verdict(1, """
      Heat exposure until 2027-01-04T04:00Z
      Temperatures are in °C. MKT is mean kinetic temperature.

      HOLD FOR A PHARMACIST'S REVIEW
      Lot  Product   Logged  Unknown   Hot        MKT    Range
      B    propofol  2h      0m of 4h  30m of 2h  30.48  20.00 to 41.20
        - reached 41.20, above the absolute maximum of 40.00
        - was returned to A at 2027-01-04T02:00Z
      A    propofol  4h      0m of 4h  30m of 2h  26.61  20.00 to 41.20
        - reached 41.20, above the absolute maximum of 40.00

      WITHIN ALLOWANCES
      none

      USE FIRST
      none
      """)
  })
}

test "a release still stands after a tray that inherited it comes back" with scenarios {
  day = Day {
    limits: "2,40,25,2h,35,4h",
    places: ["store,1h", "tray,", "truck,30m"],
    packing: [
      "00:00Z,move,tray,store,,", "00:00Z,receive,A,truck,propofol,", "00:30Z,move,A,store,,",
      "01:00Z,split,B,tray,,A", "02:00Z,return,B,,,", "00:30Z,receive,N,store,propofol,",
    ],
    readings: [
      "00:30Z,store,20", "01:30Z,store,20", "02:30Z,store,20", "03:30Z,store,20",
      "00:00Z,truck,41.2",
    ],
    decisions: ["00:45Z,A,release,Pharmacy,,41.20,,,"],
  }

  day.play(() => {
    expect run_command("m --until 2027-01-04T04:00Z") == verdict(0, """
      Heat exposure until 2027-01-04T04:00Z
      Temperatures are in °C. MKT is mean kinetic temperature.

      HOLD FOR A PHARMACIST'S REVIEW
      none

      RELEASED BY A PHARMACIST
      Lot  Product   Logged  Unknown   Hot        MKT    Range
      B    propofol  2h      0m of 4h  30m of 2h  30.48  20.00 to 41.20
        - reached 41.20, above the absolute maximum of 40.00
        - covered by the release of A by Pharmacy at 2027-01-04T00:45Z, which accepts absolute_max 41.20
        - was returned to A at 2027-01-04T02:00Z
      A    propofol  4h      0m of 4h  30m of 2h  26.61  20.00 to 41.20
        - reached 41.20, above the absolute maximum of 40.00
        - covered by the release of A by Pharmacy at 2027-01-04T00:45Z, which accepts absolute_max 41.20

      WITHIN ALLOWANCES
      Lot  Product   Logged  Unknown   Hot       MKT    Range
      N    propofol  3h 30m  0m of 4h  0m of 2h  20.00  20.00 to 20.00

      USE FIRST
      propofol: A (released), then N
      """)
  })
}

test "a lot that was received can't be returned" with scenarios {
  day = Day {
    places: ["store,1h", "tray,"],
    packing: [
      "00:00Z,receive,A,store,propofol,", "01:00Z,split,B,store,,A", "02:00Z,return,B,,,",
      "03:00Z,return,A,,,",
    ],
    readings: hourly("store", 0, "20 20 20 20"),
  }

  day.play(() => {
    expect run_command("m --until 2027-01-04T04:00Z")
      == refusal("packing.csv, line 5: A wasn't split off, so it has no lot to return to")
  })
}

test "a lot can't be returned once its parent is" with scenarios {
  day = Day {
    places: ["store,1h", "tray,"],
    packing: [
      "00:00Z,receive,A,store,propofol,", "01:00Z,split,B,store,,A", "01:30Z,split,C,store,,B",
      "02:00Z,return,B,,,", "03:00Z,return,C,,,",
    ],
    readings: hourly("store", 0, "20 20 20 20"),
  }

  day.play(() => {
    expect run_command("m --until 2027-01-04T04:00Z")
      == refusal("packing.csv, line 6: B is already finished by then")
  })
}

test "a returned lot can't be moved" with scenarios {
  day = Day {
    places: ["store,1h", "tray,"],
    packing: [
      "00:00Z,receive,A,store,propofol,", "01:00Z,split,B,store,,A", "02:00Z,return,B,,,",
      "03:00Z,move,B,tray,,",
    ],
    readings: hourly("store", 0, "20 20 20 20"),
  }

  day.play(() => {
    expect run_command("m --until 2027-01-04T04:00Z")
      == refusal("packing.csv, line 5: B is already finished by then")
  })
}

test "a rejected tray rejects its carton, even if it's rejected after the return" with scenarios {
  time = each("01:30Z", "04:00Z")
  day = operating_day(
    "20 20",
    [
      "01:00Z,split,B,theatre,,A", "02:00:10Z,split,Early,store,,A", "02:00:20Z,return,B,,,",
      "02:00:30Z,split,Late,store,,A",
    ],
    ["{time},B,reject,Ann,,,,,", "05:00Z,A,release,Bo,,50,,,"],
  )

  day.play(() => {
    expect offered() == "propofol: Early"
    carton = run_command("{at_nine} --lot A")
    expect carton.exit_code == 1 and carton.stdout.contains("\nREJECTED BY A PHARMACIST\n")
    expect carton.stdout.contains("\n  - Ann rejected B at 2027-01-04T{time}\n")
    expect run_command("m --until 2027-01-04T01:59Z --lot A").exit_code == 0
  })
}

test "a tray that passed an absolute limit holds its carton, and what's split off later"
    with scenarios {
  (place, celsius, reason) = each(
    ("theatre", "41", "reached 41.00, above"),
    ("theatre", "1", "fell to 1.00, below"),
    ("bag", "41", "was unlogged while theatre reached 41.00, above"),
  )

  day = operating_day(celsius, [
    "00:30Z,split,B,store,,A",
    "01:00Z,split,C,{place},,B",
    "01:30Z,return,C,,,",
    "02:00:10Z,split,Early,store,,A",
    "02:00:20Z,return,B,,,",
    "02:00:30Z,split,Late,store,,A",
  ])

  day.play(() => {
    expect offered() == "propofol: Early"
    carton = run_command("{at_nine} --lot A")
    expect carton.exit_code == 1 and carton.stdout.contains("\n  - {reason} ")
    expect run_command("m --until 2027-01-04T01:59Z --lot A").exit_code == 0
  })
}

test "a carton's release covers a tray's reading if the tray was back, or is released too"
    with scenarios {
  (decisions, last_line): (List<Text>, Text) = each(
    (["03:00Z,A,release,Ann,,41,,,"], "propofol: A (released)"),
    (["03:00Z,A,release,Ann,,40.99,,,"], "none"),
    (["02:59Z,A,release,Ann,,41,,,"], "none"),
    (["00:30Z,A,release,Ann,,41,,,"], "none"),
    (["02:30Z,B,release,Ann,,41,,,"], "none"),
    (["02:30Z,B,release,Ann,,41,,,", "02:30Z,A,release,Ann,,41,,,"], "propofol: A (released)"),
    (["02:30Z,B,release,Ann,,40.99,,,", "02:30Z,A,release,Ann,,41,,,"], "none"),
    (["02:30Z,B,release,Ann,,41,,,", "02:30Z,A,release,Ann,,40.99,,,"], "none"),
  )

  day = operating_day("41 20", ["01:00Z,split,B,theatre,,A", "03:00Z,return,B,,,"], decisions)
  day.play(() => { expect offered() == last_line })
}

test "a held tray can't pass under a release that its carton got while it was out" with scenarios {
  day = operating_day(
    "41",
    [
      "01:00Z,move,A,theatre,,", "01:30Z,move,A,store,,", "02:00Z,split,B,store,,A",
      "04:00Z,return,B,,,",
    ],
    ["03:00Z,A,release,Ann,,41,,,"],
  )

  day.play(() => {
    expect offered() == "none"
    add_row("m/decisions.csv", "2027-01-04T05:00Z,{each("A", "B")},release,Ann,,41,,,")
    expect offered() == "propofol: A (released)"
  })
}

test "the times of trays add up if the same vials may have been on both" with scenarios {
  (place, reason) =
    each(("theatre", "above 25.00 for 3h, over the 2h"), ("cart", "unknown for 3h, over the 1h"))
  day = operating_day("26 26 26 26 26", [
    "01:00Z,split,B,{place},,A",
    "02:00Z,return,B,,,",
    "03:00Z,split,C,{place},,A",
    "04:00Z,return,C,,,",
    "04:00Z,split,D,{place},,A",
    "05:00Z,return,D,,,",
  ])

  day.play(() => {
    expect run_command("m --until 2027-01-04T03:59Z --lot A").exit_code == 0
    expect run_command("{at_nine} --lot A").stdout.contains("\n  - {reason} allowed\n")
    expect offered() == "none"
  })
}

test "they don't if one left before the other was back" with scenarios {
  day = operating_day("26 26 26 26", [
    "01:00Z,split,B,theatre,,A", "03:00Z,split,C,theatre,,A", "03:00Z,return,B,,,",
    "05:00Z,return,C,,,", "06:00Z,split,D,cart,,A", "06:00Z,split,E,cart,,A", "06:30Z,return,D,,,",
    "07:00Z,return,E,,,",
  ])

  day.play(() => {
    expect figures("A").starts_with("8h 1h of 1h 2h of 2h ")
    expect offered() == "propofol: A"
  })
}

test "a carton has its warmest vials' MKT, even if they missed cool hours in an unlogged tray"
    with scenarios {
  day = operating_day("39", [
    "01:00Z,split,B,theatre,,A", "02:00Z,return,B,,,", "03:00Z,split,C,cart,,A",
    "04:00Z,return,C,,,", "00:00Z,receive,Twin,store,propofol,", "01:00Z,move,Twin,theatre,,",
    "02:00Z,move,Twin,store,,", "03:00Z,move,Twin,cart,,", "04:00Z,move,Twin,store,,",
  ])

  Day { ..day, limits: "2,40,25,2h,25.25,1h" }.play(() => {
    expect figures("A") == "8h 1h of 1h 1h of 2h 25.49 20.00 to 39.00"
      and figures("A") == figures("Twin")
    expect offered() == "none"
  })
}

test "a carton's earlier release doesn't clear a tray that's held for its totals" with scenarios {
  (place, wide, narrow) = each(("theatre", "10h,,", "4h,,"), ("cart", ",,10h", ",,4h"))
  day = operating_day(
    "30 ".repeat(8),
    ["01:00Z,split,B,{place},,A", "09:00Z,return,B,,,"],
    ["02:00Z,A,release,Ann,,,{wide}", "04:00Z,B,release,Ann,,,{narrow}"],
  )

  day.play(() => { expect offered() == "none" })
}

test "a released tray leaves its carton released, whatever it took back before" with scenarios {
  day = Day {
    limits: "2,40,25,2h,35,2h",
    places: ["store,1d", "sun,1d"],
    packing: [
      "00:00Z,receive,A,sun,propofol,", "00:10Z,move,A,store,,", "01:00Z,split,B,store,,A",
      "02:00Z,split,C,store,,B", "03:00Z,return,C,,,", "05:00Z,return,B,,,",
    ],
    readings: ["00:00Z,store,20", "00:00Z,sun,43"],
    decisions: ["04:00Z,A,release,Pharmacy,,45.00,,,", "04:00Z,B,release,Pharmacy,,45.00,,,"],
  }

  day.play(() => {
    expect run_command("m --until 2027-01-04T05:00Z") == verdict(1, """
      Heat exposure until 2027-01-04T05:00Z
      Temperatures are in °C. MKT is mean kinetic temperature.

      HOLD FOR A PHARMACIST'S REVIEW
      Lot  Product   Logged  Unknown   Hot        MKT    Range
      C    propofol  3h      0m of 2h  10m of 2h  24.14  20.00 to 43.00
        - reached 43.00, above the absolute maximum of 40.00
        - was returned to B at 2027-01-04T03:00Z

      RELEASED BY A PHARMACIST
      Lot  Product   Logged  Unknown   Hot        MKT    Range
      A    propofol  5h      0m of 2h  10m of 2h  22.70  20.00 to 43.00
        - reached 43.00, above the absolute maximum of 40.00
        - covered by the release of A by Pharmacy at 2027-01-04T04:00Z, which accepts absolute_max 45.00
      B    propofol  5h      0m of 2h  10m of 2h  22.70  20.00 to 43.00
        - reached 43.00, above the absolute maximum of 40.00
        - covered by the release of B by Pharmacy at 2027-01-04T04:00Z, which accepts absolute_max 45.00
        - was returned to A at 2027-01-04T05:00Z

      WITHIN ALLOWANCES
      none

      USE FIRST
      propofol: A (released)
      """)
  })
}

test "a release in the minute of the return clears the carton of a held tray" with scenarios {
  day = Day {
    limits: "2,40,25,2h,35,2h",
    places: ["store,1d", "theatre,1d"],
    packing: [
      "00:00Z,receive,A,store,propofol,", "01:00Z,split,B,theatre,,A", "10:00Z,return,B,,,",
    ],
    readings: ["00:00Z,store,20", "00:00Z,theatre,30"],
    decisions: [
      "02:00Z,A,release,Pharmacy,,,10h,,", "04:00Z,B,release,Pharmacy,,,4h,,",
      "10:00Z,A,release,Pharmacy,,,10h,,",
    ],
  }

  day.play(() => {
    write_file("m/notes.txt", "Keys are at the gate.\n")
    write_file("m/.old.csv", "x\n")
    expect run_command("m --until 2027-01-04T11:00Z") == verdict(1, """
      Heat exposure until 2027-01-04T11:00Z
      Temperatures are in °C. MKT is mean kinetic temperature.

      HOLD FOR A PHARMACIST'S REVIEW
      Lot  Product   Logged  Unknown   Hot       MKT    Range
      B    propofol  10h     0m of 2h  9h of 2h  29.36  20.00 to 30.00
        - above 25.00 for 9h, over the 2h allowed
        - not covered by the release of B by Pharmacy at 2027-01-04T04:00Z, which accepts max_hot_time 4h
        - was returned to A at 2027-01-04T10:00Z

      RELEASED BY A PHARMACIST
      Lot  Product   Logged  Unknown   Hot       MKT    Range
      A    propofol  11h     0m of 2h  9h of 2h  28.80  20.00 to 30.00
        - above 25.00 for 9h, over the 2h allowed
        - covered by the release of A by Pharmacy at 2027-01-04T10:00Z, which accepts max_hot_time 10h

      WITHIN ALLOWANCES
      none

      USE FIRST
      propofol: A (released)
      """)
  })
}

test "a lot that came back inside a tray is judged by that tray's verdict" with scenarios {
  day = Day {
    limits: "2,40,25,2h,35,2h",
    places: ["store,1d", "sun,1d"],
    packing: [
      "00:00Z,receive,A,sun,propofol,", "00:10Z,move,A,store,,", "02:00Z,split,B,store,,A",
      "03:00Z,split,C,sun,,B", "03:05Z,return,C,,,", "05:00Z,return,B,,,",
    ],
    readings: ["00:00Z,store,20", "00:00Z,sun,43"],
    decisions: ["01:00Z,A,release,Pharmacy,,45.00,,,", "05:30Z,B,release,Pharmacy,,43.00,,,"],
  }

  day.play(() => {
    expect run_command("m --until 2027-01-04T06:00Z") == verdict(1, """
      Heat exposure until 2027-01-04T06:00Z
      Temperatures are in °C. MKT is mean kinetic temperature.

      HOLD FOR A PHARMACIST'S REVIEW
      Lot  Product   Logged  Unknown   Hot        MKT    Range
      C    propofol  3h 5m   0m of 2h  15m of 2h  25.57  20.00 to 43.00
        - reached 43.00, above the absolute maximum of 40.00
        - not covered by the release of A by Pharmacy at 2027-01-04T01:00Z, which accepts absolute_max 45.00
        - was returned to B at 2027-01-04T03:05Z

      RELEASED BY A PHARMACIST
      Lot  Product   Logged  Unknown   Hot        MKT    Range
      B    propofol  5h      0m of 2h  15m of 2h  23.80  20.00 to 43.00
        - reached 43.00, above the absolute maximum of 40.00
        - covered by the release of B by Pharmacy at 2027-01-04T05:30Z, which accepts absolute_max 43.00
        - was returned to A at 2027-01-04T05:00Z
      A    propofol  6h      0m of 2h  15m of 2h  23.27  20.00 to 43.00
        - reached 43.00, above the absolute maximum of 40.00
        - covered by the release of A by Pharmacy at 2027-01-04T01:00Z, which accepts absolute_max 45.00

      WITHIN ALLOWANCES
      none

      USE FIRST
      propofol: A (released)
      """)
  })
}

test "a carton names the held tray that it took back after its release" with scenarios {
  day = Day {
    limits: "2,40,25,2h,35,2h",
    places: ["store,1d", "theatre,1d"],
    packing: [
      "00:00Z,receive,A,store,propofol,", "01:00Z,split,B,theatre,,A", "10:00Z,return,B,,,",
    ],
    readings: ["00:00Z,store,20", "00:00Z,theatre,30"],
    decisions: ["02:00Z,A,release,Pharmacy,,,10h,,", "04:00Z,B,release,Pharmacy,,,4h,,"],
  }

  day.play(() => {
    expect run_command("m --until 2027-01-04T10:00Z") == verdict(1, """
      Heat exposure until 2027-01-04T10:00Z
      Temperatures are in °C. MKT is mean kinetic temperature.

      HOLD FOR A PHARMACIST'S REVIEW
      Lot  Product   Logged  Unknown   Hot       MKT    Range
      A    propofol  10h     0m of 2h  9h of 2h  29.36  20.00 to 30.00
        - has leftovers from B, which is held
        - not covered by the release of A by Pharmacy at 2027-01-04T02:00Z, which accepts max_hot_time 10h
      B    propofol  10h     0m of 2h  9h of 2h  29.36  20.00 to 30.00
        - above 25.00 for 9h, over the 2h allowed
        - not covered by the release of B by Pharmacy at 2027-01-04T04:00Z, which accepts max_hot_time 4h
        - was returned to A at 2027-01-04T10:00Z

      WITHIN ALLOWANCES
      none

      USE FIRST
      none
      """)
  })
}

test "so does a lot that's split from it afterward, and no accepted reading is listed"
    with scenarios {
  day = Day {
    limits: "2,40,25,2h,35,2h",
    places: ["store,1d", "sun,1d"],
    packing: [
      "00:00Z,receive,A,sun,propofol,", "00:10Z,move,A,store,,", "01:00Z,split,B,store,,A",
      "04:30Z,split,C,store,,A", "05:00Z,return,B,,,", "05:30Z,split,D,store,,A",
    ],
    readings: ["00:00Z,store,20", "00:00Z,sun,43"],
    decisions: ["04:00Z,A,release,Pharmacy,,45.00,,,"],
  }

  day.play(() => {
    expect run_command("m --until 2027-01-04T06:00Z") == verdict(1, """
      Heat exposure until 2027-01-04T06:00Z
      Temperatures are in °C. MKT is mean kinetic temperature.

      HOLD FOR A PHARMACIST'S REVIEW
      Lot  Product   Logged  Unknown   Hot        MKT    Range
      B    propofol  5h      0m of 2h  10m of 2h  22.70  20.00 to 43.00
        - reached 43.00, above the absolute maximum of 40.00
        - was returned to A at 2027-01-04T05:00Z
      A    propofol  6h      0m of 2h  10m of 2h  22.30  20.00 to 43.00
        - has leftovers from B, which is held
        - not covered by the release of A by Pharmacy at 2027-01-04T04:00Z, which accepts absolute_max 45.00
      D    propofol  6h      0m of 2h  10m of 2h  22.30  20.00 to 43.00
        - has leftovers from B, which is held
        - not covered by the release of A by Pharmacy at 2027-01-04T04:00Z, which accepts absolute_max 45.00

      RELEASED BY A PHARMACIST
      Lot  Product   Logged  Unknown   Hot        MKT    Range
      C    propofol  6h      0m of 2h  10m of 2h  22.30  20.00 to 43.00
        - reached 43.00, above the absolute maximum of 40.00
        - covered by the release of A by Pharmacy at 2027-01-04T04:00Z, which accepts absolute_max 45.00

      WITHIN ALLOWANCES
      none

      USE FIRST
      propofol: C (released)
      """)
  })
}

test "the journey of a carton that a tray holds names its leftovers" with scenarios {
  day = Day {
    limits: "2,40,25,2h,35,2h",
    places: ["store,1d", "ice,1d", "fridge,1d"],
    packing: [
      "00:00Z,receive,A,ice,propofol,", "00:10Z,move,A,store,,", "02:00Z,split,B,fridge,,A",
      "03:00Z,return,B,,,",
    ],
    readings: ["00:00Z,store,20", "00:00Z,ice,0", "00:00Z,fridge,1"],
    decisions: ["01:00Z,A,release,Pharmacy,0.00,,,,"],
  }

  day.play(() => {
    expect run_command("m --until 2027-01-04T04:00Z --lot A") == verdict(1, """
      Heat exposure until 2027-01-04T04:00Z
      Temperatures are in °C. MKT is mean kinetic temperature.

      HOLD FOR A PHARMACIST'S REVIEW
      Lot  Product   Logged  Unknown   Hot       MKT    Range
      A    propofol  4h      0m of 2h  0m of 2h  19.67  0.00 to 20.00
        - has leftovers from B, which is held
        - not covered by the release of A by Pharmacy at 2027-01-04T01:00Z, which accepts absolute_min 0.00

      JOURNEY
      Its exposure includes that of the leftovers from B, which these legs leave out.
      From               Where  Logger  Logged  Unknown  Hot  Range
      2027-01-04T00:00Z  ice    ice     10m     0m       0m   0.00 to 0.00
      2027-01-04T00:10Z  store  store   3h 50m  0m       0m   20.00 to 20.00
      """)
  })
}

test "a hold passes from tray to tray, and each names the one that it took back" with scenarios {
  day = Day {
    limits: "2,40,25,2h,35,2h",
    places: ["store,1d", "sun,1d"],
    packing: [
      "00:00Z,receive,A,sun,propofol,", "00:10Z,move,A,store,,", "02:00Z,split,B,store,,A",
      "03:00Z,split,C,sun,,B", "03:05Z,return,C,,,", "05:00Z,return,B,,,",
    ],
    readings: ["00:00Z,store,20", "00:00Z,sun,43"],
    decisions: ["01:00Z,A,release,Pharmacy,,45.00,,,"],
  }

  day.play(() => {
    expect run_command("m --until 2027-01-04T06:00Z") == verdict(1, """
      Heat exposure until 2027-01-04T06:00Z
      Temperatures are in °C. MKT is mean kinetic temperature.

      HOLD FOR A PHARMACIST'S REVIEW
      Lot  Product   Logged  Unknown   Hot        MKT    Range
      C    propofol  3h 5m   0m of 2h  15m of 2h  25.57  20.00 to 43.00
        - reached 43.00, above the absolute maximum of 40.00
        - not covered by the release of A by Pharmacy at 2027-01-04T01:00Z, which accepts absolute_max 45.00
        - was returned to B at 2027-01-04T03:05Z
      B    propofol  5h      0m of 2h  15m of 2h  23.80  20.00 to 43.00
        - has leftovers from C, which is held
        - not covered by the release of A by Pharmacy at 2027-01-04T01:00Z, which accepts absolute_max 45.00
        - was returned to A at 2027-01-04T05:00Z
      A    propofol  6h      0m of 2h  15m of 2h  23.27  20.00 to 43.00
        - has leftovers from B, which is held
        - not covered by the release of A by Pharmacy at 2027-01-04T01:00Z, which accepts absolute_max 45.00

      WITHIN ALLOWANCES
      none

      USE FIRST
      none
      """)
  })
}

test "of several held trays, the first by minute and then name follows the other reasons"
    with scenarios {
  (last_return, named) = each(("04:00:30Z", "B"), ("04:01Z", "C"))
  day = operating_day(
    "41 26 26 26",
    [
      "01:00Z,split,B,theatre,,A",
      "01:00Z,split,C,theatre,,A",
      "04:00:10Z,return,C,,,",
      "{last_return},return,B,,,",
    ],
    ["00:30Z,A,release,Ann,,41,,,"],
  )

  day.play(() => {
    expect run_command("{at_nine} --lot A").stdout.contains(
      "the 2h allowed\n  - has leftovers from {named}, which is held\n  - not covered by "
    )
  })
}

test "a carton that's within its allowances stays so, though its tray is held" with scenarios {
  day = operating_day(
    "35",
    ["01:00Z,split,B,theatre,,A", "02:00Z,return,B,,,"],
    ["00:30Z,A,release,Ann,,41,,,"],
  )

  Day { ..day, limits: "2,40,25,2h,25,1h" }.play(() => {
    expect run_command("{at_nine} --lot B").exit_code == 1
    expect offered() == "propofol: A" and not run_command(at_nine).stdout.contains("leftovers")
  })
}
