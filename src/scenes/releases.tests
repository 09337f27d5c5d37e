// What a pharmacist's release covers, and which lots inherit it.
import server/scenarios { run_command, write_file }
import ../model
import ./helpers { Day, add_row, hourly, on_arrival, refusal, verdict, with_example }

test "a release passes to later splits, which are offered first unless they're finished"
    with scenarios {
  day = Day {
    limits: "2,40,25,2h,35,1h",
    places: ["crate,1h", "store,1h", "shed,1h"],
    packing: [
      "00:00Z,receive,A,crate,propofol,", "00:00Z,receive,N,shed,propofol,",
      "01:00Z,move,A,store,,", "02:00Z,split,Early,store,,A", "03:00Z,split,Same,store,,A",
      "04:00Z,split,Late,store,,Same", "05:00Z,finish,Late,,,",
    ],
    readings: hourly("crate", 0, "41.2 20")
      + hourly("store", 0, "20 20 20 20 20 20 20")
      + hourly("shed", 0, "26 26 20 20 20 20 20"),
    decisions: ["03:00Z,A,release,Pharmacy,,41.20,,,"],
  }

  day.play(() => {
    expect run_command("m --until 2027-01-04T06:00Z") == verdict(1, """
      Heat exposure until 2027-01-04T06:00Z
      Temperatures are in °C. MKT is mean kinetic temperature.

      HOLD FOR A PHARMACIST'S REVIEW
      Lot    Product   Logged  Unknown   Hot       MKT    Range
      Early  propofol  6h      0m of 1h  1h of 2h  28.08  20.00 to 41.20
        - reached 41.20, above the absolute maximum of 40.00

      RELEASED BY A PHARMACIST
      Lot   Product   Logged  Unknown   Hot       MKT    Range
      Late  propofol  5h      0m of 1h  1h of 2h  29.11  20.00 to 41.20
        - reached 41.20, above the absolute maximum of 40.00
        - covered by the release of A by Pharmacy at 2027-01-04T03:00Z, which accepts absolute_max 41.20
        - was finished at 2027-01-04T05:00Z
      A     propofol  6h      0m of 1h  1h of 2h  28.08  20.00 to 41.20
        - reached 41.20, above the absolute maximum of 40.00
        - covered by the release of A by Pharmacy at 2027-01-04T03:00Z, which accepts absolute_max 41.20
      Same  propofol  6h      0m of 1h  1h of 2h  28.08  20.00 to 41.20
        - reached 41.20, above the absolute maximum of 40.00
        - covered by the release of A by Pharmacy at 2027-01-04T03:00Z, which accepts absolute_max 41.20

      WITHIN ALLOWANCES
      Lot  Product   Logged  Unknown   Hot       MKT    Range
      N    propofol  6h      0m of 1h  2h of 2h  22.45  20.00 to 26.00

      USE FIRST
      propofol: A (released), then Same (released), then N
      """)
  })
}

test "from a release's minute on, the product's absolute limits apply again" with scenarios {
  day = Day {
    limits: "2,40,25,2h,35,1h",
    places: ["crate,1h", "store,1h", "van,1h"],
    packing: [
      "00:00Z,receive,A,crate,propofol,", "00:00Z,receive,B,crate,propofol,",
      "00:00Z,receive,C,crate,propofol,", "02:00Z,move,A,store,,", "02:00Z,move,B,store,,",
      "02:01Z,move,C,store,,", "04:00Z,move,B,van,,", "04:30Z,move,B,store,,",
    ],
    readings: hourly("crate", 0, "20 20 43.5")
      + hourly("store", 0, "20 20 20 20 20 20 20")
      + hourly("van", 4, "40.5"),
    decisions: [
      "02:00Z,A,release,Pharmacy,,43.50,,,", "02:00Z,B,release,Pharmacy,,43.50,,,",
      "02:00Z,C,release,Pharmacy,,43.50,,,",
    ],
  }

  day.play(() => {
    expect run_command("m --until 2027-01-04T06:00Z") == verdict(1, """
      Heat exposure until 2027-01-04T06:00Z
      Temperatures are in °C. MKT is mean kinetic temperature.

      HOLD FOR A PHARMACIST'S REVIEW
      Lot  Product   Logged  Unknown   Hot        MKT    Range
      B    propofol  6h      0m of 1h  30m of 2h  24.59  20.00 to 43.50
        - reached 40.50, above the absolute maximum of 40.00
        - not covered by the release of B by Pharmacy at 2027-01-04T02:00Z, which accepts absolute_max 43.50
      C    propofol  6h      0m of 1h  1m of 2h   20.27  20.00 to 43.50
        - reached 43.50, above the absolute maximum of 40.00
        - not covered by the release of C by Pharmacy at 2027-01-04T02:00Z, which accepts absolute_max 43.50

      RELEASED BY A PHARMACIST
      Lot  Product   Logged  Unknown   Hot       MKT    Range
      A    propofol  6h      0m of 1h  0m of 2h  20.00  20.00 to 43.50
        - reached 43.50, above the absolute maximum of 40.00
        - covered by the release of A by Pharmacy at 2027-01-04T02:00Z, which accepts absolute_max 43.50

      WITHIN ALLOWANCES
      none

      USE FIRST
      propofol: A (released)
      """)
  })
}

test "a release covers the readings around a silent logger" with scenarios {
  day = Day {
    limits: "2,40,25,2h,35,1h",
    places: ["box,1h", "bag,1h", "room,1h", "yard,1h", "store,1h"],
    packing: [
      "00:00Z,move,box,room,,", "00:00Z,move,bag,yard,,", "00:00Z,receive,A,box,propofol,",
      "00:00Z,receive,B,box,propofol,", "00:00Z,receive,C,bag,propofol,", "02:00Z,move,A,store,,",
      "02:00Z,move,B,store,,", "02:00Z,move,C,store,,",
    ],
    readings: hourly("box", 1, "20")
      + hourly("bag", 1, "1.5")
      + hourly("room", 0, "45 20")
      + hourly("yard", 0, "-3 10")
      + hourly("store", 0, "20 20 20 20 20"),
    decisions: [
      "03:00Z,A,release,Pharmacy,,45.00,,,", "03:00Z,B,release,Pharmacy,,44.99,,,",
      "03:00Z,C,release,Pharmacy,-3.00,,,,",
    ],
  }

  day.play(() => {
    expect run_command("m --until 2027-01-04T04:00Z") == verdict(1, """
      Heat exposure until 2027-01-04T04:00Z
      Temperatures are in °C. MKT is mean kinetic temperature.

      HOLD FOR A PHARMACIST'S REVIEW
      Lot  Product   Logged  Unknown   Hot       MKT    Range
      B    propofol  3h      1h of 1h  0m of 2h  20.00  20.00 to 20.00
        - was unlogged while room reached 45.00, above the absolute maximum of 40.00
        - not covered by the release of B by Pharmacy at 2027-01-04T03:00Z, which accepts absolute_max 44.99

      RELEASED BY A PHARMACIST
      Lot  Product   Logged  Unknown   Hot       MKT    Range
      A    propofol  3h      1h of 1h  0m of 2h  20.00  20.00 to 20.00
        - was unlogged while room reached 45.00, above the absolute maximum of 40.00
        - covered by the release of A by Pharmacy at 2027-01-04T03:00Z, which accepts absolute_max 45.00
      C    propofol  3h      1h of 1h  0m of 2h  16.97  1.50 to 20.00
        - fell to 1.50, below the absolute minimum of 2.00
        - was unlogged while yard fell to -3.00, below the absolute minimum of 2.00
        - covered by the release of C by Pharmacy at 2027-01-04T03:00Z, which accepts absolute_min -3.00

      WITHIN ALLOWANCES
      none

      USE FIRST
      propofol: A (released), then C (released)
      """)
  })
}

test "a release's totals are for the whole journey, and replace an earlier one's" with scenarios {
  day = Day {
    limits: "2,40,25,1h,25,1h",
    places: ["truck,", "store,1h"],
    packing: [
      "00:00Z,receive,A,truck,propofol,", "00:00Z,receive,B,truck,propofol,",
      "00:00Z,receive,C,truck,propofol,", "02:00Z,move,A,store,,", "02:00Z,move,B,store,,",
      "02:00Z,move,C,store,,",
    ],
    readings: hourly("store", 2, "28 28 28 28"),
    decisions: [
      "04:30Z,C,release,Pharmacy,,,4h,,",
      "04:00Z,A,release,Pharmacy,,,3h,28.00,2h",
      "04:00Z,B,release,Pharmacy,,,2h 59m,28.00,2h",
      "04:00Z,C,release,Pharmacy,,,3h,28.00,2h",
    ],
  }

  day.play(() => {
    expect run_command("m --until 2027-01-04T05:00Z") == verdict(1, """
      Heat exposure until 2027-01-04T05:00Z
      Temperatures are in °C. MKT is mean kinetic temperature.

      HOLD FOR A PHARMACIST'S REVIEW
      Lot  Product   Logged  Unknown   Hot       MKT    Range
      B    propofol  3h      2h of 1h  3h of 1h  28.00  28.00 to 28.00
        - above 25.00 for 3h, over the 1h allowed
        - not covered by the release of B by Pharmacy at 2027-01-04T04:00Z, which accepts max_hot_time 2h 59m, max_mkt 28.00, max_unknown_time 2h
      C    propofol  3h      2h of 1h  3h of 1h  28.00  28.00 to 28.00
        - unknown for 2h, over the 1h allowed
        - MKT of 28.00, over the 25.00 allowed
        - not covered by the release of C by Pharmacy at 2027-01-04T04:30Z, which accepts max_hot_time 4h

      RELEASED BY A PHARMACIST
      Lot  Product   Logged  Unknown   Hot       MKT    Range
      A    propofol  3h      2h of 1h  3h of 1h  28.00  28.00 to 28.00
        - unknown for 2h, over the 1h allowed
        - above 25.00 for 3h, over the 1h allowed
        - MKT of 28.00, over the 25.00 allowed
        - covered by the release of A by Pharmacy at 2027-01-04T04:00Z, which accepts max_hot_time 3h, max_mkt 28.00, max_unknown_time 2h

      WITHIN ALLOWANCES
      none

      USE FIRST
      propofol: A (released)
      """)
  })
}

test "a log that's added after a release holds the lot, unless it's covered" with scenarios {
  with_example(() => {
    write_file("m/decisions.csv", "{model.decision_columns}\n")
    add_row("m/decisions.csv", "2027-01-06T06:00Z,PRO-1,release,Ann,,43.5,,30,")
    write_file("m/logs/spare.csv", "time,place,celsius\n2027-01-05T10:30Z,crate,43.5\n")
    expect run_command("{on_arrival} --lot PRO-1").exit_code == 0

    (row, reason) = each(
      ("2027-01-05T10:30Z,crate,43.501", "reached 43.51, above the absolute maximum of 40.00"),
      ("2027-01-05T01:00Z,crate,1.99", "fell to 1.99, below the absolute minimum of 2.00"),
      ("2027-01-06T06:01Z,storeroom,40.5", "reached 40.50, above the absolute maximum of 40.00"),
    )

    add_row("m/logs/spare.csv", row)
    result = run_command("{on_arrival} --lot PRO-1")
    expect result.exit_code == 1
    expect result.stdout.contains("\n  - {reason}\n  - not covered by the release of PRO-1 ")
  })
}

test "a release can't be stricter than the product's limits" with scenarios {
  day = Day {
    limits: "2,40,25,2h,35,1h",
    places: ["store,1h"],
    packing: ["00:00Z,receive,A,store,propofol,"],
    readings: hourly("store", 0, "20 20 20 20"),
    decisions: ["01:00Z,A,release,Pharmacy,,45.00,,,", "02:00Z,A,release,Pharmacy,,45.00,,,59m"],
  }

  day.play(() => {
    expect run_command("m --until 2027-01-04T03:00Z")
      == refusal("decisions.csv, line 3: a limit is stricter than the one for propofol")
  })
}
