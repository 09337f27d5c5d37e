// When a lot can be returned, and how it's listed afterward.
import server/scenarios { run_command }
import ./helpers { Day, hourly, refusal, verdict }

test "a returned lot is listed as finished, and isn't offered" with scenarios {
  day = Day {
    places: ["store,1h", "theatre,1h"],
    packing: [
      "00:00Z,receive,A,store,propofol,", "01:00Z,split,B,theatre,,A", "02:00Z,return,B,,,",
    ],
    readings: hourly("store", 0, "20 24 24 22") + hourly("theatre", 1, "21"),
  }

  day.play(() => {
    expect run_command("m --until 2027-01-04T04:00Z") == verdict(0, """
      Heat exposure until 2027-01-04T04:00Z
      Temperatures are in °C. MKT is mean kinetic temperature.

      HOLD FOR A PHARMACIST'S REVIEW
      none

      WITHIN ALLOWANCES
      Lot  Product   Logged  Unknown   Hot       MKT    Range
      A    propofol  4h      0m of 4h  0m of 2h  22.64  20.00 to 24.00

      FINISHED WITHIN ALLOWANCES
      Lot  Product   Logged  Unknown   Hot       MKT    Range
      B    propofol  2h      0m of 4h  0m of 2h  20.51  20.00 to 24.00
        - was returned to A at 2027-01-04T02:00Z

      USE FIRST
      propofol: A
      """)
    expect run_command("m --until 2027-01-04T04:00Z --lot B").stdout
      .contains("24.00\n  - was returned to A at 2027-01-04T02:00Z\n\nJOURNEY\n")
  })
}

test "a return after the review isn't counted" with scenarios {
  day = Day {
    places: ["store,1h", "theatre,1h"],
    packing: [
      "00:00Z,receive,A,store,propofol,", "01:00Z,split,B,theatre,,A", "02:00Z,return,B,,,",
    ],
    readings: hourly("store", 0, "20 24 24 22") + hourly("theatre", 1, "21"),
  }

  day.play(() => {
    expect run_command("m --until 2027-01-04T01:59Z") == verdict(0, """
      Heat exposure until 2027-01-04T01:59Z
      Temperatures are in °C. MKT is mean kinetic temperature.
      Note: later packing entries, up to 2027-01-04T02:00Z, aren't counted.

      HOLD FOR A PHARMACIST'S REVIEW
      none

      WITHIN ALLOWANCES
      Lot  Product   Logged  Unknown   Hot       MKT    Range
      A    propofol  1h 59m  0m of 4h  0m of 2h  22.20  20.00 to 24.00
      B    propofol  1h 59m  0m of 4h  0m of 2h  20.51  20.00 to 24.00

      USE FIRST
      propofol: A, then B
      """)
  })
}

test "a lot takes back any number of lots, each from its own splits" with scenarios {
  day = Day {
    places: ["store,1h", "tray,"],
    packing: [
      "00:00Z,move,tray,store,,", "00:00Z,receive,A,store,propofol,", "01:00Z,split,B,tray,,A",
      "01:30Z,split,C,tray,,B", "02:00Z,return,C,,,", "02:00Z,return,B,,,",
      "03:00Z,split,D,tray,,A", "03:00Z,split,E,tray,,A", "04:00Z,return,E,,,",
    ],
    readings: hourly("store", 0, "20 20 20 20"),
  }

  day.play(() => {
    expect run_command("m --until 2027-01-04T04:00Z") == verdict(0, """
      Heat exposure until 2027-01-04T04:00Z
      Temperatures are in °C. MKT is mean kinetic temperature.

      HOLD FOR A PHARMACIST'S REVIEW
      none

      WITHIN ALLOWANCES
      Lot  Product   Logged  Unknown   Hot       MKT    Range
      A    propofol  4h      0m of 4h  0m of 2h  20.00  20.00 to 20.00
      D    propofol  4h      0m of 4h  0m of 2h  20.00  20.00 to 20.00

      FINISHED WITHIN ALLOWANCES
      Lot  Product   Logged  Unknown   Hot       MKT    Range
      B    propofol  2h      0m of 4h  0m of 2h  20.00  20.00 to 20.00
        - was returned to A at 2027-01-04T02:00Z
      C    propofol  2h      0m of 4h  0m of 2h  20.00  20.00 to 20.00
        - was returned to B at 2027-01-04T02:00Z
      E    propofol  4h      0m of 4h  0m of 2h  20.00  20.00 to 20.00
        - was returned to A at 2027-01-04T04:00Z

      USE FIRST
      propofol: A, then D
      """)
  })
}

test "a held lot's return replaces the line about its finish" with scenarios {
  day = Day {
    limits: "2,40,25,2h,35,4h",
    places: ["store,1h", "tray,", "truck,30m"],
    packing: [
      "00:00Z,move,tray,store,,", "00:00Z,receive,A,truck,propofol,", "00:30Z,move,A,store,,",
      "01:00Z,split,B,tray,,A", "02:00Z,return,B,,,",
    ],
    readings: [
      "00:30Z,store,20", "01:30Z,store,20", "02:30Z,store,20", "03:30Z,store,20",
      "00:00Z,truck,41.2",
    ],
  }

  day.play(() => {
    expect run_command("m --until 2027-01-04T04:00Z") == verdict(1, """
      Heat exposure until 2027-01-04T04:00Z
      Temperatures are in °C. MKT is mean kinetic temperature.

      HOLD FOR A PHARMACIST'S REVIEW
      Lot  Product   Logged  Unknown   Hot        MKT    Range
      B    propofol  2h      0m of 4h  30m of 2h  30.48  20.00 to 41.20
        - reached 41.20, above the absolute maximum of 40.00
        - was returned to A at 2027-01-04T02:00Z
      A    propofol  4h      0m of 4h  30m of 2h  26.61  20.00 to 41.20
        - reached 41.20, above the absolute maximum of 40.00

      WITHIN ALLOWANCES
      none

      USE FIRST
      none
      """)
  })
}

test "a lot that was received can't be returned" with scenarios {
  day = Day {
    places: ["store,1h", "tray,"],
    packing: [
      "00:00Z,receive,A,store,propofol,", "01:00Z,split,B,store,,A", "02:00Z,return,B,,,",
      "03:00Z,return,A,,,",
    ],
    readings: hourly("store", 0, "20 20 20 20"),
  }

  day.play(() => {
    expect run_command("m --until 2027-01-04T04:00Z")
      == refusal("packing.csv, line 5: A wasn't split off, so it has no lot to return to")
  })
}

test "a lot can't be returned once its parent is" with scenarios {
  day = Day {
    places: ["store,1h", "tray,"],
    packing: [
      "00:00Z,receive,A,store,propofol,", "01:00Z,split,B,store,,A", "01:30Z,split,C,store,,B",
      "02:00Z,return,B,,,", "03:00Z,return,C,,,",
    ],
    readings: hourly("store", 0, "20 20 20 20"),
  }

  day.play(() => {
    expect run_command("m --until 2027-01-04T04:00Z")
      == refusal("packing.csv, line 6: B is already finished by then")
  })
}

test "a returned lot can't be moved" with scenarios {
  day = Day {
    places: ["store,1h", "tray,"],
    packing: [
      "00:00Z,receive,A,store,propofol,", "01:00Z,split,B,store,,A", "02:00Z,return,B,,,",
      "03:00Z,move,B,tray,,",
    ],
    readings: hourly("store", 0, "20 20 20 20"),
  }

  day.play(() => {
    expect run_command("m --until 2027-01-04T04:00Z")
      == refusal("packing.csv, line 5: B is already finished by then")
  })
}
