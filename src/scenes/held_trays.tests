// How the report names the tray that holds a released carton.
import server/scenarios { run_command }
import ./helpers { Day, at_nine, operating_day, verdict }

test "a carton names the held tray that it took back after its release" with scenarios {
  day = Day {
    limits: "2,40,25,2h,35,2h",
    places: ["store,1d", "theatre,1d"],
    packing: [
      "00:00Z,receive,A,store,propofol,", "01:00Z,split,B,theatre,,A", "10:00Z,return,B,,,",
    ],
    readings: ["00:00Z,store,20", "00:00Z,theatre,30"],
    decisions: ["02:00Z,A,release,Pharmacy,,,10h,,", "04:00Z,B,release,Pharmacy,,,4h,,"],
  }

  day.play(() => {
    expect run_command("m --until 2027-01-04T10:00Z") == verdict(1, """
      Heat exposure until 2027-01-04T10:00Z
      Temperatures are in °C. MKT is mean kinetic temperature.

      HOLD FOR A PHARMACIST'S REVIEW
      Lot  Product   Logged  Unknown   Hot       MKT    Range
      A    propofol  10h     0m of 2h  9h of 2h  29.36  20.00 to 30.00
        - has leftovers from B, which is held
        - not covered by the release of A by Pharmacy at 2027-01-04T02:00Z, which accepts max_hot_time 10h
      B    propofol  10h     0m of 2h  9h of 2h  29.36  20.00 to 30.00
        - above 25.00 for 9h, over the 2h allowed
        - not covered by the release of B by Pharmacy at 2027-01-04T04:00Z, which accepts max_hot_time 4h
        - was returned to A at 2027-01-04T10:00Z

      WITHIN ALLOWANCES
      none

      USE FIRST
      none
      """)
  })
}

test "a later split names the carton's held tray too, and lists no accepted reading"
    with scenarios {
  day = Day {
    limits: "2,40,25,2h,35,2h",
    places: ["store,1d", "sun,1d"],
    packing: [
      "00:00Z,receive,A,sun,propofol,", "00:10Z,move,A,store,,", "01:00Z,split,B,store,,A",
      "04:30Z,split,C,store,,A", "05:00Z,return,B,,,", "05:30Z,split,D,store,,A",
    ],
    readings: ["00:00Z,store,20", "00:00Z,sun,43"],
    decisions: ["04:00Z,A,release,Pharmacy,,45.00,,,"],
  }

  day.play(() => {
    expect run_command("m --until 2027-01-04T06:00Z") == verdict(1, """
      Heat exposure until 2027-01-04T06:00Z
      Temperatures are in °C. MKT is mean kinetic temperature.

      HOLD FOR A PHARMACIST'S REVIEW
      Lot  Product   Logged  Unknown   Hot        MKT    Range
      B    propofol  5h      0m of 2h  10m of 2h  22.70  20.00 to 43.00
        - reached 43.00, above the absolute maximum of 40.00
        - was returned to A at 2027-01-04T05:00Z
      A    propofol  6h      0m of 2h  10m of 2h  22.30  20.00 to 43.00
        - has leftovers from B, which is held
        - not covered by the release of A by Pharmacy at 2027-01-04T04:00Z, which accepts absolute_max 45.00
      D    propofol  6h      0m of 2h  10m of 2h  22.30  20.00 to 43.00
        - has leftovers from B, which is held
        - not covered by the release of A by Pharmacy at 2027-01-04T04:00Z, which accepts absolute_max 45.00

      RELEASED BY A PHARMACIST
      Lot  Product   Logged  Unknown   Hot        MKT    Range
      C    propofol  6h      0m of 2h  10m of 2h  22.30  20.00 to 43.00
        - reached 43.00, above the absolute maximum of 40.00
        - covered by the release of A by Pharmacy at 2027-01-04T04:00Z, which accepts absolute_max 45.00

      WITHIN ALLOWANCES
      none

      USE FIRST
      propofol: C (released)
      """)
  })
}

test "the journey of a carton that a tray holds names its leftovers" with scenarios {
  day = Day {
    limits: "2,40,25,2h,35,2h",
    places: ["store,1d", "ice,1d", "fridge,1d"],
    packing: [
      "00:00Z,receive,A,ice,propofol,", "00:10Z,move,A,store,,", "02:00Z,split,B,fridge,,A",
      "03:00Z,return,B,,,",
    ],
    readings: ["00:00Z,store,20", "00:00Z,ice,0", "00:00Z,fridge,1"],
    decisions: ["01:00Z,A,release,Pharmacy,0.00,,,,"],
  }

  day.play(() => {
    expect run_command("m --until 2027-01-04T04:00Z --lot A") == verdict(1, """
      Heat exposure until 2027-01-04T04:00Z
      Temperatures are in °C. MKT is mean kinetic temperature.

      HOLD FOR A PHARMACIST'S REVIEW
      Lot  Product   Logged  Unknown   Hot       MKT    Range
      A    propofol  4h      0m of 2h  0m of 2h  19.67  0.00 to 20.00
        - has leftovers from B, which is held
        - not covered by the release of A by Pharmacy at 2027-01-04T01:00Z, which accepts absolute_min 0.00

      JOURNEY
      Its exposure includes that of the leftovers from B, which these legs leave out.
      From               Where  Logger  Logged  Unknown  Hot  Range
      2027-01-04T00:00Z  ice    ice     10m     0m       0m   0.00 to 0.00
      2027-01-04T00:10Z  store  store   3h 50m  0m       0m   20.00 to 20.00
      """)
  })
}

test "a hold passes from tray to tray, and each names the one that it took back" with scenarios {
  day = Day {
    limits: "2,40,25,2h,35,2h",
    places: ["store,1d", "sun,1d"],
    packing: [
      "00:00Z,receive,A,sun,propofol,", "00:10Z,move,A,store,,", "02:00Z,split,B,store,,A",
      "03:00Z,split,C,sun,,B", "03:05Z,return,C,,,", "05:00Z,return,B,,,",
    ],
    readings: ["00:00Z,store,20", "00:00Z,sun,43"],
    decisions: ["01:00Z,A,release,Pharmacy,,45.00,,,"],
  }

  day.play(() => {
    expect run_command("m --until 2027-01-04T06:00Z") == verdict(1, """
      Heat exposure until 2027-01-04T06:00Z
      Temperatures are in °C. MKT is mean kinetic temperature.

      HOLD FOR A PHARMACIST'S REVIEW
      Lot  Product   Logged  Unknown   Hot        MKT    Range
      C    propofol  3h 5m   0m of 2h  15m of 2h  25.57  20.00 to 43.00
        - reached 43.00, above the absolute maximum of 40.00
        - not covered by the release of A by Pharmacy at 2027-01-04T01:00Z, which accepts absolute_max 45.00
        - was returned to B at 2027-01-04T03:05Z
      B    propofol  5h      0m of 2h  15m of 2h  23.80  20.00 to 43.00
        - has leftovers from C, which is held
        - not covered by the release of A by Pharmacy at 2027-01-04T01:00Z, which accepts absolute_max 45.00
        - was returned to A at 2027-01-04T05:00Z
      A    propofol  6h      0m of 2h  15m of 2h  23.27  20.00 to 43.00
        - has leftovers from B, which is held
        - not covered by the release of A by Pharmacy at 2027-01-04T01:00Z, which accepts absolute_max 45.00

      WITHIN ALLOWANCES
      none

      USE FIRST
      none
      """)
  })
}

test "of several held trays, the first by minute and then name follows the other reasons"
    with scenarios {
  (last_return, named) = each(("04:00:30Z", "B"), ("04:01Z", "C"))
  day = operating_day(
    "41 26 26 26",
    [
      "01:00Z,split,B,theatre,,A",
      "01:00Z,split,C,theatre,,A",
      "04:00:10Z,return,C,,,",
      "{last_return},return,B,,,",
    ],
    ["00:30Z,A,release,Ann,,41,,,"],
  )

  day.play(() => {
    expect run_command("{at_nine} --lot A").stdout.contains(
      "the 2h allowed\n  - has leftovers from {named}, which is held\n  - not covered by "
    )
  })
}

test "a carton lists what its release doesn't cover, and then its first held tray" with scenarios {
  day = Day {
    limits: "2,40,25,2h,35,2h",
    places: ["store,1d", "sun,1d", "bag,1h", "ice,1d"],
    packing: [
      "00:00Z,move,bag,ice,,", "00:00Z,receive,A,store,propofol,", "01:00Z,split,B,bag,,A",
      "01:00Z,split,C,sun,,A", "01:10Z,return,C,,,", "01:20Z,return,B,,,",
    ],
    readings: ["00:00Z,store,20", "00:00Z,sun,43", "00:00Z,ice,-4"],
    decisions: ["00:30Z,A,release,Pharmacy,-3.00,45.00,,,"],
  }

  day.play(() => {
    expect run_command("m --until 2027-01-04T03:00Z") == verdict(1, """
      Heat exposure until 2027-01-04T03:00Z
      Temperatures are in °C. MKT is mean kinetic temperature.

      HOLD FOR A PHARMACIST'S REVIEW
      Lot  Product   Logged  Unknown    Hot        MKT    Range
      A    propofol  2h 40m  20m of 2h  10m of 2h  24.14  20.00 to 43.00
        - was unlogged while ice fell to -4.00, below the absolute minimum of 2.00
        - has leftovers from C, which is held
        - not covered by the release of A by Pharmacy at 2027-01-04T00:30Z, which accepts absolute_min -3.00, absolute_max 45.00
      B    propofol  1h      20m of 2h  0m of 2h   20.00  20.00 to 20.00
        - was unlogged while ice fell to -4.00, below the absolute minimum of 2.00
        - not covered by the release of A by Pharmacy at 2027-01-04T00:30Z, which accepts absolute_min -3.00, absolute_max 45.00
        - was returned to A at 2027-01-04T01:20Z
      C    propofol  1h 10m  0m of 2h   10m of 2h  28.33  20.00 to 43.00
        - reached 43.00, above the absolute maximum of 40.00
        - not covered by the release of A by Pharmacy at 2027-01-04T00:30Z, which accepts absolute_min -3.00, absolute_max 45.00
        - was returned to A at 2027-01-04T01:10Z

      WITHIN ALLOWANCES
      none

      USE FIRST
      none
      """)
  })
}
