// A carton is judged by the worst that any of its vials may have been through.
import server/scenarios { run_command }
import ./helpers { Day, at_nine, figures, offered, operating_day, verdict }

test "a rejected tray rejects its carton, even if it's rejected after the return" with scenarios {
  time = each("01:30Z", "04:00Z")
  day = operating_day(
    "20 20",
    [
      "01:00Z,split,B,theatre,,A", "02:00:10Z,split,Early,store,,A", "02:00:20Z,return,B,,,",
      "02:00:30Z,split,Late,store,,A",
    ],
    ["{time},B,reject,Ann,,,,,", "05:00Z,A,release,Bo,,50,,,"],
  )

  day.play(() => {
    expect offered() == "propofol: Early"
    carton = run_command("{at_nine} --lot A")
    expect carton.exit_code == 1 and carton.stdout.contains("\nREJECTED BY A PHARMACIST\n")
    expect carton.stdout.contains("\n  - Ann rejected B at 2027-01-04T{time}\n")
    expect run_command("m --until 2027-01-04T01:59Z --lot A").exit_code == 0
  })
}

test "a tray that passed an absolute limit holds its carton, and what's split off later"
    with scenarios {
  (place, celsius, reason) = each(
    ("theatre", "41", "reached 41.00, above"),
    ("theatre", "1", "fell to 1.00, below"),
    ("bag", "41", "was unlogged while theatre reached 41.00, above"),
  )

  day = operating_day(celsius, [
    "00:30Z,split,B,store,,A",
    "01:00Z,split,C,{place},,B",
    "01:30Z,return,C,,,",
    "02:00:10Z,split,Early,store,,A",
    "02:00:20Z,return,B,,,",
    "02:00:30Z,split,Late,store,,A",
  ])

  day.play(() => {
    expect offered() == "propofol: Early"
    carton = run_command("{at_nine} --lot A")
    expect carton.exit_code == 1 and carton.stdout.contains("\n  - {reason} ")
    expect run_command("m --until 2027-01-04T01:59Z --lot A").exit_code == 0
  })
}

test "the times of trays add up if the same vials may have been on both" with scenarios {
  (place, reason) =
    each(("theatre", "above 25.00 for 3h, over the 2h"), ("cart", "unknown for 3h, over the 1h"))
  day = operating_day("26 26 26 26 26", [
    "01:00Z,split,B,{place},,A",
    "02:00Z,return,B,,,",
    "03:00Z,split,C,{place},,A",
    "04:00Z,return,C,,,",
    "04:00Z,split,D,{place},,A",
    "05:00Z,return,D,,,",
  ])

  day.play(() => {
    expect run_command("m --until 2027-01-04T03:59Z --lot A").exit_code == 0
    expect run_command("{at_nine} --lot A").stdout.contains("\n  - {reason} allowed\n")
    expect offered() == "none"
  })
}

test "the times of trays don't add up if one left before the other was back" with scenarios {
  day = operating_day("26 26 26 26", [
    "01:00Z,split,B,theatre,,A", "03:00Z,split,C,theatre,,A", "03:00Z,return,B,,,",
    "05:00Z,return,C,,,", "06:00Z,split,D,cart,,A", "06:00Z,split,E,cart,,A", "06:30Z,return,D,,,",
    "07:00Z,return,E,,,",
  ])

  day.play(() => {
    expect figures("A").starts_with("8h 1h of 1h 2h of 2h ")
    expect offered() == "propofol: A"
  })
}

test "a carton has its warmest vials' MKT, even if they missed cool hours in an unlogged tray"
    with scenarios {
  day = operating_day("39", [
    "01:00Z,split,B,theatre,,A", "02:00Z,return,B,,,", "03:00Z,split,C,cart,,A",
    "04:00Z,return,C,,,", "00:00Z,receive,Twin,store,propofol,", "01:00Z,move,Twin,theatre,,",
    "02:00Z,move,Twin,store,,", "03:00Z,move,Twin,cart,,", "04:00Z,move,Twin,store,,",
  ])

  Day { ..day, limits: "2,40,25,2h,25.25,1h" }.play(() => {
    expect figures("A") == "8h 1h of 1h 1h of 2h 25.49 20.00 to 39.00"
      and figures("A") == figures("Twin")
    expect offered() == "none"
  })
}

test "trays that go out in turn hold a carton that trays out together don't" with scenarios {
  day = Day {
    limits: "2,40,25,2h,35,2h",
    places: ["store,1d", "theatre,1d"],
    packing: [
      "00:00Z,receive,A,store,propofol,", "00:00Z,receive,P,store,propofol,",
      "01:00Z,split,B,theatre,,A", "02:30Z,return,B,,,", "03:00Z,split,C,theatre,,A",
      "04:30Z,return,C,,,", "01:00Z,split,Q,theatre,,P", "02:00Z,split,R,theatre,,P",
      "02:30Z,return,Q,,,", "03:30Z,return,R,,,",
    ],
    readings: ["00:00Z,store,20", "00:00Z,theatre,28"],
  }

  day.play(() => {
    expect run_command("m --until 2027-01-04T05:00Z") == verdict(1, """
      Heat exposure until 2027-01-04T05:00Z
      Temperatures are in °C. MKT is mean kinetic temperature.

      HOLD FOR A PHARMACIST'S REVIEW
      Lot  Product   Logged  Unknown   Hot       MKT    Range
      C    propofol  4h 30m  0m of 2h  3h of 2h  26.00  20.00 to 28.00
        - above 25.00 for 3h, over the 2h allowed
        - was returned to A at 2027-01-04T04:30Z
      A    propofol  5h      0m of 2h  3h of 2h  25.55  20.00 to 28.00
        - above 25.00 for 3h, over the 2h allowed

      WITHIN ALLOWANCES
      Lot  Product   Logged  Unknown   Hot           MKT    Range
      P    propofol  5h      0m of 2h  1h 30m of 2h  23.18  20.00 to 28.00

      FINISHED WITHIN ALLOWANCES
      Lot  Product   Logged  Unknown   Hot           MKT    Range
      B    propofol  2h 30m  0m of 2h  1h 30m of 2h  25.55  20.00 to 28.00
        - was returned to A at 2027-01-04T02:30Z
      Q    propofol  2h 30m  0m of 2h  1h 30m of 2h  25.55  20.00 to 28.00
        - was returned to P at 2027-01-04T02:30Z
      R    propofol  3h 30m  0m of 2h  1h 30m of 2h  24.27  20.00 to 28.00
        - was returned to P at 2027-01-04T03:30Z

      USE FIRST
      propofol: P
      """)
  })
}

test "a tray's later rejection reaches its carton and later splits, despite a release"
    with scenarios {
  day = Day {
    limits: "2,40,25,2h,35,2h",
    places: ["store,1d"],
    packing: [
      "00:00Z,receive,A,store,propofol,", "01:00Z,split,B,store,,A", "01:30Z,split,Early,store,,A",
      "02:00Z,return,B,,,", "02:30Z,split,Late,store,,A",
    ],
    readings: ["00:00Z,store,20"],
    decisions: ["03:00Z,B,reject,Pharmacy,,,,,", "04:00Z,A,release,Pharmacy,,45.00,,,"],
  }

  day.play(() => {
    expect run_command("m --until 2027-01-04T05:00Z") == verdict(1, """
      Heat exposure until 2027-01-04T05:00Z
      Temperatures are in °C. MKT is mean kinetic temperature.

      HOLD FOR A PHARMACIST'S REVIEW
      none

      REJECTED BY A PHARMACIST
      Lot   Product   Logged  Unknown   Hot       MKT    Range
      A     propofol  5h      0m of 2h  0m of 2h  20.00  20.00 to 20.00
        - Pharmacy rejected B at 2027-01-04T03:00Z
      B     propofol  2h      0m of 2h  0m of 2h  20.00  20.00 to 20.00
        - Pharmacy rejected B at 2027-01-04T03:00Z
        - was returned to A at 2027-01-04T02:00Z
      Late  propofol  5h      0m of 2h  0m of 2h  20.00  20.00 to 20.00
        - Pharmacy rejected B at 2027-01-04T03:00Z

      WITHIN ALLOWANCES
      Lot    Product   Logged  Unknown   Hot       MKT    Range
      Early  propofol  5h      0m of 2h  0m of 2h  20.00  20.00 to 20.00

      USE FIRST
      propofol: Early
      """)
  })
}

test "a journey names its lot's ancestors, and the leftovers that it has from them" with scenarios {
  day = Day {
    limits: "2,40,25,2h,35,2h",
    places: ["store,1d", "theatre,1d", "van,1d", "crate,"],
    packing: [
      "00:00Z,move,crate,store,,", "00:00Z,receive,A,crate,propofol,", "01:00Z,split,B,theatre,,A",
      "02:00Z,return,B,,,", "03:00Z,split,C,store,,A", "03:30Z,split,D,crate,,C",
      "04:00Z,move,crate,van,,",
    ],
    readings: ["00:00Z,store,20", "00:00Z,theatre,28", "04:30Z,van,22"],
  }

  day.play(() => {
    expect run_command("m --until 2027-01-04T05:00Z --lot D") == verdict(0, """
      Heat exposure until 2027-01-04T05:00Z
      Temperatures are in °C. MKT is mean kinetic temperature.

      WITHIN ALLOWANCES
      Lot  Product   Logged  Unknown    Hot       MKT    Range
      D    propofol  4h 30m  30m of 2h  1h of 2h  22.64  20.00 to 28.00

      JOURNEY
      D was split from C at 2027-01-04T03:30Z.
      C was split from A at 2027-01-04T03:00Z.
      Its exposure includes that of the leftovers from B, which these legs leave out.
      From               Where           Logger  Logged  Unknown  Hot  Range
      2027-01-04T00:00Z  crate in store  store   3h      0m       0m   20.00 to 20.00
      2027-01-04T03:00Z  store           store   30m     0m       0m   20.00 to 20.00
      2027-01-04T03:30Z  crate in store  store   30m     0m       0m   20.00 to 20.00
      2027-01-04T04:00Z  crate in van    van     30m     30m      0m   22.00 to 22.00
      """)
  })
}

test "a carton is held for the MKT of vials that went on both a hot and an unlogged tray"
    with scenarios {
  day = Day {
    places: ["store,1d", "theatre,1d", "cart,"],
    packing: [
      "00:00Z,receive,A,store,propofol,", "01:00Z,split,B,theatre,,A", "02:00Z,return,B,,,",
      "03:00Z,split,C,cart,,A", "05:00Z,return,C,,,",
    ],
    readings: ["00:00Z,store,20", "00:00Z,theatre,36"],
  }

  day.play(() => {
    expect run_command("m --until 2027-01-04T06:00Z") == verdict(1, """
      Heat exposure until 2027-01-04T06:00Z
      Temperatures are in °C. MKT is mean kinetic temperature.

      HOLD FOR A PHARMACIST'S REVIEW
      Lot  Product   Logged  Unknown   Hot       MKT    Range
      C    propofol  3h      2h of 4h  1h of 2h  28.50  20.00 to 36.00
        - MKT of 28.50, over the 25.00 allowed
        - was returned to A at 2027-01-04T05:00Z
      A    propofol  4h      2h of 4h  1h of 2h  26.98  20.00 to 36.00
        - MKT of 26.98, over the 25.00 allowed
      B    propofol  2h      0m of 4h  1h of 2h  30.97  20.00 to 36.00
        - MKT of 30.97, over the 25.00 allowed
        - was returned to A at 2027-01-04T02:00Z

      WITHIN ALLOWANCES
      none

      USE FIRST
      none
      """)
  })
}
