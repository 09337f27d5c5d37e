// When a carton's release still stands after a tray comes back.
import server/scenarios { run_command, write_file }
import ./helpers { Day, add_row, at_nine, offered, operating_day, verdict }

test "a release still stands after a tray that inherited it comes back" with scenarios {
  day = Day {
    limits: "2,40,25,2h,35,4h",
    places: ["store,1h", "tray,", "truck,30m"],
    packing: [
      "00:00Z,move,tray,store,,", "00:00Z,receive,A,truck,propofol,", "00:30Z,move,A,store,,",
      "01:00Z,split,B,tray,,A", "02:00Z,return,B,,,", "00:30Z,receive,N,store,propofol,",
    ],
    readings: [
      "00:30Z,store,20", "01:30Z,store,20", "02:30Z,store,20", "03:30Z,store,20",
      "00:00Z,truck,41.2",
    ],
    decisions: ["00:45Z,A,release,Pharmacy,,41.20,,,"],
  }

  day.play(() => {
    expect run_command("m --until 2027-01-04T04:00Z") == verdict(0, """
      Heat exposure until 2027-01-04T04:00Z
      Temperatures are in °C. MKT is mean kinetic temperature.

      HOLD FOR A PHARMACIST'S REVIEW
      none

      RELEASED BY A PHARMACIST
      Lot  Product   Logged  Unknown   Hot        MKT    Range
      B    propofol  2h      0m of 4h  30m of 2h  30.48  20.00 to 41.20
        - reached 41.20, above the absolute maximum of 40.00
        - covered by the release of A by Pharmacy at 2027-01-04T00:45Z, which accepts absolute_max 41.20
        - was returned to A at 2027-01-04T02:00Z
      A    propofol  4h      0m of 4h  30m of 2h  26.61  20.00 to 41.20
        - reached 41.20, above the absolute maximum of 40.00
        - covered by the release of A by Pharmacy at 2027-01-04T00:45Z, which accepts absolute_max 41.20

      WITHIN ALLOWANCES
      Lot  Product   Logged  Unknown   Hot       MKT    Range
      N    propofol  3h 30m  0m of 4h  0m of 2h  20.00  20.00 to 20.00

      USE FIRST
      propofol: A (released), then N
      """)
  })
}

test "a carton's release covers a tray's reading if the tray was back, or is released too"
    with scenarios {
  (decisions, last_line): (List<Text>, Text) = each(
    (["03:00Z,A,release,Ann,,41,,,"], "propofol: A (released)"),
    (["03:00Z,A,release,Ann,,40.99,,,"], "none"),
    (["02:59Z,A,release,Ann,,41,,,"], "none"),
    (["00:30Z,A,release,Ann,,41,,,"], "none"),
    (["02:30Z,B,release,Ann,,41,,,"], "none"),
    (["02:30Z,B,release,Ann,,41,,,", "02:30Z,A,release,Ann,,41,,,"], "propofol: A (released)"),
    (["02:30Z,B,release,Ann,,40.99,,,", "02:30Z,A,release,Ann,,41,,,"], "none"),
    (["02:30Z,B,release,Ann,,41,,,", "02:30Z,A,release,Ann,,40.99,,,"], "none"),
  )

  day = operating_day("41 20", ["01:00Z,split,B,theatre,,A", "03:00Z,return,B,,,"], decisions)
  day.play(() => { expect offered() == last_line })
}

test "a held tray can't pass under a release that its carton got while it was out" with scenarios {
  day = operating_day(
    "41",
    [
      "01:00Z,move,A,theatre,,", "01:30Z,move,A,store,,", "02:00Z,split,B,store,,A",
      "04:00Z,return,B,,,",
    ],
    ["03:00Z,A,release,Ann,,41,,,"],
  )

  day.play(() => {
    expect offered() == "none"
    add_row("m/decisions.csv", "2027-01-04T05:00Z,{each("A", "B")},release,Ann,,41,,,")
    expect offered() == "propofol: A (released)"
  })
}

test "a carton's earlier release doesn't clear a tray that's held for its totals" with scenarios {
  (place, wide, narrow) = each(("theatre", "10h,,", "4h,,"), ("cart", ",,10h", ",,4h"))
  day = operating_day(
    "30 ".repeat(8),
    ["01:00Z,split,B,{place},,A", "09:00Z,return,B,,,"],
    ["02:00Z,A,release,Ann,,,{wide}", "04:00Z,B,release,Ann,,,{narrow}"],
  )

  day.play(() => { expect offered() == "none" })
}

test "a released tray leaves its carton released, whatever it took back before" with scenarios {
  day = Day {
    limits: "2,40,25,2h,35,2h",
    places: ["store,1d", "sun,1d"],
    packing: [
      "00:00Z,receive,A,sun,propofol,", "00:10Z,move,A,store,,", "01:00Z,split,B,store,,A",
      "02:00Z,split,C,store,,B", "03:00Z,return,C,,,", "05:00Z,return,B,,,",
    ],
    readings: ["00:00Z,store,20", "00:00Z,sun,43"],
    decisions: ["04:00Z,A,release,Pharmacy,,45.00,,,", "04:00Z,B,release,Pharmacy,,45.00,,,"],
  }

  day.play(() => {
    expect run_command("m --until 2027-01-04T05:00Z") == verdict(1, """
      Heat exposure until 2027-01-04T05:00Z
      Temperatures are in °C. MKT is mean kinetic temperature.

      HOLD FOR A PHARMACIST'S REVIEW
      Lot  Product   Logged  Unknown   Hot        MKT    Range
      C    propofol  3h      0m of 2h  10m of 2h  24.14  20.00 to 43.00
        - reached 43.00, above the absolute maximum of 40.00
        - was returned to B at 2027-01-04T03:00Z

      RELEASED BY A PHARMACIST
      Lot  Product   Logged  Unknown   Hot        MKT    Range
      A    propofol  5h      0m of 2h  10m of 2h  22.70  20.00 to 43.00
        - reached 43.00, above the absolute maximum of 40.00
        - covered by the release of A by Pharmacy at 2027-01-04T04:00Z, which accepts absolute_max 45.00
      B    propofol  5h      0m of 2h  10m of 2h  22.70  20.00 to 43.00
        - reached 43.00, above the absolute maximum of 40.00
        - covered by the release of B by Pharmacy at 2027-01-04T04:00Z, which accepts absolute_max 45.00
        - was returned to A at 2027-01-04T05:00Z

      WITHIN ALLOWANCES
      none

      USE FIRST
      propofol: A (released)
      """)
  })
}

test "a release in the minute of the return clears the carton of a held tray" with scenarios {
  day = Day {
    limits: "2,40,25,2h,35,2h",
    places: ["store,1d", "theatre,1d"],
    packing: [
      "00:00Z,receive,A,store,propofol,", "01:00Z,split,B,theatre,,A", "10:00Z,return,B,,,",
    ],
    readings: ["00:00Z,store,20", "00:00Z,theatre,30"],
    decisions: [
      "02:00Z,A,release,Pharmacy,,,10h,,", "04:00Z,B,release,Pharmacy,,,4h,,",
      "10:00Z,A,release,Pharmacy,,,10h,,",
    ],
  }

  day.play(() => {
    write_file("m/notes.txt", "Keys are at the gate.\n")
    write_file("m/.old.csv", "x\n")
    expect run_command("m --until 2027-01-04T11:00Z") == verdict(1, """
      Heat exposure until 2027-01-04T11:00Z
      Temperatures are in °C. MKT is mean kinetic temperature.

      HOLD FOR A PHARMACIST'S REVIEW
      Lot  Product   Logged  Unknown   Hot       MKT    Range
      B    propofol  10h     0m of 2h  9h of 2h  29.36  20.00 to 30.00
        - above 25.00 for 9h, over the 2h allowed
        - not covered by the release of B by Pharmacy at 2027-01-04T04:00Z, which accepts max_hot_time 4h
        - was returned to A at 2027-01-04T10:00Z

      RELEASED BY A PHARMACIST
      Lot  Product   Logged  Unknown   Hot       MKT    Range
      A    propofol  11h     0m of 2h  9h of 2h  28.80  20.00 to 30.00
        - above 25.00 for 9h, over the 2h allowed
        - covered by the release of A by Pharmacy at 2027-01-04T10:00Z, which accepts max_hot_time 10h

      WITHIN ALLOWANCES
      none

      USE FIRST
      propofol: A (released)
      """)
  })
}

test "a lot that came back inside a tray is judged by that tray's verdict" with scenarios {
  day = Day {
    limits: "2,40,25,2h,35,2h",
    places: ["store,1d", "sun,1d"],
    packing: [
      "00:00Z,receive,A,sun,propofol,", "00:10Z,move,A,store,,", "02:00Z,split,B,store,,A",
      "03:00Z,split,C,sun,,B", "03:05Z,return,C,,,", "05:00Z,return,B,,,",
    ],
    readings: ["00:00Z,store,20", "00:00Z,sun,43"],
    decisions: ["01:00Z,A,release,Pharmacy,,45.00,,,", "05:30Z,B,release,Pharmacy,,43.00,,,"],
  }

  day.play(() => {
    expect run_command("m --until 2027-01-04T06:00Z") == verdict(1, """
      Heat exposure until 2027-01-04T06:00Z
      Temperatures are in °C. MKT is mean kinetic temperature.

      HOLD FOR A PHARMACIST'S REVIEW
      Lot  Product   Logged  Unknown   Hot        MKT    Range
      C    propofol  3h 5m   0m of 2h  15m of 2h  25.57  20.00 to 43.00
        - reached 43.00, above the absolute maximum of 40.00
        - not covered by the release of A by Pharmacy at 2027-01-04T01:00Z, which accepts absolute_max 45.00
        - was returned to B at 2027-01-04T03:05Z

      RELEASED BY A PHARMACIST
      Lot  Product   Logged  Unknown   Hot        MKT    Range
      B    propofol  5h      0m of 2h  15m of 2h  23.80  20.00 to 43.00
        - reached 43.00, above the absolute maximum of 40.00
        - covered by the release of B by Pharmacy at 2027-01-04T05:30Z, which accepts absolute_max 43.00
        - was returned to A at 2027-01-04T05:00Z
      A    propofol  6h      0m of 2h  15m of 2h  23.27  20.00 to 43.00
        - reached 43.00, above the absolute maximum of 40.00
        - covered by the release of A by Pharmacy at 2027-01-04T01:00Z, which accepts absolute_max 45.00

      WITHIN ALLOWANCES
      none

      USE FIRST
      propofol: A (released)
      """)
  })
}

test "a carton that's within its allowances stays so, though its tray is held" with scenarios {
  day = operating_day(
    "35",
    ["01:00Z,split,B,theatre,,A", "02:00Z,return,B,,,"],
    ["00:30Z,A,release,Ann,,41,,,"],
  )

  Day { ..day, limits: "2,40,25,2h,25,1h" }.play(() => {
    expect run_command("{at_nine} --lot B").exit_code == 1
    expect offered() == "propofol: A" and not run_command(at_nine).stdout.contains("leftovers")
  })
}
