// The order in which packing rows apply, and which rows are refused.
import server/scenarios { run_command }
import ./helpers { Day, refusal, verdict }

test "packing rows that are seconds apart may be listed newest first" with scenarios {
  day = Day {
    places: ["box,1h"],
    packing: [
      "01:00:05Z,finish,A,,,",
      "04:00+03:00,split,C,box,,A",
      "00:00:40Z,split,B,box,,A",
      "00:00:10Z,receive,A,box,propofol,",
    ],
    readings: ["00:00Z,box,20", "01:00Z,box,20"],
  }

  day.play(() => {
    expect run_command("m --until 2027-01-04T02:00Z") == verdict(0, """
      Heat exposure until 2027-01-04T02:00Z
      Temperatures are in °C. MKT is mean kinetic temperature.

      HOLD FOR A PHARMACIST'S REVIEW
      none

      WITHIN ALLOWANCES
      Lot  Product   Logged  Unknown   Hot       MKT    Range
      B    propofol  2h      0m of 4h  0m of 2h  20.00  20.00 to 20.00
      C    propofol  2h      0m of 4h  0m of 2h  20.00  20.00 to 20.00

      FINISHED WITHIN ALLOWANCES
      Lot  Product   Logged  Unknown   Hot       MKT    Range
      A    propofol  1h      0m of 4h  0m of 2h  20.00  20.00 to 20.00

      USE FIRST
      propofol: B, then C
      """)
  })
}

test "a split that's seconds after its parent's finish is refused" with scenarios {
  day = Day {
    places: ["box,1h"],
    packing: [
      "01:00:40Z,split,B,box,,A",
      "01:00:10Z,finish,A,,,",
      "00:00:10Z,receive,A,box,propofol,",
    ],
    readings: ["00:00Z,box,20", "01:00Z,box,20"],
  }

  day.play(() => {
    expect run_command("m --until 2027-01-04T02:00Z")
      == refusal("packing.csv, line 2: A is already finished by then")
  })
}

test "a lot whose name differs from another's only in its dash is refused" with scenarios {
  day = Day {
    limits: "2,40,25,2h,35,2h",
    places: ["store,1d"],
    packing: [
      "00:00Z,receive,PRO-1,store,propofol,",
      "01:00Z,receive,PRO\u{2011}1,store,propofol,",
    ],
    readings: ["00:00Z,store,20"],
  }

  day.play(() => {
    expect run_command("m --until 2027-01-04T02:00Z")
      == refusal("packing.csv, line 3: PRO\u{2011}1 is written in two ways that look the same")
  })
}
