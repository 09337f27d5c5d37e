// What a pharmacist's rejection does to a lot, and to those split from it.
import server/scenarios { run_command }
import ./helpers { Day, hourly, refusal, verdict }

test "a rejection passes to later splits alone, whatever their exposure" with scenarios {
  day = Day {
    limits: "2,40,25,2h,35,1h",
    places: ["store,1h"],
    packing: [
      "00:00Z,receive,A,store,propofol,", "01:00Z,split,Early,store,,A",
      "03:00Z,split,Late,store,,A", "04:00Z,finish,A,,,",
    ],
    readings: hourly("store", 0, "20 20 20 20 20 20"),
    decisions: ["02:00Z,A,reject,Pharmacy,,,,,", "06:00Z,Early,reject,Pharmacy,,,,,"],
  }

  day.play(() => {
    expect run_command("m --until 2027-01-04T05:00Z") == verdict(1, """
      Heat exposure until 2027-01-04T05:00Z
      Temperatures are in °C. MKT is mean kinetic temperature.
      Note: later decisions, up to 2027-01-04T06:00Z, aren't counted.

      HOLD FOR A PHARMACIST'S REVIEW
      none

      REJECTED BY A PHARMACIST
      Lot   Product   Logged  Unknown   Hot       MKT    Range
      A     propofol  4h      0m of 1h  0m of 2h  20.00  20.00 to 20.00
        - Pharmacy rejected A at 2027-01-04T02:00Z
        - was finished at 2027-01-04T04:00Z
      Late  propofol  5h      0m of 1h  0m of 2h  20.00  20.00 to 20.00
        - Pharmacy rejected A at 2027-01-04T02:00Z

      WITHIN ALLOWANCES
      Lot    Product   Logged  Unknown   Hot       MKT    Range
      Early  propofol  5h      0m of 1h  0m of 2h  20.00  20.00 to 20.00

      USE FIRST
      propofol: Early
      """)
  })
}

test "a lot that was finished before its rejection may have been used" with scenarios {
  day = Day {
    limits: "2,40,25,2h,35,1h",
    places: ["crate,1h", "store,1h"],
    packing: [
      "00:00Z,receive,A,crate,propofol,", "00:00Z,receive,B,store,propofol,",
      "01:00Z,move,A,store,,", "02:00Z,split,Used,store,,A", "03:00Z,finish,Used,,,",
      "04:00Z,finish,A,,,",
    ],
    readings: hourly("crate", 0, "50") + hourly("store", 0, "20 20 20 20 20 20"),
    decisions: [
      "04:00Z,A,reject,Pharmacy,,,,,", "04:00Z,Used,reject,Pharmacy,,,,,",
      "01:00Z,B,release,Pharmacy,,,,,6h",
    ],
  }

  day.play(() => {
    expect run_command("m --until 2027-01-04T05:00Z") == verdict(0, """
      Heat exposure until 2027-01-04T05:00Z
      Temperatures are in °C. MKT is mean kinetic temperature.

      HOLD FOR A PHARMACIST'S REVIEW
      none

      REJECTED BY A PHARMACIST
      Lot   Product   Logged  Unknown   Hot       MKT    Range
      Used  propofol  3h      0m of 1h  1h of 2h  39.71  20.00 to 50.00
        - reached 50.00, above the absolute maximum of 40.00
        - MKT of 39.71, over the 35.00 allowed
        - Pharmacy rejected Used at 2027-01-04T04:00Z
        - was finished at 2027-01-04T03:00Z, so it may have been used
      A     propofol  4h      0m of 1h  1h of 2h  37.29  20.00 to 50.00
        - reached 50.00, above the absolute maximum of 40.00
        - MKT of 37.29, over the 35.00 allowed
        - Pharmacy rejected A at 2027-01-04T04:00Z
        - was finished at 2027-01-04T04:00Z

      WITHIN ALLOWANCES
      Lot  Product   Logged  Unknown   Hot       MKT    Range
      B    propofol  5h      0m of 1h  0m of 2h  20.00  20.00 to 20.00

      USE FIRST
      propofol: B
      """)
  })
}

test "a lot that inherited a rejection can't be released, even after the review" with scenarios {
  day = Day {
    limits: "2,40,25,2h,35,1h",
    places: ["store,1h"],
    packing: ["00:00Z,receive,A,store,propofol,", "02:00Z,split,B,store,,A"],
    readings: hourly("store", 0, "20 20 20 20"),
    decisions: ["04:00Z,B,release,Pharmacy,,45.00,,,", "01:00Z,A,reject,Pharmacy,,,,,"],
  }

  day.play(() => {
    expect run_command("m --until 2027-01-04T03:00Z")
      == refusal("decisions.csv, line 2: B is already rejected by then")
  })
}
