// What the places further out count for while a lot's own logger is silent.
import server/scenarios { run_command }
import ./helpers { Day, verdict }

test "a lot is held if its room passes a limit while its logger is silent" with scenarios {
  day = Day {
    places: ["box,1h", "room,1h"],
    packing: ["00:00Z,move,box,room,,", "00:00Z,receive,A,box,propofol,"],
    readings: [
      "00:00Z,box,20",
      "02:00Z,box,20",
      "00:00Z,room,22",
      "01:00Z,room,60",
      "02:00Z,room,22",
    ],
  }

  day.play(() => {
    expect run_command("m --until 2027-01-04T03:00Z") == verdict(1, """
      Heat exposure until 2027-01-04T03:00Z
      Temperatures are in °C. MKT is mean kinetic temperature.

      HOLD FOR A PHARMACIST'S REVIEW
      Lot  Product   Logged  Unknown   Hot       MKT    Range
      A    propofol  2h      1h of 4h  0m of 2h  20.00  20.00 to 20.00
        - was unlogged while room reached 60.00, above the absolute maximum of 40.00

      WITHIN ALLOWANCES
      none

      USE FIRST
      none
      """)
  })
}

test "a room counts for nothing while the lot's logger covers the minute" with scenarios {
  day = Day {
    places: ["box,1h", "room,1h"],
    packing: ["00:00Z,move,box,room,,", "00:00Z,receive,A,box,propofol,"],
    readings: [
      "00:00Z,box,20",
      "02:00Z,box,20",
      "00:00Z,room,60",
      "01:00Z,room,40",
      "02:00Z,room,60",
      "03:00Z,room,60",
    ],
  }

  day.play(() => {
    expect run_command("m --until 2027-01-04T03:00Z") == verdict(0, """
      Heat exposure until 2027-01-04T03:00Z
      Temperatures are in °C. MKT is mean kinetic temperature.

      HOLD FOR A PHARMACIST'S REVIEW
      none

      WITHIN ALLOWANCES
      Lot  Product   Logged  Unknown   Hot       MKT    Range
      A    propofol  2h      1h of 4h  0m of 2h  20.00  20.00 to 20.00

      USE FIRST
      propofol: A
      """)
  })
}

test "only the nearest reading around a silent logger counts" with scenarios {
  day = Day {
    places: ["box,1h", "crate,1h", "tub,1h", "carton,", "van,1h", "yard,1h"],
    packing: [
      "00:00Z,move,crate,yard,,",
      "00:00Z,move,box,crate,,",
      "00:00Z,move,van,yard,,",
      "00:00Z,move,carton,van,,",
      "00:00Z,move,tub,carton,,",
      "00:00Z,receive,A,box,propofol,",
      "00:00Z,receive,B,tub,propofol,",
    ],
    readings: [
      "00:00Z,box,20",
      "00:00Z,tub,20",
      "00:00Z,crate,10",
      "01:00Z,crate,10",
      "00:00Z,van,10",
      "00:00Z,yard,-30",
      "01:00Z,yard,-20",
    ],
  }

  day.play(() => {
    expect run_command("m --until 2027-01-04T02:00Z") == verdict(1, """
      Heat exposure until 2027-01-04T02:00Z
      Temperatures are in °C. MKT is mean kinetic temperature.

      HOLD FOR A PHARMACIST'S REVIEW
      Lot  Product   Logged  Unknown   Hot       MKT    Range
      B    propofol  1h      1h of 4h  0m of 2h  20.00  20.00 to 20.00
        - was unlogged while yard fell to -20.00, below the absolute minimum of 2.00

      WITHIN ALLOWANCES
      Lot  Product   Logged  Unknown   Hot       MKT    Range
      A    propofol  1h      1h of 4h  0m of 2h  20.00  20.00 to 20.00

      USE FIRST
      propofol: A
      """)
  })
}

test "a lot inherits a silent spell from before it was split off" with scenarios {
  day = Day {
    places: ["box,1h", "room,1h", "shelf,4h"],
    packing: [
      "00:00Z,move,box,room,,",
      "00:00Z,receive,A,box,propofol,",
      "00:30Z,split,B,shelf,,A",
      "02:30Z,split,C,shelf,,A",
      "02:45Z,finish,A,,,",
    ],
    readings: [
      "00:00Z,box,20",
      "02:00Z,box,20",
      "00:00Z,room,60",
      "01:00Z,room,40.001",
      "00:00Z,shelf,20",
    ],
  }

  day.play(() => {
    expect run_command("m --until 2027-01-04T03:00Z") == verdict(1, """
      Heat exposure until 2027-01-04T03:00Z
      Temperatures are in °C. MKT is mean kinetic temperature.

      HOLD FOR A PHARMACIST'S REVIEW
      Lot  Product   Logged  Unknown   Hot       MKT    Range
      A    propofol  1h 45m  1h of 4h  0m of 2h  20.00  20.00 to 20.00
        - was unlogged while room reached 40.01, above the absolute maximum of 40.00
        - was finished at 2027-01-04T02:45Z, so it may have been used
      C    propofol  2h      1h of 4h  0m of 2h  20.00  20.00 to 20.00
        - was unlogged while room reached 40.01, above the absolute maximum of 40.00

      WITHIN ALLOWANCES
      Lot  Product   Logged  Unknown   Hot       MKT    Range
      B    propofol  3h      0m of 4h  0m of 2h  20.00  20.00 to 20.00

      USE FIRST
      propofol: B
      """)
  })
}

test "a room's reading counts in the very minute that a lot leaves a silent box" with scenarios {
  day = Day {
    places: ["box,1h", "room,30m", "shelf,4h"],
    packing: [
      "00:00Z,move,box,room,,",
      "00:00Z,receive,A,box,propofol,",
      "00:00Z,receive,B,box,propofol,",
      "01:29Z,move,B,shelf,,",
      "01:30Z,move,A,shelf,,",
    ],
    readings: ["00:00Z,box,20", "01:00Z,room,30", "01:30Z,room,60", "00:00Z,shelf,20"],
  }

  day.play(() => {
    expect run_command("m --until 2027-01-04T03:00Z") == verdict(1, """
      Heat exposure until 2027-01-04T03:00Z
      Temperatures are in °C. MKT is mean kinetic temperature.

      HOLD FOR A PHARMACIST'S REVIEW
      Lot  Product   Logged  Unknown    Hot       MKT    Range
      A    propofol  2h 30m  30m of 4h  0m of 2h  20.00  20.00 to 20.00
        - was unlogged while room reached 60.00, above the absolute maximum of 40.00

      WITHIN ALLOWANCES
      Lot  Product   Logged  Unknown    Hot       MKT    Range
      B    propofol  2h 31m  29m of 4h  0m of 2h  20.00  20.00 to 20.00

      USE FIRST
      propofol: B
      """)
  })
}

test "each reason for a silent spell is given once, and changes no leg" with scenarios {
  day = Day {
    places: ["box,1h", "van,1h", "apron,1h"],
    packing: ["00:00Z,move,box,van,,", "00:00Z,receive,A,box,propofol,", "03:00Z,move,box,apron,,"],
    readings: [
      "00:00Z,box,41",
      "01:00Z,van,45",
      "02:00Z,van,50",
      "03:00Z,apron,50",
      "04:00Z,apron,1",
      "04:00Z,apron,30",
      "05:00Z,apron,1.5",
    ],
  }

  day.play(() => {
    expect run_command("m --until 2027-01-04T06:00Z --lot A") == verdict(1, """
      Heat exposure until 2027-01-04T06:00Z
      Temperatures are in °C. MKT is mean kinetic temperature.

      HOLD FOR A PHARMACIST'S REVIEW
      Lot  Product   Logged  Unknown   Hot       MKT    Range
      A    propofol  1h      5h of 4h  1h of 2h  41.00  41.00 to 41.00
        - reached 41.00, above the absolute maximum of 40.00
        - was unlogged while apron reached 50.00, above the absolute maximum of 40.00
        - was unlogged while apron fell to 1.00, below the absolute minimum of 2.00
        - unknown for 5h, over the 4h allowed
        - MKT of 41.00, over the 25.00 allowed

      JOURNEY
      From               Where         Logger  Logged  Unknown  Hot  Range
      2027-01-04T00:00Z  box in van    box     1h      2h       1h   41.00 to 41.00
      2027-01-04T03:00Z  box in apron  box     0m      3h       0m   -
      """)
  })
}
