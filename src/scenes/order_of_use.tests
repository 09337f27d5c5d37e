// The order in which USE FIRST offers lots.
import server/scenarios { run_command }
import ./helpers { Day, add_row, verdict }

test "lots are offered by time at risk, then MKT and name, and later rows are noted"
    with scenarios {
  day = Day {
    limits: "2,40,25,2h,35,2h",
    places: ["fridge,1d", "cooler,1d", "store,1d", "cart,"],
    packing: [
      "00:00Z,receive,P1,store,propofol,", "00:00Z,receive,X2,fridge,oxytocin,",
      "00:00Z,receive,X1,fridge,oxytocin,", "00:00Z,receive,X3,cooler,oxytocin,",
      "03:00Z,receive,X4,store,oxytocin,", "03:00Z,receive,X5,cart,oxytocin,",
      "05:00Z,split,P2,store,,P1",
    ],
    readings: ["00:00Z,fridge,4", "00:00Z,cooler,8", "00:00Z,store,20"],
    decisions: ["06:00Z,P1,reject,Pharmacy,,,,,"],
  }

  day.play(() => {
    add_row("m/allowances.csv", "oxytocin,0,30,8,2d,25,2h")
    expect run_command("m --until 2027-01-04T04:00Z") == verdict(0, """
      Heat exposure until 2027-01-04T04:00Z
      Temperatures are in °C. MKT is mean kinetic temperature.
      Note: later packing entries, up to 2027-01-04T05:00Z, aren't counted.
      Note: later decisions, up to 2027-01-04T06:00Z, aren't counted.

      HOLD FOR A PHARMACIST'S REVIEW
      none

      WITHIN ALLOWANCES
      Lot  Product   Logged  Unknown   Hot       MKT    Range
      X5   oxytocin  0m      1h of 2h  0m of 2d  -      -
      X4   oxytocin  1h      0m of 2h  1h of 2d  20.00  20.00 to 20.00
      X3   oxytocin  4h      0m of 2h  0m of 2d  8.00   8.00 to 8.00
      X1   oxytocin  4h      0m of 2h  0m of 2d  4.00   4.00 to 4.00
      X2   oxytocin  4h      0m of 2h  0m of 2d  4.00   4.00 to 4.00
      P1   propofol  4h      0m of 2h  0m of 2h  20.00  20.00 to 20.00

      NOT YET RECEIVED OR SPLIT OFF
      P2 is dated 2027-01-04T05:00Z

      USE FIRST
      oxytocin: X5, then X4, then X3, then X1, then X2
      propofol: P1
      """)
  })
}
