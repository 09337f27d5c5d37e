Heat exposure until 2027-01-06T12:00Z
Temperatures are in °C. MKT is mean kinetic temperature.

HOLD FOR A PHARMACIST'S REVIEW
Lot     Product   Logged  Unknown   Hot       MKT   Range
OXY-1B  oxytocin  2d 3h   3h of 2h  0m of 2d  4.95  4.00 to 7.80
  - unknown for 3h, over the 2h allowed

JOURNEY
OXY-1B was split from OXY-1 at 2027-01-05T13:00Z.
From               Where            Logger  Logged  Unknown  Hot  Range
2027-01-04T06:00Z  cooler           cooler  12h     0m       0m   4.00 to 4.50
2027-01-04T18:00Z  cooler in crate  cooler  19h     0m       0m   4.30 to 7.80
2027-01-05T13:00Z  carton in truck  -       0m      3h       0m   -
2027-01-05T16:00Z  fridge           fridge  20h     0m       0m   4.50 to 6.00
