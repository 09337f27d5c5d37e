Heat exposure until 2027-01-06T12:00Z
Temperatures are in °C. MKT is mean kinetic temperature.

HOLD FOR A PHARMACIST'S REVIEW
Lot     Product   Logged  Unknown   Hot       MKT   Range
OXY-1B  oxytocin  2d 3h   3h of 2h  0m of 2d  4.95  4.00 to 7.80
  - unknown for 3h, over the 2h allowed

RELEASED BY A PHARMACIST
Lot    Product   Logged  Unknown   Hot        MKT    Range
PRO-1  propofol  2d 3h   3h of 4h  9h of 12h  24.94  10.00 to 43.50
  - reached 43.50, above the absolute maximum of 40.00
  - covered by the release of PRO-1 by Dr Okello at 2027-01-06T06:00Z, which accepts absolute_max 43.50

WITHIN ALLOWANCES
Lot     Product   Logged  Unknown    Hot           MKT    Range
OXY-1   oxytocin  2d 6h   0m of 2h   7h of 2d      10.02  4.00 to 26.00
OXY-1C  oxytocin  2d 6h   0m of 2h   6h 30m of 2d  9.27   4.00 to 24.50
PRO-2   propofol  20h     0m of 4h   2h of 12h     22.99  21.00 to 26.00
SUT-1   sutures   2d 3h   3h of 12h  5h of 3d      24.94  10.00 to 43.50

FINISHED WITHIN ALLOWANCES
Lot     Product   Logged  Unknown    Hot       MKT    Range
OXY-1T  oxytocin  2d 5h   0m of 2h   7h of 2d  10.08  4.00 to 26.00
  - was returned to OXY-1 at 2027-01-06T11:00Z
SUT-1B  sutures   2d 30m  3h of 12h  5h of 3d  24.90  10.00 to 43.50

USE FIRST
oxytocin: OXY-1, then OXY-1C
propofol: PRO-1 (released), then PRO-2
sutures: SUT-1
