# Reviews

## 2027-01-08, at f98fbac

Three bugs, all with returns. None of them offers a lot that should be held.

**What I tried**
- 4,000 random missions against a model of my own that follows every vial. They had trays within trays, nested boxes, silent loggers, shuffled rows, releases and rejections. Every figure agreed. So did every verdict, except where leftovers came back after a release, which the model treats more simply. In those cases, no lot was released with a broken absolute limit that no release covered.
- The return's refusals, a repeated return, odd names, numbers and times, and the years 0 and 9999.
- Logs with a BOM, CR or CRLF, in UTF-16, with stray quotes or repeated columns, and ones that were empty, cut short, linked or given twice. Nothing panicked.
- Long missions with daily trays.

### Bugs

The first two use these files. A time such as 01:00 stands for `2027-01-04T01:00Z`, and headers are left out.

    allowances.csv               places.csv    logs/a.csv
    propofol,2,40,25,2h,35,2h    store,1d      00:00,store,20
                                 sun,1d        00:00,sun,43
                                 ice,1d        00:00,ice,0
                                 fridge,1d     00:00,fridge,1

**1. Returning a released tray to a released carton holds the carton, if the tray had taken a lot back.**

    packing.csv                      decisions.csv
    00:00,receive,A,sun,propofol,    04:00,A,release,Ann,,45,,,
    00:10,move,A,store,,             04:00,B,release,Ann,,45,,,
    01:00,split,B,store,,A
    02:00,split,C,store,,B
    03:00,return,C,,,
    05:00,return,B,,,

- Right answer, with `--until` 05:00: A is released and offered. README.md asks that a late tray's readings be covered by the carton's release and by the tray's. Both cover the only hot reading, and C was part of B before B was released. At 04:59 the program itself prints `propofol: A (released), then B (released)`.
- What it did: A is held, and USE FIRST says `none`. The reason is `reached 43.00`, and then `not covered by the release of A by Ann at 2027-01-04T04:00Z, which accepts absolute_max 45.00`. Without C's two rows, A is released.

**2. `--lot` doesn't name the leftovers when they're the only reason that a released carton is held.**

    packing.csv                      decisions.csv
    00:00,receive,A,ice,propofol,    01:00,A,release,Ann,0,,,,
    00:10,move,A,store,,
    02:00,split,B,fridge,,A
    03:00,return,B,,,

- Right answer, with `--until` 04:00 and `--lot A`: it names B. README.md says that `--lot` "names its leftovers if they add to its figures or reasons", and A's one reason comes from B.
- What it did: it holds A for `fell to 1.00`, shows two legs at 0.00 and 20.00, and never mentions B. Nothing tells the pharmacist where the 1.00 came from. `--lot A` names no leftovers in bug 1 either.

**3. Daily trays take minutes when the loggers read every minute.**

The mission lasts 84 days. A store and a theatre each log every minute, from 20.0 to 23.9 °C, which is 242,000 readings. Each carton stays in the store, and sends a tray to the theatre from 08:00 to 18:00 each day.

| Mission | Time | With `finish` for `return` | With no trays or releases |
|-|-|-|-|
| 24 cartons | 42 s | | |
| 80 cartons | 141 s | 43 s | 1.3 s |
| 24 cartons, each released after 10 minutes at 43 °C, and every other tray with its own release | 130 s | 16 s | 0.3 s |

- Right answer: the same reports in seconds. This is the ticket's everyday use, with a fifth of the readings that README.md says take 7 seconds for 24 such cartons. It isn't among the "three unlikely inputs" there.
- What it did: see the table. One such released carton, with 365 trays and 5-minute logs, takes 61 s.

### For the owner to decide

I saw each of these. They follow the written rules or fall outside them, but could hurt a user. The open questions in NOTES.md still stand too.

1. **Should a carton's earlier release clear a tray that's held for its hot time?** A is released at 02:00 with `max_hot_time` 10h. Its tray B is already out, and at 04:00 gets its own release, for just 4h. B reaches 9h and is held. Once it's returned, USE FIRST offers `A (released)`, with B's vials in it, while B is still listed as held.
2. **Should a tray that's drawn from a rejected carton and finished get a warning?** B is rejected and then returned to A. Tray C is split from A and finished, and so is A. Neither says "may have been used", and the exit code is 0, since a finish after a rejection is taken for a discard. A returned tray never gets that warning either, though the theatre used part of it.
3. **Should a release given while a tray is out last past its return?** Take bug 1, without C or B's release. B stayed at 20 °C, yet its return holds A again, for the very reading that was accepted. It's deliberate, but the report only says that 43.00 is "not covered" by a release that accepts 45.00, and not that B needs one.
4. **Should a misnamed decisions file be refused?** `Decisions.csv` is passed over without a word, and the lot that it rejects is offered.
5. **Should a log that ends without a line break get a warning?** A last reading of `45` that's cut to `4` counts as 4 °C, and the lot is offered.
6. **Should a carton's place in USE FIRST add up different vials' times?** With two trays out together, one hot and one unlogged for 100 minutes, the carton counts as 200, and comes before a lot with 115 hot minutes. Its row can also show 0m logged, beside 1h 40m hot and an MKT.
