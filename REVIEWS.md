# Reviews

The three bugs below are fixed, and so are questions 1, 3 and 4. The owner has closed the other questions as built, and README.md gives 2, 5, 7, 8, 10 and 11 among its limits.

## 2027-01-08, at f98fbac

Three bugs, all with returns. None of them offers a lot that should be held.

**What I tried**
- 4,000 random missions against a model of my own that follows every vial. They had trays within trays, nested boxes, silent loggers, shuffled rows, releases and rejections. Every figure agreed. So did every verdict, except where leftovers came back after a release, which the model treats more simply. In those cases, no lot was released with a broken absolute limit that no release covered.
- The return's refusals, a repeated return, odd names, numbers and times, and the years 0 and 9999.
- Logs with a BOM, CR or CRLF, in UTF-16, with stray quotes or repeated columns, and ones that were empty, cut short, linked or given twice. Nothing panicked.
- Long missions with daily trays.

### Bugs

The first two use these files. A time such as 01:00 stands for `2027-01-04T01:00Z`, and headers are left out.

    allowances.csv               places.csv    logs/a.csv
    propofol,2,40,25,2h,35,2h    store,1d      00:00,store,20
                                 sun,1d        00:00,sun,43
                                 ice,1d        00:00,ice,0
                                 fridge,1d     00:00,fridge,1

**1. Returning a released tray to a released carton holds the carton, if the tray had taken a lot back.**

    packing.csv                      decisions.csv
    00:00,receive,A,sun,propofol,    04:00,A,release,Ann,,45,,,
    00:10,move,A,store,,             04:00,B,release,Ann,,45,,,
    01:00,split,B,store,,A
    02:00,split,C,store,,B
    03:00,return,C,,,
    05:00,return,B,,,

- Right answer, with `--until` 05:00: A is released and offered. README.md asks that a late tray's readings be covered by the carton's release and by the tray's. Both cover the only hot reading, and C was part of B before B was released. At 04:59 the program itself prints `propofol: A (released), then B (released)`.
- What it did: A is held, and USE FIRST says `none`. The reason is `reached 43.00`, and then `not covered by the release of A by Ann at 2027-01-04T04:00Z, which accepts absolute_max 45.00`. Without C's two rows, A is released.

**2. `--lot` doesn't name the leftovers when they're the only reason that a released carton is held.**

    packing.csv                      decisions.csv
    00:00,receive,A,ice,propofol,    01:00,A,release,Ann,0,,,,
    00:10,move,A,store,,
    02:00,split,B,fridge,,A
    03:00,return,B,,,

- Right answer, with `--until` 04:00 and `--lot A`: it names B. README.md says that `--lot` "names its leftovers if they add to its figures or reasons", and A's one reason comes from B.
- What it did: it holds A for `fell to 1.00`, shows two legs at 0.00 and 20.00, and never mentions B. Nothing tells the pharmacist where the 1.00 came from. `--lot A` names no leftovers in bug 1 either.

**3. Daily trays take minutes when the loggers read every minute.**

The mission lasts 84 days. A store and a theatre each log every minute, from 20.0 to 23.9 °C, which is 242,000 readings. Each carton stays in the store, and sends a tray to the theatre from 08:00 to 18:00 each day.

| Mission | Time | With `finish` for `return` | With no trays or releases |
|-|-|-|-|
| 24 cartons | 42 s | | |
| 80 cartons | 141 s | 43 s | 1.3 s |
| 24 cartons, each released after 10 minutes at 43 °C, and every other tray with its own release | 130 s | 16 s | 0.3 s |

- Right answer: the same reports in seconds. This is the ticket's everyday use, with a fifth of the readings that README.md says take 7 seconds for 24 such cartons. It isn't among the "three unlikely inputs" there.
- What it did: see the table. One such released carton, with 365 trays and 5-minute logs, takes 61 s.

### For the owner to decide

I saw each of these. They follow the written rules or fall outside them, but could hurt a user. The open questions in NOTES.md still stand too.

1. **Should a carton's earlier release clear a tray that's held for its hot time?** A is released at 02:00 with `max_hot_time` 10h. Its tray B is already out, and at 04:00 gets its own release, for just 4h. B reaches 9h and is held. Once it's returned, USE FIRST offers `A (released)`, with B's vials in it, while B is still listed as held.
2. **Should a tray that's drawn from a rejected carton and finished get a warning?** B is rejected and then returned to A. Tray C is split from A and finished, and so is A. Neither says "may have been used", and the exit code is 0, since a finish after a rejection is taken for a discard. A returned tray never gets that warning either, though the theatre used part of it.
3. **Should a release given while a tray is out last past its return?** Take bug 1, without C or B's release. B stayed at 20 °C, yet its return holds A again, for the very reading that was accepted. It's deliberate, but the report only says that 43.00 is "not covered" by a release that accepts 45.00, and not that B needs one.
4. **Should a misnamed decisions file be refused?** `Decisions.csv` is passed over without a word, and the lot that it rejects is offered.
5. **Should a log that ends without a line break get a warning?** A last reading of `45` that's cut to `4` counts as 4 °C, and the lot is offered.
6. **Should a carton's place in USE FIRST add up different vials' times?** With two trays out together, one hot and one unlogged for 100 minutes, the carton counts as 200, and comes before a lot with 115 hot minutes. Its row can also show 0m logged, beside 1h 40m hot and an MKT.

## 2027-01-08, a second review, at 943f7b1

No new bug. The code hasn't changed, so the three above are still open.

**What I tried**
- 3,000 random missions with trays, nested boxes, silent loggers and releases, each run again with one thing changed. These changed no lot's figures, reasons or verdict: mixing time zones, dropping the rows after `--until`, using `--lot`, and adding a tray that's back within its minute. A lot that was split off at the review matched its parent, and a returned lot matched a finished one. Hotter readings never ended a hold, and a wide release at the review always did.
- Steady temperatures at every hundredth from -90 to 90 °C, and near both ends of the range. Each range and MKT was exact. One log with all 127,315 temperatures got the MKT that I worked out separately.
- Killing the C library's process, pausing and interrupting a run, a missing `.foreign` folder, and a full or closed output. Each gave the same report, or an exit code that isn't a verdict.
- A folder and a program reached through links, a decisions.csv that's a folder or a link, odd file names in logs/, and 20,000 log files. No rejection or hot log was passed over. A link that leaves the mission's folder is refused.
- Look-alike and non-Latin names, ditto marks, decimal commas, and odd limits and options.

### For the owner to decide

I saw each of these. The files and times are those of the first review, unless I say otherwise, and the numbers follow on from its questions.

7. **Should a tray still be offered on its carton's release, once the pharmacist has rejected that carton?** A spends 10 minutes in the sun, and Ann releases it at 01:00. B is split off at 02:00, and Ann rejects A at 03:00. Both have had the very same exposure, but USE FIRST offers `B (released)`, "covered by the release of A". `--lot B` exits with 0, and never mentions the rejection. The ticket on decisions asks for this, but daily trays make it likelier. A line of warning would do.
8. **Should a lot be offered in the minute that it's put somewhere too hot?** A is moved from the store to the sun at 04:00, and the sun reads 43 in that minute. With `--until` 04:00, A is offered, with a range of 20.00 to 20.00. At 04:01 it's held. README.md says that a reading in the minute of the review counts, but only the place that the lot left is checked. That fits NOTES.md, where a journey leaves out that minute.
9. **Should a released carton name its tray's release too?** Ann releases A at 01:00, accepting 45. Its tray B reaches 44 at 02:00, is released by Bob at 03:00, and is returned. A then shows `reached 44.00`, `covered by the release of A by Ann` at 01:00. Ann never saw that reading, and A's lines don't name Bob.
10. **Should a logger that's a second off lose a whole minute?** A 5-minute logger reads 20 °C at 00:00:00, 00:04:59, 00:10:00, 00:14:59 and so on, and misses nothing. After a day, its lot is held as unknown for 2h 24m, because seconds are dropped. README.md could advise a `logs_every` that's a minute longer.
11. **Should question 5 cover packing.csv too?** A last row `split,B,store,,A12` that's cut to `A1` gives B the history of the cool lot A1, in place of the overheated A12, and B is offered.
12. **Does a depot's whole year have to be quick?** Even without trays, the time grows with the lots times the readings that each one meets. With one 1-minute logger, 2,000 lots take 23 s for 84 days and 118 s for a year. That year has 526,000 readings, and README.md quotes 4 seconds for 2,000 lots and 1.2 million. I didn't count it as a bug, since it's large for a mission.
