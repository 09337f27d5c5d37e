# Supply Heat Exposure Budget

`heat-budget` follows a surgical mission's supplies through boxes, trucks and storerooms, and totals each lot's heat exposure. It lists the lots to hold for a pharmacist's review, the lots within their allowances, those that a pharmacist has released or rejected, and which to use first. It doesn't check expiry dates.

## Running it

Building needs Linux, a C compiler and the GNU C library. Keep the folder `heat-budget.foreign` beside the program.

    stet build -o tmp/heat-budget
    tmp/heat-budget example --until 2027-01-06T15:00+03:00

```
Heat exposure until 2027-01-06T12:00Z
Temperatures are in °C. MKT is mean kinetic temperature.

HOLD FOR A PHARMACIST'S REVIEW
Lot     Product   Logged  Unknown   Hot        MKT    Range
OXY-1B  oxytocin  2d 3h   3h of 2h  0m of 2d   4.95   4.00 to 7.80
  - unknown for 3h, over the 2h allowed
PRO-1   propofol  2d 3h   3h of 4h  9h of 12h  24.94  10.00 to 43.50
  - reached 43.50, above the absolute maximum of 40.00

WITHIN ALLOWANCES
Lot     Product   Logged  Unknown    Hot           MKT    Range
OXY-1C  oxytocin  2d 6h   0m of 2h   6h 30m of 2d  9.27   4.00 to 24.50
OXY-1   oxytocin  2d 6h   0m of 2h   2h of 2d      5.18   4.00 to 8.60
PRO-2   propofol  20h     0m of 4h   2h of 12h     22.99  21.00 to 26.00
SUT-1   sutures   2d 3h   3h of 12h  5h of 3d      24.94  10.00 to 43.50

FINISHED WITHIN ALLOWANCES
Lot     Product  Logged  Unknown    Hot       MKT    Range
SUT-1B  sutures  2d 30m  3h of 12h  5h of 3d  24.90  10.00 to 43.50

USE FIRST
oxytocin: OXY-1C, then OXY-1
propofol: PRO-2
sutures: SUT-1
```

Add `--lot OXY-1B` to see that lot's journey, leg by leg. Without `--until`, journeys run until now, so the time since the logs ended is unknown.

The exit code is 1 if a lot shown is held, or is rejected and not finished, and 0 if none is. It's 2 if the input is refused or the program can't start, and 3 if the report couldn't be written. Any other code means that it stopped without a verdict.

## Recording a release

PRO-1 is held because it reached 43.5 °C. If a pharmacist accepts that, say so in decisions.csv:

    cp -r example tmp/mission
    cat > tmp/mission/decisions.csv <<END
    time,lot,decision,by,absolute_min,absolute_max,max_hot_time,max_mkt,max_unknown_time
    2027-01-06T09:00+03:00,PRO-1,release,Dr Okello,,43.5,,,
    END
    tmp/heat-budget tmp/mission --until 2027-01-06T15:00+03:00

PRO-1 moves to a section of its own, with the same figures, and is offered first. The rest of the report is as above.

```
RELEASED BY A PHARMACIST
Lot    Product   Logged  Unknown   Hot        MKT    Range
PRO-1  propofol  2d 3h   3h of 4h  9h of 12h  24.94  10.00 to 43.50
  - reached 43.50, above the absolute maximum of 40.00
  - covered by the release of PRO-1 by Dr Okello at 2027-01-06T06:00Z, which accepts absolute_max 43.50

...

USE FIRST
oxytocin: OXY-1C, then OXY-1
propofol: PRO-1 (released), then PRO-2
sutures: SUT-1
```

## A mission's folder

Start from a copy of [example/](example), whose allowances are made up. The files are CSV in UTF-8, with a header. Rows needn't be in order of time, and other columns are ignored. Temperatures are in °C, times have a zone (`2027-01-04T07:00+01:00` or `2027-01-04T06:00:00Z`), and lengths of time look like `90m`, `48h` or `2d 12h`.

Anything directly in the folder whose name ends in `.csv`, in any mix of capitals, is refused unless it has exactly one of the four names below.

**allowances.csv** has a row for each `product`, with every limit filled in. A lot may reach a limit, and is held if it passes one.

| Column | What it limits |
|-|-|
| `absolute_min`, `absolute_max` | any single reading |
| `hot_above`, `max_hot_time` | the total time above that temperature |
| `max_mkt` | the mean kinetic temperature of the logged minutes |
| `max_unknown_time` | the total time with no reading |

**places.csv** lists every `place`: each box, vehicle and room. If it has a logger, `logs_every` is how often that takes a reading, and so how long a reading stands for. Otherwise it's empty.

**packing.csv** has `time`, `action`, `item`, `into`, `product` and `from`.

| Action | Meaning |
|-|-|
| `receive` | The lot `item`, of a `product`, starts its journey in the place `into`. |
| `move` | The lot or place `item` goes `into` a place, with everything that's inside it. |
| `split` | The new lot `item` is taken `from` a lot and put `into` a place. It keeps all of that lot's exposure so far, and that lot carries on too. |
| `finish` | The lot `item` is used up, discarded or wholly split, and its journey ends. If it had passed a limit, it's still listed for review. |
| `return` | What's left of the lot `item` goes back into the lot that it was directly split from, which can't be finished or returned by then. That lot stays where it is and carries on. `item` counts as finished, and is listed with `was returned to A at TIME`. Its exposure and any rejection [go back with it](#after-a-return). |

The rows apply in the order of their whole times, with seconds and any fraction. A time without seconds means `:00`. Only rows with the very same time go by the file's order. Exposure is counted in whole minutes, and an item can be put somewhere only once in a minute.

**logs/** holds any number of files with `time`, `place` and `celsius`.

**decisions.csv** is optional. It has `time`, `lot`, `decision` (`release` or `reject`), `by` (a name), and five limits: `absolute_min`, `absolute_max`, `max_hot_time`, `max_mkt` and `max_unknown_time`. A release fills in at least one limit that the pharmacist accepts, and none may be stricter than the product's. An empty cell means the product's. A rejection fills in none.

A lot can be decided from the minute that it's received or split off, even once it's finished, but only once in a minute. A rejection is final, so any later decision is refused, even for a lot that only inherited it.

## How it decides

- Each minute, a lot has the temperature of the innermost place around it that has a logger. The minute is unknown if there's no such place, or no reading there covers it. Where readings overlap, the minute counts once, at the hottest, and the coldest is still checked against the minimum.
- A reading in the very minute that a lot leaves a place, is finished or is reviewed adds no time, but counts for its absolute limits and its range, if it's from where the lot was in the minute before.
- In an unknown minute, the innermost place around the lot that does have a reading is checked against its absolute limits. So is the following minute, with the same places, unless the silent logger has resumed by then. The minute stays unknown, and these readings change no figure. The reason, such as `was unlogged while room reached 60.00, above the absolute maximum of 40.00`, gives the most extreme one, and the first place by name if they tie. While the lot's own logger covers a minute, places further out count for nothing.
- Mean kinetic temperature (MKT) is `10000 / -log(mean of exp(-10000 / T))` over the logged minutes, in kelvins, which is the customary activation energy of 83.144 kJ/mol. `exp` and `log` are the GNU C library's, called in a sandbox from [src/glibc.c](src/glibc.c).
- A decision applies from its minute. Lots that are split off in that minute or later inherit it, through any number of splits. A lot's own latest decision wholly replaces any earlier or inherited one.
- A rejected lot is listed as rejected, whatever its exposure. Otherwise, a lot that meets its product's allowances is within them, with no mention of a release. Any other lot is released if its release covers every reason to hold it, and else held. Tables and reasons always quote the product's limits.
- A release's times and MKT apply to the whole journey's totals. Its absolute limits cover only the readings that a review at its minute would check, including those around a silent logger. From that minute on, the product's apply again. A held lot lists only what its release doesn't cover, with the most extreme uncovered readings.
- Of a product's unfinished lots, the released ones are offered first, and then those within their allowances. In each group, the first to use is the one with the most hot and unknown time together. Ties go to the higher MKT, and then by name.

### After a return

Nobody can tell a returned lot's vials, its leftovers, from the rest of the carton. So the carton, and anything split from it afterward, is judged by the worst that any of its vials may have been through. A tray that did no worse than its carton changes none of its figures.

- Its hot time, its unknown time and its MKT are each the highest on any journey that one vial could have had. Trays that went out one after another add up, and trays that were out together don't. Logged is the rest of the journey, after that unknown time.
- Its range and its absolute limits take in its leftovers' readings.
- It's rejected if any of its leftovers is, even after the return.
- A tray's release doesn't pass to the carton. The carton's release, its own or inherited, has to accept its figures and all its leftovers' readings.
- Even then, the carton is held if a lot that was returned directly to it after that release's minute is held at the review, for any reason. Releasing that tray can end the hold, even afterward, and so can releasing the carton in the return's minute or later. A carton that's rejected, or within its allowances, stays so.
- A lot that came back inside another gets no such check of its own: the verdict of the one that brought it counts. A lot that's split from the carton after a return is judged as if it had taken that return itself.
- A carton that's held for such a tray says `has leftovers from B, which is held`, after any other reasons. If there are several, it names the one with the earliest minute of return, and then the first by name.
- `--lot` shows the carton's own legs, and names its leftovers if they add to its figures or reasons, or one of them holds it.

[NOTES.md](NOTES.md) has the finer rules.

## Limits

- Unknown time and hot time have separate allowances. A lot with 2h of each passes a 2h allowance for hot time, if it's allowed 2h unknown.
- A reading stands for the interval after it. A lot that left in an earlier minute isn't charged with it, since an emptied box often sits open in the sun.
- A lot can be offered in the very minute that it's put somewhere too hot or too cold. The new place counts only in a review from the next minute on.
- A logger that drifts by a second can lose a whole minute, since seconds are dropped. With a `logs_every` of `5m`, readings at 00:04:59 and 00:10:00 leave 00:09 unknown. Give such a logger a `logs_every` that's a minute longer.
- A log that's cut short isn't noticed if its last row still reads, even with no line break after it. A last reading of `45` that's cut to `4` counts as 4 °C.
- Nor is a packing.csv that's cut short. A last row that splits a lot from `A12`, cut to `A1`, gives it A1's history.
- MKT is over the whole journey so far, so cool storage can end a hold that was for MKT alone. Holding whenever it was once over would hold any lot that began warm.
- A lot that stays where a reading is past its product's absolute limit is held again a minute after its release, even if that reading was taken earlier. Move it first.
- A carton's figures may each come from different vials, and assume that the same vials can go out day after day. To keep a doubtful tray from holding its carton, keep it apart, and record a `move`.
- A lot that's finished once it's rejected is taken to be discarded, even a tray that was drawn from a rejected carton. It gets no `may have been used`, and doesn't make the exit code 1. A returned tray never gets that warning either, though part of it may have been used.
- A tray that was split off between its carton's release and its rejection is still offered on that release, with no mention of the rejection. Reject the tray too.
- A released carton names only its own or inherited release. It doesn't name a tray's release that it depends on, so it can show a reading that its own pharmacist never saw.
- A returned lot's own verdict stays that of a finished lot. It can still be listed as held once its carton is released, or once cool storage has brought its vials' MKT back within the limit.
- MKT is rounded to the nearest hundredth before it's compared, so 25.003 passes a limit of 25.
- Any printable name is allowed, and look-alike letters aren't noticed. A Latin A and a Cyrillic А are different lots. Nothing stops a lot's name from ending in `(released)`.
- `by` is only printed. Nothing checks that it names a pharmacist.
- Expiry isn't checked, and has no part in which lot is used first.
- Cold counts only against the absolute minimum. There's no allowance for time spent cold.
- Hidden files, whose names begin with a dot, are passed over without a warning, in the mission's folder and in logs/. So are files and folders beside logs/ whose names don't end in `.csv`, such as `decisions.xlsx` or `decisions.csv.txt`.
- A stay that begins and ends within one minute isn't counted.

## What's proved

The proofs hold for every mission. They start from the rows as the CSV library decodes them, and end at the printed text and the exit code. A lot's *leftovers* are the returned lots whose vials may be in it.

**Records**
- Every file in logs/ that isn't hidden is read to its end, and so are the other three files and any decisions.csv, each as its own sheet. Only blank rows are skipped.
- No report is printed unless every visible name directly in the mission's folder that ends in `.csv`, in any mix of capitals, was read.
- Each product has the limits that its row gives, and each place has its row's interval. There's no place without a row.
- Every reading counts in its own place's log, for each minute that it covers, whichever file it's in. A minute has exactly the hottest and coldest of the readings that cover it, and is unknown if none does.
- Packing rows are replayed in the order of their whole times, and those with the very same time keep the order in which they were given to the replay.
- Every packing row takes effect: a lot is received, split off, finished or returned at the row's minute, and an item stays where it's put until it's next moved. A row changes nothing but its own item and, for a return, which leftovers the parent has. No lot appears, is finished or is returned without one.
- A returned lot becomes one of its parent's leftovers, and so do any that it had itself, but only it counts as returned directly. A split lot starts with the leftovers and the direct returns that its parent had then.
- No split, move or return changes a lot's earlier minutes, and a split lot has all of its parent's minutes from before the split.
- Replaying the packing history refuses a row exactly when it reuses a name, names a lot or place that doesn't exist by then, uses a finished lot, puts an item somewhere twice in a minute, puts a box inside itself, or returns anything but a split lot whose parent is unfinished. No report is printed from records that were refused.

**Decisions**
- Every row of decisions.csv takes effect, with its own minute, lot, name and limits, and is for a lot that exists by then. Without the file, no lot has a decision.
- At any minute, a lot has its own latest decision. If it has none, it has whatever stood for its parent in the minute of the split.
- No row can undo a rejection, for its lot or for anything split from it from then on, through any number of splits.

**Verdicts,** for a lot with no leftovers
- Every minute of a lot's journey is counted exactly once, at its nearest logger's temperature or as unknown, whatever has been decided.
- A lot has an MKT exactly when it has a logged minute, and the calculation is given just its own minutes, each once, and calls C's `exp` and `log`.
- The absolute limits are checked against exactly these: the temperatures of those minutes; what each minute's logger shows in the next, even if the lot leaves then; and for an unknown minute, the nearest reading around the lot in it, and in the next unless its logger has resumed.
- So whichever loggers fail, a lot isn't listed as within its allowances if, in any minute of its journey, the nearest reading around it passed an absolute limit.
- A lot that exists by the time of the review is listed as rejected exactly when a rejection stands for it then. Otherwise it's within its allowances, unless one of those readings broke its product's absolute limits, it has too much unknown or hot time, or its calculated MKT is over the limit. No answer from C can excuse one of the other reasons.
- A lot that's neither rejected nor within its allowances is released exactly when it has a release, its totals meet the accepted limits, the readings checked for the minutes before the release meet them too, and those for the other minutes meet the product's. Otherwise it's held.
- So whichever loggers fail, the nearest reading around a released lot never passed its product's absolute limit, except before the release and within a limit that the release states.

**Verdicts,** for a lot with leftovers
- Its own journey is counted and checked in the same way, and its hot time, unknown time and MKT are never below that journey's. That these three figures are those of its worst-off vials is only tested.
- It's rejected exactly when it or one of its leftovers is, so returning a rejected lot never gets its vials offered.
- Otherwise it's within its allowances exactly when its product allows those three figures, its own readings, and the readings that its leftovers met while they were away. So without a release, it's never offered if any of them passed an absolute limit.
- Failing that, it's released exactly when its release covers those figures and readings, and no lot that was returned directly to it after the release's minute is held at the review.
- So returning a held lot never leaves its carton offered on a release from an earlier minute.

**The report**
- Every lot gets exactly one verdict.
- Every lot's name begins a line in the section for its verdict, and each section is written from those lots alone.
- USE FIRST names exactly the unfinished lots that are released or within their allowances, so never a held, rejected or returned one. For each product, the released ones are marked and come first, and in each group, those with more hot and unknown time.
- Once the options are read, the exit code is 0 or 1 only if the whole report was written, and it's then 1 exactly when a lot is held, or is rejected and not finished. With `--lot`, that's about the one lot.

## What's checked at run time

Nothing is proved about C, so each MKT is checked: it can't be above the hottest minute, or below the plain average rounded down to a hundredth. So a lot whose plain average is a hundredth or more over `max_mkt` is never listed as within its allowances. It's also checked that arithmetic doesn't overflow, that packing rows are replayed in order of time, that a lot's product has allowances, that a lot's decisions are worked out after its parent's, that a carton is judged after the trays that it depends on, that a release which is applied is no stricter than the product's limits and no earlier than the journey, that the parts of a vial's journey are added up in order, and that following boxes outward comes to an end. If a check failed, the program would stop with no report.

## What's only tested

- Turning text into rows: CSV, stray quotes, times with their seconds and fractions, lengths of time, and rounding a reading outward.
- That packing rows with the very same time reach the replay in the file's order, and that shuffling the others changes neither the report nor whether it's refused.
- The other refusals, such as a limit that's out of range, two names that look the same or a decision that isn't allowed, and that valid files are accepted.
- The MKT's formula and the weight that it gives each minute, within the bounds above.
- That a lot with leftovers has exactly the highest hot time, unknown time and MKT that any one vial could have. It's proved that none of the journeys that the program considers has more hot or unknown time than the lot is given. Finding those journeys is only tested.
- Ties in the order of use.
- The report's headings, its figures, its notes, which reasons it lists and the readings and places that they name, which of several held trays it names, its lines about decisions, leftovers and finished or returned lots, the journey that `--lot` prints, and the exit codes 2 and 3.

A separate minute-by-minute model makes random missions with three products, nested boxes whose loggers fall silent, readings at and around the limits, shuffled packing rows that are seconds or less apart, and logs that are shuffled over several files. Each is run with and without a pharmacist's shuffled decisions. Some have trays that go out and come back, and the model then follows every possible vial. The tests compare their reviews at every minute, and the whole printed report, each lot's journey and the exit code at a few. Other random missions have one overheated carton, with trays within trays and many releases, and are compared at one minute each.

One more mission has 2,000 lots and 1.2 million readings, and takes about 2 seconds and 110 MB. With 167,000 releases it takes about 5 seconds and 150 MB. With 24 cartons that each take back a tray on all 84 days, it takes about 2 seconds and 110 MB. So do 80 such cartons with two loggers that read every minute, or 8 to 18 seconds and 340 MB if the readings are in hundredths of a degree and not tenths.

Three unlikely inputs cost far more than their size. Readings that overlap by months are slow: one a minute for 83 days, with a `logs_every` of `90d`, takes 23 seconds. Each split copies its parent's moves, so a chain of 2,000 splits takes 235 MB. And each tray is judged with all that came back before it, so 2,000 trays from a single carton take 5 to 15 seconds and 400 MB.
