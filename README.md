# Supply Heat Exposure Budget

`heat-budget` follows a surgical mission's supplies through boxes, trucks and storerooms, and totals each lot's heat exposure. The logistics lead gives it a packing history, temperature logs and the manufacturers' allowances. It says which lots to hold for a pharmacist's review, which are within their allowances, and which to use first.

## Reviewing a mission

Building needs Linux, a C compiler and the GNU C library. Keep the folder `heat-budget.foreign` beside the program.

    stet build -o tmp/heat-budget
    tmp/heat-budget example --until 2027-01-06T15:00+03:00

```
Heat exposure until 2027-01-06T12:00Z
Temperatures are in °C. MKT is mean kinetic temperature.

HOLD FOR A PHARMACIST'S REVIEW
Lot     Product   Logged  Unknown   Hot        MKT    Range
OXY-1B  oxytocin  2d 3h   3h of 2h  0m of 2d   4.95   4.00 to 7.80
  - unknown for 3h, over the 2h allowed
PRO-1   propofol  2d 3h   3h of 4h  9h of 12h  24.94  10.00 to 43.50
  - reached 43.50, above the absolute maximum of 40.00

WITHIN ALLOWANCES
Lot     Product   Logged  Unknown    Hot           MKT    Range
OXY-1C  oxytocin  2d 6h   0m of 2h   6h 30m of 2d  9.27   4.00 to 24.50
OXY-1   oxytocin  2d 6h   0m of 2h   2h of 2d      5.18   4.00 to 8.60
PRO-2   propofol  20h     0m of 4h   2h of 12h     22.99  21.00 to 26.00
SUT-1   sutures   2d 3h   3h of 12h  5h of 3d      24.94  10.00 to 43.50

FINISHED WITHIN ALLOWANCES
Lot     Product  Logged  Unknown    Hot       MKT    Range
SUT-1B  sutures  2d 30m  3h of 12h  5h of 3d  24.90  10.00 to 43.50

USE FIRST
oxytocin: OXY-1C, then OXY-1
propofol: PRO-2
sutures: SUT-1
```

Add `--lot OXY-1B` to see that lot's journey, leg by leg. Without `--until`, journeys run until now, so the time since the logs ended is unknown.

The exit code is 1 if a lot shown is held, or is rejected and not finished, and 0 if none is. It's 2 if the input is refused or the program can't start, and 3 if the report couldn't be written. Any other code means that it stopped without a verdict.

### Recording a release and a return

A lot that's split from another is called a *tray* here, and the lot that it came from is its *carton*. When a tray is returned, its vials become the carton's *leftovers*. Below, a tray of oxytocin spends five hours out of the fridge and is returned, and a pharmacist accepts the 43.5 °C that PRO-1 reached.

    cp -r example tmp/mission
    cat >> tmp/mission/packing.csv <<END
    2027-01-06T09:00+03:00,split,OXY-1T,storeroom,,OXY-1
    2027-01-06T14:00+03:00,return,OXY-1T,,,
    END
    cat > tmp/mission/decisions.csv <<END
    time,lot,decision,by,absolute_min,absolute_max,max_hot_time,max_mkt,max_unknown_time
    2027-01-06T09:00+03:00,PRO-1,release,Dr Okello,,43.5,,,
    END
    tmp/heat-budget tmp/mission --until 2027-01-06T15:00+03:00

PRO-1 is now listed as released, and OXY-1's hot time goes from 2h to 7h, so the report ends like this:

```
USE FIRST
oxytocin: OXY-1, then OXY-1C
propofol: PRO-1 (released), then PRO-2
sutures: SUT-1
```

## A mission's folder

Start from a copy of [example/](example), whose allowances are made up. The files are CSV in UTF-8, with a header. Rows needn't be in order of time, and other columns are ignored. Temperatures are in °C, times have a zone (`2027-01-04T07:00+01:00` or `2027-01-04T06:00:00Z`), and lengths of time look like `90m`, `48h` or `2d 12h`. Anything directly in the folder whose name ends in `.csv`, in any mix of capitals, is refused unless it has exactly one of the four names below.

**allowances.csv** has a row for each `product`, with every limit filled in.

| Column | What it limits |
|-|-|
| `absolute_min`, `absolute_max` | any single reading |
| `hot_above`, `max_hot_time` | the total time above that temperature |
| `max_mkt` | the mean kinetic temperature of the logged minutes |
| `max_unknown_time` | the total time with no reading |

**places.csv** lists every `place`: each box, vehicle and room. If it has a logger, `logs_every` is how often that takes a reading, and so how long a reading stands for. Otherwise it's empty.

**packing.csv** has `time`, `action`, `item`, `into`, `product` and `from`.

| Action | Meaning |
|-|-|
| `receive` | The lot `item`, of a `product`, starts its journey in the place `into`. |
| `move` | The lot or place `item` goes `into` a place, with everything that's inside it. |
| `split` | The new lot `item` is taken `from` a lot and put `into` a place. It keeps all of that lot's exposure so far, and that lot carries on too. |
| `finish` | The lot `item` is used up, discarded or wholly split, and its journey ends. It's still listed for review if it had passed a limit. |
| `return` | What's left of the tray `item` goes back into its carton, which can't be finished or returned by then. The tray counts as finished, and the carton stays where it is. |

**logs/** holds any number of files with `time`, `place` and `celsius`.

**decisions.csv** is optional, and has the columns in the example above. A `release` fills in at least one limit that the pharmacist accepts, and none may be stricter than the product's. An empty cell means the product's. A `reject` fills in none, and is final.

## How it decides

Each minute, a lot has the temperature of the innermost place around it that has a logger. The minute is unknown if there's no such place, or no reading there covers it. In an unknown minute, the nearest reading from further out is still checked against the absolute limits.

Mean kinetic temperature (MKT) is an average that gives heat extra weight. It's `10000 / -log(mean of exp(-10000 / T))` over the logged minutes, in kelvins, for the customary activation energy of 83.144 kJ/mol. `exp` and `log` are the GNU C library's, called in a sandbox from [src/glibc.c](src/glibc.c).

A decision applies from its minute, and lots that are split off in that minute or later inherit it. A lot's own latest decision wholly replaces any earlier or inherited one. Each lot then gets the first of these verdicts that fits:

1. It's **rejected** if a rejection stands for it, whatever its exposure.
2. It's **within its allowances** if it passed none of its product's limits. It may reach one.
3. It's **released** if its release covers every reason to hold it. A release's times and MKT apply to the whole journey's totals. Its absolute limits cover only the readings up to its minute, and the product's apply again after that.
4. Otherwise it's **held**.

Of a product's unfinished lots, the released ones are offered first, and then those within their allowances. In each group, the first to use is the one with the most hot and unknown time together. Ties go to the higher MKT, and then by name.

### After a return

Nobody can tell leftovers from the rest of a carton. So the carton, and anything split from it afterward, is judged by the worst that any of its vials may have been through.

- Its hot time, its unknown time and its MKT are each the highest on any journey that one vial could have had. Trays that went out one after another add up, and trays that were out together don't.
- Its range and its absolute limits take in its leftovers' readings.
- It's rejected if any of its leftovers is, even after the return.
- A tray's release doesn't pass to the carton, whose own or inherited release has to accept its figures and all its leftovers' readings.
- Even then, a carton that needs that release is held while a tray that came back after the release is held. Releasing the tray can end the hold, and so can releasing the carton again in the return's minute or later.

[NOTES.md](NOTES.md) has the finer rules.

## Limits

**These can get a bad lot offered.**
- Expiry isn't checked, and has no part in which lot is used first.
- Hidden files, whose names begin with a dot, are passed over without a warning, even in logs/. So is anything beside logs/ whose name doesn't end in `.csv`, so a rejection in `decisions.xlsx` or `decisions.csv.txt` is missed.
- A file that's cut short isn't noticed if its last row still reads, even with no line break after it. A last reading of `45` that's cut to `4` counts as 4 °C, and a split from `A12` that's cut to `A1` gets A1's history.
- A tray that was split off between its carton's release and its rejection is still offered on that release, with no mention of the rejection. Reject the tray too.
- A lot can be offered in the very minute that it's put somewhere too hot or too cold. The new place counts only in a review from the next minute on, and a stay that begins and ends within one minute never counts.
- A reading stands for the interval after it. A lot that left in an earlier minute isn't charged with it, since an emptied box often sits open in the sun.
- Unknown time and hot time have separate allowances. A lot with 2h of each passes a 2h allowance for hot time, if it's allowed 2h unknown.
- Cold counts only against the absolute minimum. There's no allowance for time spent cold.
- MKT is over the whole journey so far, so cool storage can end a hold that was for MKT alone. Holding whenever it was once over would hold any lot that began warm.
- MKT is rounded to the nearest hundredth before it's compared, so 25.003 passes a limit of 25.
- Any printable name is allowed, and look-alike letters aren't noticed. A Latin A and a Cyrillic А are different lots, and a lot's name may even end in `(released)`.
- `by` is only printed. Nothing checks that it names a pharmacist.

**These can leave something out of the report.**
- A lot that's finished once it's rejected is taken to be discarded, even a tray that was drawn from a rejected carton, so it gets no `may have been used`. A returned tray never gets that warning either, though part of it may have been used.
- A released carton doesn't name a tray's release that it depends on, so it can show a reading that its own pharmacist never saw.

**These can hold a good lot.**
- A logger that drifts by a second can lose a whole minute. With a `logs_every` of `5m`, readings at 00:04:59 and 00:10:00 leave 00:09 unknown. Give such a logger a `logs_every` that's a minute longer.
- A lot that stays where a reading is past its product's absolute limit is held again a minute after its release, even if that reading was taken earlier. Move it first.
- A carton's figures may each come from different vials, and assume that the same vials can go out day after day. To keep a doubtful tray from holding its carton, keep it apart, and record a `move`.
- A returned tray keeps the verdict of a finished lot. It can still be listed as held once its carton is released, or once cool storage has brought its vials' MKT back within the limit.

**These are slow.** A mission with 2,000 lots and 1.2 million readings takes 2 to 6 seconds and up to 150 MB, even with daily releases or trays, but a few inputs cost far more than their size.
- 80 cartons with daily trays take 8 to 18 seconds and 340 MB, if their loggers read every minute in hundredths of a degree.
- 2,000 trays from a single carton take 5 to 15 seconds and 400 MB, and a chain of 2,000 splits takes 250 MB.
- A reading a minute for 83 days, with a `logs_every` of `90d`, takes 23 seconds.

## What's proved

The proofs hold for every mission. They start from the rows as the CSV library decodes them, and end at the printed text and the exit code.

- **Nothing is skipped.** No report is printed unless every visible log, and every visible CSV file directly in the folder, was read to its end. Every row that isn't blank takes effect as it's written, and no lot, place, reading or decision is made up.
- **The history is replayed faithfully.** Packing rows apply in order of time, and the replay refuses one exactly when it contradicts those before it. No split, move or return changes a lot's past, and no row undoes a rejection.
- **Every minute is counted exactly once,** at its nearest logger's temperature or as unknown. The absolute limits are checked against exactly the readings that the rules name, and the calculation of a journey's MKT is given just its logged minutes.
- **Each lot gets exactly one verdict, and it's the one that "How it decides" gives** for its figures. A carton's figures are never below those of its own journey. That they are its worst vials' is only tested.
- **No failed logger, release or return hides a broken limit.** The nearest reading around an offered lot never passed an absolute limit, except before its release and within what that states. A lot is never offered with rejected leftovers, with leftovers that passed such a limit unless it's released, or on a release from before it took back a held tray.
- **The report follows the verdicts.** Every lot is listed in its verdict's section. USE FIRST names exactly the lots that should be offered, in the right order apart from ties. Once the options are read, the exit code is 0 or 1 only if the whole report was written, and it's then the right one.

Nothing is proved about C, so each MKT is checked on every call: it can't be above the hottest minute, or below the plain average rounded down to a hundredth. Overflow and the program's own bookkeeping, such as judging trays before their cartons, are checked as it runs too. If a check failed, it would stop with no report.

## What's only tested

These are covered by tests, and not by proofs:

- turning text into rows, including CSV, times, lengths of time and the rounding of readings;
- the other refusals, such as a limit that's out of range or a decision that isn't allowed, and that valid files are accepted;
- the MKT's formula, within the bounds above;
- finding the journeys that a carton's vials may have had, and the highest MKT among them, though it's proved that none of those found has more hot or unknown time than the carton is given;
- ties in the order of use, that packing rows with the very same time keep the file's order, and that shuffling the others changes nothing;
- the report's wording, its printed figures and reasons, the journey that `--lot` prints, and the exit codes 2 and 3.

The tests compare the program's verdicts, reports and exit codes with those of a separate, slow model, which lives through random missions a minute at a time and follows every possible vial. `stet prove` checks the proofs, and `stet test --scripts` runs the tests, along with the examples above and some large missions.
