# Notes

## Rules that must always hold
1. Every minute of a lot's journey is counted exactly once, as logged or unknown. A reading from further out never turns an unknown minute into a logged one.
2. No split, repacking, return or decision resets a lot's exposure, and no decision changes its figures.
3. A cooler reading never hides a hotter one.
4. Mean kinetic temperature gives heat extra weight: it's never below the plain average, or above the hottest minute.
5. A lot is listed as within its allowances exactly when it meets all of its product's and isn't rejected. Whatever its average, it fails them if it has too much unknown time or passed an absolute limit, even if only the nearest reading around its silent logger did. A lot that fails them is held, unless it's rejected or a release covers that.
6. A release excuses only what it states. Exposure beyond that holds the lot, even from a log that's added later, and returning a held lot never leaves its carton offered on a release from an earlier minute.
7. A held, returned or rejected lot is never offered for use. Nor is anything that's split from a rejected lot from then on, and nor are their vials once they've been returned to another lot.
8. No lot is left out of the report, and no report is made from records that contradict each other, or while a visible CSV file directly in the mission's folder goes unread.
9. Except between rows with the very same time, the packing rows' order never changes the report, or whether it's refused.

## Other rules

### Files
- Stray CSV files are refused before any file is read, and all are named at once. A folder or a link with such a name counts too, and a mission's folder that can't be listed is refused.
- Anything in logs/ that's neither hidden nor a log, such as a folder, is refused. So is a link that leads out of the mission's folder.
- A quoted cell may have line breaks, unless its row also has enough quoted commas to hide another row. That's refused, since two stray quotes look the same.
- A packing history with no lots is refused.
- A decisions.csv with just its header is accepted. One that's there but can't be read, such as a broken link, is refused.
- `hot_above` and `max_mkt` have to lie within the product's absolute limits. A release's `max_mkt` needn't, and its limits may equal the product's.

### Names
- Names are case-sensitive. Lots and places can't share a name, and a finished lot's name can't be used again, so only a return can merge lots.
- A name has to have a visible character. Two products' names, or two among the lots and places, can't differ only in invisible characters, in the kind or number of spaces between words or at either end, in the kind of dash, or in how an accent was typed.

### Time
- Packing rows apply in the order of their whole times, with seconds and any fraction, and those with the very same time go by the file's order. A time without seconds means :00. A leap second belongs to the next minute, and comes before that minute's :00.
- Seconds are otherwise dropped, even from `--until`. A journey includes the minute in which it starts, and not the one in which it's finished or the one that `--until` names. The minute of a move belongs to the new place.
- An item can be put somewhere only once in a minute, though a lot can be returned in the minute that it's split off or moved.
- A packing row is refused if it names a lot or a place that doesn't exist by then, uses a finished lot, puts a box inside itself, or returns a lot that wasn't split off.
- Rows dated after `--until` are checked but not counted. The report says so if the packing history or the decisions have any. A lot that doesn't exist yet is listed as such, whatever it's going to inherit.

### Readings
- A temperature has to be above -273.15 °C and at most 1000 °C. Anything else in a log, even an empty cell, is refused.
- A reading with more than two decimals is rounded outward, so 40.001 breaks a maximum of 40.
- Where readings overlap, the minute counts once, at the hottest, and the coldest is still checked against the minimum.
- A reading in the very minute that a lot leaves a place, is finished or is reviewed adds no time, but counts for its absolute limits and its range, if it's from where the lot was in the minute before.
- After an unknown minute, the nearest reading in the following one is checked too, with the same places, unless the silent logger has resumed by then. Readings from further out change no figure, and count for nothing while the lot's own logger covers the minute.
- A reason such as `was unlogged while room reached 60.00` gives the most extreme reading from further out, and the first place by name if they tie. They're rounded first, so places that read 40.001 and 40.009 tie.
- A lot with no logged minutes has no MKT, and is judged by its unknown time and its absolute limits. In a tie for first use, it counts as the warmest.

### Decisions
- A lot can be decided from the minute that it's received or split off, whatever the seconds, and even once it's finished, but only once in a minute. A decision in the minute of its split replaces a release that it inherits then.
- Any decision after a rejection is refused, even for a lot that only inherited it, or inherits it in that minute. A lot that's rejected only for its leftovers can still be decided, though no release helps it.
- A release's absolute limits cover exactly the readings that a review at its minute would check, including those around a silent logger.

### Returns
- A return is never refused for the lot's exposure, or for a decision.
- A tray that did no worse than its carton changes none of its figures. A carton's Logged is the rest of its journey, after its unknown time.
- Only a tray that was returned directly can hold a released carton. For a lot that came back inside another, the verdict of the one that brought it counts. A lot that's split from the carton after a return is judged as if it had taken that return itself.
- The tray's verdict is the one at the review, so a hold for any reason counts, and so does a release after its return.

### The report
- Tables and reasons always quote the product's limits. A lot that's within its allowances has no mention of a release.
- A held lot that has a release lists only its uncovered reasons, with the most extreme uncovered readings. Then comes any tray that holds it, as in `has leftovers from B, which is held`, and then the release. Of several such trays, it names the one with the earliest minute of return, and then the first by name. A lot that has no release names no tray.
- A rejected or released lot lists all its reasons, and then the decision.
- A decision's line names the lot in its row, which may be an ancestor, or a rejected lot whose leftovers it has. A lot's own or inherited rejection comes first, then the earliest, and then the first by name.
- A finished lot that's held, rejected or released ends with when it was finished. It "may have been used" if it's held, or was finished in a minute before its rejection. A returned lot ends with `was returned to A at TIME` instead, in every section.
- `--lot` shows a carton's own legs, and names its leftovers if they add to its figures or reasons, or one of them holds it.
