# Notes

## Rules that must always hold
1. Every minute of a lot's journey is counted exactly once, as logged or unknown. A reading from further out never turns an unknown minute into a logged one.
2. No split, repacking, return or decision resets a lot's exposure, and no decision changes its figures.
3. A cooler reading never hides a hotter one.
4. Mean kinetic temperature gives heat extra weight: it's never below the plain average, or above the hottest minute.
5. A lot is listed as within its allowances exactly when it meets all of its product's and isn't rejected. Whatever its average, it fails them if it has too much unknown time or passed an absolute limit, even if only the nearest reading around its silent logger did. A lot that fails them is held, unless it's rejected or a release covers that.
6. A release excuses only what it states. Exposure beyond that holds the lot, even from a log that's added later, and returning a held lot never leaves its carton offered on a release from an earlier minute.
7. A held, returned or rejected lot is never offered for use. Nor is anything that's split from a rejected lot from then on, and nor are their vials once they've been returned to another lot.
8. No lot is left out of the report, and no report is made from records that contradict each other, or while a visible CSV file directly in the mission's folder goes unread.
9. Except between rows with the very same time, the packing rows' order never changes the report, or whether it's refused.

## Other rules
- Seconds only order the packing rows, and are otherwise dropped, even from `--until`. A journey includes the minute in which it starts, and not the one in which it's finished or the one that `--until` names. The minute of a move belongs to the new place.
- A leap second belongs to the next minute, and comes before that minute's :00.
- A reading with more than two decimals is rounded outward, so 40.001 breaks a maximum of 40.
- Readings from further out are rounded before they're compared with each other, so places that read 40.001 and 40.009 tie.
- A temperature has to be above -273.15 °C and at most 1000 °C. Anything else in a log, even an empty cell, is refused.
- `hot_above` and `max_mkt` have to lie within the absolute limits.
- A lot with no logged minutes has no MKT, and is judged by its unknown time and its absolute limits. In a tie for first use, it counts as the warmest.
- Names are case-sensitive. Lots and places can't share a name, and a finished lot's name can't be used again, so only a return can merge lots.
- A name has to have a visible character. Two products' names, or two among the lots and places, can't differ only in invisible characters, in the kind or number of spaces between words or at either end, in the kind of dash, or in how an accent was typed.
- Rows dated after `--until` are checked but not counted. The report says so if the packing history or the decisions have any. A lot that doesn't exist yet is listed as such, whatever it's going to inherit.
- A quoted cell may have line breaks, unless its row also has enough quoted commas to hide another row. That's refused, since two stray quotes look the same.
- A packing history with no lots is refused.
- Stray CSV files are refused before any file is read, and all are named at once. A folder or a link with such a name counts too, and a mission's folder that can't be listed is refused.
- Anything in logs/ that's neither hidden nor a log, such as a folder, is refused.
- A lot can be decided in the very minute that it's received or split off, whatever the seconds. That replaces a release that it inherits in that minute, and is refused if it inherits a rejection.
- A release's limit may equal the product's, and its `max_mkt` needn't lie within the absolute limits.
- A held lot that has a release lists its uncovered reasons, then any held tray that it took back after the release, and then the release. One that has no release names no tray. A rejected or released lot lists all its reasons, and then the decision. Either way, the line names the lot in the decision's row, which may be an ancestor, or a rejected lot whose leftovers it has. Its own or inherited rejection comes first, then the earliest, and then the first by name.
- A finished lot that's held, rejected or released ends with when it was finished. It "may have been used" if it's held, or was finished in a minute before its rejection. A returned lot ends with its return instead, in every section, and never with that warning.
- A return is never refused for the lot's exposure, or for a decision. A lot that's rejected only for its leftovers can still be decided, though no release helps it.
- A lot can be returned in the minute that it's split off or moved.
- A decisions.csv with just its header is accepted. One that's there but can't be read, such as a broken link, is refused.
