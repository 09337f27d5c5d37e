# Notes

## Open questions
- **Should unknown time also use up the allowance for hot time?** Here each has its own allowance, so a lot can pass both although the two together exceed the hot one. Unknown time does count as hot in choosing which lot to use first.
- **May a room's log speak for a box inside it?** Here it does only if the box has no logger of its own. A gap in a box's own log is unknown time, whatever the room's log says.
- **Should expiry dates affect which lot is used first?** The spec's inputs have none, so the order goes by exposure alone, and nothing checks expiry.
- **Is there an allowance for time spent too cold?** The spec speaks of heat, so cold counts only when it breaks the absolute minimum.

## Rules that must always hold
1. Every minute of a lot's journey is counted exactly once, as logged or unknown.
2. Splitting or repacking a lot never resets its exposure.
3. A lot with too much unknown time or a broken absolute limit is held, whatever its average.
4. A lot is listed as within its allowances exactly when it meets all of them, and a held lot is never offered for use.
5. A cooler reading never hides a hotter one.
6. Mean kinetic temperature gives heat extra weight: it's never below the plain average, or above the hottest minute.
7. No lot is left out of the report, and no report is made from records that contradict each other.
