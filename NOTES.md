# Notes

## Rules that must always hold
1. No reading, new or recorded, reaches back past a change to that area's machinery, and a shift is never judged by a reading of other machinery if its own was ever measured.
2. More time in a louder area never lowers a shift's dose.
3. Each shift earns one band, and under the same terms a higher dose never earns less.
4. Allowances already paid and rest already credited are never taken back, nor set against another shift.
5. Every shift is made up to what its band earns, and nobody is paid twice for a shift, even if it's entered under alike names.
6. Only an area that was found louder is held responsible, and every cent of back pay is accounted for.
7. A shift with no time is never owed pay or rest.
8. With `as_of`, nothing dated after it is accepted, and a case that's accepted gets the same answer as without it.
9. Each shift gets just what it would in a case that had only the terms in force on its date.
10. A worker's periods add up to that worker's totals, and the case's periods to the case's: in pay, rest minutes, rest days, the part already due and each area's share. Asking for periods changes no other figure.
11. No shift gets a lower dose, or less pay or rest, with `survey_days` than without it.

## Other rules
- A day's level comes from the first of these that there is. With none of them, the case is refused.
  1. The next new reading, if it's of that day's machinery.
  2. The last reading of that machinery, new or recorded, that had been taken by that day.
  3. The first later recorded reading of that machinery.
  4. The last earlier reading, with a warning that names the area and the dates.
- Where a new and a recorded reading share a date, the new one applies.
- A day's recorded level is found by the same four steps, from the recorded readings alone, and brings no warning. An area that has none counts as having added all of its dose.
- A new reading reaches back until a machine change or an earlier new reading stops it. With neither, it covers every shift given, however old. A recorded reading doesn't stop it, since the old levels are what was found to be wrong, and doesn't end a survey either.
- A quieter new reading reaches back too, and can offset a louder area in the same shift.
- Where a survey's loudest applies in place of another reading, the shift and any warning show the loudest's own date and level.
- A machine change takes effect at the start of its date. A reading or a shift on that date belongs to the new machinery.
- A shift is dated by the day it began. That day's levels and terms cover all of it, and it belongs to that day's period.
- A revision may lower the rates, or have more or fewer bands, and rest minutes add up across revisions. It has no effect on which reading applies.
- A dose exactly on a band's edge earns that band.
- To find the period that completes a rest day, minutes are counted from the worker's banked ones through their periods in date order.
- A case with several faults is refused for a date after `as_of`, or else for two workers with alike names, or else for a shift of the first worker who has a bad one. A shift that's listed twice comes ahead of that worker's other bad shifts, which go in the order listed.
- A mistake in the JSON is placed by its names as they read, however they were escaped. Quotes, backslashes and control characters are shown escaped, and a line or a column is that of the text as it was given.
