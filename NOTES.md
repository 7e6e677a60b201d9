# Notes

## Rules that must always hold
1. No reading, new or recorded, reaches back past a change to that area's machinery.
2. More time in a louder area never lowers a shift's dose.
3. Each shift earns one band, and under the same terms a higher dose never earns less.
4. Allowances already paid and rest already credited are never taken back, nor set against another shift.
5. Every shift is made up to what its band earns, and nobody is paid twice for a shift.
6. Only an area that was found louder is held responsible, and every cent of back pay is accounted for.
7. A shift is never judged by a reading of other machinery if its own machinery was ever measured.
8. With `as_of`, nothing dated after it is accepted, and a case that's accepted gets the same answer as without it.
9. Each shift gets just what it would in a case that had only the terms in force on its date.
10. A worker's periods add up to that worker's totals, and the case's periods to the case's: in pay, rest minutes, rest days, the part already due and each area's share.
11. Asking for periods changes no other figure.
12. No shift gets a lower dose, or less pay or rest, with `survey_days` than without it.
13. With `survey_days` left out or 1, no reading is grouped or replaced, so the setting changes no answer.
14. Nobody is paid twice for a shift that's entered under alike names.
15. A shift with no time is never owed pay or rest.

## Other rules
- A day's level comes from the first of these that there is. With none of them, the case is refused.
  1. The next new reading, if it's of that day's machinery.
  2. The last reading of that machinery, new or recorded, that had been taken by that day.
  3. The first later recorded reading of that machinery.
  4. The last earlier reading, with a warning that names the area and the dates.
- If that's a new reading, the loudest of its survey applies in its place, and on a tie the earliest of the loudest. The shift, and any warning, show the loudest's own date and level.
- An area's earliest new reading begins a survey, which lasts `survey_days` days, counting its first, unless a change to that area's machinery ends it sooner. The first new reading after it has ended begins the next, which has a full `survey_days` of its own. Recorded readings are in no survey, and don't end one.
- A larger `survey_days` can pay less than a smaller one above 1, since it moves the days on which later surveys begin.
- A day's recorded level is found by the same four steps, from the recorded readings alone, and brings no warning. An area that has none counts as having added all of its dose.
- A survey's loudest reading reaches back from the survey's first until a machine change or an earlier new reading stops it. With neither, it covers every shift given, however old. A recorded reading doesn't stop it, since the old levels are what was found to be wrong. The survey's other readings are listed as replaced by it.
- A quieter new reading reaches back too. It can offset a louder area in the same shift, but it never takes anything back.
- A machine change takes effect at the start of its date. A reading or a shift on that date belongs to the new machinery.
- A shift is dated by the day it began, and that day's levels cover all of it.
- Where a new and a recorded reading share a date, the new one applies. Two readings on one date in the same list are refused.
- The shifts that a worker begins on one date may add up to more than 24 hours, with no warning.
- An area that a shift lists with 0 minutes counts as not listed: it needs no level, brings no warning, and isn't among the shift's areas in any output. Its name must still be one of the case's areas.
- A revision takes effect at the start of its date. What it gives replaces the whole formula or the whole list of bands, so a formula with no threshold has none. What it leaves out, or gives as null, stays as it was the day before.
- The terms in force on a shift's date give its dose, its recorded dose, its band, the part due on the recorded levels and the areas' shares. They have no effect on which reading applies.
- A revision may lower the rates, or have more or fewer bands. Nothing is taken back, and rest minutes add up across revisions.
- Two revisions from one date are refused, and so is one with neither a formula nor bands.
- A dose is rounded down to 0.01%, and a dose exactly on a band's edge earns that band.
- Bands that pay less, or give less rest, for a higher dose are refused.
- Each band credits minutes of rest for a shift, and the agreement says how many minutes make a day.
- A shift that was underpaid even on the recorded levels is made up. That part is reported separately, and no area is blamed for it.
- Pay and rest are made up separately, so too much of one never cancels too little of the other.
- A shift's back pay and rest are shared among the louder areas in proportion to the dose that each added, rounded up to 0.01%. An odd cent or minute goes to the largest remainder, and on a tie to the area listed first.
- Each shift is rounded by itself, so an area's total is the sum of its shifts, and the roundings can add up. Over 1,000 shifts of 20 minutes' rest, three equal areas are charged 7,000, 7,000 and 6,000 minutes.
- A shift belongs to the period of its date. A period is listed only if some pay or some rest is owed for it.
- A new rest day belongs to the period that completes it, counting from the worker's banked minutes through their periods in date order.
- A date after `as_of` refuses the case even in an area that no shift lists or on a revision that no shift falls under, and it's reported ahead of any shift that can't be corrected. An `as_of` of null is the same as none.
- One bad shift refuses the whole case, so a partial total is never mistaken for the full one. An unknown JSON field or a repeated name does too.
- A mistake in the JSON is placed by its names as they read, however they were escaped. Quotes, backslashes and control characters are shown escaped, and a line or a column is that of the text as it was given.
- Two workers with alike names refuse the case even if they share no date. That's reported after a date that's past `as_of`, and ahead of any shift that can't be corrected.
