# Reviews

## 2027-01-09, at c40001c

**No bug found.** Some cases that could hurt a user are listed below, for the owner to decide.

### What was tried
- 12,000 random cases through the built command, against a separate calculation written from NOTES.md. They mixed surveys, machine changes, revisions, periods, ties, unsorted lists, leap days, the years 1 and 9999, and the loudest levels and largest amounts. The refusals agreed, and so did the readings, reaches, warnings, doses, pay, rest and shares of the 130,822 shifts that were corrected.
- About 100 odd inputs and options: numbers and dates in other forms, nulls, repeated names, control characters, other encodings, a file that's cut short, doubled or reached through a link, and the command's own output. Each was read rightly or refused, and none panicked.
- Large cases: 1.25 million shifts (2 to 3 s, or 14 s with daily readings), 200,000 workers, 20,000 areas, 1,826 revisions and 20 years of daily readings (each under 4 s).
- The library from another project, including writing a case and a correction as JSON and reading them back.

### For the owner to decide
Each of these follows README.md or NOTES.md, and only the last brings a warning. They use the agreement and areas of examples/factory.json. A shift is 480 minutes in weld with nothing paid, unless it says otherwise.

1. **A slip in a name pays a shift twice.** Two shifts on 2026-04-01 named `"night"` and `"night "` are owed 24.00, where one is owed 12.00, and their rows in `--shifts` look the same. So it is with the workers `"Ann"` and `"Ann "`, or José with its accent encoded in two ways. Nor is a day's total a check: two named shifts of 24 hours on one date are both paid. Should names that look the same be refused?
2. **A year that's mistyped too early is believed, even with `as_of`.** With 2016-11-17 for weld's new reading, the example's total falls from 33.00 to 19.00. The 2023 record then overrides it, though the report still says that it reaches back "to the first shift". Should a new reading that's older than its area's records bring a warning? Without `as_of`, a late year is believed too: 2062 for press's machine change gives 45.00.
3. **A quieter new reading cancels pay that was due on the record.** Give weld a recorded 91 dB on 2026-01-01, and make its new reading 82. A shift on 2026-03-11 had a recorded dose of 400%, which earned 12.00 and 60 minutes. It's now owed nothing, and the summary doesn't show it. Should a shift get at least its recorded band?
4. **A longer `survey_days` can pay less.** Give weld new readings of 84 on 2026-11-01, 89.5 on 11-08 and 84 on 11-09. Shifts on 11-09 and 12-01 are owed 24.00 with a setting of 7, and nothing with 8. Is that acceptable, when whoever runs the case picks the number?
5. **An area with no record is charged for all of its dose.** With weld's record removed, a shift's "Dose was" reads 0.00%, and weld is charged all 12.00, where with the record it's charged 7.00. Pay is the same. Should the report say that there was no record?
6. **Very small rises are shared out roughly,** since each is first rounded up to 0.01%. Take 479 minutes at an unchanged 85 dB, 1 minute in an area that rose from 75 to 75.1, and 1 in an area that rose from 84.5 to 84.6. The two are charged 2.50 each, where the exact proportion is 0.50 and 4.50. Pay is the same. README.md left this rounding out of what's proved, and is corrected in the next commit.
7. **Machinery that was never measured is paid at the old machine's level.** With press's new reading removed, a shift in press on 2026-04-01 is judged at the 82 dB of 2023, and is owed nothing. The report warns of it, but the exit code is 0, so a script that reads only the totals won't notice.

The open question in NOTES.md also moves money. With `survey_days` 7, weld readings of 84 on 2026-11-16 and 89.5 on 11-17, and a machine change on 11-17, earlier shifts are at 84 and are owed nothing. That's what SPEC.md requires.

### Smaller things
- If a name is written with JSON escapes, as Python writes it by default, a mistake under it is hard to place. José is shown as `workers.Jos\x5cu00e9.shifts[0].paid`, with no line number.
- A caller that pushes readings onto `area.new` one at a time pays for the check on dates at every push: 0.4 s for five years of daily readings in one area, and 2.7 s for ten. The compiler warns of it. Building the list first takes 2 ms.
- An odd cent that's tied goes to the area listed first in that shift's `minutes`, and not in the case's `areas`. NOTES.md could be read either way.

## 2027-01-09, at 565eab7

**No bug found.** This review looked where the one above didn't, and has more cases for the owner.

### What was tried
- 4,674 random cases with 97,813 shifts. For each, every table of the report but the first was compared with the JSON, and each printed reach with the readings that the shifts got.
- The same cases, changed in ways whose effect is known. Shuffling the lists, moving every date, and raising every level along with the criterion and the threshold changed no dose, pay or share. Paying a case and running it again left nothing owed. Two runs that carried the banked minutes over gave the same rest days as one. Raising a new reading lowered no shift's dose or pay, which README.md leaves unproved.
- About 100 more odd inputs, such as numbers that would wrap at 64 bits, a name or field that's repeated by way of an escape or among 70,000 others, a field that's given as both null and a value, and a million open brackets. Each was read rightly or refused.
- The report with wide, right-to-left, empty and control-character names, and the JSON with the largest dose, allowance and banked rest together.
- Pipes that stall for 70 s, closed standard streams, and a file of over 1 GiB.
- 1.3 million shifts with `--shifts` and `--json` (under 3 s), and with a mistake at the very end (refused in under 1 s). Smaller factories with 1,000 bands, and with 48 areas to a shift (2 s at most).
- The library from another project: the text of its failures, a case that's edited between calls, and `stet prove deps`, which proved its claims there.

### For the owner to decide
Each of these follows README.md or NOTES.md, and none brings a warning. They begin from examples/factory.json. A shift is 480 minutes in weld with nothing paid, unless it says otherwise.

1. **A pay rise can wipe out the rest.** Add a revision from 2026-01-01 with the same three bands, allowances of 0, 6 and 13, and no `rest_minutes`. The example's 160 minutes and 1 rest day both become 0. Should revised bands have to give `rest_minutes` if the earlier ones did?
2. **A band that the agreement states in dB can be missed at its own level.** Eight hours at 95 dB is 1007.937%, which a user would enter as a `from_dose` of 1007.94. Add that band, with an allowance of 20, and make weld's new reading 95. A shift's dose is rounded down to 1007.93%, and it's owed 12.00, not 20.00. Should README.md say to round an edge down?
3. **A loud reading can stop applying the day after it's taken.** Give weld just a new reading of 89.5 on 2026-01-05, and a shift on 01-06 is owed 12.00. Add a new reading of 82 on 2026-11-17, and that shift is judged by the reading from ten months later, and is owed nothing. Should the nearer or the louder of the two apply between surveys?
4. **A later record ends a new reading.** Shifts on 2026-11-18, 11-20 and 12-01 are owed 36.00. Add a recorded 82 for weld on 11-19, as if the old level had been carried forward in the files, and they're owed 12.00. "New readings" doesn't show where the 89.5 stopped. Should it?
5. **How a day is split into shifts changes its pay.** On one date, 320 minutes earn 5.00 as one shift, and nothing as two named shifts of 160. 480 minutes earn 12.00 as one, and 10.00 as two of 240. Should a worker's shifts on one date have one dose?
6. **A day off earns the first band.** Give the first band an allowance of 2. A shift with `"minutes": {}`, or with 0 in every area, is owed 2.00. That matters only where the first band pays. Should a shift with no time be refused, or earn nothing?
7. **A record of machinery that's gone still clears an area.** Make press's 2023 record 91 dB. A shift in press on 2026-04-01, after the machine change, is owed 12.00. All of it is "due on the recorded levels", though that machinery was never recorded, and press is charged nothing. Pay is the same.

### Size
Two kinds of case cost more than README.md's figures suggest. Both have 1,000 workers and 1.3 million shifts, and both finished.
- **Timesheets with a column for every area.** With 30 areas, and 0 minutes in all but two, the case took 11 GB and 11 s. Without the zeros it took 1.4 GB and 2 s. Memory grows with the columns (7 GB for just 100 workers with 200), so leave the zeros out of a large case.
- **Long histories.** With four areas to a shift, ten years of daily readings and a machine change every week, the case took 42 s. With quarterly readings and yearly changes it took 3 s.

### Smaller things
- A worker who's named "Total" can be told from the total only by the order of the rows.
- Null is the same as none for `as_of` and `survey_days`, but refuses the case for `threshold`, `revisions`, `rest_banked` and a shift's `name`, which are optional too.
