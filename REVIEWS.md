# Reviews

## 2027-01-09, at c40001c

**No bug found.** Some cases that could hurt a user are listed below, for the owner to decide.

### What was tried
- 12,000 random cases through the built command, against a separate calculation written from NOTES.md. They mixed surveys, machine changes, revisions, periods, ties, unsorted lists, leap days, the years 1 and 9999, and the loudest levels and largest amounts. The refusals agreed, and so did the readings, reaches, warnings, doses, pay, rest and shares of the 130,822 shifts that were corrected.
- About 100 odd inputs and options: numbers and dates in other forms, nulls, repeated names, control characters, other encodings, a file that's cut short, doubled or reached through a link, and the command's own output. Each was read rightly or refused, and none panicked.
- Large cases: 1.25 million shifts (2 to 3 s, or 14 s with daily readings), 200,000 workers, 20,000 areas, 1,826 revisions and 20 years of daily readings (each under 4 s).
- The library from another project, including writing a case and a correction as JSON and reading them back.

### For the owner to decide
Each of these follows README.md or NOTES.md, and only the last brings a warning. They use the agreement and areas of examples/factory.json. A shift is 480 minutes in weld with nothing paid, unless it says otherwise.

1. **A slip in a name pays a shift twice.** Two shifts on 2026-04-01 named `"night"` and `"night "` are owed 24.00, where one is owed 12.00, and their rows in `--shifts` look the same. So it is with the workers `"Ann"` and `"Ann "`, or José with its accent encoded in two ways. Nor is a day's total a check: two named shifts of 24 hours on one date are both paid. Should names that look the same be refused?
2. **A year that's mistyped too early is believed, even with `as_of`.** With 2016-11-17 for weld's new reading, the example's total falls from 33.00 to 19.00. The 2023 record then overrides it, though the report still says that it reaches back "to the first shift". Should a new reading that's older than its area's records bring a warning? Without `as_of`, a late year is believed too: 2062 for press's machine change gives 45.00.
3. **A quieter new reading cancels pay that was due on the record.** Give weld a recorded 91 dB on 2026-01-01, and make its new reading 82. A shift on 2026-03-11 had a recorded dose of 400%, which earned 12.00 and 60 minutes. It's now owed nothing, and the summary doesn't show it. Should a shift get at least its recorded band?
4. **A longer `survey_days` can pay less.** Give weld new readings of 84 on 2026-11-01, 89.5 on 11-08 and 84 on 11-09. Shifts on 11-09 and 12-01 are owed 24.00 with a setting of 7, and nothing with 8. Is that acceptable, when whoever runs the case picks the number?
5. **An area with no record is charged for all of its dose.** With weld's record removed, a shift's "Dose was" reads 0.00%, and weld is charged all 12.00, where with the record it's charged 7.00. Pay is the same. Should the report say that there was no record?
6. **Very small rises are shared out roughly,** since each is first rounded up to 0.01%. Take 479 minutes at an unchanged 85 dB, 1 minute in an area that rose from 75 to 75.1, and 1 in an area that rose from 84.5 to 84.6. The two are charged 2.50 each, where the exact proportion is 0.50 and 4.50. Pay is the same. README.md left this rounding out of what's proved, and is corrected in the next commit.
7. **Machinery that was never measured is paid at the old machine's level.** With press's new reading removed, a shift in press on 2026-04-01 is judged at the 82 dB of 2023, and is owed nothing. The report warns of it, but the exit code is 0, so a script that reads only the totals won't notice.

The open question in NOTES.md also moves money. With `survey_days` 7, weld readings of 84 on 2026-11-16 and 89.5 on 11-17, and a machine change on 11-17, earlier shifts are at 84 and are owed nothing. That's what SPEC.md requires.

### Smaller things
- If a name is written with JSON escapes, as Python writes it by default, a mistake under it is hard to place. José is shown as `workers.Jos\x5cu00e9.shifts[0].paid`, with no line number.
- A caller that pushes readings onto `area.new` one at a time pays for the check on dates at every push: 0.4 s for five years of daily readings in one area, and 2.7 s for ten. The compiler warns of it. Building the list first takes 2 ms.
- An odd cent that's tied goes to the area listed first in that shift's `minutes`, and not in the case's `areas`. NOTES.md could be read either way.
