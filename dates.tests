import ./samples { area, march, reading, shift, three_db }

// Each list has an early date first, and the given one after it.
fn late_by_the_10th(
  recorded: Int,
  new: Int,
  change: Int,
  worked: Int,
  revised: Int = 10,
) -> LateDate? {
  press =
    area([reading(1, 82), reading(recorded, 82)], [reading(1, 88), reading(new, 88)], [1, change])
  areas: Map<Text, Area> = Map.of_pairs([("store", area([], [], [])), ("press", press)])
  workers: Map<Text, Worker> = Map.of_pairs([
    ("Ann", Worker { shifts: [] }),
    ("Bo", Worker { shifts: [shift(1, []), shift(worked, [])] }),
  ])
  revisions = [1, revised].map(day => Revision { from: march(day), formula: three_db })
  late_date(march(10), revisions, areas, workers)
}

test "a date on as_of itself isn't late" { expect late_by_the_10th(10, 10, 10, 10) is none }

test "a late date is reported with what it's on, whose that is, and as_of" {
  for (late, start) in [
    (late_by_the_10th(11, 10, 10, 10), `the recorded reading of "press" on 2026-03-11`),
    (late_by_the_10th(10, 12, 10, 10), `the new reading of "press" on 2026-03-12`),
    (late_by_the_10th(10, 10, 13, 10), `the machine change in "press" on 2026-03-13`),
    (late_by_the_10th(10, 10, 10, 14), "Bo's shift on 2026-03-14"),
    (late_by_the_10th(10, 10, 10, 10, 15), "the agreement's revision on 2026-03-15"),
  ] {
    found = late else panic("{start} is late")
    expect "{found}" == "{start}: it's after the case's as_of date, 2026-03-10"
  }
}
