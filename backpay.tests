import ./bands { Allowance, Band }
import ./dose { Minutes }
import ./readings { Level, Reading, Readings }
import ./samples {
  area, factory, higher_bands, march, reading, share, shift, three_bands, three_db,
}
import ./terms { Revision }

const agreement = Agreement { formula: three_db, bands: three_bands, rest_day_minutes: 120 }

fn case_of(workers: List<(Text, Worker)>) -> Case {
  Case { agreement, areas: factory(), workers: Map.of_pairs(workers) }
}

test "a case adds up its workers, but their rest isn't pooled" {
  correction = correct(case_of([
    ("Ann", Worker { shifts: [shift(10, [("press", 480)])] }),
    ("Bo", Worker { shifts: [shift(10, [("weld", 480)])] }),
    ("Cy", Worker { shifts: [shift(10, [("press", 240)])], rest_banked: 100 }),
    ("Di", Worker { shifts: [] }),
  ]))
  expect correction.workers.map(worker => worker.new_rest_days) == [0, 0, 1, 0]
  expect correction.new_rest_days == 1
  expect correction.owed == Owed { pay: 29, rest_minutes: 140 }
  expect correction.owed_already == Owed { pay: 5, rest_minutes: 20 }
  expect correction.shares == [share("press", 17, 80), share("weld", 7, 40)]
}

test "a case says how far back each new reading applies" {
  expect correct(case_of([])).new_readings == [
    NewReading { area: "press", reading: reading(20, 88), reach: :machine_change(march(10)) },
    NewReading { area: "weld", reading: reading(20, 88), reach: :unlimited },
    NewReading { area: "pack", reading: reading(20, 82), reach: :unlimited },
    NewReading { area: "paint", reading: reading(20, 85), reach: :machine_change(march(10)) },
  ]
}

test "one shift without a level refuses the whole case" {
  case = case_of([
    ("Ann", Worker { shifts: [shift(10, [("press", 480)])] }),
    ("Bo", Worker { shifts: [shift(10, [("roof", 480)])] }),
  ])
  expect correct(case) fails Refusal { worker: "Bo", .. }
}

test "two workers with alike names refuse the case, even if they share no date" {
  case = case_of([
    ("Ann", Worker { shifts: [shift(10, [("press", 480)])] }),
    ("Bo", Worker { shifts: [] }),
    (" ann", Worker { shifts: [] }),
  ])
  expect correct(case) fails AlikeWorkers { first: "Ann", second: " ann" }
  expect correct_by_period(case, :year) fails AlikeWorkers { first: "Ann", second: " ann" }
}

test "areas with alike names are separate areas" {
  var case = case_of([("Ann", Worker { shifts: [shift(10, [("Press", 480)])] })])
  case.areas["Press"] = area([], [reading(20, 85)], [])
  expect correct(case).shares == [share("Press", 5, 20)]
}

test "a late date is the reason given, even if it leaves a shift without a level" {
  var case = case_of([("Ann", Worker { shifts: [shift(9, [("press", 480)])] })])
  case.areas["press"] = area([reading(21, 82)], [reading(20, 88)], [10])
  expect correct(case) fails Refusal { reason: :missing_level(_), .. }
  case.as_of = march(20)
  expect correct(case) fails LateDate { entry: :recorded_reading("press"), .. }
}

test "a reading that's used after its machinery changed is reported" {
  days = [12, 4, 9, 5, 15, 26, 24]
  var case = case_of([("Ann", Worker { shifts: days.map(day => shift(day, [("press", 480)])) })])
  case.areas["press"] = area([reading(1, 82)], [reading(20, 88)], [5, 15, 25])
  expect correct(case).outdated_readings == [
    OutdatedReading {
      area: "press",
      reading: reading(1, 82),
      first_shift: march(5),
      last_shift: march(12),
    },
    OutdatedReading {
      area: "press",
      reading: reading(20, 88),
      first_shift: march(26),
      last_shift: march(26),
    },
  ]
}

test "the loudest day at the highest allowance is shared out exactly" {
  formula = Formula { criterion_level: 60, criterion_minutes: 1, exchange_rate: 3 }
  top = Band { name: "top", from_dose: 100, allowance: 100_000_000, rest_minutes: 1440 }
  var case = case_of([("Ann", Worker { shifts: [shift(10, [("press", 1080), ("weld", 360)])] })])
  case.agreement = Agreement { formula, bands: [three_bands[0], top], rest_day_minutes: 1 }
  for name in ["press", "weld"] {
    case.areas[name] = area([reading(1, 0)], [reading(20, 160)], [])
  }

  correction = correct(case)
  expect correction.shares == [share("press", 75_000_000, 1080), share("weld", 25_000_000, 360)]
  expect correction.new_rest_days == 1440
}

fn date(text: Str) -> Date { Date.read(text) else panic("{text} isn't a date") }

// Ann works five full shifts at a press that was recorded at 80 dB, and years later at 91.
fn correct_press(new: Readings, changes: [Str]) -> Correction {
  days = ["2026-02-28", "2026-03-01", "2026-03-19", "2026-03-20", "2026-09-01"]
  shifts = days.map(day => Shift { ..shift(1, [("press", 480)]), date: date(day) })
  var case = case_of([("Ann", Worker { shifts })])
  case.agreement.formula.threshold = 75
  case.agreement.rest_day_minutes = 480
  case.areas = Map()
  case.areas["press"] = Area {
    recorded: [
      Reading { date: date("2023-05-02"), level: 80 },
      Reading { date: date("2026-03-20"), level: 91 },
    ],
    new,
    machine_changes: changes.map(day => date(day)),
  }

  correct(case)
}

fn november_survey() -> Readings { [Reading { date: date("2026-11-16"), level: 85 }] }

fn levels(correction: Correction) -> List<Level> {
  correction.workers[0].shifts.map(worked => worked.stays[0].reading.level)
}

test "the shifts between a machine change and its first record are judged by that record" {
  correction = correct_press(november_survey(), ["2026-03-01", "2026-09-01"])
  shifts = correction.workers[0].shifts
  expect shifts.map(worked => worked.dose) == [31.49, 400, 400, 400, 100]
  expect shifts.map(worked => worked.recorded_dose) == [31.49, 400, 400, 400, 400]
  expect correction.owed == Owed { pay: 41, rest_minutes: 200 }
  expect correction.owed_already == correction.owed
  expect correction.outdated_readings.is_empty()
}

test "machinery that was never measured keeps the last reading, with a warning" {
  correction = correct_press(november_survey(), ["2026-03-01", "2026-03-10", "2026-09-01"])
  expect levels(correction) == [80, 80, 91, 91, 85]
  expect correction.owed == Owed { pay: 29, rest_minutes: 140 }
  expect correction.outdated_readings.map(use => (use.first_shift, use.last_shift))
    == [(march(1), march(1))]
}

test "a record doesn't reach back over an earlier reading of the same machinery" {
  correction = correct_press([], [])
  expect levels(correction) == [80, 80, 80, 91, 91]
  expect correction.owed == Owed { pay: 24, rest_minutes: 120 }
  expect correction.outdated_readings.is_empty()
}

fn weld_shift(day: Str, paid: Allowance = 0, rest_credited: Minutes = 0) -> Shift {
  Shift { ..shift(1, [("weld", 480)], paid, rest_credited), date: date(day) }
}

fn rows(periods: List<PeriodTotal>?) -> List<Text> {
  (periods else panic("they were asked for")).map(total => {
    "{total.period} {total.owed.pay} {total.owed.rest_minutes} {total.new_rest_days}"
  })
}

test "a rest day belongs to the period that completes it, however the shifts are listed" {
  var shifts = ["2026-05-01", "2025-12-31", "2026-02-28", "2026-01-01"].map(day => weld_shift(day))
  if each(false, true) { shifts.reverse() }
  var case = case_of([("Ann", Worker { shifts, rest_banked: 250 })])
  case.areas["weld"] = area([], [reading(20, 88)], [])
  case.agreement.revisions = [Revision { from: date("2026-02-01"), bands: higher_bands }]
  expect rows(correct_by_period(case, :month).workers[0].periods)
    == ["2025-12 12.00 60 0", "2026-01 12.00 60 1", "2026-02 14.00 90 0", "2026-05 14.00 90 1"]
  expect rows(correct_by_period(case, :year).workers[0].periods)
    == ["2025 12.00 60 0", "2026 40.00 240 2"]
}

test "a period is listed for pay alone or rest alone, but not for nothing" {
  correction = correct_by_period(
    case_of([
      (
        "Ann",
        Worker { shifts: [weld_shift("2026-06-01", 12, 0), weld_shift("2026-07-01", 12, 60)] },
      ),
      ("Bo", Worker { shifts: [weld_shift("2026-05-01", 0, 60)] }),
      ("Cy", Worker { shifts: [weld_shift("2026-08-01", 20, 90)], rest_banked: 500 }),
    ]),
    :month,
  )
  expect rows(correction.periods) == ["2026-05 12.00 0 0", "2026-06 0.00 60 0"]
  expect correction.workers.map(worker => rows(worker.periods).size) == [1, 1, 0]
}

test "workers' rest isn't pooled in a period either" {
  worker = Worker { shifts: [weld_shift("2026-06-01")] }
  expect rows(correct_by_period(case_of([("Ann", worker), ("Bo", worker)]), :year).periods)
    == ["2026 24.00 120 0"]
}

test "a warning names the survey's loudest, if that's what was used after a machine change" {
  var case = case_of([("Ann", Worker { shifts: [shift(25, [("press", 480)])] })])
  case.areas["press"] = area([], [reading(20, 88), reading(21, 82)], [22])
  case.survey_days = 7
  expect correct(case).outdated_readings.map(use => use.reading) == [reading(20, 88)]
}
