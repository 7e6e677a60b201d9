import ./bands { Money }
import ./samples { march, share }

test "a period is written as its year and any month, and reads back" {
  expect "{PeriodLength.month.period_of(march(31))}" == "2026-03"
  expect "{PeriodLength.year.period_of(march(31))}" == "2026"
  expect "{Period { year: 26 }}" == "0026"
  expect Period.read(each("", "26", "2026-13", "2026-3", "2026-03-01")) is none
}

test "every period reads back" (period: Period) { expect Period.read("{period}") == period }

// One area is charged the pay and a rest day, and 1.00 more was due already.
fn part(period: Str, area: Str, pay: Money) -> PeriodTotal {
  PeriodTotal {
    period: Period.read(period) else panic("{period} isn't a period"),
    owed: Owed { pay: pay + 1, rest_minutes: 480 },
    new_rest_days: 1,
    owed_already: Owed { pay: 1 },
    shares: [share(area, pay, 480)],
  }
}

test "parts are added up by period, from the earliest" {
  totals = total_by_period([
    part("2026-10", "press", 2),
    part("2026-02", "press", 3),
    part("2026-10", "weld", 7),
    part("2025-10", "weld", 5),
    part("2026-10", "press", 4),
  ])
  expect totals == [
    part("2025-10", "weld", 5),
    part("2026-02", "press", 3),
    PeriodTotal {
      period: Period { year: 2026, month: 10 },
      owed: Owed { pay: 16, rest_minutes: 1440 },
      new_rest_days: 3,
      owed_already: Owed { pay: 3 },
      shares: [share("weld", 7, 480), share("press", 6, 960)],
    },
  ]
}
