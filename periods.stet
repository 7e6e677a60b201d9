// Divides what's owed into calendar months or years.
pub module

import time { Date, Month, Year, YearMonth }
import ./bands { Owed, total }
import ./shares { Share, total_by_area }

pub type PeriodLength = month | year

// It's written as 2026-03, or as 2026 if it's the whole year.
pub data Period { year: Year, month: Month? = none }

// An earlier period has a lower key.
pub fn Period.sort_key(self) -> (Int, Int) { (@year, @month else 0) }

pub Period is Shown {
  fn text(self) -> Text {
    if @month is some(month) { "{YearMonth { year: @year, month }}" } else { @year.zero_pad(4) }
  }
}

pub Period is FromText {
  fn read(text: Str) -> Period? {
    if YearMonth.parse(text) is some(found) {
      return Period { year: found.year, month: found.month }
    }

    Period { year: (try YearMonth.parse("{text}-01")).year }
  }
}

pub fn PeriodLength.period_of(self, day: Date) -> Period {
  match self {
    :month => Period { year: day.year, month: day.month }
    :year => Period { year: day.year }
  }
}

pub data PeriodTotal {
  period: Period,
  owed: Owed,
  new_rest_days: Int,
  owed_already: Owed,   // The part of `owed` that was due on the recorded levels too.
  shares: List<Share>,  // The rest of it, by the areas responsible.
}

// One total for each period, from the earliest.
pub fn total_by_period(parts: [PeriodTotal]) -> List<PeriodTotal> {
  var totals = parts.group_by(part => part.period).map((period, group) => add_up(period, group))
  totals.sort_by(sum => sum.period.sort_key())
  totals
}

fn add_up(period: Period, parts: [PeriodTotal]) -> PeriodTotal {
  PeriodTotal {
    period,
    owed: total(parts.map(part => part.owed)),
    new_rest_days: parts.sum(part => part.new_rest_days),
    owed_already: total(parts.map(part => part.owed_already)),
    shares: total_by_area(parts.flat_map(part => part.shares)),
  }
}
