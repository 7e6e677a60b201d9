// Divides what's owed into calendar months or years.
pub module

import time { Date, Month, Year, YearMonth }
import ./bands { Owed }
import ./shares { Share }
import ./totals { Figure, Total, add_up }

pub type PeriodLength = month | year

// It's written as 2026-03, or as 2026 if it's the whole year.
pub data Period { year: Year, month: Month? = none }

// An earlier period has a lower key.
pub fn Period.sort_key(self) -> (Int, Int) { (@year, @month else 0) }

pub Period is Shown {
  fn text(self) -> Text {
    if @month is some(month) { "{YearMonth { year: @year, month }}" } else { @year.zero_pad(4) }
  }
}

pub Period is FromText {
  fn read(text: Str) -> Period? {
    if YearMonth.parse(text) is some(found) {
      return Period { year: found.year, month: found.month }
    }

    Period { year: (try YearMonth.parse("{text}-01")).year }
  }
}

pub fn PeriodLength.period_of(self, day: Date) -> Period {
  claim result.year == day.year
  claim if self is :month { result.month == day.month } else { result.month is none }

  match self {
    :month => Period { year: day.year, month: day.month }
    :year => Period { year: day.year }
  }
}

pub data PeriodTotal {
  period: Period,
  owed: Owed,
  new_rest_days: Int,
  owed_already: Owed,   // The part of `owed` that was due on the recorded levels too.
  shares: List<Share>,  // The rest of it, by the areas responsible.
}

pub fn PeriodTotal.new(period: Period, take total: Total) -> PeriodTotal {
  Total { owed, new_rest_days, owed_already, shares } = take total
  PeriodTotal { period, owed, new_rest_days, owed_already, shares }
}

pub fn PeriodTotal.total(self) -> Total {
  Total { owed: @owed, new_rest_days: @new_rest_days, owed_already: @owed_already, shares: @shares }
}

pub spec fn Period.is_before(self, other: Period) -> Bool {
  @year < other.year or (@year == other.year and (@month else 0) < (other.month else 0))
}

// From the earliest, and with none twice.
pub spec fn are_in_order(totals: [PeriodTotal]) -> Bool {
  every i in 0..totals.size {
    every j in 0..i { totals[j].period.is_before(totals[i].period) }
  }
}

// True if `totals` gives each period just what it has in `parts`, and names no other period.
pub spec fn is_total_by_period(totals: [PeriodTotal], parts: [PeriodTotal]) -> Bool {
  are_in_order(totals)
    and (every part in parts { totals.any(sum => sum.period == part.period) })
    and (every sum in totals { parts.any(part => part.period == sum.period) })
    and every sum in totals {
      every figure: Figure {
        sum.total().amount(figure) == amount_in(parts, sum.period, figure)
      }
    }
}

pub spec fn amount_in(parts: [PeriodTotal], period: Period, figure: Figure) -> Int {
  parts.sum(part => if part.period == period { part.total().amount(figure) } else { 0 })
}

// One total for each period, from the earliest.
pub fn total_by_period(parts: [PeriodTotal]) -> List<PeriodTotal> {
  claim is_total_by_period(result, parts)
  claim every figure: Figure {
    result.sum(sum => sum.total().amount(figure)) == parts.sum(part => part.total().amount(figure))
  }

  groups = parts.group_by(part => part.period)
  var totals = groups.entry_list().map(group => total_for(group.key, group.value))
  prove every figure: Figure {
    totals.sum(sum => sum.total().amount(figure)) == parts.sum(part => part.total().amount(figure))
  } by {
    sum_by_groups(parts, part => part.period, groups, part => part.total().amount(figure))
  }

  prove every i, sum in totals {
    every figure: Figure {
      sum.total().amount(figure) == amount_in(parts, sum.period, figure)
    }
  } by {
    prove identical(groups.entry_list()[i].value, parts.filter(part => part.period == sum.period))
    filter_sum(parts, part => part.period == sum.period, part => part.total().amount(figure))
  }

  totals.sort_by(sum => sum.period.sort_key())
  totals
}

fn total_for(period: Period, parts: [PeriodTotal]) -> PeriodTotal {
  claim result.period == period
  claim every figure: Figure {
    result.total().amount(figure) == parts.sum(part => part.total().amount(figure))
  }

  PeriodTotal.new(period, add_up(parts, part => part.total()))
}
