// Divides what's owed into calendar months or years.
pub module

import time { Date, Month, Year, YearMonth }
import ./bands { Owed, total }
import ./shares { Share, pay_for, rest_for, total_by_area }

pub type PeriodLength = month | year

// It's written as 2026-03, or as 2026 if it's the whole year.
pub data Period { year: Year, month: Month? = none }

// An earlier period has a lower key.
pub fn Period.sort_key(self) -> (Int, Int) { (@year, @month else 0) }

pub Period is Shown {
  fn text(self) -> Text {
    if @month is some(month) { "{YearMonth { year: @year, month }}" } else { @year.zero_pad(4) }
  }
}

pub Period is FromText {
  fn read(text: Str) -> Period? {
    if YearMonth.parse(text) is some(found) {
      return Period { year: found.year, month: found.month }
    }

    Period { year: (try YearMonth.parse("{text}-01")).year }
  }
}

pub fn PeriodLength.period_of(self, day: Date) -> Period {
  claim result.year == day.year
  claim if self is :month { result.month == day.month } else { result.month is none }

  match self {
    :month => Period { year: day.year, month: day.month }
    :year => Period { year: day.year }
  }
}

pub data PeriodTotal {
  period: Period,
  owed: Owed,
  new_rest_days: Int,
  owed_already: Owed,   // The part of `owed` that was due on the recorded levels too.
  shares: List<Share>,  // The rest of it, by the areas responsible.
}

// Each number that a total has. Pay is in cents.
pub spec type Figure =
  | pay
  | rest_minutes
  | rest_days
  | pay_already
  | rest_already
  | area_pay(Text)
  | area_rest(Text)

pub spec fn Figure.among(
  self,
  owed: Owed,
  new_rest_days: Int,
  owed_already: Owed,
  shares: [Share],
) -> Int {
  match self {
    :pay => owed.pay.units
    :rest_minutes => owed.rest_minutes
    :rest_days => new_rest_days
    :pay_already => owed_already.pay.units
    :rest_already => owed_already.rest_minutes
    :area_pay(area) => pay_for(shares, area)
    :area_rest(area) => rest_for(shares, area)
  }
}

pub spec fn PeriodTotal.amount(self, figure: Figure) -> Int {
  figure.among(@owed, @new_rest_days, @owed_already, @shares)
}

pub spec fn Period.is_before(self, other: Period) -> Bool {
  @year < other.year or (@year == other.year and (@month else 0) < (other.month else 0))
}

// From the earliest, and with none twice.
pub spec fn are_in_order(totals: [PeriodTotal]) -> Bool {
  every i in 0..totals.size {
    every j in 0..i { totals[j].period.is_before(totals[i].period) }
  }
}

// True if `totals` gives each period just what it has in `parts`, and names no other period.
pub spec fn is_total_by_period(totals: [PeriodTotal], parts: [PeriodTotal]) -> Bool {
  are_in_order(totals)
    and (every part in parts { totals.any(sum => sum.period == part.period) })
    and (every sum in totals { parts.any(part => part.period == sum.period) })
    and every sum in totals {
      every figure: Figure { sum.amount(figure) == amount_in(parts, sum.period, figure) }
    }
}

pub spec fn amount_in(parts: [PeriodTotal], period: Period, figure: Figure) -> Int {
  parts.sum(part => if part.period == period { part.amount(figure) } else { 0 })
}

// One total for each period, from the earliest.
pub fn total_by_period(parts: [PeriodTotal]) -> List<PeriodTotal> {
  claim is_total_by_period(result, parts)
  claim every figure: Figure {
    result.sum(sum => sum.amount(figure)) == parts.sum(part => part.amount(figure))
  }

  groups = parts.group_by(part => part.period)
  var totals = groups.entry_list().map(group => add_up(group.key, group.value))
  prove every figure: Figure {
    totals.sum(sum => sum.amount(figure)) == parts.sum(part => part.amount(figure))
  } by {
    sum_by_groups(parts, part => part.period, groups, part => part.amount(figure))
  }

  prove every i, sum in totals {
    every figure: Figure { sum.amount(figure) == amount_in(parts, sum.period, figure) }
  } by {
    prove identical(groups.entry_list()[i].value, parts.filter(part => part.period == sum.period))
    filter_sum(parts, part => part.period == sum.period, part => part.amount(figure))
  }

  totals.sort_by(sum => sum.period.sort_key())
  totals
}

fn add_up(period: Period, parts: [PeriodTotal]) -> PeriodTotal {
  claim result.period == period
  claim every figure: Figure {
    result.amount(figure) == parts.sum(part => part.amount(figure))
  }

  sum = PeriodTotal {
    period,
    owed: total(parts.map(part => part.owed)),
    new_rest_days: parts.sum(part => part.new_rest_days),
    owed_already: total(parts.map(part => part.owed_already)),
    shares: total_by_area(parts.flat_map(part => part.shares)),
  }

  prove every figure: Figure { sum.amount(figure) == parts.sum(part => part.amount(figure)) } by {
    figures_add_up(
      parts,
      part => part.owed,
      part => part.new_rest_days,
      part => part.owed_already,
      part => part.shares,
      figure,
    )
    prove parts.sum(part => part.amount(figure)) == parts.sum(
      part => figure.among(part.owed, part.new_rest_days, part.owed_already, part.shares)
    )
    prove sum.amount(figure) == parts.sum(part => part.amount(figure)) by { cases figure }
  }

  sum
}

// A figure's sum over some items, in the terms that the claims about totals use.
pub proof fn figures_add_up<T: Exact>(
  items: [T],
  owed: fn(T) -> Owed,
  days: fn(T) -> Int,
  already: fn(T) -> Owed,
  shares: fn(T) -> [Share],
  figure: Figure,
) {
  claim items.sum(item => figure.among(owed(item), days(item), already(item), shares(item)))
    == match figure {
      :pay => items.sum(item => owed(item).pay.units)
      :rest_minutes => items.sum(item => owed(item).rest_minutes)
      :rest_days => items.sum(item => days(item))
      :pay_already => items.sum(item => already(item).pay.units)
      :rest_already => items.sum(item => already(item).rest_minutes)
      :area_pay(area) => pay_for(items.flat_map(item => shares(item)), area)
      :area_rest(area) => rest_for(items.flat_map(item => shares(item)), area)
    }

  if items.size > 0 {
    figures_add_up(items[..items.size - 1], owed, days, already, shares, figure)
  }
}
