// Divides what's owed into calendar months or years: a worker's from their shifts, and a case's
// from its workers' periods.
pub module

part proofs/periods

import time { Date, Month, Year, YearMonth }
import ./bands { Owed }
import ./shares { Share }
import ./shifts { ShiftCorrection, Site }
import ./totals { Figure, Total, add_up }
import ./workers { RestDayMinutes, Worker, WorkerCorrection }

pub type PeriodLength = month | year

// It's written as 2026-03, or as 2026 if it's the whole year.
pub data Period { year: Year, month: Month? = none }

// An earlier period has a lower key.
pub fn Period.sort_key(self) -> (Int, Int) { (@year, @month else 0) }

pub Period is Shown {
  fn text(self) -> Text {
    if @month is some(month) { "{YearMonth { year: @year, month }}" } else { @year.zero_pad(4) }
  }
}

pub Period is FromText {
  fn read(text: Str) -> Period? {
    if YearMonth.parse(text) is some(found) {
      return Period { year: found.year, month: found.month }
    }

    Period { year: (try YearMonth.parse("{text}-01")).year }
  }
}

pub fn PeriodLength.period_of(self, day: Date) -> Period {
  claim result.year == day.year
  claim if self is :month { result.month == day.month } else { result.month is none }

  match self {
    :month => Period { year: day.year, month: day.month }
    :year => Period { year: day.year }
  }
}

pub data PeriodTotal {
  period: Period,
  owed: Owed,
  new_rest_days: Int,
  owed_already: Owed,   // The part of `owed` that was due on the recorded levels too.
  shares: List<Share>,  // The rest of it, by the areas responsible.
}

pub fn PeriodTotal.new(period: Period, take total: Total) -> PeriodTotal {
  Total { owed, new_rest_days, owed_already, shares } = take total
  PeriodTotal { period, owed, new_rest_days, owed_already, shares }
}

pub fn PeriodTotal.total(self) -> Total {
  claim result.is_made_of(@owed, @new_rest_days, @owed_already, @shares)

  Total { owed: @owed, new_rest_days: @new_rest_days, owed_already: @owed_already, shares: @shares }
}

// The periods in which one worker's shifts are owed something, from the earliest.
pub fn divide(
  shifts: [ShiftCorrection],
  length: PeriodLength,
  rest_banked: Size,
  rest_day: RestDayMinutes,
) -> List<PeriodTotal> {
  proved require every shift in shifts { shift.has_no_part_of_nothing() }

  claim are_periods_of(result, shifts, length)
  claim count_days_in_order(result, rest_banked, rest_day)
  claim every figure: Figure {
    figure is :rest_days
      or result.sum(sum => sum.total().amount(figure))
        == shifts.sum(shift => shift.total().amount(figure))
  }

  parts = shifts.filter_map(shift => part_for(shift, length))
  prove every period: Period {
    every figure: Figure {
      amount_in(parts, period, figure) == amount_for(shifts, length, period, figure)
    }
  }

  var periods = total_by_period(parts)
  count_rest_days(edit periods, rest_banked, rest_day)
  periods
}

fn count_rest_days(edit periods: List<PeriodTotal>, rest_banked: Size, rest_day: RestDayMinutes) {
  claim count_days_in_order(periods, rest_banked, rest_day)
  claim periods.size == (old periods).size and every i, sum in periods {
    sum == PeriodTotal { ..(old periods)[i], new_rest_days: sum.new_rest_days }
  }

  var rest: Int = rest_banked
  for at, edit period in periods {
    invariant rest == rest_banked + periods[..at].sum(sum => sum.owed.rest_minutes)
    invariant count_days_in_order(periods[..at], rest_banked, rest_day)

    period.new_rest_days = (rest + period.owed.rest_minutes) / rest_day - rest / rest_day
    rest += period.owed.rest_minutes
  }
}

// Rest days can't be counted until the periods are in order, so a shift's part has none.
fn part_for(shift: ShiftCorrection, length: PeriodLength) -> PeriodTotal? {
  if shift.owed == Owed {} { return none }
  PeriodTotal.new(length.period_of(shift.date), shift.total())
}

// One total for each period, from the earliest.
pub fn total_by_period(parts: [PeriodTotal]) -> List<PeriodTotal> {
  claim is_total_by_period(result, parts)
  claim every figure: Figure {
    result.sum(sum => sum.total().amount(figure)) == parts.sum(part => part.total().amount(figure))
  }

  groups = parts.group_by(part => part.period)
  var totals = groups.entry_list().map(group => total_for(group.key, group.value))
  prove every figure: Figure {
    totals.sum(sum => sum.total().amount(figure)) == parts.sum(part => part.total().amount(figure))
  } by {
    sum_by_groups(parts, part => part.period, groups, part => part.total().amount(figure))
  }

  prove every i, sum in totals {
    every figure: Figure {
      sum.total().amount(figure) == amount_in(parts, sum.period, figure)
    }
  } by {
    prove identical(groups.entry_list()[i].value, parts.filter(part => part.period == sum.period))
    filter_sum(parts, part => part.period == sum.period, part => part.total().amount(figure))
  }

  totals.sort_by(sum => sum.period.sort_key())
  totals
}

fn total_for(period: Period, parts: [PeriodTotal]) -> PeriodTotal {
  claim result.period == period
  claim every figure: Figure {
    result.total().amount(figure) == parts.sum(part => part.total().amount(figure))
  }

  PeriodTotal.new(period, add_up(parts, part => part.total()))
}

pub spec fn Period.is_before(self, other: Period) -> Bool {
  @year < other.year or (@year == other.year and (@month else 0) < (other.month else 0))
}

// From the earliest, and with none twice.
pub spec fn are_in_order(totals: [PeriodTotal]) -> Bool {
  every i in 0..totals.size {
    every j in 0..i { totals[j].period.is_before(totals[i].period) }
  }
}

// True if `totals` gives each period just what it has in `parts`, and names no other period.
pub spec fn is_total_by_period(totals: [PeriodTotal], parts: [PeriodTotal]) -> Bool {
  are_in_order(totals)
    and (every part in parts { totals.any(sum => sum.period == part.period) })
    and (every sum in totals { parts.any(part => part.period == sum.period) })
    and every sum in totals {
      every figure: Figure {
        sum.total().amount(figure) == amount_in(parts, sum.period, figure)
      }
    }
}

pub spec fn amount_in(parts: [PeriodTotal], period: Period, figure: Figure) -> Int {
  parts.sum(part => if part.period == period { part.total().amount(figure) } else { 0 })
}

// Just the periods in which a shift is owed something are listed, each with the sum of its shifts.
pub spec fn are_periods_of(
  periods: [PeriodTotal],
  shifts: [ShiftCorrection],
  length: PeriodLength,
) -> Bool {
  are_in_order(periods)
    and (every shift in shifts {
      shift.owed == Owed {} or periods.any(sum => sum.period == length.period_of(shift.date))
    })
    and (every sum in periods {
      shifts.any(shift => shift.owed != Owed {} and sum.period == length.period_of(shift.date))
    })
    and every sum in periods {
      every figure: Figure {
        figure is :rest_days
          or sum.total().amount(figure) == amount_for(shifts, length, sum.period, figure)
      }
    }
}

spec fn amount_for(
  shifts: [ShiftCorrection],
  length: PeriodLength,
  period: Period,
  figure: Figure,
) -> Int {
  shifts.sum(shift => if length.period_of(shift.date) == period {
    shift.total().amount(figure)
  } else {
    0
  })
}

// By the end of each period, the new days are those that the new minutes so far have completed.
pub spec fn count_days_in_order(
  periods: [PeriodTotal],
  rest_banked: Size,
  rest_day: RestDayMinutes,
) -> Bool {
  every end in 0..=periods.size {
    rest_banked / rest_day + periods[..end].sum(sum => sum.new_rest_days)
      == (rest_banked + periods[..end].sum(sum => sum.owed.rest_minutes)) / rest_day
  }
}

// All that holds of a worker's periods. The last part is rule 10.
pub spec fn is_divided(
  corrected: WorkerCorrection,
  length: PeriodLength,
  worker: Worker,
  rest_day: RestDayMinutes,
) -> Bool {
  corrected.periods is some(periods)
    and are_periods_of(periods, corrected.shifts, length)
    and count_days_in_order(periods, worker.rest_banked, rest_day)
    and every figure: Figure {
      periods.sum(sum => sum.total().amount(figure)) == corrected.total().amount(figure)
    }
}
