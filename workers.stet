// Adds up one worker's shifts into back pay and rest days.
pub module

import time { Date }
import unicode { name_key }
import ./bands { Owed }
import ./dose { Minutes }
import ./names { are_alike, is_no_name }
import ./periods { Period, PeriodLength, PeriodTotal, amount_in, are_in_order, total_by_period }
import ./shares { Share }
import ./shifts { MissingLevel, NoTime, Shift, ShiftCorrection, Site }
import ./totals { Figure, Total, add_up }

pub type RestDayMinutes = Minutes where it >= 1

pub data Worker {
  shifts: List<Shift>,
  rest_banked: Size = 0,  // Minutes of rest that were credited earlier, and not yet taken.
}

pub data WorkerCorrection {
  name: Text,
  owed: Owed,
  new_rest_days: Int,
  minutes_toward_next_rest_day: Int,
  owed_already: Owed,  // The part of `owed` that was due on the recorded levels too.
  shares: List<Share>,  // The rest of it, by the areas responsible.
  periods: List<PeriodTotal>? = none,  // From the earliest, if they were asked for.
  shifts: List<ShiftCorrection>,
}

pub fn WorkerCorrection.total(self) -> Total {
  Total { owed: @owed, new_rest_days: @new_rest_days, owed_already: @owed_already, shares: @shares }
}

// A shift that can't be corrected, and why.
pub data Refusal { worker: Text, date: Date, reason: Reason }
pub type Reason = repeated_shift | missing_level(MissingLevel) | no_time

Refusal is Shown {
  fn text(self) -> Text {
    problem = match @reason {
      :repeated_shift => "it's listed twice. Two shifts on one day each need their own name"
      :missing_level(:unknown_area(area)) => "there's no area called \"{area}\""
      :missing_level(:no_reading(area)) => "no reading of \"{area}\" applies that far back"
      :no_time => "it has no time in any area, but the first band would give it pay or rest"
    }

    "{@worker}'s shift on {@date}: {problem}"
  }
}

pub fn correct_worker(
  site: Site,
  rest_day: RestDayMinutes,
  name: Str,
  worker: Worker,
) -> WorkerCorrection fails Refusal {
  claim succeeds == worker.can_be_corrected(site)
  claim if succeeds {
    result.name == name and result.corrects(worker, site, rest_day)
  }

  claim if succeeds {
    every i, shift in worker.shifts { result.shifts[i] == site.correct_shift(shift) }
  }

  if repeated_date(worker.shifts) is some(date) {
    fail Refusal { worker: name, date, reason: :repeated_shift }
  }

  shifts = worker.shifts.map(shift => {
    site.correct_shift(shift) catch problem {
      reason: Reason = match problem {
        MissingLevel(missing) => :missing_level(missing)
        NoTime(_) => :no_time
      }

      fail Refusal { worker: name, date: shift.date, reason }
    }
  })

  sum = add_up(shifts, shift => shift.total())
  prove sum.amount(:pay) >= 0 and sum.amount(:rest_minutes) >= 0
  Total { owed, owed_already, shares, .. } = take sum
  rest = worker.rest_banked + owed.rest_minutes
  WorkerCorrection {
    name,
    owed,
    new_rest_days: rest / rest_day - worker.rest_banked / rest_day,
    minutes_toward_next_rest_day: rest % rest_day,
    owed_already,
    shares,
    shifts,
  }
}

// The periods for which a worker is owed something, from the earliest.
pub fn WorkerCorrection.divide(
  self,
  length: PeriodLength,
  rest_banked: Size,
  rest_day: RestDayMinutes,
) -> List<PeriodTotal> {
  proved require every shift in @shifts { shift.has_no_part_of_nothing() }

  claim are_periods_of(result, @shifts, length)
  claim count_days_in_order(result, rest_banked, rest_day)
  claim every figure: Figure {
    figure is :rest_days
      or result.sum(sum => sum.total().amount(figure))
        == @shifts.sum(shift => shift.total().amount(figure))
  }

  parts = @shifts.filter_map(shift => part_for(shift, length))
  prove every period: Period {
    every figure: Figure {
      amount_in(parts, period, figure) == amount_for(@shifts, length, period, figure)
    }
  }

  var periods = total_by_period(parts)
  count_rest_days(edit periods, rest_banked, rest_day)
  periods
}

fn count_rest_days(edit periods: List<PeriodTotal>, rest_banked: Size, rest_day: RestDayMinutes) {
  claim count_days_in_order(periods, rest_banked, rest_day)
  claim periods.size == (old periods).size and every i, sum in periods {
    sum == PeriodTotal { ..(old periods)[i], new_rest_days: sum.new_rest_days }
  }

  var rest: Int = rest_banked
  for at, edit period in periods {
    invariant rest == rest_banked + periods[..at].sum(sum => sum.owed.rest_minutes)
    invariant count_days_in_order(periods[..at], rest_banked, rest_day)

    period.new_rest_days = (rest + period.owed.rest_minutes) / rest_day - rest / rest_day
    rest += period.owed.rest_minutes
  }
}

// Rest days can't be counted until the periods are in order, so a shift's part has none.
fn part_for(shift: ShiftCorrection, length: PeriodLength) -> PeriodTotal? {
  if shift.owed == Owed {} { return none }
  PeriodTotal.new(length.period_of(shift.date), shift.total())
}

// Just the periods in which a shift is owed something are listed, each with the sum of its shifts.
pub spec fn are_periods_of(
  periods: [PeriodTotal],
  shifts: [ShiftCorrection],
  length: PeriodLength,
) -> Bool {
  are_in_order(periods)
    and (every shift in shifts {
      shift.owed == Owed {} or periods.any(sum => sum.period == length.period_of(shift.date))
    })
    and (every sum in periods {
      shifts.any(shift => shift.owed != Owed {} and sum.period == length.period_of(shift.date))
    })
    and every sum in periods {
      every figure: Figure {
        figure is :rest_days
          or sum.total().amount(figure) == amount_for(shifts, length, sum.period, figure)
      }
    }
}

spec fn amount_for(
  shifts: [ShiftCorrection],
  length: PeriodLength,
  period: Period,
  figure: Figure,
) -> Int {
  shifts.sum(shift => if length.period_of(shift.date) == period {
    shift.total().amount(figure)
  } else {
    0
  })
}

// By the end of each period, the new days are those that the new minutes so far have completed.
pub spec fn count_days_in_order(
  periods: [PeriodTotal],
  rest_banked: Size,
  rest_day: RestDayMinutes,
) -> Bool {
  every end in 0..=periods.size {
    rest_banked / rest_day + periods[..end].sum(sum => sum.new_rest_days)
      == (rest_banked + periods[..end].sum(sum => sum.owed.rest_minutes)) / rest_day
  }
}

pub spec fn Worker.can_be_corrected(self, site: Site) -> Bool {
  are_distinct(@shifts) and every shift in @shifts { site.can_correct(shift) }
}

// All that holds of a corrected worker.
pub spec fn WorkerCorrection.corrects(
  self,
  worker: Worker,
  site: Site,
  rest_day: RestDayMinutes,
) -> Bool {
  @settles(worker)
    and (every i, shift in worker.shifts { @shifts[i].corrects(shift, site) })
    and @counts_rest_days(worker, rest_day)
    and @total_without_rest_days().is_sum_of(@shifts.map(shift => shift.total()))
    and @total().is_accounted_for()
}

// Rest days come from the worker's minutes as a whole, so they're no sum of the shifts' own.
pub spec fn WorkerCorrection.total_without_rest_days(self) -> Total {
  Total { ..@total(), new_rest_days: 0 }
}

// All that holds of a worker's periods. The last part is rule 10.
pub spec fn WorkerCorrection.is_divided(
  self,
  length: PeriodLength,
  worker: Worker,
  rest_day: RestDayMinutes,
) -> Bool {
  @periods is some(periods)
    and are_periods_of(periods, @shifts, length)
    and count_days_in_order(periods, worker.rest_banked, rest_day)
    and every figure: Figure {
      periods.sum(sum => sum.total().amount(figure)) == @total().amount(figure)
    }
}

// Only days that the new minutes complete are new, and no minute is lost between days.
pub spec fn WorkerCorrection.counts_rest_days(
  self,
  worker: Worker,
  rest_day: RestDayMinutes,
) -> Bool {
  days = worker.rest_banked / rest_day + @new_rest_days
  days * rest_day + @minutes_toward_next_rest_day == worker.rest_banked + @owed.rest_minutes
    and 0 <= @minutes_toward_next_rest_day < rest_day
    and @new_rest_days >= 0
}

// Rules 4 and 5: each shift is settled once and by itself, so nothing is taken back.
pub spec fn WorkerCorrection.settles(self, worker: Worker) -> Bool {
  @shifts.size == worker.shifts.size
    and (every i, shift in worker.shifts { @shifts[i].settles(shift) })
    and are_distinct(worker.shifts)
    and @owed.pay >= 0
    and @owed.rest_minutes >= 0
}

// True if no two of these could be the same shift. One with no name could be any shift of its day.
spec fn are_distinct(shifts: [Shift]) -> Bool {
  every i in 0..shifts.size {
    every j in 0..i {
      shifts[i].date != shifts[j].date
        or not (is_no_name(shifts[i].name)
          or is_no_name(shifts[j].name)
          or are_alike(shifts[i].name, shifts[j].name))
    }
  }
}

fn repeated_date(shifts: [Shift]) -> Date? {
  claim (result is none) == are_distinct(shifts)

  var days = Set<Date>(), seen = Set<(Date, Text)>()
  for at, shift in shifts {
    invariant are_distinct(shifts[..at])
    invariant every earlier in shifts[..at] {
      days.has(earlier.date) and seen.has((earlier.date, name_key(earlier.name)))
    }

    invariant every day in days { shifts[..at].any(earlier => earlier.date == day) }
    invariant every key in seen {
      shifts[..at].any(earlier => key == (earlier.date, name_key(earlier.name)))
    }

    name = name_key(shift.name)
    if days.has(shift.date) {
      one_is_unnamed = name == "" or seen.has((shift.date, ""))
      if one_is_unnamed or seen.has((shift.date, name)) { return shift.date }
    }

    days.add(shift.date)
    seen.add((shift.date, name))
  }

  none
}

// An area that has no new reading is as loud as was recorded, so it can't be responsible.
pub proof fn only_remeasured_areas_are_responsible(
  corrected: WorkerCorrection,
  worker: Worker,
  site: Site,
  rest_day: RestDayMinutes,
) {
  require corrected.corrects(worker, site, rest_day)

  claim every share in corrected.shares { site.has_new_reading(share.area) }

  prove every i, shift in corrected.shifts {
    every share in shift.shares { site.has_new_reading(share.area) }
  } by {
    prove shift.corrects(worker.shifts[i], site)
    prove every stay in shift.stays { site.has_readings_of(stay, shift.date) }
    prove every stay in shift.stays {
      if stay.was_louder() { site.has_new_reading(stay.area) }
    }
  }
}

// Rule 10 for one worker: periods that have all of the shifts and all of the rest days add up.
pub proof fn periods_add_up(
  corrected: WorkerCorrection,
  worker: Worker,
  site: Site,
  rest_day: RestDayMinutes,
  periods: [PeriodTotal],
  figure: Figure,
) {
  require corrected.corrects(worker, site, rest_day)
  require count_days_in_order(periods, worker.rest_banked, rest_day)
  require every other: Figure {
    other is :rest_days
      or periods.sum(sum => sum.total().amount(other))
        == corrected.shifts.sum(shift => shift.total().amount(other))
  }

  claim periods.sum(sum => sum.total().amount(figure)) == corrected.total().amount(figure)

  shifts = corrected.shifts
  if figure is :rest_days {
    prove periods.sum(sum => sum.total().amount(:rest_minutes))
      == shifts.sum(shift => shift.total().amount(:rest_minutes))
    prove periods.sum(sum => sum.owed.rest_minutes) == corrected.owed.rest_minutes
    prove periods[..periods.size] == periods
    prove periods.sum(sum => sum.new_rest_days) == corrected.new_rest_days
  }
}
