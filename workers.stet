// Adds up one worker's shifts into back pay and rest days.
pub module

import time { Date }
import unicode { name_key }
import ./bands { Owed, total }
import ./dose { Minutes }
import ./names { are_alike, is_no_name }
import ./periods {
  Figure, Period, PeriodLength, PeriodTotal, amount_in, are_in_order, figures_add_up,
  total_by_period,
}
import ./shares { Share, add_up_to, is_total_by_area, total_by_area }
import ./shifts { MissingLevel, NoTime, Shift, ShiftCorrection, Site }

pub type RestDayMinutes = Minutes where it >= 1

pub data Worker {
  shifts: List<Shift>,
  rest_banked: Size = 0,  // Minutes of rest that were credited earlier, and not yet taken.
}

pub data WorkerCorrection {
  name: Text,
  owed: Owed,
  new_rest_days: Int,
  minutes_toward_next_rest_day: Int,
  owed_already: Owed,  // The part of `owed` that was due on the recorded levels too.
  shares: List<Share>,  // The rest of it, by the areas responsible.
  periods: List<PeriodTotal>? = none,  // From the earliest, if they were asked for.
  shifts: List<ShiftCorrection>,
}

// A shift that can't be corrected, and why.
pub data Refusal { worker: Text, date: Date, reason: Reason }
pub type Reason = repeated_shift | missing_level(MissingLevel) | no_time

Refusal is Shown {
  fn text(self) -> Text {
    problem = match @reason {
      :repeated_shift => "it's listed twice. Two shifts on one day each need their own name"
      :missing_level(:unknown_area(area)) => "there's no area called \"{area}\""
      :missing_level(:no_reading(area)) => "no reading of \"{area}\" applies that far back"
      :no_time => "it has no time in any area, but the first band would give it pay or rest"
    }

    "{@worker}'s shift on {@date}: {problem}"
  }
}

pub fn correct_worker(
  site: Site,
  rest_day: RestDayMinutes,
  name: Str,
  worker: Worker,
) -> WorkerCorrection fails Refusal {
  claim succeeds == worker.can_be_corrected(site)
  claim if succeeds {
    result.name == name and result.corrects(worker, site, rest_day)
  }

  claim if succeeds {
    every i, shift in worker.shifts { result.shifts[i] == site.correct_shift(shift) }
  }

  if repeated_date(worker.shifts) is some(date) {
    fail Refusal { worker: name, date, reason: :repeated_shift }
  }

  shifts = worker.shifts.map(shift => {
    site.correct_shift(shift) catch problem {
      reason: Reason = match problem {
        MissingLevel(missing) => :missing_level(missing)
        NoTime(_) => :no_time
      }

      fail Refusal { worker: name, date: shift.date, reason }
    }
  })

  proof shifts_add_up(shifts)
  owed = total(shifts.map(shift => shift.owed))
  rest = worker.rest_banked + owed.rest_minutes
  WorkerCorrection {
    name,
    owed,
    new_rest_days: rest / rest_day - worker.rest_banked / rest_day,
    minutes_toward_next_rest_day: rest % rest_day,
    owed_already: total(shifts.map(shift => shift.owed_already)),
    shares: total_by_area(shifts.flat_map(shift => shift.shares)),
    shifts,
  }
}

// The periods for which a worker is owed something, from the earliest.
pub fn WorkerCorrection.divide(
  self,
  length: PeriodLength,
  rest_banked: Size,
  rest_day: RestDayMinutes,
) -> List<PeriodTotal> {
  proved require every shift in @shifts { shift.has_no_part_of_nothing() }

  claim are_periods_of(result, @shifts, length)
  claim count_days_in_order(result, rest_banked, rest_day)
  claim every figure: Figure {
    figure is :rest_days
      or result.sum(sum => sum.amount(figure)) == @shifts.sum(shift => shift.amount(figure))
  }

  parts = @shifts.filter_map(shift => part_for(shift, length))
  prove every period: Period {
    every figure: Figure {
      amount_in(parts, period, figure) == amount_for(@shifts, length, period, figure)
    }
  }

  var periods = total_by_period(parts)
  count_rest_days(edit periods, rest_banked, rest_day)
  periods
}

fn count_rest_days(edit periods: List<PeriodTotal>, rest_banked: Size, rest_day: RestDayMinutes) {
  claim count_days_in_order(periods, rest_banked, rest_day)
  claim periods.size == (old periods).size and every i, sum in periods {
    sum == PeriodTotal { ..(old periods)[i], new_rest_days: sum.new_rest_days }
  }

  var rest: Int = rest_banked
  for at, edit period in periods {
    invariant rest == rest_banked + periods[..at].sum(sum => sum.owed.rest_minutes)
    invariant count_days_in_order(periods[..at], rest_banked, rest_day)

    period.new_rest_days = (rest + period.owed.rest_minutes) / rest_day - rest / rest_day
    rest += period.owed.rest_minutes
  }
}

// Rest days can't be counted until the periods are in order, so a shift's part has none.
fn part_for(shift: ShiftCorrection, length: PeriodLength) -> PeriodTotal? {
  if shift.owed == Owed {} { return none }
  PeriodTotal {
    period: length.period_of(shift.date),
    owed: shift.owed,
    new_rest_days: 0,
    owed_already: shift.owed_already,
    shares: shift.shares,
  }
}

// Just the periods in which a shift is owed something are listed, each with the sum of its shifts.
pub spec fn are_periods_of(
  periods: [PeriodTotal],
  shifts: [ShiftCorrection],
  length: PeriodLength,
) -> Bool {
  are_in_order(periods)
    and (every shift in shifts {
      shift.owed == Owed {} or periods.any(sum => sum.period == length.period_of(shift.date))
    })
    and (every sum in periods {
      shifts.any(shift => shift.owed != Owed {} and sum.period == length.period_of(shift.date))
    })
    and every sum in periods {
      every figure: Figure {
        figure is :rest_days or sum.amount(figure) == amount_for(shifts, length, sum.period, figure)
      }
    }
}

spec fn amount_for(
  shifts: [ShiftCorrection],
  length: PeriodLength,
  period: Period,
  figure: Figure,
) -> Int {
  shifts.sum(shift => if length.period_of(shift.date) == period { shift.amount(figure) } else { 0 })
}

// By the end of each period, the new days are those that the new minutes so far have completed.
pub spec fn count_days_in_order(
  periods: [PeriodTotal],
  rest_banked: Size,
  rest_day: RestDayMinutes,
) -> Bool {
  every end in 0..=periods.size {
    rest_banked / rest_day + periods[..end].sum(sum => sum.new_rest_days)
      == (rest_banked + periods[..end].sum(sum => sum.owed.rest_minutes)) / rest_day
  }
}

pub spec fn WorkerCorrection.amount(self, figure: Figure) -> Int {
  figure.among(@owed, @new_rest_days, @owed_already, @shares)
}

pub spec fn Worker.can_be_corrected(self, site: Site) -> Bool {
  are_distinct(@shifts) and every shift in @shifts { site.can_correct(shift) }
}

// All that holds of a corrected worker.
pub spec fn WorkerCorrection.corrects(
  self,
  worker: Worker,
  site: Site,
  rest_day: RestDayMinutes,
) -> Bool {
  @settles(worker)
    and (every i, shift in worker.shifts { @shifts[i].corrects(shift, site) })
    and @counts_rest_days(worker, rest_day)
    and @totals_its_shifts()
    and add_up_to(@owed, @owed_already, @shares)
}

// All that holds of a worker's periods. The last part is rule 10.
pub spec fn WorkerCorrection.is_divided(
  self,
  length: PeriodLength,
  worker: Worker,
  rest_day: RestDayMinutes,
) -> Bool {
  @periods is some(periods)
    and are_periods_of(periods, @shifts, length)
    and count_days_in_order(periods, worker.rest_banked, rest_day)
    and every figure: Figure { periods.sum(sum => sum.amount(figure)) == @amount(figure) }
}

// Only days that the new minutes complete are new, and no minute is lost between days.
pub spec fn WorkerCorrection.counts_rest_days(
  self,
  worker: Worker,
  rest_day: RestDayMinutes,
) -> Bool {
  days = worker.rest_banked / rest_day + @new_rest_days
  days * rest_day + @minutes_toward_next_rest_day == worker.rest_banked + @owed.rest_minutes
    and 0 <= @minutes_toward_next_rest_day < rest_day
    and @new_rest_days >= 0
}

// Rules 4 and 5: each shift is settled once and by itself, and the worker is owed the sum.
pub spec fn WorkerCorrection.settles(self, worker: Worker) -> Bool {
  @shifts.size == worker.shifts.size
    and (every i, shift in worker.shifts { @shifts[i].settles(shift) })
    and are_distinct(worker.shifts)
    and @owed.pay.units == @shifts.sum(shift => shift.owed.pay.units)
    and @owed.rest_minutes == @shifts.sum(shift => shift.owed.rest_minutes)
    and @owed.pay >= 0
    and @owed.rest_minutes >= 0
}

// Rule 6: each area's total is the sum of its shares of the shifts, and so is what was due already.
pub spec fn WorkerCorrection.totals_its_shifts(self) -> Bool {
  @owed_already.pay.units == @shifts.sum(shift => shift.owed_already.pay.units)
    and @owed_already.rest_minutes == @shifts.sum(shift => shift.owed_already.rest_minutes)
    and is_total_by_area(@shares, @shifts.flat_map(shift => shift.shares))
}

// True if no two of these could be the same shift. One with no name could be any shift of its day.
spec fn are_distinct(shifts: [Shift]) -> Bool {
  every i in 0..shifts.size {
    every j in 0..i {
      shifts[i].date != shifts[j].date
        or not (is_no_name(shifts[i].name)
          or is_no_name(shifts[j].name)
          or are_alike(shifts[i].name, shifts[j].name))
    }
  }
}

fn repeated_date(shifts: [Shift]) -> Date? {
  claim (result is none) == are_distinct(shifts)

  var days = Set<Date>(), seen = Set<(Date, Text)>()
  for at, shift in shifts {
    invariant are_distinct(shifts[..at])
    invariant every earlier in shifts[..at] {
      days.has(earlier.date) and seen.has((earlier.date, name_key(earlier.name)))
    }

    invariant every day in days { shifts[..at].any(earlier => earlier.date == day) }
    invariant every key in seen {
      shifts[..at].any(earlier => key == (earlier.date, name_key(earlier.name)))
    }

    name = name_key(shift.name)
    if days.has(shift.date) {
      one_is_unnamed = name == "" or seen.has((shift.date, ""))
      if one_is_unnamed or seen.has((shift.date, name)) { return shift.date }
    }

    days.add(shift.date)
    seen.add((shift.date, name))
  }

  none
}

proof fn shifts_add_up(shifts: [ShiftCorrection]) {
  require every shift in shifts { add_up_to(shift.owed, shift.owed_already, shift.shares) }

  spec shares = shifts.flat_map(shift => shift.shares)
  claim shifts.sum(shift => shift.owed_already.pay.units)
      + shares.sum(share => share.owed.pay.units)
    == shifts.sum(shift => shift.owed.pay.units)
  claim shifts.sum(shift => shift.owed_already.rest_minutes)
      + shares.sum(share => share.owed.rest_minutes)
    == shifts.sum(shift => shift.owed.rest_minutes)

  if shifts.size > 0 { shifts_add_up(shifts[..shifts.size - 1]) }
}

// An area that has no new reading is as loud as was recorded, so it can't be responsible.
pub proof fn only_remeasured_areas_are_responsible(
  corrected: WorkerCorrection,
  worker: Worker,
  site: Site,
  rest_day: RestDayMinutes,
) {
  require corrected.corrects(worker, site, rest_day)

  claim every share in corrected.shares { site.has_new_reading(share.area) }

  prove every i, shift in corrected.shifts {
    every share in shift.shares { site.has_new_reading(share.area) }
  } by {
    prove shift.corrects(worker.shifts[i], site)
    prove every stay in shift.stays { site.has_readings_of(stay, shift.date) }
    prove every stay in shift.stays {
      if stay.was_louder() { site.has_new_reading(stay.area) }
    }
  }
}

// Rule 10 for one worker: periods that have all of the shifts and all of the rest days add up.
pub proof fn periods_add_up(
  corrected: WorkerCorrection,
  worker: Worker,
  site: Site,
  rest_day: RestDayMinutes,
  periods: [PeriodTotal],
  figure: Figure,
) {
  require corrected.corrects(worker, site, rest_day)
  require count_days_in_order(periods, worker.rest_banked, rest_day)
  require every other: Figure {
    other is :rest_days
      or periods.sum(sum => sum.amount(other)) == corrected.shifts.sum(shift => shift.amount(other))
  }

  claim periods.sum(sum => sum.amount(figure)) == corrected.amount(figure)

  shifts = corrected.shifts
  if figure is :rest_days {
    prove periods.sum(sum => sum.amount(:rest_minutes))
      == shifts.sum(shift => shift.amount(:rest_minutes))
    prove periods.sum(sum => sum.owed.rest_minutes) == corrected.owed.rest_minutes
    prove periods[..periods.size] == periods
    prove periods.sum(sum => sum.new_rest_days) == corrected.new_rest_days
    return
  }

  figures_add_up(
    shifts,
    shift => shift.owed,
    _ => 0,
    shift => shift.owed_already,
    shift => shift.shares,
    figure,
  )
  prove shifts.sum(shift => shift.amount(figure))
    == shifts.sum(shift => figure.among(shift.owed, 0, shift.owed_already, shift.shares))
  prove shifts.sum(shift => shift.amount(figure)) == corrected.amount(figure) by { cases figure }
}
