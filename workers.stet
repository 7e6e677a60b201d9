// Adds up one worker's shifts into back pay and rest days.
pub module

import time { Date }
import ./bands { Owed, total }
import ./dose { Minutes }
import ./periods { PeriodLength, PeriodTotal, total_by_period }
import ./shares { Share, add_up_to, is_total_by_area, total_by_area }
import ./shifts { MissingLevel, Shift, ShiftCorrection, Site }

pub type RestDayMinutes = Minutes where it >= 1

pub data Worker {
  shifts: List<Shift>,
  rest_banked: Size = 0,  // Minutes of rest that were credited earlier, and not yet taken.
}

pub data WorkerCorrection {
  name: Text,
  owed: Owed,
  new_rest_days: Int,
  minutes_toward_next_rest_day: Int,
  owed_already: Owed,  // The part of `owed` that was due on the recorded levels too.
  shares: List<Share>,  // The rest of it, by the areas responsible.
  periods: List<PeriodTotal>? = none,  // From the earliest, if they were asked for.
  shifts: List<ShiftCorrection>,
}

// A shift that can't be corrected, and why.
pub data Refusal { worker: Text, date: Date, reason: Reason }
pub type Reason = repeated_shift | missing_level(MissingLevel)

Refusal is Shown {
  fn text(self) -> Text {
    problem = match @reason {
      :repeated_shift => "it's listed twice. Two shifts on one day each need their own name"
      :missing_level(:unknown_area(area)) => "there's no area called \"{area}\""
      :missing_level(:no_reading(area)) => "no reading of \"{area}\" applies that far back"
    }

    "{@worker}'s shift on {@date}: {problem}"
  }
}

pub fn correct_worker(
  site: Site,
  rest_day: RestDayMinutes,
  name: Str,
  worker: Worker,
) -> WorkerCorrection fails Refusal {
  claim succeeds == worker.can_be_corrected(site)
  claim if succeeds {
    result.name == name and result.corrects(worker, site, rest_day)
  }

  claim if succeeds {
    every i, shift in worker.shifts { result.shifts[i] == site.correct_shift(shift) }
  }

  if repeated_date(worker.shifts) is some(date) {
    fail Refusal { worker: name, date, reason: :repeated_shift }
  }

  shifts = worker.shifts.map(shift => {
    site.correct_shift(shift) catch missing {
      fail Refusal { worker: name, date: shift.date, reason: :missing_level(missing) }
    }
  })

  proof shifts_add_up(shifts)
  owed = total(shifts.map(shift => shift.owed))
  rest = worker.rest_banked + owed.rest_minutes
  WorkerCorrection {
    name,
    owed,
    new_rest_days: rest / rest_day - worker.rest_banked / rest_day,
    minutes_toward_next_rest_day: rest % rest_day,
    owed_already: total(shifts.map(shift => shift.owed_already)),
    shares: total_by_area(shifts.flat_map(shift => shift.shares)),
    shifts,
  }
}

// The periods for which a worker's shifts are owed something, from the earliest.
pub fn periods_of(
  shifts: [ShiftCorrection],
  length: PeriodLength,
  rest_banked: Size,
  rest_day: RestDayMinutes,
) -> List<PeriodTotal> {
  var periods = total_by_period(shifts.filter_map(shift => part_for(shift, length)))
  var rest: Int = rest_banked
  for edit period in periods {
    period.new_rest_days = (rest + period.owed.rest_minutes) / rest_day - rest / rest_day
    rest += period.owed.rest_minutes
  }

  periods
}

// Rest days can't be counted until the periods are in order, so a shift's part has none.
fn part_for(shift: ShiftCorrection, length: PeriodLength) -> PeriodTotal? {
  if shift.owed == Owed {} { return none }
  PeriodTotal {
    period: length.period_of(shift.date),
    owed: shift.owed,
    new_rest_days: 0,
    owed_already: shift.owed_already,
    shares: shift.shares,
  }
}

pub spec fn Worker.can_be_corrected(self, site: Site) -> Bool {
  are_distinct(@shifts) and every shift in @shifts { site.has_levels_for(shift) }
}

// All that holds of a corrected worker.
pub spec fn WorkerCorrection.corrects(
  self,
  worker: Worker,
  site: Site,
  rest_day: RestDayMinutes,
) -> Bool {
  @settles(worker)
    and (every i, shift in worker.shifts { @shifts[i].corrects(shift, site) })
    and @counts_rest_days(worker, rest_day)
    and @totals_its_shifts()
    and add_up_to(@owed, @owed_already, @shares)
}

// Only days that the new minutes complete are new, and no minute is lost between days.
pub spec fn WorkerCorrection.counts_rest_days(
  self,
  worker: Worker,
  rest_day: RestDayMinutes,
) -> Bool {
  days = worker.rest_banked / rest_day + @new_rest_days
  days * rest_day + @minutes_toward_next_rest_day == worker.rest_banked + @owed.rest_minutes
    and 0 <= @minutes_toward_next_rest_day < rest_day
    and @new_rest_days >= 0
}

// Rules 4 and 5: each shift is settled once and by itself, and the worker is owed the sum.
pub spec fn WorkerCorrection.settles(self, worker: Worker) -> Bool {
  @shifts.size == worker.shifts.size
    and (every i, shift in worker.shifts { @shifts[i].settles(shift) })
    and are_distinct(worker.shifts)
    and @owed.pay.units == @shifts.sum(shift => shift.owed.pay.units)
    and @owed.rest_minutes == @shifts.sum(shift => shift.owed.rest_minutes)
    and @owed.pay >= 0
    and @owed.rest_minutes >= 0
}

// Rule 6: each area's total is the sum of its shares of the shifts, and so is what was due already.
pub spec fn WorkerCorrection.totals_its_shifts(self) -> Bool {
  @owed_already.pay.units == @shifts.sum(shift => shift.owed_already.pay.units)
    and @owed_already.rest_minutes == @shifts.sum(shift => shift.owed_already.rest_minutes)
    and is_total_by_area(@shares, @shifts.flat_map(shift => shift.shares))
}

// True if no two of these could be the same shift. One with no name could be any shift of its day.
spec fn are_distinct(shifts: [Shift]) -> Bool {
  every i in 0..shifts.size {
    every j in 0..i {
      shifts[i].date != shifts[j].date
        or (shifts[i].name != "" and shifts[j].name != "" and shifts[i].name != shifts[j].name)
    }
  }
}

fn repeated_date(shifts: [Shift]) -> Date? {
  claim (result is none) == are_distinct(shifts)

  var days = Set<Date>(), seen = Set<(Date, Text)>()
  for at, shift in shifts {
    invariant every earlier in shifts[..at] {
      days.has(earlier.date) and seen.has((earlier.date, earlier.name))
    }

    invariant every day in days { shifts[..at].any(earlier => earlier.date == day) }
    invariant every key in seen {
      shifts[..at].any(earlier => key == (earlier.date, earlier.name))
    }

    if days.has(shift.date) {
      one_is_unnamed = shift.name == "" or seen.has((shift.date, ""))
      if one_is_unnamed or seen.has((shift.date, shift.name)) { return shift.date }
    }

    days.add(shift.date)
    seen.add((shift.date, shift.name))
  }

  none
}

proof fn shifts_add_up(shifts: [ShiftCorrection]) {
  require every shift in shifts { add_up_to(shift.owed, shift.owed_already, shift.shares) }

  spec shares = shifts.flat_map(shift => shift.shares)
  claim shifts.sum(shift => shift.owed_already.pay.units)
      + shares.sum(share => share.owed.pay.units)
    == shifts.sum(shift => shift.owed.pay.units)
  claim shifts.sum(shift => shift.owed_already.rest_minutes)
      + shares.sum(share => share.owed.rest_minutes)
    == shifts.sum(shift => shift.owed.rest_minutes)

  if shifts.size > 0 { shifts_add_up(shifts[..shifts.size - 1]) }
}

// An area that has no new reading is as loud as was recorded, so it can't be responsible.
pub proof fn only_remeasured_areas_are_responsible(
  corrected: WorkerCorrection,
  worker: Worker,
  site: Site,
  rest_day: RestDayMinutes,
) {
  require corrected.corrects(worker, site, rest_day)

  claim every share in corrected.shares { site.has_new_reading(share.area) }

  prove every i, shift in corrected.shifts {
    every share in shift.shares { site.has_new_reading(share.area) }
  } by {
    prove shift.corrects(worker.shifts[i], site)
    prove every stay in shift.stays { site.has_readings_of(stay, shift.date) }
    prove every stay in shift.stays {
      if stay.was_louder() { site.has_new_reading(stay.area) }
    }
  }
}
