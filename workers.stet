// Corrects one worker's shifts, and adds them up into back pay and rest days.
pub module

part proofs/workers

import time { Date }
import ./bands { Owed }
import ./dose { Minutes }
import ./names { are_distinct, repeated_date }
import ./periods { PeriodTotal }
import ./shares { Share }
import ./shifts { MissingLevel, NoTime, Shift, ShiftCorrection, Site }
import ./totals { Total, add_up }

pub type RestDayMinutes = Minutes where it >= 1

pub data Worker {
  shifts: List<Shift>,
  rest_banked: Size = 0,  // Minutes of rest that were credited earlier, and not yet taken.
}

pub data WorkerCorrection {
  name: Text,
  owed: Owed,
  new_rest_days: Int,
  minutes_toward_next_rest_day: Int,
  owed_already: Owed,  // The part of `owed` that was due on the recorded levels too.
  shares: List<Share>,  // The rest of it, by the areas responsible.
  periods: List<PeriodTotal>? = none,  // From the earliest, if they were asked for.
  shifts: List<ShiftCorrection>,
}

pub fn WorkerCorrection.total(self) -> Total {
  claim result.is_made_of(@owed, @new_rest_days, @owed_already, @shares)

  Total { owed: @owed, new_rest_days: @new_rest_days, owed_already: @owed_already, shares: @shares }
}

// A shift that can't be corrected, and why.
pub data Refusal { worker: Text, date: Date, reason: Reason }
pub type Reason = repeated_shift | missing_level(MissingLevel) | no_time

Refusal is Shown {
  fn text(self) -> Text {
    problem = match @reason {
      :repeated_shift => "it's listed twice. Two shifts on one day each need their own name"
      :missing_level(:unknown_area(area)) => "there's no area called \"{area}\""
      :missing_level(:no_reading(area)) => "no reading of \"{area}\" applies that far back"
      :no_time => "it has no time in any area, but the first band would give it pay or rest"
    }

    "{@worker}'s shift on {@date}: {problem}"
  }
}

pub fn correct_worker(
  site: Site,
  rest_day: RestDayMinutes,
  name: Str,
  worker: Worker,
) -> WorkerCorrection fails Refusal {
  claim succeeds == worker.can_be_corrected(site)
  claim if succeeds {
    result.name == name and result.corrects(worker, site, rest_day)
  }

  claim if succeeds {
    every i, shift in worker.shifts { result.shifts[i] == site.correct_shift(shift) }
  }

  if repeated_date(worker.shifts) is some(date) {
    fail Refusal { worker: name, date, reason: :repeated_shift }
  }

  shifts = worker.shifts.map(shift => {
    site.correct_shift(shift) catch problem {
      reason: Reason = match problem {
        MissingLevel(missing) => :missing_level(missing)
        NoTime(_) => :no_time
      }

      fail Refusal { worker: name, date: shift.date, reason }
    }
  })

  sum = add_up(shifts, shift => shift.total())
  prove sum.amount(:pay) >= 0 and sum.amount(:rest_minutes) >= 0
  Total { owed, owed_already, shares, .. } = take sum
  rest = worker.rest_banked + owed.rest_minutes
  WorkerCorrection {
    name,
    owed,
    new_rest_days: rest / rest_day - worker.rest_banked / rest_day,
    minutes_toward_next_rest_day: rest % rest_day,
    owed_already,
    shares,
    shifts,
  }
}

pub spec fn Worker.can_be_corrected(self, site: Site) -> Bool {
  are_distinct(@shifts) and every shift in @shifts { site.can_correct(shift) }
}

// All that holds of a corrected worker.
pub spec fn WorkerCorrection.corrects(
  self,
  worker: Worker,
  site: Site,
  rest_day: RestDayMinutes,
) -> Bool {
  @settles(worker)
    and (every i, shift in worker.shifts { @shifts[i].corrects(shift, site) })
    and @counts_rest_days(worker, rest_day)
    and @total_without_rest_days().is_sum_of(@shifts.map(shift => shift.total()))
    and @total().is_accounted_for()
}

// Rest days come from the worker's minutes as a whole, so they're no sum of the shifts' own.
pub spec fn WorkerCorrection.total_without_rest_days(self) -> Total {
  Total { ..@total(), new_rest_days: 0 }
}

// Only days that the new minutes complete are new, and no minute is lost between days.
pub spec fn WorkerCorrection.counts_rest_days(
  self,
  worker: Worker,
  rest_day: RestDayMinutes,
) -> Bool {
  days = worker.rest_banked / rest_day + @new_rest_days
  days * rest_day + @minutes_toward_next_rest_day == worker.rest_banked + @owed.rest_minutes
    and 0 <= @minutes_toward_next_rest_day < rest_day
    and @new_rest_days >= 0
}

// Rules 4 and 5: each shift is settled once and by itself, so nothing is taken back.
pub spec fn WorkerCorrection.settles(self, worker: Worker) -> Bool {
  @shifts.size == worker.shifts.size
    and (every i, shift in worker.shifts { @shifts[i].settles(shift) })
    and are_distinct(worker.shifts)
    and @owed.pay >= 0
    and @owed.rest_minutes >= 0
}
