// Corrects workers' noise allowances after a new survey. This is the library's entry point: build a
// Case, and pass it to `correct` or `correct_by_period`. It reads and writes nothing.
pub module

part claims, laws, proofs/backpay

import json { Json }
import time { Date }
import ./bands { Bands, Owed, a_higher_dose_never_earns_less, band_for }
import ./dates { LateDate, ends_by, late_date }
import ./dose { Formula, Meter }
import ./names { AlikeWorkers, alike_workers, are_alike, none_are_alike }
import ./periods {
  PeriodLength, PeriodTotal, divide, is_divided, is_total_by_period, periods_add_up,
  total_by_period,
}
import ./reading_lists {
  are_new_readings_of, are_readings_before_records, new_readings, outdated_readings,
  readings_before_records,
}
import ./readings { Area }
import ./shares { Share }
import ./shifts {
  Move, Shift, ShiftCorrection, Site, Stay, a_louder_shift_has_no_less_dose,
  grouping_never_lowers_a_shift, only_its_days_terms_matter,
}
import ./surveys { SurveyDays, group_into_surveys }
import ./terms {
  Revisions, Schedule, are_ends_of_rest, bands_on, formula_on, rest_only_stops_on,
  revisions_ending_rest,
}
import ./totals { Figure, Total, add_up }
import ./workers {
  Refusal, RestDayMinutes, Worker, WorkerCorrection, correct_worker,
  only_remeasured_areas_are_responsible,
}

pub data Agreement {
  formula: Formula,  // This and the bands apply until a revision replaces them.
  bands: Bands,
  rest_day_minutes: RestDayMinutes,
  revisions: Revisions = [],
}

pub fn Agreement.formula_on(self, day: Date) -> Formula { formula_on(day, @formula, @revisions) }
pub fn Agreement.bands_on(self, day: Date) -> Bands { bands_on(day, @bands, @revisions) }

// Areas and workers are by name.
pub data Case is Json {
  as_of: Date? = none,  // The last day that the case covers. Without it, any date is believed.
  survey_days: SurveyDays? = none,  // How long one survey may last. Without it, a day.
  agreement: Agreement,
  areas: Map<Text, Area>,
  workers: Map<Text, Worker>,
}

pub fn Case.days_in_a_survey(self) -> SurveyDays { @survey_days else 1 }

// What a correction lists about the readings.
pub type NewReading = reading_lists.NewReading
pub type OutdatedReading = reading_lists.OutdatedReading
pub type ReadingBeforeRecord = reading_lists.ReadingBeforeRecord

pub data Correction is Json {
  owed: Owed,
  new_rest_days: Int,
  owed_already: Owed,  // The part of `owed` that was due on the recorded levels too.
  shares: List<Share>,  // The rest of it, by the areas responsible.
  periods: List<PeriodTotal>? = none,  // From the earliest, if they were asked for.
  new_readings: List<NewReading>,
  outdated_readings: List<OutdatedReading>,
  revisions_ending_rest: List<Date> = [],                   // From the earliest.
  readings_before_records: List<ReadingBeforeRecord> = [],  // In the order of `new_readings`.
  workers: List<WorkerCorrection>,
}

// Fails for a date after `as_of`, or else for two workers with alike names, or else for the first
// worker who has a shift that can't be corrected. It names their repeated shift if they have one,
// and otherwise the first such shift that they list.
pub fn correct(case: Case) -> Correction fails LateDate | AlikeWorkers | Refusal {
  claim succeeds == case.can_be_corrected()
  claim if succeeds { case.is_corrected_by(result.workers, case.site()) }
  claim if succeeds {
    every i, entry in case.workers.entry_list() {
      every j, shift in entry.value.shifts {
        result.workers[i].shifts[j] == case.site().correct_shift(shift)
      }
    }
  }

  claim if succeeds { case.has_its_rules_kept_by(result.workers) }
  claim if succeeds { result.totals_its_workers() }
  claim if succeeds { case.has_new_readings_for(result.shares) }
  claim if succeeds { result.lists_the_readings_and_revisions_of(case) }

  // This comes first, since a mistyped date can also leave some shift without a level.
  if case.as_of is some(as_of)
      and late_date(as_of, case.agreement.revisions, case.areas, case.workers) is some(late) {
    fail late
  }

  if alike_workers(case.workers.keys()) is some(alike) { fail alike }

  site = case.site()
  rest_day = case.agreement.rest_day_minutes
  workers =
    case.workers.entry_list().map(entry => correct_worker(site, rest_day, entry.key, entry.value))

  proof corrected_workers_keep_the_rules(case, site, workers)

  Total { owed, new_rest_days, owed_already, shares } = add_up(workers, worker => worker.total())
  Correction {
    owed,
    new_rest_days,
    owed_already,
    shares,
    new_readings: new_readings(site.areas),
    outdated_readings: outdated_readings(workers),
    revisions_ending_rest: revisions_ending_rest(case.agreement.bands, case.agreement.revisions),
    readings_before_records: readings_before_records(case.areas),
    workers,
  }
}

// The same as `correct`, with the `periods` of the case and of each worker filled in.
pub fn correct_by_period(case: Case, length: PeriodLength) -> Correction
    fails LateDate | AlikeWorkers | Refusal {
  // Rule 10: asking for periods changes nothing else.
  claim if succeeds { result.only_adds_periods_to(correct(case)) }
  claim if correct(case) returns _ { succeeds }

  claim if succeeds {
    every i, entry in case.workers.entry_list() {
      is_divided(result.workers[i], length, entry.value, case.agreement.rest_day_minutes)
    }
  }

  claim if succeeds { result.totals_its_workers_periods() }

  var correction = correct(case)
  spec plain = correction
  banked = case.workers.map((_, worker) => worker.rest_banked)
  rest_day = case.agreement.rest_day_minutes
  spec entries = case.workers.entry_list()
  prove every i, worker in plain.workers {
    every j, shift in worker.shifts { shift.has_no_part_of_nothing() }
  } by {
    prove shift.corrects(entries[i].value.shifts[j], case.site())
  }

  for i, edit worker in correction.workers {
    invariant correction.only_adds_periods_to(plain)
    invariant every done in 0..i {
      is_divided(correction.workers[done], length, entries[done].value, rest_day)
    }

    periods = divide(worker.shifts, length, banked[i], rest_day)
    prove every figure: Figure {
      periods.sum(sum => sum.total().amount(figure)) == worker.total().amount(figure)
    } by {
      periods_add_up(plain.workers[i], entries[i].value, case.site(), rest_day, periods, figure)
    }

    worker.periods = periods
  }

  parts = correction.workers.flat_map(worker => worker.periods else [])
  prove every figure: Figure {
    parts.sum(part => part.total().amount(figure)) == correction.total().amount(figure)
  } by {
    workers_periods_add_up(correction.workers, figure)
  }

  correction.periods = total_by_period(parts)
  correction
}

// What the case's shifts are judged by.
pub fn Case.site(self) -> Site {
  claim every day: Date { result.schedule.on(day).bands == @agreement.bands_on(day) }
  claim every day: Date {
    result.schedule.on(day).meter == Meter.new(@agreement.formula_on(day))
  }

  claim identical(result.areas, group_into_surveys(@areas, @days_in_a_survey()))
  claim every name: Text { result.areas.has(name) == @areas.has(name) }
  claim every name, area in @areas {
    result.areas.get(name) is some(surveyed)
      and surveyed.area == area
      and surveyed.days == (@survey_days else 1)
  }

  schedule = Schedule.new(@agreement.formula, @agreement.bands, @agreement.revisions)
  Site { schedule, areas: group_into_surveys(@areas, @days_in_a_survey()) }
}
