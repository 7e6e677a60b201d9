// Shows that a worker's periods add up to that worker's totals.
part of periods

// Rule 10 for one worker: periods that have all of the shifts and all of the rest days add up.
pub proof fn periods_add_up(
  corrected: WorkerCorrection,
  worker: Worker,
  site: Site,
  rest_day: RestDayMinutes,
  periods: [PeriodTotal],
  figure: Figure,
) {
  require corrected.corrects(worker, site, rest_day)
  require count_days_in_order(periods, worker.rest_banked, rest_day)
  require every other: Figure {
    other is :rest_days
      or periods.sum(sum => sum.total().amount(other))
        == corrected.shifts.sum(shift => shift.total().amount(other))
  }

  claim periods.sum(sum => sum.total().amount(figure)) == corrected.total().amount(figure)

  shifts = corrected.shifts
  if figure is :rest_days {
    prove periods.sum(sum => sum.total().amount(:rest_minutes))
      == shifts.sum(shift => shift.total().amount(:rest_minutes))

    // These two spare the prover a long search.
    prove shifts.sum(shift => shift.total().amount(:rest_minutes))
      == corrected.total_without_rest_days().amount(:rest_minutes)
    prove periods.sum(sum => sum.total().amount(:rest_minutes))
      == periods.sum(sum => sum.owed.rest_minutes)

    prove periods.sum(sum => sum.owed.rest_minutes) == corrected.owed.rest_minutes
    prove periods.sum(sum => sum.new_rest_days) == corrected.new_rest_days
  }
}
