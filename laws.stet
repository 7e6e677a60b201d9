// The rules that compare two corrections, each of which is proved of `correct` itself.
part of backpay

// Rule 8: a case that's accepted gets the same answer without its `as_of`.
pub proof fn as_of_changes_no_answer(case: Case) {
  claim if correct(case) returns dated {
    correct(Case { ..case, as_of: none }) returns undated and undated == dated
  }
}

// Where a shift is in a case, and so in its correction too.
pub spec data Position { worker: Size, shift: Size }

pub spec fn Case.shift_at(self, position: Position) -> Shift? {
  (try @workers.entry_list().get(position.worker)).value.shifts.get(position.shift)
}

// Rule 2, for what's returned: more time in a louder area never lowers a shift's dose, nor what it
// earns. The two shifts may be in one case, or in two that differ only in their workers.
pub proof fn more_time_in_a_louder_area(
  first: Case,
  second: Case,
  at: Position,
  other: Position,
  move: Move,
) {
  require first.agreement == second.agreement, identical(first.areas, second.areas)
  require first.survey_days == second.survey_days
  require first.shift_at(at) is some(before)
    and second.shift_at(other) is some(after)
    and after.is_after(move, before)
    and first.site().is_toward_noise(move, before.date)

  claim if correct(first) returns one and correct(second) returns two {
    was = one.workers[at.worker].shifts[at.shift]
    now = two.workers[other.worker].shifts[other.shift]
    was.dose <= now.dose
      and was.band.allowance <= now.band.allowance
      and was.band.rest_minutes <= now.band.rest_minutes
  }

  before = first.shift_at(at) else return
  after = second.shift_at(other) else return
  if correct(first) returns one and correct(second) returns two {
    was = one.workers[at.worker].shifts[at.shift]
    now = two.workers[other.worker].shifts[other.shift]
    a_louder_shift_has_no_less_dose(first.site(), before, after, move, was, now)
    a_higher_dose_never_earns_less(first.agreement.bands_on(before.date), was.dose, now.dose)
  }
}

// Rule 9: a shift gets just what it would in a case that had only the terms in force on its date.
// That case may have any other shifts, or none.
pub proof fn a_shift_gets_the_terms_of_its_day(
  case: Case,
  unrevised: Case,
  at: Position,
  other: Position,
) {
  require unrevised.agreement.revisions.is_empty(), identical(case.areas, unrevised.areas)
  require case.survey_days == unrevised.survey_days
  require case.shift_at(at) is some(shift)
    and unrevised.shift_at(other) is some(same)
    and identical(shift, same)
    and unrevised.agreement.formula == case.agreement.formula_on(shift.date)
    and unrevised.agreement.bands == case.agreement.bands_on(shift.date)

  claim if correct(case) returns one and correct(unrevised) returns two {
    one.workers[at.worker].shifts[at.shift] == two.workers[other.worker].shifts[other.shift]
  }

  shift = case.shift_at(at) else return
  if correct(case) returns one and correct(unrevised) returns two {
    prove unrevised.agreement.formula_on(shift.date) == unrevised.agreement.formula
    prove unrevised.agreement.bands_on(shift.date) == unrevised.agreement.bands
    prove case.site().schedule.on(shift.date) == unrevised.site().schedule.on(shift.date)
    prove one.workers[at.worker].shifts[at.shift] == case.site().correct_shift(shift)
    prove two.workers[other.worker].shifts[other.shift] == unrevised.site().correct_shift(shift)
    only_its_days_terms_matter(case.site(), unrevised.site(), shift)
  }
}

// Rule 11: no shift gets a lower dose, or less pay or rest, with `survey_days` than without it.
pub proof fn surveys_never_lower_a_shift(case: Case, at: Position) {
  require case.shift_at(at) is not none

  spec ungrouped = Case { ..case, survey_days: none }
  claim if correct(ungrouped) returns one and correct(case) returns two {
    two.workers[at.worker].shifts[at.shift].is_no_worse_than(
      one.workers[at.worker].shifts[at.shift]
    )
  }

  shift = case.shift_at(at) else return
  if correct(ungrouped) returns one and correct(case) returns two {
    was = one.workers[at.worker].shifts[at.shift]
    now = two.workers[at.worker].shifts[at.shift]
    prove ungrouped.site().schedule.on(shift.date) == case.site().schedule.on(shift.date)
    grouping_never_lowers_a_shift(ungrouped.site(), case.site(), shift, was, now)
  }
}

// A `survey_days` of 1 is the same as none.
pub proof fn one_day_surveys_change_no_answer(case: Case) {
  claim if correct(Case { ..case, survey_days: none }) returns plain
      and correct(Case { ..case, survey_days: 1 }) returns one_day {
    one_day == plain
  }
}
