// Decides which formula and bands were in force on a given day.
pub module

part proofs/terms

import time { Date }
import ./bands { Bands, earn_rest }
import ./dose { Formula, Meter }

// From the start of its date, each thing that it gives replaces the whole of what was in force.
pub data Revision { from: Date, formula: Formula? = none, bands: Bands? = none }
  where formula is not none or bands is not none, "needs a formula, bands or both"

// In any order. Two from one day would leave the pay to depend on which was listed first.
pub type Revisions = List<Revision>
  where every i in 0..it.size {
    every j in 0..i { it[i].from != it[j].from }
  }, "has two revisions from the same date"

// What a shift is measured and paid by.
pub data Terms { meter: Meter, bands: Bands }

// An agreement's terms for every day, made ready to judge many shifts.
pub type Schedule { first: Terms, revised: List<RevisedTerms> }
  claim every i in 0..@revised.size {
    every j in 0..i { @revised[j].from <= @revised[i].from }
  }

data RevisedTerms { from: Date, terms: Terms }

pub fn Schedule.new(formula: Formula, bands: Bands, revisions: Revisions = []) -> Schedule {
  claim every day: Date {
    result.on(day).meter == Meter.new(formula_on(day, formula, revisions))
  }

  claim every day: Date { result.on(day).bands == bands_on(day, bands, revisions) }

  var revised = revisions.map(revision => RevisedTerms {
    from: revision.from,
    terms: Terms {
      meter: Meter.new(formula_on(revision.from, formula, revisions)),
      bands: bands_on(revision.from, bands, revisions),
    },
  })

  revised.sort_by(entry => entry.from)
  schedule = Schedule { first: Terms { meter: Meter.new(formula), bands }, revised }
  prove every day: Date {
    schedule.on(day).meter.formula == formula_on(day, formula, revisions)
      and schedule.on(day).bands == bands_on(day, bands, revisions)
  } by {
    terms_last_until_revised(schedule, formula, bands, revisions, day)
  }

  prove every day: Date {
    schedule.on(day).meter == Meter.new(schedule.on(day).meter.formula)
  }

  schedule
}

pub fn Schedule.on(self, day: Date) -> read Terms {
  begun = @revised.partition_point(revised => revised.from <= day)
  if begun == 0 { @first } else { @revised[begun - 1].terms }
}

// The last formula that a revision had given by a day, or else the agreement's `own`.
pub fn formula_on(day: Date, own: Formula, revisions: Revisions) -> Formula {
  claim if revisions.all(revision => revision.formula is none or day < revision.from) {
    result == own
  }

  claim every revision in revisions {
    if revision.formula is some(formula)
        and revision.from <= day
        and revisions.all(
          other => other.formula is none or other.from <= revision.from or day < other.from
        ) {
      result == formula
    }
  }

  given = revisions.filter(revision => revision.from <= day and revision.formula is not none)
  given.max_by(revision => revision.from)?.formula else own
}

// And the same for the bands.
pub fn bands_on(day: Date, own: Bands, revisions: Revisions) -> Bands {
  claim if revisions.all(revision => revision.bands is none or day < revision.from) {
    result == own
  }

  claim every revision in revisions {
    if revision.bands is some(bands)
        and revision.from <= day
        and revisions.all(
          other => other.bands is none or other.from <= revision.from or day < other.from
        ) {
      result == bands
    }
  }

  given = revisions.filter(revision => revision.from <= day and revision.bands is not none)
  given.max_by(revision => revision.from)?.bands else own
}

// True if the last bands from before `day`, or else the agreement's `own`, earn some rest.
pub spec fn had_rest_before(day: Date, own: Bands, revisions: [Revision]) -> Bool {
  (if every revision in revisions { revision.bands is none or day <= revision.from } {
    earn_rest(own)
  })
    and every revision in revisions {
      if revision.bands is some(bands) and revision.from < day and every other in revisions {
        other.bands is none or other.from <= revision.from or day <= other.from
      } {
        earn_rest(bands)
      }
    }
}

pub spec fn Revision.ends_rest(self, own: Bands, revisions: [Revision]) -> Bool {
  @bands is some(bands) and not earn_rest(bands) and had_rest_before(@from, own, revisions)
}

// True if `days` has just the dates of the revisions that end all rest, from the earliest.
pub spec fn are_ends_of_rest(days: [Date], own: Bands, revisions: [Revision]) -> Bool {
  (every revision in revisions {
    days.has(revision.from) == revision.ends_rest(own, revisions)
  })
    and (every day in days { revisions.any(revision => revision.from == day) })
    and every i in 0..days.size {
      every j in 0..i { days[j] < days[i] }
    }
}

// Revised bands that leave out `rest_minutes` earn none, which is easy to do by mistake.
pub fn revisions_ending_rest(own: Bands, revisions: Revisions) -> List<Date> {
  claim are_ends_of_rest(result, own, revisions)
  claim rest_only_stops_on(result, own, revisions)

  by_date = revisions.sorted_by(revision => revision.from)
  prove every i in 0..by_date.size {
    every j in 0..i { by_date[j].from < by_date[i].from }
  }

  var days = List<Date>(), had_rest = earn_rest(own)
  for at, revision in by_date {
    invariant at == by_date.size or had_rest == had_rest_before(by_date[at].from, own, by_date)
    invariant every done in by_date[..at] { days.has(done.from) == done.ends_rest(own, by_date) }
    invariant every day in days { by_date[..at].any(done => done.from == day) }

    bands = revision.bands else continue
    if had_rest and not earn_rest(bands) { days.push(revision.from) }
    had_rest = earn_rest(bands)
  }

  prove every revision in revisions {
    had_rest_before(revision.from, own, revisions) == had_rest_before(revision.from, own, by_date)
  }

  proof ends_of_rest_miss_no_stop(days, own, revisions)
  days
}

// If rest can be earned on one day and not on a later one, one of `days` is between them.
pub spec fn rest_only_stops_on(days: [Date], own: Bands, revisions: Revisions) -> Bool {
  every early: Date {
    every late: Date {
      if early < late
          and earn_rest(bands_on(early, own, revisions))
          and not earn_rest(bands_on(late, own, revisions)) {
        days.any(day => early < day and day <= late)
      }
    }
  }
}
