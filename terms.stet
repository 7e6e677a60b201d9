// Decides which formula and bands were in force on a given day.
pub module

import time { Date }
import ./bands { Bands }
import ./dose { Formula, Meter }

// From the start of its date, each thing that it gives replaces the whole of what was in force.
pub data Revision { from: Date, formula: Formula? = none, bands: Bands? = none }
  where formula is not none or bands is not none, "needs a formula, bands or both"

// In any order. Two from one day would leave the pay to depend on which was listed first.
pub type Revisions = List<Revision>
  where every i in 0..it.size {
    every j in 0..i { it[i].from != it[j].from }
  }, "has two revisions from the same date"

// What a shift is measured and paid by.
pub data Terms { meter: Meter, bands: Bands }

// An agreement's terms for every day, made ready to judge many shifts.
pub type Schedule { first: Terms, revised: List<RevisedTerms> }  // From the earliest.

data RevisedTerms { from: Date, terms: Terms }

pub fn Schedule.new(formula: Formula, bands: Bands, revisions: Revisions = []) -> Schedule {
  revised = revisions.sorted_by(revision => revision.from).map(revision => RevisedTerms {
    from: revision.from,
    terms: Terms {
      meter: Meter.new(formula_on(revision.from, formula, revisions)),
      bands: bands_on(revision.from, bands, revisions),
    },
  })

  Schedule { first: Terms { meter: Meter.new(formula), bands }, revised }
}

pub fn Schedule.on(self, day: Date) -> read Terms {
  begun = @revised.partition_point(revised => revised.from <= day)
  if begun == 0 { @first } else { @revised[begun - 1].terms }
}

// The last formula that a revision had given by a day, or else the agreement's `own`.
pub fn formula_on(day: Date, own: Formula, revisions: Revisions) -> Formula {
  given = revisions.filter(revision => revision.from <= day and revision.formula is not none)
  given.max_by(revision => revision.from)?.formula else own
}

// And the same for the bands.
pub fn bands_on(day: Date, own: Bands, revisions: Revisions) -> Bands {
  given = revisions.filter(revision => revision.from <= day and revision.bands is not none)
  given.max_by(revision => revision.from)?.bands else own
}
