// Shows that the terms stay as they are from one revision to the next, and so rest only stops at
// one.
part of terms

proof fn terms_last_until_revised(
  schedule: Schedule,
  formula: Formula,
  bands: Bands,
  revisions: Revisions,
  day: Date,
) {
  require schedule.first.meter.formula == formula, schedule.first.bands == bands
  require every revision in revisions { schedule.revised.any(entry => entry.from == revision.from) }
  require every entry in schedule.revised {
    entry.terms.meter.formula == formula_on(entry.from, formula, revisions)
      and entry.terms.bands == bands_on(entry.from, bands, revisions)
  }

  claim schedule.on(day).meter.formula == formula_on(day, formula, revisions)
  claim schedule.on(day).bands == bands_on(day, bands, revisions)

  begun = schedule.revised.partition_point(revised => revised.from <= day)
  prove every i, entry in schedule.revised { (entry.from <= day) == (i < begun) }
  if begun == 0 {
    prove every revision in revisions { day < revision.from }
    return
  }

  last = schedule.revised[begun - 1].from
  prove every entry in schedule.revised { (entry.from <= day) == (entry.from <= last) }
  prove every revision in revisions { (revision.from <= day) == (revision.from <= last) }
  same_revisions_give_the_same_terms(formula, bands, revisions, day, last)
}

proof fn same_revisions_give_the_same_terms(
  formula: Formula,
  bands: Bands,
  revisions: Revisions,
  day: Date,
  other: Date,
) {
  require every revision in revisions { (revision.from <= day) == (revision.from <= other) }

  claim formula_on(day, formula, revisions) == formula_on(other, formula, revisions)
  claim bands_on(day, bands, revisions) == bands_on(other, bands, revisions)

  filter_same(
    revisions,
    r => r.from <= day and r.formula is not none,
    r => r.from <= other and r.formula is not none,
  )
  filter_same(
    revisions,
    r => r.from <= day and r.bands is not none,
    r => r.from <= other and r.bands is not none,
  )
}

proof fn ends_of_rest_miss_no_stop(days: [Date], own: Bands, revisions: Revisions) {
  require are_ends_of_rest(days, own, revisions)

  claim rest_only_stops_on(days, own, revisions)

  prove every early: Date {
    every late: Date {
      if early < late
          and earn_rest(bands_on(early, own, revisions))
          and not earn_rest(bands_on(late, own, revisions)) {
        days.any(day => early < day and day <= late)
      }
    }
  } by {
    some_revision_ended_rest(own, revisions, early, late)
  }
}

proof fn some_revision_ended_rest(own: Bands, revisions: Revisions, early: Date, late: Date) {
  require early < late
  require earn_rest(bands_on(early, own, revisions)), not earn_rest(bands_on(late, own, revisions))

  claim revisions.any(revision => {
    early < revision.from and revision.from <= late and revision.ends_rest(own, revisions)
  })

  // It's the first of those between the two days that earn none.
  without_rest = revisions.filter(revision => {
    early < revision.from
      and revision.from <= late
      and revision.bands is some(bands)
      and not earn_rest(bands)
  })

  given = revisions.filter(revision => revision.from <= late and revision.bands is not none)
  last = given.max_by(revision => revision.from) else return
  prove last.bands == bands_on(late, own, revisions)
  prove early < last.from
  prove without_rest.has(last)
  first = without_rest.min_by(revision => revision.from) else return
  prove first.ends_rest(own, revisions)
}
