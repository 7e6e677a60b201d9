// Shows that the terms stay as they are from one revision to the next.
part of terms

proof fn terms_last_until_revised(
  schedule: Schedule,
  formula: Formula,
  bands: Bands,
  revisions: Revisions,
  day: Date,
) {
  require schedule.first.meter.formula == formula, schedule.first.bands == bands
  require every revision in revisions { schedule.revised.any(entry => entry.from == revision.from) }
  require every entry in schedule.revised {
    entry.terms.meter.formula == formula_on(entry.from, formula, revisions)
      and entry.terms.bands == bands_on(entry.from, bands, revisions)
  }

  claim schedule.on(day).meter.formula == formula_on(day, formula, revisions)
  claim schedule.on(day).bands == bands_on(day, bands, revisions)

  begun = schedule.revised.partition_point(revised => revised.from <= day)
  prove every i, entry in schedule.revised { (entry.from <= day) == (i < begun) }
  if begun == 0 {
    prove every revision in revisions { day < revision.from }
    return
  }

  last = schedule.revised[begun - 1].from
  prove every entry in schedule.revised { (entry.from <= day) == (entry.from <= last) }
  prove every revision in revisions { (revision.from <= day) == (revision.from <= last) }
  same_revisions_give_the_same_terms(formula, bands, revisions, day, last)
}

proof fn same_revisions_give_the_same_terms(
  formula: Formula,
  bands: Bands,
  revisions: Revisions,
  day: Date,
  other: Date,
) {
  require every revision in revisions { (revision.from <= day) == (revision.from <= other) }

  claim formula_on(day, formula, revisions) == formula_on(other, formula, revisions)
  claim bands_on(day, bands, revisions) == bands_on(other, bands, revisions)

  filter_same(
    revisions,
    r => r.from <= day and r.formula is not none,
    r => r.from <= other and r.formula is not none,
  )
  filter_same(
    revisions,
    r => r.from <= day and r.bands is not none,
    r => r.from <= other and r.bands is not none,
  )
}
