import ./samples { higher_bands, march, three_bands, three_db }

const strict = Formula { ..three_db, criterion_level: 82 }

test "each revision keeps what it leaves out, in whatever order they're listed" {
  var revisions: Revisions = [
    Revision { from: march(20), formula: three_db },
    Revision { from: march(10), formula: strict },
    Revision { from: march(11), bands: higher_bands },
    Revision { from: march(30), formula: strict, bands: [three_bands[0]] },
  ]
  if each(false, true) { revisions.reverse() }
  schedule = Schedule.new(three_db, three_bands, revisions)
  days = [1, 9, 10, 11, 19, 20, 29, 30, 31]
  expect days.map(day => schedule.on(march(day)).meter.formula.criterion_level)
    == [85, 85, 82, 82, 82, 85, 85, 82, 82]
  expect days.map(day => schedule.on(march(day)).bands.last()?.allowance)
    == [12, 12, 12, 14, 14, 14, 14, 0, 0]
}

test "a revised formula with no threshold has none" {
  own = Formula { ..three_db, threshold: 80 }
  schedule = Schedule.new(own, three_bands, [Revision { from: march(10), formula: three_db }])
  expect schedule.on(march(9)).meter.formula.threshold == 80
  expect schedule.on(march(10)).meter.formula.threshold == 0
}

test "two revisions can't share a date, even if they revise different things" {
  formula = Revision { from: march(10), formula: strict }
  bands = Revision { from: march(10), bands: higher_bands }
  expect Revisions.of([formula, Revision { ..bands, from: march(11) }, bands]) is none
}

test "a revision only ends rest that the bands before it earned" {
  no_rest: Bands = [three_bands[0]]
  first_day = Date.of(1, 1, 1) else panic("it's a date")
  expect revisions_ending_rest(no_rest, [Revision { from: march(10), bands: no_rest }]).is_empty()
  expect revisions_ending_rest(three_bands, [Revision { from: first_day, bands: no_rest }])
    == [first_day]
  expect revisions_ending_rest(no_rest, [
    Revision { from: march(12), bands: no_rest },
    Revision { from: march(11), formula: strict },
    Revision { from: march(10), bands: three_bands },
  ]) == [march(12)]
}
