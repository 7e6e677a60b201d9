import ./samples { area, march, reading }

// The day of each survey's first reading, and of its loudest.
fn grouped(measured: Area, days: SurveyDays) -> List<(Int, Int)> {
  surveys_of(measured, days)
    .map(survey => (Int(survey.first.date.day), Int(survey.loudest.date.day)))
}

test "a survey's days count from its first reading, and the next reading begins another" {
  press = area([], [reading(17, 89), reading(10, 84), reading(16, 86), reading(23, 90)], [])
  expect grouped(press, 1) == [(10, 10), (16, 16), (17, 17), (23, 23)]
  expect grouped(press, 6) == [(10, 10), (16, 17), (23, 23)]
  expect grouped(press, 7) == [(10, 16), (17, 23)]
  expect grouped(press, 8) == [(10, 17), (23, 23)]
  expect grouped(press, 31) == [(10, 23)]
}

test "a survey's days run on past the end of a month or a year" {
  first = Reading { date: Date.of(2025, 12, 31) else panic("it's a date"), level: 84 }
  last = Reading { date: Date.of(2026, 1, 30) else panic("it's a date"), level: 88 }
  expect grouped(area([], [first, last], []), 30) == [(31, 31), (30, 30)]
  expect grouped(area([], [first, last], []), 31) == [(31, 30)]
}

test "on a tie, a survey's loudest is the earliest of them" {
  expect grouped(area([], [reading(12, 88), reading(11, 88), reading(10, 84)], []), 7) == [(10, 11)]
}

test "a machine change ends a survey, and the next has all of its days" {
  new: Readings = [reading(10, 84), reading(12, 86), reading(18, 88)]
  expect grouped(area([], new, [each(11, 12)]), 7) == [(10, 10), (12, 18)]
  expect grouped(area([], new, [each(10, 13)]), 7) == [(10, 12), (18, 18)]
}

test "recorded readings are in no survey, and end none" {
  expect grouped(area([reading(9, 99)], [], []), 7).is_empty()
  press = area([reading(9, 99), reading(11, 99)], [reading(10, 84), reading(16, 86)], [])
  expect grouped(press, 7) == [(10, 16)]
}

test "a survey's loudest applies wherever one of its readings would have, and nowhere else" {
  recorded: Readings = [reading(1, 80), reading(11, 99), reading(20, 70)]
  press =
    SurveyedArea.new(area(recorded, [reading(10, 84), reading(12, 88), reading(14, 86)], [5]), 7)
  expect press.grouped_reading_on(march(4)) == reading(1, 80)
  expect press.grouped_reading_on(march(each(5..20))) == reading(12, 88)
  expect press.grouped_reading_on(march(20)) == reading(20, 70)
}

test "a louder reading doesn't cross a machine change, in either direction" {
  (before, after) = each((reading(10, 84), reading(12, 91)), (reading(10, 91), reading(12, 84)))
  press = SurveyedArea.new(area([], [before, after], [11]), 7)
  expect press.grouped_reading_on(march(each(1, 10))) == before
  expect press.grouped_reading_on(march(each(11, 12, 13))) == after
}

test "a survey's loudest reaches back as far as its first, and replaces the others" {
  new: Readings = [
    reading(2, 80),
    reading(10, 84),
    reading(12, 88),
    reading(13, 86),
    reading(15, 85),
  ]
  press = SurveyedArea.new(area([], new, [14]), 7)
  expect new.map(taken => press.grouped_reach(taken)) == [
    :unlimited,
    :replaced_by(march(12)),
    :earlier_reading(march(2)),
    :replaced_by(march(12)),
    :machine_change(march(14)),
  ]
}

test "a longer survey can leave a day quieter, since the next one begins later" {
  press = area([], [reading(10, 84), reading(12, 84), reading(13, 91)], [])
  expect SurveyedArea.new(press, 2).grouped_reading_on(march(12)) == reading(13, 91)
  expect SurveyedArea.new(press, 3).grouped_reading_on(march(12)) == reading(10, 84)
}
