import ./samples { area, march, reading }

test "a new reading reaches back to the day of the last machine change, and no further" {
  press = area([reading(1, 84)], [reading(20, 91)], [10, 25, 5])
  expect press.reach(reading(20, 91)) == :machine_change(march(10))
  expect press.reading_on(march(9)) == reading(1, 84)
  expect press.reading_on(march(10)) == reading(20, 91)
  expect press.reading_on(march(20)) == reading(20, 91)
}

test "with no machine change, a new reading replaces every older one" {
  press = area([reading(5, 84), reading(10, 95)], [reading(20, 91)], [])
  expect press.reach(reading(20, 91)) == :unlimited
  expect press.reading_on(march(each(1, 5, 12))) == reading(20, 91)
  expect press.recorded_on(march(12)) == reading(10, 95)
}

test "a reading on the day of a change measured the new machinery" {
  press = area([reading(1, 84)], [reading(20, 91)], [20])
  expect press.reach(reading(20, 91)) == :machine_change(march(20))
  expect press.reading_on(march(19)) == reading(1, 84)
  expect press.reading_on(march(20)) == reading(20, 91)
}

test "a new reading stops after the new reading before it" {
  press = area([], [reading(20, 91), reading(10, 88)], [10])
  expect press.reach(reading(20, 91)) == :earlier_reading(march(10))
  expect press.reading_on(march(10)) == reading(10, 88)
  expect press.reading_on(march(11)) == reading(20, 91)
}

test "a reading stays in force until the next, and a new one wins a tie" {
  press = area([reading(10, 84), reading(20, 80)], [reading(10, 91)], [])
  expect press.reading_on(march(each(10, 11, 19))) == reading(10, 91)
  expect press.reading_on(march(20)) == reading(20, 80)
}

test "the first record of new machinery reaches back to the change, and no further" {
  press = area([reading(25, 95), reading(10, 84), reading(20, 80)], [reading(10, 91)], [15])
  expect press.reading_on(march(each(10, 11, 14))) == reading(10, 91)
  expect press.recorded_on(march(14)) == reading(10, 84)
  expect press.reading_on(march(each(15, 19, 20))) == reading(20, 80)
  expect press.recorded_on(march(15)) == reading(20, 80)
}

test "a new reading of the machinery keeps a later record from applying, but not from the file" {
  press = area([reading(1, 84), reading(20, 80)], [reading(10, 91)], [5])
  expect press.reading_on(march(each(5, 15))) == reading(10, 91)
  expect press.recorded_on(march(each(5, 15))) == reading(20, 80)
}

test "a day that no reading can reach has no level" {
  expect area([], [], []).reading_on(march(1)) is none
  expect area([reading(15, 84)], [reading(20, 91)], [10]).reading_on(march(9)) is none
}

test "one list can't have two readings on a date" {
  expect Readings.of([reading(1, 84), reading(2, 85), reading(1, 86)]) is none
}
