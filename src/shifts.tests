import ./samples { factory, reading, shift, three_bands, three_db }

fn correct(worked: Shift) -> ShiftCorrection {
  Site { meter: Meter.new(three_db), bands: three_bands, areas: factory() }.correct_shift(worked)
}

test "a shift's dose combines its areas at their corrected levels" {
  corrected = correct(shift(10, [("press", 240), ("store", 240)], paid: 1.25, rest_credited: 5))
  expect corrected.stays[0]
    == Stay { area: "press", minutes: 240, reading: reading(20, 88), recorded: reading(1, 82) }
  expect corrected.dose == 150
  expect corrected.band.name == "noisy"
  expect corrected.owed == Owed { pay: 3.75, rest_minutes: 15 }
}

test "a shift before the machinery changed keeps the recorded level" {
  corrected = correct(shift(9, [("press", 240), ("store", 240)]))
  expect corrected.dose == 75
  expect corrected.owed == Owed {}
}

test "a shift that turns out quieter keeps what it was given" {
  corrected = correct(shift(10, [("pack", 480)], paid: 12, rest_credited: 60))
  expect corrected.band.name == "none"
  expect corrected.owed == Owed {}
}

test "a shift with no time in any area earns the lowest band" {
  expect correct(shift(10, [])).band.name == "none"
}

test "a shift with no level for one of its areas is refused" {
  expect correct(shift(10, [("press", 240), ("Press", 240)])) fails :unknown_area("Press")
  expect correct(shift(9, [("paint", 480)])) fails :no_reading("paint")
}
