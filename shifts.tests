import ./readings { Area }
import ./samples { area, factory, reading, share, shift, site_of }

fn correct(worked: Shift) -> ShiftCorrection { site_of(factory()).correct_shift(worked) }

test "a shift's dose combines its areas at their corrected levels" {
  corrected = correct(shift(10, [("press", 240), ("store", 240)], paid: 1.25, rest_credited: 5))
  expect corrected.stays[0]
    == Stay { area: "press", minutes: 240, reading: reading(20, 88), recorded: reading(1, 82) }
  expect corrected.dose == 150
  expect corrected.band.name == "noisy"
  expect corrected.owed == Owed { pay: 3.75, rest_minutes: 15 }
}

test "a shift before the machinery changed keeps the recorded level" {
  corrected = correct(shift(9, [("press", 240), ("store", 240)]))
  expect corrected.dose == 75
  expect corrected.owed == Owed {}
}

test "a shift that turns out quieter keeps what it was given" {
  corrected = correct(shift(10, [("pack", 480)], paid: 12, rest_credited: 60))
  expect corrected.band.name == "none"
  expect corrected.owed == Owed {}
}

test "a shift with no time is accepted in the first band, if that earns nothing" {
  expect correct(shift(10, [])).band.name == "none"
}

test "a shift with no level for one of its areas is refused" {
  expect correct(shift(10, [("press", 240), ("Press", 240)])) fails :unknown_area("Press")
  expect correct(shift(9, [("paint", each(1, 480))])) fails :no_reading("paint")
}

test "an area with 0 minutes needs no level, but it has to exist" {
  expect correct(shift(9, [("paint", 0)])).stays.is_empty()
  expect correct(shift(9, [("roof", 0)])) fails :unknown_area("roof")
}

test "back pay is shared by the dose that each louder area added" {
  // The press added 25% and the welding 16.67%. Packing was quieter, and the store is as it was.
  corrected = correct(shift(10, [("press", 80), ("weld", 80), ("pack", 40), ("store", 200)]))
  expect (corrected.recorded_dose, corrected.dose) == (83.33, 112.50)
  expect corrected.shares == [share("press", 3, 12), share("weld", 2, 8)]
  expect corrected.owed_already == Owed {}
}

test "no area is blamed for what was due on the recorded levels" {
  corrected = correct(shift(10, [("weld", 480)], paid: 1))
  expect corrected.owed_already == Owed { pay: 4, rest_minutes: 20 }
  expect corrected.shares == [share("weld", 7, 40)]
}

test "a shift that turns out quieter is only made up to its new band" {
  corrected = correct(shift(10, [("pack", 480), ("store", 240)]))
  expect (corrected.recorded_dose, corrected.dose) == (250, 100)
  expect corrected.owed_already == Owed { pay: 5, rest_minutes: 20 }
  expect corrected.shares.is_empty()
}

test "an area with no recorded level added all of its dose" {
  expect correct(shift(10, [("paint", 480)])).shares == [share("paint", 5, 20)]
}

test "an area that was found quieter than its first record isn't responsible, even before it" {
  areas: Map<Text, Area> = Map.of_pairs([("saw", area([reading(10, 95)], [reading(20, 85)], []))])
  site = site_of(areas)
  expect site.correct_shift(shift(9, [("saw", 480)])).shares.is_empty()
  expect site.correct_shift(shift(10, [("saw", 480)])).shares.is_empty()
}

test "a rise of under 0.01% that tips a shift into a band is responsible for it" {
  areas: Map<Text, Area> = Map.of_pairs([
    ("store", area([reading(1, 85)], [], [])),
    ("gate", area([reading(1, 84.9)], [reading(20, 85)], [])),
  ])
  expect site_of(areas).correct_shift(shift(10, [("store", 479), ("gate", 1)])).shares
    == [share("gate", 5, 20)]
}
