import ./samples { three_db }

const osha = Formula {
  criterion_level: 90,
  criterion_minutes: 480,
  exchange_rate: 5,
  threshold: 80,
}

fn dose_of(formula: Formula, stays: [(Level, Minutes)]) -> Dose {
  Meter.new(formula).dose(stays.map(((level, minutes)) => Exposure { level, minutes }))
}

test "whole doublings are exact" {
  expect dose_of(three_db, [(85, 480)]) == 100
  expect dose_of(three_db, [(88, 240)]) == 100
  expect dose_of(three_db, [(82, 320), (91, 80)]) == 100
  expect dose_of(three_db, [(100, 15)]) == 100
  expect dose_of(osha, [(105, 60)]) == 100
}

test "a dose is rounded down" {
  expect dose_of(three_db, [(85, 479)]) == 99.79
  expect dose_of(three_db, [(86, 480)]) == 125.99
  expect dose_of(osha, [(92, 480)]) == 131.95
}

test "time below the threshold adds nothing, and time at it counts" {
  expect dose_of(osha, [(79.9, 480)]) == 0
  expect dose_of(osha, [(80, 480)]) == 25
  expect dose_of(osha, []) == 0
}

test "every exchange rate gives a meter that measures the loudest possible day" {
  exchange_rate = Level.units(each(30..=100))
  formula = Formula { criterion_level: 60, criterion_minutes: 1, exchange_rate }
  expected = 144_000.0 * F64(2).pow(100.0 / F64(exchange_rate))
  expect (F64(dose_of(formula, [(160, 1440)])) / expected - 1.0).abs() < 1e-10
}

// The weights depend on the exchange rate alone, so these are all that a meter can have.
test "every weight of every exchange rate agrees with the formula in floats" {
  step = each(30..=100)
  meter = Meter.new(Formula { ..three_db, exchange_rate: Level.units(step) })
  for tenths, weight in meter.weights {
    doublings = (F64(weight) / F64(meter.weights[0])).ln() / F64(2).ln()
    expect (doublings - F64(tenths) / F64(step)).abs() < 1e-12
  }
}

test "a dose agrees with the formula in floats" (formula: Formula, exposures: [Exposure; 3]) {
  var expected = 0.0
  for exposure in exposures {
    if exposure.level < formula.threshold { continue }
    doublings = (F64(exposure.level) - F64(formula.criterion_level)) / F64(formula.exchange_rate)
    allowed_minutes = F64(formula.criterion_minutes) / F64(2).pow(doublings)
    expected += 100.0 * F64(exposure.minutes) / allowed_minutes
  }

  dose = F64(Meter.new(formula).dose(exposures))
  expect expected * (1.0 - 1e-11) - 0.01 <= dose <= expected * (1.0 + 1e-11)
}
