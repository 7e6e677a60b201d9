// Combines time spent at several noise levels into one dose:
//
//   100% × Σ minutes × 2^((level − criterion level) ÷ exchange rate) ÷ criterion minutes
//
// Bands begin at exact doses, so the sum is in integers. Four hours at one exchange rate above an
// eight-hour criterion must come to 100.00%, and not a rounding error less.
pub module

part proofs/dose

import ./readings { Level }

pub type Dose = Decimal(2) where it >= 0  // In percent.
pub type Minutes = Int where 0 <= it <= 24 * 60

// These ranges hold every formula in common use, and keep the largest dose within a Dose.
pub type CriterionLevel = Level where 60 <= it <= 120
pub type CriterionMinutes = Minutes where it >= 1
pub type ExchangeRate = Level where 3 <= it <= 10

pub data Formula {
  criterion_level: CriterionLevel,  // This level for criterion_minutes is a dose of 100%.
  criterion_minutes: CriterionMinutes,
  exchange_rate: ExchangeRate,  // The rise in dB that doubles a dose.
  threshold: Level = 0,         // Time below this level adds nothing.
} where threshold <= criterion_level, "has a threshold above its criterion level"

pub data Exposure { level: Level, minutes: Minutes }

const level_count = 1601           // Each tenth of a dB that a Level can be.
const weight_at_silence = 1 << 40  // This gives every weight 12 significant digits.

// What a minute at each level counts for, by tenths of a dB.
type Weights = List<i128> where it.size == level_count and it[0] > 0 and it.is_sorted()

// A formula, made ready to measure many shifts.
pub type Meter { pub readonly formula: Formula, weights: Weights }
  claim every tenths in @formula.exchange_rate.units..level_count {
    @weights[tenths] == 2 * @weights[tenths - @formula.exchange_rate.units]
  }

pub fn Meter.new(formula: Formula) -> Meter {
  claim result.formula == formula

  // Only the first doubling is rounded. The rest repeat it, so whole doublings are exact.
  step = formula.exchange_rate.units
  var weights = List<i128>()
  for tenths in 0..level_count {
    weights.push(
      if tenths < step { first_doubling(tenths, step) } else { 2 * weights[tenths - step] }
    )
  }

  Meter { formula, weights }
}

fn first_doubling(tenths: Int, step: Int) -> Int {
  weight = F64(weight_at_silence) * F64(2).pow(F64(tenths) / F64(step))
  weight.round().to_int() else panic("a weight in the first doubling is below 2^41")
}

fn Meter.weight(self, level: Level) -> i128 {
  if level < @formula.threshold { 0 } else { @weights[level.units] }
}

// What some minutes at a level count for. A dose is in proportion to the sum of these.
pub spec fn Meter.energy(self, level: Level, minutes: Int) -> Int { @exact_weight(level) * minutes }

// This and `full_energy` repeat the code on purpose, so that a slip there can't change the claims.
spec fn Meter.exact_weight(self, level: Level) -> Int {
  if @formula.threshold <= level { @weights[level.units] } else { 0 }
}

// The dose that this much energy makes, in hundredths of a percent.
pub spec fn Meter.dose_units(self, energy: Int) -> Int { energy * 10_000 / @full_energy() }

spec fn Meter.exact_energy_of(self, exposure: Exposure) -> Int {
  @energy(exposure.level, exposure.minutes)
}

spec fn Meter.exact_energy(self, exposures: [Exposure]) -> Int {
  exposures.sum(exposure => @exact_energy_of(exposure))
}

// The energy of a 100% dose.
spec fn Meter.full_energy(self) -> Int {
  claim result > 0

  @weights[@formula.criterion_level.units] * @formula.criterion_minutes
}

fn Meter.criterion_energy(self) -> i128 {
  @weights[@formula.criterion_level.units] * @formula.criterion_minutes
}

// The dose is rounded down, so it reaches a band only if the unrounded dose does.
pub fn Meter.dose(self, exposures: [Exposure]) -> Dose {
  claim result.units == @dose_units(@exact_energy(exposures))

  energy = exposures.sum(exposure => @weight(exposure.level) * exposure.minutes)
  Dose.units(Int(energy * 10_000 / @criterion_energy()))
}

// What an exposure adds to a dose, beyond the same minutes at a former level. It's rounded up,
// because the smallest rise can still be the one that takes a shift into the next band.
pub fn Meter.added_dose(self, exposure: Exposure, former: Level?) -> Dose {
  claim result.units == @added_units(exposure.level, exposure.minutes, former)
  claim if result > 0 { exposure.minutes > 0 }
  claim if result > 0 and former is some(level) { level < exposure.level }

  if former is some(level) and exposure.level <= level { return 0 }
  former_weight = if former is some(level) { @weight(level) } else { 0 }
  energy = (@weight(exposure.level) - former_weight) * exposure.minutes
  added =
    (energy * 10_000).div_round(@criterion_energy(), :ceiling) else panic("weights are positive")
  Dose.units(Int(added))
}

pub spec fn Meter.added_units(self, level: Level, minutes: Minutes, former: Level?) -> Int {
  before = if former is some(former_level) { @energy(former_level, minutes) } else { 0 }
  (max(@energy(level, minutes) - before, 0) * 10_000).ceil_div(@full_energy())
}

// The other claims take a meter's weights as they find them. These three tie them to its formula.
pub proof fn the_criterion_is_a_full_dose(meter: Meter) {
  spec formula = meter.formula

  claim meter.dose_units(meter.energy(formula.criterion_level, formula.criterion_minutes)) == 10_000
}

pub proof fn each_exchange_rate_doubles(meter: Meter, quiet: Level, loud: Level, minutes: Minutes) {
  require meter.formula.threshold <= quiet
  require loud.units == quiet.units + meter.formula.exchange_rate.units

  claim meter.energy(loud, minutes) == 2 * meter.energy(quiet, minutes)
}

pub proof fn time_counts_from_the_threshold(meter: Meter, level: Level, minutes: Minutes) {
  claim (meter.energy(level, minutes) == 0) == (minutes == 0 or level < meter.formula.threshold)
}

// Staying longer in any areas, finding them louder, or going on to others never lowers the dose.
// Rule 2 is proved of whole cases in laws.stet, but only this covers a level that rises.
pub proof fn longer_or_louder(meter: Meter, before: [Exposure], after: [Exposure]) {
  require before.size <= after.size
  require every i in 0..before.size {
    before[i].level <= after[i].level and before[i].minutes <= after[i].minutes
  }

  claim meter.dose(before) <= meter.dose(after)

  energy_rises(meter, before, after)
}
