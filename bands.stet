// The agreement's pay bands, and what a shift is still owed in one.
pub module

import ./dose { Dose, Minutes }

pub type Money = Decimal(2)

// For one shift. The limit keeps the total of any case within Money.
pub type Allowance = Money where 0 <= it <= 100_000_000

// A band runs from its own dose up to, but not including, the next band's.
pub data Band { name: Text, from_dose: Dose, allowance: Allowance, rest_minutes: Minutes = 0 }

pub type Bands = List<Band>
  where it.size > 0 and it[0].from_dose == 0, "must begin with a band from a dose of 0",
    every i in 0..it.size {
      every j in 0..i { it[i].is_above(it[j]) }
    }, "must rise in dose, and never fall in allowance or rest"

pub fn Band.is_above(self, lower: Band) -> Bool {
  lower.from_dose < @from_dose
    and lower.allowance <= @allowance
    and lower.rest_minutes <= @rest_minutes
}

pub spec fn is_in_band(bands: [Band], at: Int, dose: Dose) -> Bool {
  bands[at].from_dose <= dose and (at == bands.size - 1 or dose < bands[at + 1].from_dose)
}

pub fn band_for(bands: Bands, dose: Dose) -> Band {
  // Rule 3: a dose is in exactly one band, and that's the one it earns.
  claim bands.has(result)
  claim every at in 0..bands.size { is_in_band(bands, at, dose) == (bands[at] == result) }
  claim never panics

  at = bands.find_last_where(band => band.from_dose <= dose) else panic("the first band is from 0")
  bands[at]
}

pub fn earn_rest(bands: Bands) -> Bool {
  // True just if there's a dose that earns some.
  claim if result {
    bands.any(band => band_for(bands, band.from_dose).rest_minutes > 0)
  }

  claim every dose: Dose { result or band_for(bands, dose).rest_minutes == 0 }

  bands.any(band => band.rest_minutes > 0)
}

pub proof fn a_higher_dose_never_earns_less(bands: Bands, low: Dose, high: Dose) {
  require low <= high

  claim band_for(bands, low).allowance <= band_for(bands, high).allowance
  claim band_for(bands, low).rest_minutes <= band_for(bands, high).rest_minutes
}

// Pay and rest that are owed, for one shift or for many.
pub data Owed { pay: Money = 0, rest_minutes: Int = 0 }

pub fn total(parts: [Owed]) -> Owed {
  Owed { pay: parts.sum(part => part.pay), rest_minutes: parts.sum(part => part.rest_minutes) }
}

pub fn Owed.minus(self, other: Owed) -> Owed {
  Owed { pay: @pay - other.pay, rest_minutes: @rest_minutes - other.rest_minutes }
}

// What's left to give for a shift in this band. Pay and rest are never traded for each other.
pub fn Band.owed_after(self, paid: Allowance, rest_credited: Minutes) -> Owed {
  Owed { pay: max(@allowance - paid, 0), rest_minutes: max(@rest_minutes - rest_credited, 0) }
}
