// Shares out what's owed among the areas that are responsible for it.
pub module

part proofs/shares

import ./bands { Owed }
import ./dose { Dose }

// An area that was found louder, and how much that added to a shift's dose.
pub data Cause { area: Text, added_dose: Dose }

pub data Share { area: Text, owed: Owed }

type WholeMinutes = Decimal(0)

// Each cause's share is in proportion to the dose that it added, to the cent and the minute.
pub fn share_out(owed: Owed, causes: [Cause]) -> List<Share> {
  // Every caller proves that there's a cause for what's owed, so neither panic can be reached.
  proved require owed.pay >= 0, owed.rest_minutes >= 0
  proved require owed == Owed {} or causes.any(cause => cause.added_dose > 0)

  claim never panics
  claim result.sum(share => share.owed.pay.units) == owed.pay.units
  claim result.sum(share => share.owed.rest_minutes) == owed.rest_minutes
  claim every share in result {
    share.owed.pay >= 0
      and share.owed.rest_minutes >= 0
      and causes.any(cause => cause.area == share.area)
  }

  spec whole = causes.sum(cause => cause.added_dose.units)
  claim result.size == if owed == Owed {} { 0 } else { causes.size }
  claim every i, share in result {
    share.area == causes[i].area
      and is_in_proportion(share.owed.pay.units, owed.pay.units, causes[i].added_dose.units, whole)
      and is_in_proportion(
        share.owed.rest_minutes,
        owed.rest_minutes,
        causes[i].added_dose.units,
        whole,
      )
  }

  if owed == Owed {} { return [] }
  weights = causes.map(cause => cause.added_dose.units)
  pay = owed.pay.split_by_weights(weights) else panic("only added dose raises a shift's band")
  rest = WholeMinutes.units(owed.rest_minutes).split_by_weights(weights)
    else panic("these weights have just split the pay")

  var shares = List<Share>()
  for i, cause in causes {
    // The shares so far hold the pay that was split off for them,
    invariant shares.sum(share => share.owed.pay.units) == pay[..i].sum(part => part.units)

    // and the same goes for rest.
    invariant shares.sum(share => share.owed.rest_minutes) == rest[..i].sum(part => part.units)

    shares.push(Share { area: cause.area, owed: Owed { pay: pay[i], rest_minutes: rest[i].units } })
  }

  shares
}

// True if `part` is amount × weight ÷ whole, rounded up or down.
pub spec fn is_in_proportion(part: Int, amount: Int, weight: Int, whole: Int) -> Bool {
  (part - 1) * whole < amount * weight < (part + 1) * whole
}

// One share for each area, with the largest first.
pub fn total_by_area(shares: [Share]) -> List<Share> {
  claim is_total_by_area(result, shares)

  var totals = Map<Text, Owed>()
  for at, share in shares {
    invariant every area: Text {
      (totals.get(area) else Owed {}).pay.units == pay_for(shares[..at], area)
    }

    invariant every area: Text {
      (totals.get(area) else Owed {}).rest_minutes == rest_for(shares[..at], area)
    }

    invariant every area, _ in totals { shares.any(part => part.area == area) }
    invariant totals.entry_list().sum(entry => entry.value.pay.units)
      == shares[..at].sum(part => part.owed.pay.units)
    invariant totals.entry_list().sum(entry => entry.value.rest_minutes)
      == shares[..at].sum(part => part.owed.rest_minutes)

    edit owed = totals.get_or_insert(share.area, Owed {})
    owed.pay += share.owed.pay
    owed.rest_minutes += share.owed.rest_minutes
  }

  var merged = totals.map((area, owed) => Share { area, owed })
  spec unsorted = merged
  prove has_each_area_once(merged)
  prove every area: Text {
    pay_for(merged, area) == pay_for(shares, area)
      and rest_for(merged, area) == rest_for(shares, area)
  } by {
    only_share_for(merged, area)
  }

  merged.sort_by(share => (-share.owed.pay, -share.owed.rest_minutes, share.area[..]))
  prove every area: Text {
    pay_for(merged, area) == pay_for(unsorted, area)
      and rest_for(merged, area) == rest_for(unsorted, area)
  }

  merged
}

// True if `totals` gives each area just what it has in `parts`, and names no other area.
pub spec fn is_total_by_area(totals: [Share], parts: [Share]) -> Bool {
  has_each_area_once(totals)
    and (every total in totals { parts.any(part => part.area == total.area) })
    and (every area: Text { pay_for(totals, area) == pay_for(parts, area) })
    and (every area: Text { rest_for(totals, area) == rest_for(parts, area) })
    and totals.sum(share => share.owed.pay.units) == parts.sum(share => share.owed.pay.units)
    and totals.sum(share => share.owed.rest_minutes) == parts.sum(share => share.owed.rest_minutes)
}

spec fn has_each_area_once(shares: [Share]) -> Bool {
  every i in 0..shares.size {
    every j in 0..i { shares[i].area != shares[j].area }
  }
}

// In cents.
pub spec fn pay_for(shares: [Share], area: Str) -> Int {
  shares.sum(share => if share.area == area { share.owed.pay.units } else { 0 })
}

pub spec fn rest_for(shares: [Share], area: Str) -> Int {
  shares.sum(share => if share.area == area { share.owed.rest_minutes } else { 0 })
}
