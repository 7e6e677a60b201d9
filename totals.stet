// Adds up what's owed. A shift, a worker, a period and a case each have a Total, and all are added
// up here in the same way.
pub module

import ./bands { Owed, total }
import ./shares { Share, is_total_by_area, pay_for, rest_for, total_by_area }

// The records in a correction have these as their own fields, which is how callers and the JSON see
// them. Each has a method, `total`, that gathers them.
pub data Total {
  owed: Owed,
  new_rest_days: Int,
  owed_already: Owed,   // The part of `owed` that was due on the recorded levels too.
  shares: List<Share>,  // The rest of it, by the areas responsible.
}

pub fn add_up<T>(items: [T], total_of: fn(T) -> Total) -> Total {
  spec parts = items.map(item => total_of(item))
  claim result.is_sum_of(parts)
  claim if parts.all(part => part.is_accounted_for()) { result.is_accounted_for() }

  var sum = Total { owed: Owed {}, new_rest_days: 0, owed_already: Owed {}, shares: [] }
  for at, item in items {
    invariant sum.shares == parts[..at].flat_map(done => done.shares)
    invariant every figure: Figure {
      sum.amount(figure) == parts[..at].sum(done => done.amount(figure))
    }

    invariant if parts.all(part => part.is_accounted_for()) { sum.is_accounted_for() }

    part = total_of(item)
    sum.owed = total([sum.owed, part.owed])
    sum.new_rest_days += part.new_rest_days
    sum.owed_already = total([sum.owed_already, part.owed_already])
    sum.shares.append(part.shares)
  }

  sum.shares = total_by_area(sum.shares)
  sum
}

// The code and the claims both read a record by its `total`, so this ties that to the fields.
pub spec fn Total.is_made_of(
  self,
  owed: Owed,
  new_rest_days: Int,
  owed_already: Owed,
  shares: [Share],
) -> Bool {
  @owed == owed
    and @new_rest_days == new_rest_days
    and @owed_already == owed_already
    and @shares == shares
}

// Each number that a total has. Pay is in cents.
pub spec type Figure =
  | pay
  | rest_minutes
  | rest_days
  | pay_already
  | rest_already
  | area_pay(Text)
  | area_rest(Text)

pub spec fn Total.amount(self, figure: Figure) -> Int {
  match figure {
    :pay => @owed.pay.units
    :rest_minutes => @owed.rest_minutes
    :rest_days => @new_rest_days
    :pay_already => @owed_already.pay.units
    :rest_already => @owed_already.rest_minutes
    :area_pay(area) => pay_for(@shares, area)
    :area_rest(area) => rest_for(@shares, area)
  }
}

// Each figure is the sum of the parts' own, and the shares name each of the parts' areas only once.
pub spec fn Total.is_sum_of(self, parts: [Total]) -> Bool {
  (every figure: Figure { @amount(figure) == parts.sum(part => part.amount(figure)) })
    and is_total_by_area(@shares, parts.flat_map(part => part.shares))
}

// Rule 6: every cent and minute that's owed was either due already, or is in an area's share.
pub spec fn Total.is_accounted_for(self) -> Bool {
  @owed_already.pay.units + @shares.sum(share => share.owed.pay.units) == @owed.pay.units
    and @owed_already.rest_minutes + @shares.sum(share => share.owed.rest_minutes)
      == @owed.rest_minutes
}
