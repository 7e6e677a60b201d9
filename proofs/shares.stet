// Shows that an area which is listed once has just that one share.
part of shares

proof fn only_share_for(shares: [Share], area: Str) {
  require has_each_area_once(shares)

  claim every share in shares {
    if share.area == area {
      pay_for(shares, area) == share.owed.pay.units
        and rest_for(shares, area) == share.owed.rest_minutes
    }
  }

  claim if shares.all(share => share.area != area) {
    pay_for(shares, area) == 0 and rest_for(shares, area) == 0
  }

  if shares.size > 0 { only_share_for(shares[..shares.size - 1], area) }
}
