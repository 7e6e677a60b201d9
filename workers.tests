import ./samples { factory, march, share, shift, site_of }

// Two hours of rest make a day here.
fn correct(shifts: List<Shift>, rest_banked: Size = 0) -> WorkerCorrection {
  correct_worker(site_of(factory()), 120, "Ann", Worker { shifts, rest_banked })
}

test "an overpaid shift isn't set against an underpaid one" {
  ann = correct([
    shift(10, [("pack", 480)], paid: 12, rest_credited: 60),
    shift(11, [("press", 480)]),
  ])
  expect ann.owed == Owed { pay: 12, rest_minutes: 60 }
}

test "shares are added up by area, with the largest first" {
  ann = correct([
    shift(10, [("weld", 480)]),
    shift(11, [("press", 240)]),
    shift(12, [("press", 240)]),
  ])
  expect ann.owed == Owed { pay: 22, rest_minutes: 100 }
  expect ann.owed_already == Owed { pay: 5, rest_minutes: 20 }
  expect ann.shares == [share("press", 10, 40), share("weld", 7, 40)]
}

test "banked minutes count toward a new rest day, but banked days aren't new" {
  for (banked, days, left) in [(0, 0, 60), (59, 0, 119), (60, 1, 0), (240, 0, 60), (310, 1, 10)] {
    ann = correct([shift(10, [("press", 480)])], rest_banked: banked)
    expect (ann.new_rest_days, ann.minutes_toward_next_rest_day) == (days, left)
  }
}

test "a shift that's listed twice is refused, but two named shifts on a day are both paid" {
  early = Shift { ..shift(10, [("press", 480)]), name: "early" }
  late = Shift { ..early, name: "late" }
  expect correct([early, late]).owed.pay == 24
  expect correct([early, late, early]) fails Refusal { worker: "Ann", reason: :repeated_shift, .. }
}

test "a shift with no name can't share its day, since it may be the other one again" {
  unnamed = shift(10, [("press", 480)])
  early = Shift { ..unnamed, name: "early" }
  expect correct([unnamed, early]) fails Refusal { reason: :repeated_shift, .. }
  expect correct([early, unnamed]) fails Refusal { reason: :repeated_shift, .. }
  expect correct([early, shift(11, [("press", 480)])]).owed.pay == 24
}

test "a refusal names the worker, the shift and the area" {
  _ = correct([shift(10, [("paint", 480)]), shift(9, [("paint", 480)])]) catch refusal {
    expect refusal.date == march(9)
    expect "{refusal}" == `Ann's shift on 2026-03-09: no reading of "paint" applies that far back`
    return
  }

  panic("the second shift has no level")
}
