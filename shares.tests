import ./samples { share }

fn causes_of(added: [(Str, Dose)]) -> List<Cause> {
  added.map(((area, added_dose)) => Cause { area, added_dose })
}

test "an odd cent or minute goes to the largest remainder" {
  // The exact shares are 14.29, 28.57 and 57.14 cents, and 0.71, 1.43 and 2.86 minutes.
  causes = causes_of([("weld", 1), ("press", 2), ("pack", 4)])
  expect share_out(Owed { pay: 1, rest_minutes: 5 }, causes)
    == [share("weld", 0.14, 1), share("press", 0.29, 1), share("pack", 0.57, 3)]
}

test "on a tie, it goes to the area listed first" {
  causes = causes_of([("weld", 5), ("press", 5), ("pack", 5)])
  expect share_out(Owed { pay: 1, rest_minutes: 2 }, causes)
    == [share("weld", 0.34, 1), share("press", 0.33, 1), share("pack", 0.33, 0)]
}

test "totals are listed by pay, then by rest, and then by name" {
  shares = [
    share("c", 2, 0),
    share("b", 2, 0),
    share("e", 1, 0),
    share("d", 2, 1),
    share("e", 2, 0),
  ]
  expect total_by_area(shares).map(total => total.area) == ["e", "d", "b", "c"]
}
