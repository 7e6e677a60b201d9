import ./samples { three_bands }

test "a band begins exactly at its dose" {
  expect band_for(three_bands, each(0, 99.99)).name == "none"
  expect band_for(three_bands, each(100, 199.99)).name == "noisy"
  expect band_for(three_bands, each(200, 1_000_000)).name == "severe"
}

test "bands that leave a dose out, overlap or pay less for more noise are refused" {
  [quiet, noisy, severe] = three_bands else panic("there are three")
  expect Bands.of([]) is none
  expect Bands.of([noisy, severe]) is none
  expect Bands.of([quiet, severe, noisy]) is none
  expect Bands.of([quiet, noisy, Band { ..severe, from_dose: 100 }]) is none
  expect Bands.of([quiet, noisy, Band { ..severe, allowance: 4.99 }]) is none
  expect Bands.of([quiet, noisy, Band { ..severe, rest_minutes: 19 }]) is none
  expect Bands.of([quiet, noisy, Band { ..severe, allowance: 5 }]) is not none
}

test "extra pay doesn't cancel missing rest, nor extra rest missing pay" {
  expect three_bands[1].owed_after(12, 0) == Owed { rest_minutes: 20 }
  expect three_bands[1].owed_after(1.50, 60) == Owed { pay: 3.50 }
}
