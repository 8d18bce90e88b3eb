// The right answers were summed term by term, in 60-digit arithmetic.
test "upper tails agree with exact sums, even where a float would underflow" {
  expect ln_at_least(5, 0.001).is_near(-39.32710146110488, 1e-9)
  expect ln_at_least(100, 100.0).is_near(-0.6668971505852894, 1e-9)
  expect ln_at_least(130, 100.0).is_near(-6.082662250846484, 1e-9)
  expect ln_at_least(2000, 100.0).is_near(-4096.132712927581, 1e-9)
  expect ln_at_least(1_005_000, 1e6).is_near(-15.04171736665877, 1e-7)
}

test "the edges of the tails" {
  expect ln_at_least(0, each(0.0, 5.0)) == 0.0
  expect ln_at_least(1, 0.0) == -F64.infinity()
  expect ln_at_least(3, 1e100) == 0.0
  expect ln_at_most(each(0, 7), 0.0) == 0.0
  expect ln_at_most(0, 800.0).is_near(-800.0, 1e-9)
}

test "both tails agree with a plain sum" (count: u8, tenths: u8) {
  mean = F64(Int(tenths) + 1) / 10.0
  var term = (-mean).exp(), at_most = 0.0
  for tracks in 0..=Int(count) {
    at_most += term
    term *= mean / F64(tracks + 1)
  }

  expect ln_at_most(count, mean).exp().is_near(at_most, 1e-11)
  expect ln_at_least(Int(count) + 1, mean).exp().is_near(1.0 - at_most, 1e-11)
}

test "the lift of a count that's known to be high agrees with a plain sum" (least: u8, tenths: u8) {
  mean = F64(Int(tenths) + 1) / 10.0
  var term = 1.0, chance = 0.0, tracks = 0.0
  for count in Int(least)..Int(least) + 200 {
    chance += term
    tracks += term * F64(count)
    term *= mean / F64(count + 1)
  }

  expect lift_of_at_least(least, mean).is_near(tracks / chance - mean, 1e-8)
}

test "two rates are apart only by what exceeds the tolerance" {
  high = Rate { tracks: 130, exposure: 2.0 }
  low = Rate { tracks: 100, exposure: 2.0 }
  expect sigmas_apart(high, low, 0.0).is_near(1.9809632174714011, 1e-9)
  expect sigmas_apart(low, high, 0.0) == sigmas_apart(high, low, 0.0)
  expect 0.0 < sigmas_apart(high, low, 0.2) < 1.0
  expect sigmas_apart(high, low, 0.31) == 0.0
  expect sigmas_apart(high, Rate { tracks: 0, exposure: 2.0 }, 0.05) > 10.0
  expect sigmas_apart(high, Rate { tracks: 0, exposure: 0.0 }, 0.05) == 0.0
}
