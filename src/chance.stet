// The statistics of counting. Chances are natural logarithms, since a real chamber's are far too
// small for a float.

// The chance of at least `count` tracks, when `mean` are expected.
pub fn ln_at_least(count: Int, mean: F64) -> F64 {
  if count <= 0 { return 0.0 }
  if F64(count) <= mean { return ln_complement(ln_lower_tail(count - 1, mean)) }
  ln_upper_tail(count, mean)
}

// The chance of at most `count` tracks, when `mean` are expected.
pub fn ln_at_most(count: Int, mean: F64) -> F64 {
  require count >= 0

  if F64(count) >= mean { return ln_complement(ln_upper_tail(count + 1, mean)) }
  ln_lower_tail(count, mean)
}

// How far above `mean` a count is on average, if it's known to be at least `least`.
pub fn lift_of_at_least(least: Int, mean: F64) -> F64 {
  if least <= 0 { return 0.0 }
  F64(least) * (ln_exactly(least, mean) - ln_at_least(least, mean)).exp()
}

fn ln_complement(ln_chance: F64) -> F64 { (-ln_chance.exp()).log1p() }

fn ln_exactly(count: Int, mean: F64) -> F64 {
  F64(count) * mean.ln() - mean - F64(count + 1).ln_gamma()
}

// Each tail is summed away from the mean, where its terms shrink, as multiples of its first term.
fn ln_upper_tail(count: Int, mean: F64) -> F64 {
  var sum = 1.0, term = 1.0, next = count + 1
  while term > sum * F64.epsilon() {
    term *= mean / F64(next)
    sum += term
    next += 1
  }

  ln_exactly(count, mean) + sum.ln()
}

fn ln_lower_tail(count: Int, mean: F64) -> F64 {
  var sum = 1.0, term = 1.0, next = count
  while term > sum * F64.epsilon() {
    term *= F64(next) / mean
    sum += term
    next -= 1
  }

  ln_exactly(count, mean) + sum.ln()
}

// A number of tracks, with the time or the expected count that it's measured against.
pub data Rate { tracks: Int, exposure: F64 }

pub fn Rate.value(self) -> F64 { F64(@tracks) / @exposure }

// By how many standard deviations the higher rate is more than `tolerance` (0.05 for 5%) above the
// lower, or 0 if it isn't. This is the likelihood ratio test of Li and Ma (1983, equation 17).
pub fn sigmas_apart(a: Rate, b: Rate, tolerance: F64) -> F64 {
  if a.exposure == 0.0 or b.exposure == 0.0 { return 0.0 }
  (high, low) = if a.value() > b.value() { (a, b) } else { (b, a) }
  if high.value() <= low.value() * (1.0 + tolerance) { return 0.0 }

  allowed = high.exposure * (1.0 + tolerance)
  common = F64(high.tracks + low.tracks) / (allowed + low.exposure)
  ln_ratio = surprise(high.tracks, common * allowed) + surprise(low.tracks, common * low.exposure)
  if ln_ratio > 0.0 { (2.0 * ln_ratio).sqrt() } else { 0.0 }  // Rounding can take it just below 0.
}

fn surprise(count: Int, mean: F64) -> F64 {
  if count == 0 { 0.0 } else { F64(count) * (F64(count) / mean).ln() }
}
