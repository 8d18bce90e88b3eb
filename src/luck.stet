// A region's bins were picked for being excesses, which favors those where a half was high by luck.
// So a half with nothing there can seem to confirm a fault of the other.
import ./chance
import ./counts { Area, Bin, Count }
import ./excesses { is_excess }

const weaker_sigmas = 2.0

// Whether one half is weaker than the other, and no more than the luck of picking the bins would
// make it. Picking lifts both halves alike, so it can't hide that they differ. The tolerance could.
pub fn explains_a_half(region: Area, margin: F64) -> Bool {
  (early, late) = (region.early(), region.late())
  if chance.sigmas_apart(early.rate(), late.rate(), 0.0) < weaker_sigmas { return false }

  is_early = early.rate().value() < late.rate().value()
  luck = luck_in(region.bins, bin => if is_early { bin.early } else { bin.late }, margin)
  not is_excess_beyond(luck, if is_early { early } else { late }, margin)
}

// The fewest tracks that are an excess. No count under two standard deviations is one.
fn least_excess(expected: F64, margin: F64) -> Int {
  mean = expected * (1.0 + margin)
  var observed = (mean + 2.0 * mean.sqrt()).floor().to_int() else panic("a count was above this")
  while not is_excess(Count { observed, expected }, margin) { observed += 1 }
  observed
}

// How many tracks the picking adds to a part of the data on average, if that part has no excess of
// its own: in each bin, it had to have enough to make an excess with the rest.
fn luck_in(picked: [Bin], part: fn(Bin) -> Count, margin: F64) -> F64 {
  picked.sum(bin => {
    (whole, own) = (bin.whole(), part(bin))
    needed = least_excess(whole.expected, margin) - (whole.observed - own.observed)
    chance.lift_of_at_least(needed, own.expected * (1.0 + margin))
  })
}

// Whether a count is an excess even when `luck` more tracks are expected. The luck already has the
// margin in it, and `is_excess` would add that again, so it's divided out here.
fn is_excess_beyond(luck: F64, count: Count, margin: F64) -> Bool {
  is_excess(Count { ..count, expected: count.expected + luck / (1.0 + margin) }, margin)
}
