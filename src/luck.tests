import ./fixtures { bin_with }

test "the least excess is one, and a track fewer isn't" (hundredths: u32, percent: u8) {
  expected = each(1e-100, 1e-6, 0.01) * F64(Int(hundredths) + 1)
  margin = F64(percent) / 100.0
  least = least_excess(expected, margin)
  expect is_excess(Count { observed: least, expected }, margin)
  expect not is_excess(Count { observed: least - 1, expected }, margin)
}

// With the margin, each half may expect 100 tracks, and the bin needs 230. By an exact sum, a count
// that's at least 105 is 11.23 above 100 on average.
test "a part's luck comes from what it needed, and is none if the rest was enough" {
  bins = [bin_with(0, 0, (125, 125), 100.0), bin_with(1, 0, (230, 230), 100.0)]
  expect luck_in(bins[..1], bin => bin.early, 1.0).is_near(11.23181035080391, 1e-9)
  expect luck_in(bins[1..], bin => bin.early, 1.0) == 0.0
  expect luck_in(bins, _ => Count {}, 1.0) == 0.0
}

// With the margin, the count may expect 80 tracks, and 100 with its luck.
test "luck adds just its own tracks to what's expected, whatever the margin" {
  expect not is_excess_beyond(20.0, Count { observed: 120, expected: 40.0 }, 1.0)
  expect is_excess_beyond(20.0, Count { observed: 121, expected: 40.0 }, 1.0)
}
