import ./steadiness { Stretch }

test "chances are written with two digits, however small" {
  expect probability(3.0) == "1"
  expect probability((0.25).ln()) == "0.250"
  expect probability((0.00123).ln()) == "1.2e-3"
  expect probability((0.000999).ln()) == "1.0e-3"
  expect probability(-4096.132712927581) == "1.2e-1779"
}

test "counts are written with their excess, if anything was expected" {
  expect count_cells(Count { observed: 1100, expected: 1000.0 }) == ["1,100", "1000.0", "+10.0%"]
  expect count_cells(Count { observed: 0, expected: 0.004 }) == ["0", "4.0e-3", "-100.0%"]
  expect count_cells(Count {}) == ["0", "0.0", "-"]
}

test "an excess is right to a tenth of a percent, and has a minus just if it's then below 0" (
  shortfall: i16,
) {
  observed = 1_000_000 - Int(shortfall)
  printed = excess(Count { observed, expected: 1e6 })
  value = printed.trim_suffix("%").to_float() else panic("an excess is a number")
  expect value.is_near(-F64(shortfall) / 1e4, 0.050001)
  expect printed.starts_with(if value < 0.0 { "-" } else { "+" })
}

test "each fault of a run is explained" {
  (fast, slow) = (Rate { tracks: 50, exposure: 2.0 }, Rate { tracks: 60, exposure: 6.0 })
  expect explain(:no_tracks) == "no tracks in view"
  expect explain(:off_level(fast, slow)) == "25.0 an hour, and its setup usually has 10.0 an hour"
  expect explain(:unsteady(Stretch { from_hour: 2.0, to_hour: 4.0, inside: fast, outside: slow }))
    == "25.0 an hour in working hours 2.0 to 4.0, and 10.0 an hour otherwise"
}
