import ./fixtures { run_of }

// Judges a run whose times are exact, and whose slices last an hour each.
fn judged(slices: [Int], tolerance: F64 = 0.05) -> Text {
  match of(slices, run_of(0, 0, slices.size * 1h).uptime, [], tolerance) {
    :steady(_) => "steady"
    :unsteady(stretch) => "hours {stretch.from_hour} to {stretch.to_hour}"
  }
}

test "bursts, outages and drifts are found, and noise and weather aren't" {
  expect judged([0, 0]) == "steady"
  expect judged([100, 120, 85, 95]) == "steady"
  expect judged([1_000_000, 1_040_000, 1_000_000, 1_040_000]) == "steady"
  expect judged([100, 100, 200, 100]) == "hours 2 to 3"
  expect judged([100, 0, 100, 100]) == "hours 1 to 2"
  expect judged([1000, 1000, 1000, 1000, 1200, 1200, 1200, 1200]) == "hours 4 to 8"
}

// Beside 1,000 tracks, `most` is 4.99 to 5 standard deviations beyond the tolerance, and one more
// track makes it 5.01 to 5.02.
test "a run is unsteady from five standard deviations beyond the tolerance" {
  (tolerance, most) = each((0.0, 1236), (0.05, 1295), (0.5, 1823))
  expect judged([1000, most], tolerance) == "steady"
  expect judged([1000, most + 1], tolerance).starts_with("hours")
}

test "a burst is found at each width and place" {
  width = each(1, 2, 4)
  from = width * each(0..16 / width)
  slices = List.filled_by(16, hour => if from <= hour < from + width { 1300 } else { 1000 })
  expect judged(slices) == "hours {from} to {from + width}"
}
