import ./fixtures { run_of }
import ./sky { Orientation }

fn level(observed: Int, expected: F64, margin: F64) -> Text {
  warning = level_warning(Count { observed, expected }, margin) else return "fits"
  warning.words().get(1) else panic("a warning has several words")
}

test level {
  0, 0.0, 0.0          => "fits"
  130, 100.0, 0.0      => "fits"
  1_009_000, 1e6, 0.0  => "fits"
  1_030_000, 1e6, 0.0  => "above"
  1_030_000, 1e6, 0.03 => "fits"
  970_000, 1e6, 0.0    => "below"
}

// By exact sums, the chances of these counts are 3.0e-7 and 2.86e-7, and then 3.0e-7 and 2.868e-7.
test "a view is off from five standard deviations beyond 1%" {
  expect [10_606, 10_607, 9408, 9407].map(observed => level(observed, 1e4, 0.0))
    == ["fits", "above", "fits", "below"]
}

test "runs that share rates should point the same way" {
  listed = [run_of(0, 0, 2), Run { ..run_of(0, 5, 2), orientation: Orientation.new(0.0, 3.0, 0.0) }]
  expect pointing_warning([], 2.0) is none
  expect pointing_warning(listed, 4.0) is none
  expect pointing_warning(listed, 2.0)
    == "has one set of rates, but its runs from 0 and from 5 point over a bin apart."
}
