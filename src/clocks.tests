import ./fixtures { uptime_when }

// The steps of the clocks, in minutes, for times that are given in seconds.
fn steps(seconds: [Int]) -> List<Int> {
  var stamps = Stamps.new()
  for second in seconds { stamps.add((second * 1s).micros()) }
  stamps.clocks().map(clock => clock.step / minute)
}

test steps {
  []                 => []
  [0, 3600, 3601]    => []
  [30, 3630]         => []
  [0]                => [60]
  [-7200, 0, 86_400] => [60]
  [600, 2400, 1200]  => [10]
  [0, 420]           => [1]
  [1020, 4620]       => [1, 4]
  [1800, 5400]       => [30, 60]
  [900, 4500]        => [15, 60]
}

type Step = Int where 1 <= it <= 7
type Slices = Int where 1 <= it <= 8

test "each working instant is in the slice of its tick, if the run was on then" (
  was_on: List<Bool>,
  origin: i8,
  step: Step,
  count: Slices,
) {
  uptime = uptime_when(was_on)
  var lengths = List.filled(count, 0)
  for instant, is_on in was_on {
    tick = instant - (instant - Int(origin)).floor_mod(step)
    if is_on and was_on.get(tick) == true {
      lengths[was_on[..tick].count(earlier => earlier) * count / uptime.total] += 1
    }
  }

  slicing = Slicing { worked: uptime.total, count }
  expect CoarseClock { origin, step }.time_in_slices(uptime, slicing) == lengths
}
