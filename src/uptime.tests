import ./fixtures { uptime_of, uptime_when }

test "a gap between periods isn't working time" {
  uptime = uptime_of([(10, 20), (50, 55)])
  expect uptime.total == 15
  expect uptime.start() == 10
  expect uptime.worked_by(each(9, 20, 49, 55)) is none
  expect uptime.worked_by(10) == 0
  expect uptime.worked_by(50) == 10
  expect uptime.worked_by(54) == 14
}

test "a period may touch the last one, but not overlap it" {
  var uptime = uptime_of([(10, 20)])
  expect not uptime.append(Period { start: 19, end: 30 })
  expect uptime.append(Period { start: 20, end: 30 })
  expect uptime.total == 20
}

test "a detector with no periods was never on" {
  expect Uptime.new().start() is none
  expect Uptime.new().worked_by(0) is none
}

test "the working clock agrees with counting each instant" (was_on: List<Bool>) {
  uptime = uptime_when(was_on)
  var worked = 0
  for instant, is_on in was_on {
    expect uptime.worked_by(instant) == if is_on { some(worked) } else { none }
    expect uptime.worked_before(instant) == worked
    if is_on { worked += 1 }
  }

  expect uptime.total == worked
  if worked > 0 {
    expect uptime.middle().map(middle => uptime.worked_before(middle)) == (worked + 1) / 2
  }
}
