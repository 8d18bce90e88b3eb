import ./grid { Cell }

fn fraction(observed: Int, expected: F64, margin: F64) -> F64 {
  of_whole_view(Count { observed, expected }, 1, 1, margin).whole
}

test "a setup is raised by the margin or its excess, whichever is greater" {
  expect fraction(125, 100.0, 0.0) == 0.25
  expect fraction(125, 100.0, 0.1) == 0.25
  expect fraction(125, 100.0, 0.5) == 0.5
  expect fraction(50, 100.0, 0.0) == 0.0
  expect fraction(0, 100.0, 0.1) == 0.1
}

test "each setup is raised by its own fraction, in the half in which it worked" {
  raises = [
    of_whole_view(Count { observed: 150, expected: 100.0 }, 3, 1, 0.25),
    of_whole_view(Count { observed: 90, expected: 100.0 }, 0, 1, 0.25),
    of_whole_view(Count {}, 0, 0, 0.25),
  ]
  cell = Cell { column: 0, row: 0 }
  bin = Bin {
    cell,
    early: Count { observed: 7, expected: 6.0 },
    late: Count { observed: 9, expected: 42.0 },
    setups: [
      Count { observed: 11, expected: 8.0 },
      Count { observed: 5, expected: 40.0 },
      Count {},
    ],
  }

  expect apply(raises, bin) == Bin {
    cell,
    early: Count { observed: 7, expected: 9.0 },
    late: Count { observed: 9, expected: 53.0 },
    setups: [
      Count { observed: 11, expected: 12.0 },
      Count { observed: 5, expected: 50.0 },
      Count {},
    ],
  }
}

// The setup sees just one bin. Its rate may be at either end of what the rates allow.
test "a raised view expects no less than it did, nor than it saw" (
  observed: u16,
  early_time: u32,
  late_time: u32,
  percent: u8,
) {
  rate = each(0.0, 1e-100, 1e-4, 1e100)
  early = Count { observed, expected: rate * F64(early_time) }
  late = Count { expected: rate * F64(late_time) }
  view = early.plus(late)
  raised = apply([of_whole_view(view, early_time, late_time, F64(percent) / 100.0)], Bin {
    cell: Cell { column: 0, row: 0 },
    early,
    late,
    setups: [view],
  })

  expect raised.early.expected >= early.expected and raised.late.expected >= late.expected
  expect raised.setups[0].expected >= view.expected
  expect raised.whole().expected.is_finite()
  if early_time == 0 { expect raised.early.expected == 0.0 }
  if late_time == 0 { expect raised.late.expected == 0.0 }
  if view.expected > 0.0 { expect raised.whole().expected >= F64(observed) - 1e-9 }
}

// The patch has 150 tracks for 100.
fn beside(observed: Int, expected: F64, margin: F64) -> F64 {
  patch = Count { observed: 150, expected: 100.0 }
  by_rest_of_view(patch.plus(Count { observed, expected }), patch, margin).expected
}

test "a patch is raised by the margin or by the excess of the rest, whichever is greater" {
  expect beside(250, 200.0, 0.0) == 125.0
  expect beside(250, 200.0, 0.5) == 150.0
  expect beside(100, 200.0, 0.0) == 100.0
}

test "a rest that expects less than the patch has no say" {
  expect beside(125, 100.0, 0.0) == 125.0
  expect beside(125, 99.9, 0.0) == 100.0
  expect beside(0, 0.0, 0.25) == 125.0
}

test "a rest that expects just as much as the patch counts, however its sum rounds" {
  for bins in 1..=100 {
    var patch = Count {}, view = Count {}
    for _ in 0..bins { patch = patch.plus(Count { observed: 1, expected: 0.1 }) }
    for _ in 0..2 * bins { view = view.plus(Count { observed: 1, expected: 0.1 }) }
    expect by_rest_of_view(view, patch, 0.0).expected.is_near(F64(bins), 1e-9)
  }
}

test "a setup that doesn't see a patch expects nothing there" {
  expect by_rest_of_view(each(Count {}, Count { observed: 9, expected: 1e-100 }), Count {}, 0.5)
    == Count {}
}
