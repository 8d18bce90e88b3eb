import ./fixtures { usual }

fn lone(setups: [(Int, F64)], leeway: Leeway = usual.leeway()) -> Size? {
  first_contradicted(setups.map(((observed, expected)) => Count { observed, expected }), leeway)
}

// These are the limits at which the halves differ.
test "a setup is contradicted from three standard deviations beyond the tolerance" {
  (tolerance, most) = each((0.0, 264), (0.05, 276), (0.5, 388))
  leeway = Leeway { tolerance }
  expect lone([(200, 200.0), (most, 200.0)], leeway) is none
  expect lone([(200, 200.0), (most + 1, 200.0)], leeway) == 1
}

// With the margin, 132 tracks are an excess and 131 aren't.
test "the other setups are taken together, and have to clear the margin to back one up" {
  leeway = Leeway { ..usual.leeway(), margin: 0.1 }
  expect lone([(66, 50.0), (900, 100.0), (66, 50.0)], leeway) is none
  expect lone([(66, 50.0), (900, 100.0), (65, 50.0)], leeway) == 1
}

test "the first of several contradicted setups is named" {
  expect lone([(1000, 1000.0), (20, 2.0), (30, 2.0)]) == 1
}

test "a setup that's below the others isn't contradicted, nor is one that has no others" {
  expect lone([(10, 100.0), (110, 100.0), (110, 100.0), (110, 100.0)]) is none
  expect lone([(900, 100.0)]) is none
  expect lone([(0, 0.0), (900, 100.0), (0, each(0.0, 1e-100))]) is none
}
