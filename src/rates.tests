import ./fixtures { rates_header }

fn refusal(rows: Str) -> Text {
  _ = parse(rates_header + rows) catch e { return e.message }
  "accepted"
}

test "setups share bins, and each sees only those that it has a rate for" {
  rates = parse(rates_header + "a,0,0.1,0,2,5\nb, 0.2, 0.3, -2, 0, 1.5e-2\nb,0,0.1,0,2,0\n")
  expect rates.cells == [Cell { column: 0, row: 0 }, Cell { column: 2, row: -1 }]
  expect rates.setups.map(setup => setup.per_hour) == [[5.0, 0.0], [0.0, 0.015]]

  overhead = Direction { east: 0, north: 0 }
  expect rates.bin_in_view(0, overhead) == 0
  expect rates.bin_in_view(1, overhead) is none
  expect rates.bin_in_view(1, Direction { east: 200_000, north: -1 }) == 1
  expect rates.bin_in_view(1, Direction { east: 300_000, north: -1 }) is none
}

test refusal {
  ""                         => "there are no rates"
  "a,1,1,0,1,5"              => "a bin's edges must go upward, within -90 to 90 degrees, on line 2"
  "a,0,1,90,91,5"            => "a bin's edges must go upward, within -90 to 90 degrees, on line 2"
  "a,0,1,0,1,5\na,1,3,0,1,5" => "the bin must have the first bin's size, and line up with it, on line 3"
  "a,0,1,0,1,0\na,0,1,0,1,5" => "a already has a rate for this bin, on line 3"
  "a,0,1,0,1,-5"             => "per_hour must be 0, or from 1e-100 to 1e100, on line 2"
  "a,0,1,0,1,1e300"          => "per_hour must be 0, or from 1e-100 to 1e100, on line 2"
  "a,0,1,0,1,lots"           => "per_hour: must be a number, on line 2"
  "a,0,1,0,1"                => "a row has a different number of cells than the header, on line 2"
}
