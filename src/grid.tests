const grid = Grid { east: Span { from: 10, to: 14 }, north: Span { from: -1, to: 1 } }

test "a direction on an edge belongs to the bin that begins there" {
  expect grid.cell_of(Direction { east: 10, north: -1 }) == Cell { column: 0, row: 0 }
  expect grid.cell_of(Direction { east: 14, north: 1 }) == Cell { column: 1, row: 1 }
  expect grid.cell_of(Direction { east: 9, north: -3 }) == Cell { column: -1, row: -1 }
}

test "a bin has to have the grid's size, and line up with it" {
  north = Span { from: 3, to: 5 }
  expect grid.cell_with_edges(Span { from: 2, to: 6 }, north) == Cell { column: -2, row: 2 }
  expect grid.cell_with_edges(Span { from: 2, to: 10 }, north) is none
  expect grid.cell_with_edges(Span { from: 3, to: 6 }, north) is none
  expect grid.cell_with_edges(grid.east, Span { from: 4, to: 6 }) is none
}
