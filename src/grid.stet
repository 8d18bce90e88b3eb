// The common grid of direction bins, on which all runs are pooled.
import ./sky { Angle, Direction }

// The angles from `from` up to, but not including, `to`.
pub data Span { from: Angle, to: Angle } where from < to

// A bin's place. Columns count toward the east, and rows toward the north.
pub data Cell { column: Int, row: Int }

pub fn Cell.plus(self, offset: Cell) -> Cell {
  Cell { column: @column + offset.column, row: @row + offset.row }
}

// The four bins that share an edge with this one.
pub fn Cell.neighbors(self) -> [Cell; 4] {
  [
    Cell { column: @column - 1, row: @row },
    Cell { column: @column + 1, row: @row },
    Cell { column: @column, row: @row - 1 },
    Cell { column: @column, row: @row + 1 },
  ]
}

// One bin's edges fix the whole grid, which repeats that bin in both directions.
pub data Grid { east: Span, north: Span }

pub fn Grid.shorter_side(self) -> Int { min(@east.to - @east.from, @north.to - @north.from) }

// Where step number `index` begins, if this span is step 0 of a row of equal steps.
pub fn Span.edge(self, index: Int) -> Int { @from + index * (@to - @from) }

fn Span.index_of(self, angle: Angle) -> Int {
  claim every index: Int {
    (index == result)
      == (@from + index * (@to - @from) <= angle < @from + (index + 1) * (@to - @from))
  }

  (angle - @from).floor_div(@to - @from)
}

pub fn Grid.cell_of(self, direction: Direction) -> Cell {
  // A direction lies within the edges of its bin.
  claim @east.edge(result.column) <= direction.east < @east.edge(result.column + 1)
  claim @north.edge(result.row) <= direction.north < @north.edge(result.row + 1)

  Cell { column: @east.index_of(direction.east), row: @north.index_of(direction.north) }
}

// Returns the bin that has exactly these edges, if the grid has one.
pub fn Grid.cell_with_edges(self, east: Span, north: Span) -> Cell? {
  cell = @cell_of(Direction { east: east.from, north: north.from })
  fits = @east.has_step(cell.column, east) and @north.has_step(cell.row, north)
  if fits { cell } else { none }
}

fn Span.has_step(self, index: Int, step: Span) -> Bool {
  @edge(index) == step.from and @edge(index + 1) == step.to
}
