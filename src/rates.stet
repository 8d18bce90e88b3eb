// The rates that a solid pyramid would give. Their table also defines the common grid.
import csv
import ./grid { Cell, Grid, Span }
import ./sheet { BadInput, bad_line }
import ./sky { Direction }

// One detector in one place, pointing one way.
pub data Setup {
  name: Text,
  per_hour: List<F64>,  // Tracks per working hour in each bin, and 0 in those that it can't see.
}

// Bins are numbered by their place in `cells`.
pub type Rates {
  pub readonly grid: Grid,
  pub readonly cells: List<Cell> = [],
  pub readonly setups: List<Setup> = [],
  bins: Map<Cell, Size> = Map(),
}
  // Each cell has one number, and each number has one cell.
  claim every cell, bin in @bins { bin < @cells.size and @cells[bin] == cell }
  claim every bin, cell in @cells { @bins.get(cell) is some(number) and number == bin }
  claim every setup in @setups {
    every rate in setup.per_hour { is_rate(rate) }
  }

pub fn Rates.bin_at(self, cell: Cell) -> Size? { @bins.get(cell) }

pub spec fn Rates.per_hour(self, setup: Int, bin: Int) -> F64 {
  given = @setups.get(setup) else return 0.0
  given.per_hour.get(bin) else 0.0
}

pub spec fn Rates.sees(self, setup: Int, bin: Int) -> Bool { @per_hour(setup, bin) > 0.0 }

// Returns the bin that a direction falls in, unless the setup has no rate there.
pub fn Rates.bin_in_view(self, setup: Size, direction: Direction) -> Size? {
  claim if result is some(found) { found < @cells.size }
  claim every number, cell in @cells {
    (result is some(found) and found == number)
      == (cell == @grid.cell_of(direction) and @sees(setup, number))
  }

  bin = try @bin_at(@grid.cell_of(direction))
  if @setups[setup].per_hour[bin] > 0.0 { bin } else { none }
}

data Row {
  setup: Text,
  east_from: F64,
  east_to: F64,
  north_from: F64,
  north_to: F64,
  per_hour: F64,
}

Row is csv.Csv

fn span_of(from: F64, to: F64) -> Span? {
  (low, high) = (try sky.angle_of(from), try sky.angle_of(to))
  if low < high { Span { from: low, to: high } } else { none }
}

fn Row.edges(self, line: Int) -> (Span, Span) {
  (some(east), some(north)) = (span_of(@east_from, @east_to), span_of(@north_from, @north_to))
    else fail bad_line(line, "a bin's edges must go upward, within -90 to 90 degrees")
  (east, north)
}

// Within this range, no working time can make an expected count overflow or round to zero.
fn is_rate(per_hour: F64) -> Bool { per_hour == 0.0 or 1e-100 <= per_hour <= 1e100 }

pub fn parse(text: Str) -> Rates {
  rows = sheet.rows<Row>(text)
  (first_line, first) = rows.first() else fail BadInput { message: "there are no rates" }
  (first_east, first_north) = first.edges(first_line)
  var rates = Rates { grid: Grid { east: first_east, north: first_north } }
  var given = Map<Text, Map<Size, F64>>()
  for (line, row) in rows {
    invariant every _, by_bin in given {
      every _, rate in by_bin { is_rate(rate) }
    }

    (east, north) = row.edges(line)
    cell = rates.grid.cell_with_edges(east, north)
      else fail bad_line(line, "the bin must have the first bin's size, and line up with it")
    if not is_rate(row.per_hour) {
      fail bad_line(line, "per_hour must be 0, or from 1e-100 to 1e100")
    }

    bin = rates.number(cell)
    edit per_hour = given.get_or_insert(row.setup, Map())
    if per_hour.has(bin) {
      fail bad_line(line, "{row.setup} already has a rate for this bin")
    }

    per_hour[bin] = row.per_hour
  }

  for name, by_bin in given {
    per_hour = List.filled_by(rates.cells.size, bin => by_bin.get(bin) else 0.0)
    rates.setups.push(Setup { name, per_hour })
  }

  rates
}

// Returns the cell's bin number, and gives it the next one if it's new.
fn Rates.number(edit self, cell: Cell) -> Size {
  if @bin_at(cell) is some(bin) { return bin }
  bin = @cells.size
  @bins[cell] = bin
  @cells.push(cell)
  bin
}
