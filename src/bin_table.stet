// The pooled map as CSV, for plotting.
import csv
import ./analysis { Analysis }
import ./grid { Cell }
import ./regions
import ./sky { to_degrees }

data Row {
  east_from: F64,
  east_to: F64,
  north_from: F64,
  north_to: F64,
  early_observed: Int,
  early_expected: F64,
  late_observed: Int,
  late_expected: F64,
  log10_p: F64,
  region: Int?,  // The rank of the region that the bin is in.
}

Row is csv.Csv

// Has a row for each direction examined.
pub fn text(analysis: Analysis) -> Text {
  var ranks = Map<Cell, Int>()
  for place, finding in analysis.findings {
    for bin in finding.region.bins { ranks[bin.cell] = place + 1 }
  }

  grid = analysis.survey.rates.grid
  var writer = csv.Writer.for_programs(',', line_ending: :lf)
  writer.write_header<Row>()
  for bin in analysis.examined {
    ln_chance = regions.ln_chance_of(bin.whole(), analysis.criteria.margin)
    row = Row {
      east_from: to_degrees(grid.east.edge(bin.cell.column)),
      east_to: to_degrees(grid.east.edge(bin.cell.column + 1)),
      north_from: to_degrees(grid.north.edge(bin.cell.row)),
      north_to: to_degrees(grid.north.edge(bin.cell.row + 1)),
      early_observed: bin.early.observed,
      early_expected: bin.early.expected,
      late_observed: bin.late.observed,
      late_expected: bin.late.expected,
      log10_p: (ln_chance / (10.0).ln()).round_to(3),
      region: ranks.get(bin.cell),
    }

    writer.write_record(row) catch _ { panic("a row of finite numbers can be written") }
  }

  writer.take_text()
}
