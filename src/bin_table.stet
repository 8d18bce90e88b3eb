// The pooled map as CSV, for plotting.
import csv
import ./analysis { Analysis }
import ./counts { Count }
import ./excesses
import ./findings { Finding }
import ./grid { Cell }
import ./sky { to_degrees }

data Row {
  east_from: F64,
  east_to: F64,
  north_from: F64,
  north_to: F64,
  early_observed: Int,
  early_expected: F64,
  late_observed: Int,
  late_expected: F64,
  log10_p: F64,
  region: Int?,  // The rank of the region that the bin is in.
  patch: Int?,   // The same for a patch. This column is only there if they were searched for.
}

Row is csv.Csv

pub fn text(analysis: Analysis) -> Text {
  var writer = csv.Writer.for_programs(',', line_ending: :lf)
  columns =
    csv.column_names<Row>().filter(name => name != "patch" or analysis.criteria.broad is not none)
  writer.write_row(columns)
  writer.use_header(columns)
  for row in rows_of(analysis) {
    writer.write_record(row) catch _ { panic("a row of finite numbers can be written") }
  }

  writer.take_text()
}

fn rows_of(analysis: Analysis) -> List<Row> {
  // Each direction examined has a row, with its counts and with a chance that allows for the
  // margin.
  claim result.size == analysis.examined.size
  claim every at, bin in analysis.examined {
    result.get(at) is some(row)
      and identical(bin.early, Count { observed: row.early_observed, expected: row.early_expected })
      and identical(bin.late, Count { observed: row.late_observed, expected: row.late_expected })
      and identical(
        row.log10_p,
        rounded_log10(excesses.ln_chance_of(bin.whole(), analysis.criteria.margin)),
      )
  }

  // Every track that was read is in a row, or under a rejection reason.
  claim analysis.tally.tracks_read
    == result.sum(row => row.early_observed + row.late_observed) + analysis.pool.rejections.total()

  (region_ranks, patch_ranks) = (ranks_of(analysis.regions), ranks_of(analysis.patches))
  grid = analysis.survey.rates.grid
  analysis.examined.map(bin => Row {
    east_from: to_degrees(grid.east.edge(bin.cell.column)),
    east_to: to_degrees(grid.east.edge(bin.cell.column + 1)),
    north_from: to_degrees(grid.north.edge(bin.cell.row)),
    north_to: to_degrees(grid.north.edge(bin.cell.row + 1)),
    early_observed: bin.early.observed,
    early_expected: bin.early.expected,
    late_observed: bin.late.observed,
    late_expected: bin.late.expected,
    log10_p: rounded_log10(excesses.ln_chance_of(bin.whole(), analysis.criteria.margin)),
    region: region_ranks.get(bin.cell),
    patch: patch_ranks.get(bin.cell),
  })
}

fn ranks_of(found: [Finding]) -> Map<Cell, Int> {
  var ranks = Map<Cell, Int>()
  for place, finding in found {
    for bin in finding.area.bins { ranks[bin.cell] = place + 1 }
  }

  ranks
}

// A chance of nearly 1 rounds to -0, and adding 0 turns that into 0.
fn rounded_log10(ln_chance: F64) -> F64 { (ln_chance / (10.0).ln()).round_to(3) + 0.0 }
