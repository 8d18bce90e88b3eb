// The report that people read.
import unicode
import ./analysis { Analysis }
import ./chance { Rate }
import ./counts { Count }
import ./findings { Finding }
import ./grid { Grid, Span }
import ./sky { to_degrees }
import ./squares
import ./stability { Fault }
import ./tally { Reason }
import ./uptime { hours }
import ./warnings

// Lists every region and patch that's significant, and up to `others` more of each.
pub fn text(analysis: Analysis, others: Size) -> Text {
  var sections: List<Text> = [summary(analysis)]
  doubts = warnings.about(analysis)
  if not doubts.is_empty() {
    sections.push(table_of("WARNINGS", doubts.map(doubt => List.filled(1, doubt)), 0, 0))
  }

  for (all, title, halves_title) in [
    (analysis.regions[..], "REGIONS", "HALVES"),
    (analysis.patches[..], "PATCHES", "PATCH HALVES"),
  ] {
    shown = all.first_items(all.count(finding => finding.verdict != :insignificant) + others)
    if shown.is_empty() { continue }
    sections.push(
      findings_section("{title}, {shown.size} of {all.size}", shown, analysis.survey.rates.grid)
    )
    sections.push(halves_section(halves_title, shown))
  }

  sections.push(runs_section(analysis))
  sections.push(setups_section(analysis))
  sections.push(tracks_section(analysis))
  sections.join("\n")
}

fn summary(analysis: Analysis) -> Text {
  if analysis.examined.is_empty() {
    return "No direction could be examined, since no kept run has an expected rate.\n"
  }

  candidates = analysis.regions.count(finding => finding.verdict == :candidate)
    + analysis.patches.count(patch => patch.verdict == :candidate)
  criteria = analysis.criteria
  var searched = analysis.examined.size.with_noun("direction", "directions")
  if criteria.broad is some(widest) {
    square_count = squares.examined_count(analysis.examined.size, widest)
    searched.add(" and {square_count.with_noun("square", "squares")}")
  }

  split_at = if criteria.split is some(chosen) { ", split at {chosen}" } else { "" }

  """
    {candidates.with_noun("candidate", "candidates")} among {searched} examined.
    False alarm rate {criteria.false_alarm}, margin {percent(criteria.margin)}, tolerance {percent(criteria.tolerance)}{split_at}.

    """
}

fn findings_section(title: Str, shown: [Finding], grid: Grid) -> Text {
  var rows: List<List<Text>> = [
    [
      "rank", "east", "north", "bins", "observed", "expected", "excess", "p here", "p anywhere",
      "verdict",
    ],
  ]
  for place, finding in shown {
    bins = finding.area.bins
    rows.push(
      [
        "{place + 1}",
        extent(grid.east, bins.map(bin => bin.cell.column)),
        extent(grid.north, bins.map(bin => bin.cell.row)),
        "{bins.size}",
      ]
        + count_cells(finding.area.whole())
        + [
          probability(finding.ln_chance_here),
          probability(finding.ln_chance_anywhere),
          finding.verdict.label,
        ]
    )
  }

  table_of(title, rows, 0, 9)
}

fn halves_section(title: Str, shown: [Finding]) -> Text {
  var rows: List<List<Text>> = [
    ["rank", "early", "expected", "excess", "late", "expected", "excess", "excess is"],
  ]
  for place, finding in shown {
    var row: List<Text> = ["{place + 1}"]
    row += count_cells(finding.area.early())
    row += count_cells(finding.area.late())
    row.push(finding.halves.label)
    rows.push(row)
  }

  table_of(title, rows, 0, 7)
}

fn runs_section(analysis: Analysis) -> Text {
  var rows: List<List<Text>> = [["run", "setup", "hours", "tracks", "status"]]
  for place, run in analysis.survey.runs {
    rows.push([
      run.name,
      analysis.survey.rates.setups[run.setup].name,
      hours(run.uptime.total).to_fixed(1),
      analysis.tally.runs[place].in_view().with_commas(),
      if analysis.faults[place] is some(fault) { "rejected: {explain(fault)}" } else { "kept" },
    ])
  }

  table_of("RUNS", rows, 2, 4)
}

fn explain(fault: Fault) -> Text {
  match fault {
    :never_on => "no working time"
    :no_tracks => "no tracks in view"
    :unsteady(stretch) => {
      when = "working hours {stretch.from_hour.to_fixed(1)} to {stretch.to_hour.to_fixed(1)}"
      "{hourly(stretch.inside)} in {when}, and {hourly(stretch.outside)} otherwise"
    }
    :off_level(own, typical) => "{hourly(own)}, and its setup usually has {hourly(typical)}"
  }
}

fn setups_section(analysis: Analysis) -> Text {
  var rows: List<List<Text>> = [
    ["setup", "early hours", "late hours", "observed", "expected", "excess"],
  ]
  for place, setup in analysis.survey.rates.setups {
    var row: List<Text> = [
      setup.name,
      hours(analysis.pool.early.worked[place]).to_fixed(1),
      hours(analysis.pool.late.worked[place]).to_fixed(1),
    ]
    rows.push(row + count_cells(analysis.whole_views[place]))
  }

  table_of("SETUPS, kept runs over their whole view", rows, 1, 6)
}

fn tracks_section(analysis: Analysis) -> Text {
  binned = analysis.examined.sum(bin => bin.whole().observed)
  var rows: List<List<Text>> = [["in a direction bin", binned.with_commas()]]
  for reason in Reason.all {
    rows.push(["rejected: {reason.label}", analysis.pool.rejections.count(reason).with_commas()])
  }

  rows.push(["total read", analysis.tally.tracks_read.with_commas()])
  table_of("TRACKS", rows, 1, 2)
}

// The columns from `numbers_from` up to `numbers_to` are aligned on the right.
fn table_of(title: Str, rows: [List<Text>], numbers_from: Int, numbers_to: Size) -> Text {
  alignments = List.filled_by(numbers_to, column => if column < numbers_from {
    unicode.Align.left
  } else {
    :right
  })

  "{title}\n{unicode.format_table(rows, alignments)}"
}

// The outer edges of some columns or rows of the grid, in degrees.
fn extent(axis: Span, indexes: [Int]) -> Text {
  (some(low), some(high)) = (indexes.min(), indexes.max()) else panic("a region has a bin")
  "{to_degrees(axis.edge(low))} to {to_degrees(axis.edge(high + 1))}"
}

fn count_cells(count: Count) -> List<Text> {
  [count.observed.with_commas(), amount(count.expected), excess(count)]
}

fn excess(count: Count) -> Text {
  if count.expected == 0.0 { return "-" }
  change = 100.0 * (count.rate().value() - 1.0)
  digits = change.abs().to_fixed(1)
  "{if change < 0.0 and digits != "0.0" { "-" } else { "+" }}{digits}%"
}

fn amount(value: F64) -> Text {
  if 0.0 < value < 0.1 { scientific(value.ln()) } else { value.to_fixed(1) }
}

fn hourly(rate: Rate) -> Text { "{amount(rate.value())} an hour" }

fn percent(fraction: F64) -> Text { "{(100.0 * fraction).round_to(9)}%" }

fn probability(ln_chance: F64) -> Text {
  if ln_chance >= 0.0 { return "1" }
  if ln_chance.exp() >= 0.01 { ln_chance.exp().to_fixed(3) } else { scientific(ln_chance) }
}

// Writes a number from its logarithm, so that it can be smaller than any float.
fn scientific(ln_value: F64) -> Text {
  log10 = ln_value / (10.0).ln()
  exponent = log10.floor()
  digits = (10.0).pow(log10 - exponent).to_fixed(1)
  if digits == "10.0" { "1.0e{exponent + 1.0}" } else { "{digits}e{exponent}" }
}
