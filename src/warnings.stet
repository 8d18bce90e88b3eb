// Signs of a fault that gives an excess in both halves, as wrong rates do. Nothing else in the
// report would tell it from a chamber, or say why it's unconfirmed.
import ./analysis { Analysis }
import ./chance
import ./counts { Count }
import ./runs { Run }
import ./sky { to_degrees }
import ./uptime { hours }

pub fn about(analysis: Analysis) -> List<Text> {
  grid = analysis.survey.rates.grid
  bin_degrees = to_degrees(min(grid.east.to - grid.east.from, grid.north.to - grid.north.from))
  var warnings = List<Text>()
  if empty_half(analysis) is some(half) {
    warnings.push("the {half} half is empty, so nothing can be a candidate.")
  }

  for place, setup in analysis.survey.rates.setups {
    if level_warning(analysis.whole_views[place], analysis.criteria.margin) is some(warning) {
      warnings.push("setup {setup.name} {warning}")
      if better_run_warning(analysis, place) is some(doubt) {
        warnings.push("setup {setup.name} {doubt}")
      }
    }

    kept = analysis.kept_runs(place)
    if (pointing_warning(kept, bin_degrees) else roll_warning(kept, bin_degrees)) is some(warning) {
      warnings.push("setup {setup.name} {warning}")
    }

    if turns_warning(analysis, place, kept) is some(warning) {
      warnings.push("setup {setup.name} {warning}")
    }
  }

  for overlap in analysis.overlaps {
    run = analysis.survey.runs[overlap.run].name
    files = "{overlap.earlier} and {overlap.later}"
    warnings.push("run {run} has tracks from the same time in {files}. Any repeats count twice.")
  }

  for (kind, found) in [("region", analysis.regions[..]), ("patch", analysis.patches[..])] {
    for place, finding in found {
      setup = finding.lone_setup else continue
      name = analysis.survey.rates.setups[setup].name
      warnings.push(
        "{kind} {place + 1} is an excess only with setup {name}, and the other setups disagree."
      )
    }
  }

  warnings
}

// A split in the wrong year leaves no candidate, which mustn't pass for a solid pyramid.
fn empty_half(analysis: Analysis) -> Text? {
  if analysis.criteria.split is none or analysis.examined.is_empty() { return none }
  if analysis.pool.early.worked.all(time => time == 0) { return "early" }
  if analysis.pool.late.worked.all(time => time == 0) { return "late" }
  none
}

// A chamber seldom adds more than this to a whole view.
const chamber_share = 0.01

const five_sigma_chance = 2.87e-7

fn level_warning(view: Count, margin: F64) -> Text? {
  allowed = 1.0 + margin + chamber_share
  if chance.ln_at_least(view.observed, view.expected * allowed) <= five_sigma_chance.ln() {
    return "is above its rates as a whole. If they're too low, candidates may be false."
  }

  if chance.ln_at_most(view.observed, view.expected / allowed) <= five_sigma_chance.ln() {
    return "is below its rates as a whole. If they're too high, a chamber may be missed."
  }

  none
}

// Factors that are equal can differ by this fraction in floats, as when one is up and one is down.
const rounding = 1e-12

// The runs that are kept are those with the most working time, so they may be the ones at fault.
fn better_run_warning(analysis: Analysis, setup: Size) -> Text? {
  to_beat = off_by_factor(analysis.whole_views[setup]) * (1.0 - rounding)
  per_hour = analysis.survey.rates.setups[setup].per_hour.sum()
  for place, run in analysis.survey.runs {
    if run.setup != setup or analysis.faults[place] is not some(:off_level(_, _)) { continue }
    observed = analysis.tally.runs[place].in_view()
    if off_by_factor(Count { observed, expected: per_hour * hours(run.uptime.total) }) < to_beat {
      return "has a rejected run, {run.name}, that fits its rates better than the kept ones."
    }
  }

  none
}

// It's infinite if there are no tracks.
fn off_by_factor(count: Count) -> F64 {
  max(F64(count.observed) / count.expected, count.expected / F64(count.observed))
}

fn pointing_warning(runs: [Run], bin_degrees: F64) -> Text? {
  first = try runs.first()
  other = try runs.first_where(run => run.orientation.degrees_from(first.orientation) > bin_degrees)
  "has one set of rates, but its runs {first.name} and {other.name} point over a bin apart."
}

// The rates don't show whether a detector is oblong, and records differently when it's rolled.
fn roll_warning(runs: [Run], bin_degrees: F64) -> Text? {
  first = try runs.first()
  other =
    try runs.first_where(run => run.orientation.x_degrees_from(first.orientation) > bin_degrees)
  "has one set of rates, but its runs {first.name} and {other.name} are rolled differently."
}

// A split promises halves of whole runs, so the user has to hear of one that it couldn't keep
// whole.
fn turns_warning(analysis: Analysis, setup: Int, kept: [Run]) -> Text? {
  chosen = try analysis.criteria.split
  cut = try chosen.cut(setup, analysis.survey.runs, analysis.faults)
  divided = try kept.first_where(run => 0 < run.uptime.worked_before(cut) < run.uptime.total)
  "has runs that take turns across the split, so run {divided.name} is in both halves."
}
