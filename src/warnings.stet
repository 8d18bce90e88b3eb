// What the report's tables wouldn't show: why a candidate may be false, why a chamber may be
// missed, and why a region or a patch that's in both halves is unconfirmed.
import ./analysis { Analysis }
import ./chance
import ./counts { Count }
import ./findings { Finding }
import ./overlaps { Overlap }
import ./runs { Run }
import ./sky { to_degrees }
import ./uptime { hours }

pub fn about(analysis: Analysis) -> List<Text> {
  var warnings = List<Text>()
  if empty_half(analysis) is some(half) {
    warnings.push("the {half} half is empty, so nothing can be a candidate.")
  }

  for setup in 0..analysis.survey.rates.setups.size { warnings += about_setup(analysis, setup) }
  warnings += analysis.overlaps.map(overlap => about_overlap(analysis, overlap))
  warnings += about_lone_setups(analysis, "region", analysis.regions)
  warnings + about_lone_setups(analysis, "patch", analysis.patches)
}

// A split in the wrong year leaves no candidate, which mustn't pass for a solid pyramid.
fn empty_half(analysis: Analysis) -> Text? {
  if analysis.criteria.split is none or analysis.examined.is_empty() { return none }
  if analysis.pool.early.worked.all(time => time == 0) { return "early" }
  if analysis.pool.late.worked.all(time => time == 0) { return "late" }
  none
}

fn about_overlap(analysis: Analysis, overlap: Overlap) -> Text {
  run = analysis.survey.runs[overlap.run].name
  files = "{overlap.earlier} and {overlap.later}"
  "run {run} has tracks from the same time in {files}. Any repeats count twice."
}

fn about_lone_setups(analysis: Analysis, kind: Str, found: [Finding]) -> List<Text> {
  var warnings = List<Text>()
  for place, finding in found {
    setup = finding.lone_setup else continue
    name = analysis.survey.rates.setups[setup].name
    warnings.push(
      "{kind} {place + 1} is an excess only with setup {name}, and the other setups disagree."
    )
  }

  warnings
}

// Each of the functions that this calls returns the words that follow the setup's name.
fn about_setup(analysis: Analysis, setup: Size) -> List<Text> {
  rates = analysis.survey.rates
  (kept, bin_degrees) = (analysis.kept_runs(setup), to_degrees(rates.grid.shorter_side()))
  level = level_warning(analysis.whole_views[setup], analysis.criteria.margin)
  doubts = [
    level,
    if level is none { none } else { better_run_warning(analysis, setup) },
    pointing_warning(kept, bin_degrees) else roll_warning(kept, bin_degrees),
    turns_warning(analysis, setup, kept),
  ]
  doubts.filter_map(doubt => doubt.map(words => "setup {rates.setups[setup].name} {words}"))
}

// A chamber seldom adds more than this to a whole view.
const chamber_share = 0.01

const five_sigma_chance = 2.87e-7

fn level_warning(view: Count, margin: F64) -> Text? {
  allowed = 1.0 + margin + chamber_share
  if chance.ln_at_least(view.observed, view.expected * allowed) <= five_sigma_chance.ln() {
    return "is above its rates as a whole. If they're too low, candidates may be false."
  }

  if chance.ln_at_most(view.observed, view.expected / allowed) <= five_sigma_chance.ln() {
    return "is below its rates as a whole. If they're too high, a chamber may be missed."
  }

  none
}

// Factors that are equal can differ by this fraction in floats, as when one is up and one is down.
const rounding = 1e-12

// The runs that are kept are those with the most working time, so they may be the ones at fault.
fn better_run_warning(analysis: Analysis, setup: Size) -> Text? {
  to_beat = off_by_factor(analysis.whole_views[setup]) * (1.0 - rounding)
  per_hour = analysis.survey.rates.setups[setup].per_hour.sum()
  for place, run in analysis.survey.runs {
    if run.setup != setup or analysis.faults[place] is not some(:off_level(_, _)) { continue }
    observed = analysis.tally.runs[place].in_view()
    if off_by_factor(Count { observed, expected: per_hour * hours(run.uptime.total) }) < to_beat {
      return "has a rejected run, {run.name}, that fits its rates better than the kept ones."
    }
  }

  none
}

// It's infinite if there are no tracks.
fn off_by_factor(count: Count) -> F64 {
  max(F64(count.observed) / count.expected, count.expected / F64(count.observed))
}

fn pointing_warning(runs: [Run], bin_degrees: F64) -> Text? {
  first = try runs.first()
  other = try runs.first_where(run => run.orientation.degrees_from(first.orientation) > bin_degrees)
  "has one set of rates, but its runs {first.name} and {other.name} point over a bin apart."
}

// The rates don't show whether a detector is oblong, and records differently when it's rolled.
fn roll_warning(runs: [Run], bin_degrees: F64) -> Text? {
  first = try runs.first()
  other =
    try runs.first_where(run => run.orientation.x_degrees_from(first.orientation) > bin_degrees)
  "has one set of rates, but its runs {first.name} and {other.name} are rolled differently."
}

// A split promises halves of whole runs, so the user has to hear of one that it couldn't keep
// whole.
fn turns_warning(analysis: Analysis, setup: Int, kept: [Run]) -> Text? {
  chosen = try analysis.criteria.split
  cut = try chosen.cut(setup, analysis.survey.runs, analysis.faults)
  divided = try kept.first_where(run => 0 < run.uptime.worked_before(cut) < run.uptime.total)
  "has runs that take turns across the split, so run {divided.name} is in both halves."
}
