// Simulates the pooled counts of surveys with --broad, to count their false alarms and how often a
// faint chamber is found. An alarm is whatever is a candidate or unconfirmed.
import /src/findings { Finding }
import /src/squares { Side }
import ./simulation { Block, Setup, Survey }

fn has_alarm(found: [Finding]) -> Bool { found.any(finding => finding.verdict != :insignificant) }

fn has_candidate(found: [Finding]) -> Bool { found.any(finding => finding.verdict == :candidate) }

// Far too few alarms would mean that the searches are deaf to faint chambers.
fn solid_keeps_to_limit(survey: Survey, surveys: Size) -> Bool {
  alarms = survey.count(surveys, (regions, broad) => has_alarm(regions) or has_alarm(broad))
  most = survey.false_alarm * F64(surveys)
  Console.print("{alarms} alarms in {surveys} solid pyramids, where {most / 10.0} to {most} pass")
  most / 10.0 <= F64(alarms) <= most
}

// The regions use the rates as given, so only the patches are held to the limit.
fn low_rates_keep_to_limit(survey: Survey, surveys: Size) -> Bool {
  alarms = survey.count(surveys, (_, broad) => has_alarm(broad))
  most = survey.false_alarm * F64(surveys)
  Console.print("{alarms} alarms in {surveys} surveys with low rates, where up to {most} pass")
  F64(alarms) <= most
}

// The chamber is ten standard deviations in all, and one in each bin.
fn finds_faint_chamber(solid: Survey) -> Bool {
  chamber = Block { corner: (20, 15), size: (10, 10), factors: (1.07, 1.07) }
  survey = Survey { ..solid, setups: [Setup { ..solid.setups[0], blocks: [chamber] }] }
  by_regions = survey.count(100, (regions, _) => has_candidate(regions))
  found = survey.count(100, (regions, broad) => has_candidate(regions) or has_candidate(broad))
  Console.print(
    "{found} of 100 faint chambers found ({by_regions} as regions), where 95 or more pass"
  )
  found >= 95
}

fn solid_pyramid(size: (Int, Int), broad: Side) -> Survey {
  Survey { size, setups: [Setup { per_half: 100.0, view: Block { size } }], broad }
}

// It sees 20 rows of some columns, and gets `factor` times the tracks that it expects.
fn with_low_rates(from: Int, to: Int, per_half: F64, factor: F64) -> Setup {
  Setup {
    per_half,
    view: Block { corner: (from, 0), size: (to - from, 20), factors: (factor, factor) },
  }
}

fn main() -> u8 {
  (small, large) = (solid_pyramid((20, 20), 7), solid_pyramid((50, 40), 21))
  low = Survey {
    ..small,
    setups: [with_low_rates(0, 14, 100.0, 1.02), with_low_rates(8, 20, 30.0, 1.06)],
  }

  far_too_low = Survey {
    ..small,
    false_alarm: 0.2,
    setups: [with_low_rates(0, 14, 2.0, 1.5), with_low_rates(8, 20, 0.5, 3.0)],
  }

  passed = [
    solid_keeps_to_limit(small, 30_000),
    solid_keeps_to_limit(Survey { ..large, false_alarm: 0.2 }, 300),
    low_rates_keep_to_limit(low, 20_000),
    low_rates_keep_to_limit(far_too_low, 5000),
    finds_faint_chamber(large),
  ]

  if passed.has(false) { 1 } else { 0 }
}
