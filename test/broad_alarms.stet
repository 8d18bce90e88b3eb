// Simulates the pooled counts of surveys with --broad, to count their false alarms and how often a
// faint chamber is found. An alarm is whatever is a candidate or unconfirmed.
import parallel
import random
import /src/counts { Bin, Count }
import /src/findings { Criteria, Finding }
import /src/grid { Cell }
import /src/patches
import /src/raises
import /src/regions
import /src/squares { Side }
import ./poisson { Poisson }

// A setup sees some columns of the grid. In each half, it expects `per_half` tracks in a bin and
// gets `factor` times as many.
data Setup { from: Int, to: Int, per_half: F64, factor: F64 = 1.0 }

data Survey {
  columns: Size,
  rows: Size,
  setups: List<Setup>,
  widest: Side,
  false_alarm: F64 = 0.001,
  chamber: F64 = 1.0,  // The factor in the 10 by 10 bins that begin at column 20 and row 15.
}

// `sources` has each setup's distribution outside the chamber and inside.
fn Survey.draw(self, sources: [(Poisson, Poisson)], edit rng: random.Rng) -> List<Bin> {
  var bins = List<Bin>()
  for at in 0..@columns * @rows {
    cell = Cell { column: at % @columns, row: at / @columns }
    is_inside = 20 <= cell.column < 30 and 15 <= cell.row < 25
    var bin = Bin { cell, early: Count {}, late: Count {}, setups: @setups.map(_ => Count {}) }
    for place, setup in @setups {
      if not (setup.from <= cell.column < setup.to) { continue }
      source = if is_inside { sources[place].1 } else { sources[place].0 }
      early = Count { ..source.draw(edit rng), expected: setup.per_half }
      late = Count { ..source.draw(edit rng), expected: setup.per_half }
      bin.early = bin.early.plus(early)
      bin.late = bin.late.plus(late)
      bin.setups[place] = early.plus(late)
    }

    bins.push(bin)
  }

  bins
}

// How many of the surveys pass `is_counted`, which is given their regions and their patches.
fn Survey.count(self, surveys: Size, is_counted: fn([Finding], [Finding]) -> Bool) -> Int {
  criteria = Criteria { false_alarm: @false_alarm, margin: 0.0, tolerance: 0.05, broad: @widest }
  sources = @setups.map(setup => {
    mean = setup.per_half * setup.factor
    (Poisson.new(mean), Poisson.new(mean * @chamber))
  })

  outcomes = parallel.filled_by(surveys, survey => {
    var rng = random.stream(1, survey)
    bins = @draw(sources, edit rng)
    raised_by = List.filled_by(@setups.size, setup => {
      view = Count {
        observed: bins.sum(bin => bin.setups[setup].observed),
        expected: bins.sum(bin => bin.setups[setup].expected),
      }

      raises.of_whole_view(view, 1, 1, criteria.margin)
    })

    regions = regions.ranked(bins, criteria)
    is_counted(regions, patches.ranked(bins, regions, raised_by, criteria))
  })

  outcomes.count(outcome => outcome)
}

fn has_alarm(found: [Finding]) -> Bool { found.any(finding => finding.verdict != :insignificant) }

fn has_candidate(found: [Finding]) -> Bool { found.any(finding => finding.verdict == :candidate) }

// Far too few alarms would mean that the searches are deaf to faint chambers.
fn solid_keeps_to_limit(survey: Survey, surveys: Size) -> Bool {
  alarms = survey.count(surveys, (regions, broad) => has_alarm(regions) or has_alarm(broad))
  most = survey.false_alarm * F64(surveys)
  Console.print("{alarms} alarms in {surveys} solid pyramids, where {most / 10.0} to {most} pass")
  most / 10.0 <= F64(alarms) <= most
}

// The regions use the rates as given, so only the patches are held to the limit.
fn low_rates_keep_to_limit(survey: Survey, surveys: Size) -> Bool {
  alarms = survey.count(surveys, (_, broad) => has_alarm(broad))
  most = survey.false_alarm * F64(surveys)
  Console.print("{alarms} alarms in {surveys} surveys with low rates, where up to {most} pass")
  F64(alarms) <= most
}

// The chamber is ten standard deviations in all, and one in each bin.
fn finds_faint_chamber(solid: Survey) -> Bool {
  survey = Survey { ..solid, chamber: 1.07 }
  by_regions = survey.count(100, (regions, _) => has_candidate(regions))
  found = survey.count(100, (regions, broad) => has_candidate(regions) or has_candidate(broad))
  Console.print(
    "{found} of 100 faint chambers found ({by_regions} as regions), where 95 or more pass"
  )
  found >= 95
}

fn main() -> u8 {
  small = Survey {
    columns: 20,
    rows: 20,
    setups: [Setup { from: 0, to: 20, per_half: 100.0 }],
    widest: 7,
  }

  large = Survey {
    columns: 50,
    rows: 40,
    setups: [Setup { from: 0, to: 50, per_half: 100.0 }],
    widest: 21,
  }

  low = Survey {
    ..small,
    setups: [
      Setup { from: 0, to: 14, per_half: 100.0, factor: 1.02 },
      Setup { from: 8, to: 20, per_half: 30.0, factor: 1.06 },
    ],
  }

  far_too_low = Survey {
    ..small,
    false_alarm: 0.2,
    setups: [
      Setup { from: 0, to: 14, per_half: 2.0, factor: 1.5 },
      Setup { from: 8, to: 20, per_half: 0.5, factor: 3.0 },
    ],
  }

  passed = [
    solid_keeps_to_limit(small, 30_000),
    solid_keeps_to_limit(Survey { ..large, false_alarm: 0.2 }, 300),
    low_rates_keep_to_limit(low, 20_000),
    low_rates_keep_to_limit(far_too_low, 5000),
    finds_faint_chamber(large),
  ]

  if passed.has(false) { 1 } else { 0 }
}
