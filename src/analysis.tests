import random
import ./fixtures { add_tracks, run_of, survey_of, usual }
import ./chance
import ./tally { Sighting }
import ./warnings

// A run of two hours. For each bin, it has its tracks in the first hour and in the second.
data DrawnRun { setup: Size, tracks: List<(Int, Int)> }

// The rates are for each setup and bin.
data Drawn { per_hour: List<List<Int>>, runs: List<DrawnRun> }

// Two bins share an edge, and one is apart.
const columns = [0, 1, 3]

fn pick<T: Copy>(edit rng: random.Rng, choices: [T]) -> T {
  rng.choice(choices) else panic("there's a choice")
}

// A setup may not see a bin, or may have an excess there. A run may have a burst in its second
// hour.
fn draw(edit rng: random.Rng) -> Drawn {
  var per_hour = List<List<Int>>(), listed = List<DrawnRun>()
  for setup in 0..rng.between(1, 4) {
    solid = columns.map(_ => pick(edit rng, [0, 1, 10, 60]))
    percents = columns.map(_ => pick(edit rng, [50, 100, 100, 100, 120, 150, 200, 500]))
    for _ in 0..rng.between(0, 2) {
      burst = pick(edit rng, [1, 1, 1, 1, 4])
      tracks = List.filled_by(columns.size, bin => {
        steady = solid[bin] * percents[bin] / 100
        (steady, burst * steady)
      })

      listed.push(DrawnRun { setup, tracks })
    }

    per_hour.push(solid)
  }

  rng.shuffle(edit listed)
  Drawn { per_hour, runs: listed }
}

fn Drawn.analyze(self, criteria: Criteria) -> Analysis {
  var solid = ""
  for setup, per_hour in @per_hour {
    for bin, east in columns {
      solid.add("s{setup},{east},{east + 1},0,1,{per_hour[bin]}\n")
    }
  }

  listed = List.filled_by(@runs.size, place => run_of(@runs[place].setup, 2 * place, 2h))
  survey = survey_of(listed, solid)
  var tally = survey.empty_tally()
  for run, drawn in @runs {
    for bin, (first, second) in drawn.tracks {
      add_tracks(edit tally, Sighting { run, bin, part: 0, slice: 0 }, first)
      add_tracks(edit tally, Sighting { run, bin, part: 1, slice: 1 }, second)
    }
  }

  of(survey, tally, [], criteria)
}

// The observed and expected tracks in a region, from the kept runs of some setups.
fn Drawn.count(self, finding: Finding, faults: [Fault?], is_chosen: fn(Int) -> Bool) -> (Int, F64) {
  var observed = 0, expected = 0
  for place, run in @runs {
    if faults[place] is not none or not is_chosen(run.setup) { continue }
    for bin, column in columns {
      if finding.area.bins.any(member => member.cell.column == column) {
        observed += run.tracks[bin].0 + run.tracks[bin].1
        expected += 2 * @per_hour[run.setup][bin]
      }
    }
  }

  (observed, F64(expected))
}

// Equation 17 of Li and Ma, as they print it.
fn is_three_sigmas_above(on: (Int, F64), off: (Int, F64), tolerance: F64) -> Bool {
  if on.1 == 0.0 or off.1 == 0.0 { return false }
  (n_on, n_off, alpha) = (F64(on.0), F64(off.0), (1.0 + tolerance) * on.1 / off.1)
  on_term = n_on * ((1.0 + alpha) / alpha * n_on / (n_on + n_off)).ln()
  off_term = if n_off == 0.0 { 0.0 } else { n_off * ((1.0 + alpha) * n_off / (n_on + n_off)).ln() }
  n_on > alpha * n_off and 2.0 * (on_term + off_term) >= 9.0
}

fn is_two_sigma_excess(count: (Int, F64), margin: F64) -> Bool {
  mean = count.1 * (1.0 + margin)
  var fewer = 0.0, ln_term = -mean
  for tracks in 0..count.0 {
    fewer += ln_term.exp()
    ln_term += (mean / F64(tracks + 1)).ln()
  }

  1.0 - fewer <= 0.02275
}

test "a candidate is lost, with a warning, just when the other setups contradict one" (seed: u64) {
  set_time_limit(120s)
  var rng = random.new(seed), upheld = 0, contradicted = 0
  for _ in 0..200 {
    drawn = draw(edit rng)
    (margin, tolerance) = (pick(edit rng, [0.0, 0.2]), pick(edit rng, [0.0, 0.05, 0.5]))
    analysis = drawn.analyze(Criteria { ..usual, margin, tolerance })

    var warned = List<Text>()
    for place, finding in analysis.regions {
      lone = List.filled_by(drawn.per_hour.size, setup => setup).first_where(setup => {
        own = drawn.count(finding, analysis.faults, other => other == setup)
        others = drawn.count(finding, analysis.faults, other => other != setup)
        is_three_sigmas_above(own, others, tolerance) and not is_two_sigma_excess(others, margin)
      })

      if finding.ln_chance_anywhere > (0.001).ln() {
        expect finding.verdict == :insignificant
      } else if finding.halves != :agree {
        expect finding.verdict == :unconfirmed
      } else if lone is some(setup) {
        expect finding.verdict == :unconfirmed
        warned.push(
          "region {place + 1} is an excess only with setup s{setup}, and the other setups disagree."
        )
        contradicted += 1
      } else {
        expect finding.verdict == :candidate
        upheld += 1
      }
    }

    expect warnings.about(analysis).filter(warning => warning.starts_with("region")) == warned
  }

  expect upheld > 0 and contradicted > 0
}

// What a setup's kept runs expect in a bin, once that's raised.
fn Drawn.raised(self, setup: Int, bin: Int, faults: [Fault?], margin: F64) -> F64 {
  var observed = 0, kept = 0
  for place, run in @runs {
    if run.setup != setup or faults[place] is not none { continue }
    observed += run.tracks.sum(((first, second)) => first + second)
    kept += 1
  }

  expected = F64(2 * kept * @per_hour[setup][bin])
  if expected == 0.0 { return 0.0 }
  expected * max(1.0 + margin, F64(observed) / F64(2 * kept * @per_hour[setup].sum()))
}

test "a patch is judged with each setup raised for its own kept runs" (seed: u64) {
  set_time_limit(120s)
  var rng = random.new(seed), judged = 0
  for _ in 0..200 {  // About one survey in nine has a patch.
    drawn = draw(edit rng)
    margin = pick(edit rng, [0.0, 0.2])
    analysis = drawn.analyze(Criteria { ..usual, false_alarm: 1e-30, margin, broad: 3 })
    for patch in analysis.patches {
      var expected = 0.0
      for bin, column in columns {
        if not patch.area.bins.any(member => member.cell.column == column) { continue }
        for setup in 0..drawn.per_hour.size {
          expected += drawn.raised(setup, bin, analysis.faults, margin)
        }
      }

      observed = drawn.count(patch, analysis.faults, _ => true).0
      expect patch.ln_chance_here.is_near(chance.ln_at_least(observed, expected), 1e-6)
      judged += 1
    }
  }

  expect judged > 0
}
