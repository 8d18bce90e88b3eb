// Decides which runs are steady enough to pool. It looks only at a run's whole view, and never at
// single directions, so it can't favor runs that show a chamber.
import ./chance { Rate }
import ./steadiness { Stretch, fault_sigmas }
import ./survey { Survey }
import ./tally { Tally }
import ./uptime { hours }

pub type Fault =
  | never_on
  | no_tracks
  | unsteady(Stretch)
  | off_level(own: Rate, typical: Rate)  // It disagrees with the other runs of its setup.

// It's about as unlikely to see no tracks when this many are expected.
const enough_to_miss = 15.0

// A run's tracks, its working time, and the part of that in which they came. The times are whole
// microseconds, so that sums are exact.
data Sample { run: Size, tracks: Int, worked: Int, covered: Int }

fn Sample.rate(self) -> Rate { Rate { tracks: @tracks, exposure: hours(@covered) } }

// Returns each run's fault, or none if it's kept. `tolerance` is how much a rate may really vary,
// as it does with the weather.
pub fn faults(survey: Survey, tally: Tally, tolerance: F64) -> List<Fault?> {
  var found = List.filled<Fault?>(survey.runs.size, none)
  for steady in check_alone(survey, tally, tolerance, edit found) {
    near_median = check_against_median(steady, tolerance, edit found)
    check_against_rest(near_median, tolerance, edit found)
  }

  found
}

// Rejects the runs that have a fault by themselves. Returns the others, for each setup.
fn check_alone(
  survey: Survey,
  tally: Tally,
  tolerance: F64,
  edit found: List<Fault?>,
) -> List<List<Sample>> {
  var steady = List.filled(survey.rates.setups.size, List<Sample>())
  totals_per_hour = survey.rates.setups.map(setup => setup.per_hour.sum())
  for place, run in survey.runs {
    counts = tally.runs[place]
    (tracks, worked) = (counts.in_view(), run.uptime.total)
    found[place] = lack_of_data(tracks, hours(worked), totals_per_hour[run.setup])
    if found[place] is not none { continue }

    match steadiness.of(counts.slices, run.uptime, tally.stamps[place].clocks(), tolerance) {
      :steady(covered) => steady[run.setup].push(Sample { run: place, tracks, worked, covered })
      :unsteady(stretch) => found[place] = :unsteady(stretch)
    }
  }

  steady
}

fn lack_of_data(tracks: Int, worked_hours: F64, expected_per_hour: F64) -> Fault? {
  if worked_hours == 0.0 { return :never_on }
  if tracks == 0 and worked_hours * expected_per_hour >= enough_to_miss { return :no_tracks }
  none
}

// Rejects the runs of a setup that differ from its median run, and returns the others.
fn check_against_median(
  samples: [Sample],
  tolerance: F64,
  edit found: List<Fault?>,
) -> List<Sample> {
  typical = median(samples) else return []
  var kept = List<Sample>()
  for sample in samples {
    if chance.sigmas_apart(sample.rate(), typical, tolerance) >= fault_sigmas {
      found[sample.run] = :off_level(sample.rate(), typical)
    } else {
      kept.push(sample)
    }
  }

  kept
}

// The median by working time, so that many short runs can't outvote a long one. A tie goes to the
// lower rate, which can't make an excess.
fn median(samples: [Sample]) -> Rate? {
  total = samples.sum(sample => sample.worked)
  var passed = 0
  for sample in samples.sorted_by(sample => sample.rate().value()) {
    passed += sample.worked
    if passed >= total - passed { return sample.rate() }
  }

  none
}

// Rejects the runs of a setup that differ from the rest together, the worst first. A short median
// run has too few tracks to disagree with anything, but the rest together have enough.
fn check_against_rest(take kept: List<Sample>, tolerance: F64, edit found: List<Fault?>) {
  while worst_outlier(kept, tolerance) is some((at, rest)) {
    outlier = kept.remove(at)
    found[outlier.run] = :off_level(outlier.rate(), rest)
  }
}

// Compares each run with the others together. Returns the position of the one that differs most, if
// any differs, and the others' rate.
fn worst_outlier(samples: [Sample], tolerance: F64) -> (Size, Rate)? {
  tracks = samples.sum(sample => sample.tracks)
  covered = samples.sum(sample => sample.covered)

  // The run may be a tolerance to one side of the typical rate, and the others to the other.
  both_ways = (1.0 + tolerance) * (1.0 + tolerance) - 1.0
  var worst: (Size, Rate)? = none, worst_score = 0.0
  for at, sample in samples {
    rest = Rate { tracks: tracks - sample.tracks, exposure: hours(covered - sample.covered) }
    sigmas = chance.sigmas_apart(sample.rate(), rest, both_ways)
    if sigmas < fault_sigmas { continue }

    // Within a standard deviation it's a tie, and the higher rate goes, as it can make an excess.
    score = if sample.rate().value() > rest.value() { sigmas + 1.0 } else { sigmas }
    if score > worst_score {
      worst = (at, rest)
      worst_score = score
    }
  }

  worst
}
