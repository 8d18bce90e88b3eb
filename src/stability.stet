// Decides which runs are steady enough to pool. It looks only at a run's whole view, and never at
// single directions, so it can't favor runs that show a chamber.
import ./chance { Rate }
import ./clocks { Stamps }
import ./slicing { Slicing }
import ./survey { Survey }
import ./tally { Tally }
import ./uptime { Uptime, hours }

// A stretch of a run's working hours, and how its rate compares with the rest of the run's.
pub data Stretch { from_hour: F64, to_hour: F64, inside: Rate, outside: Rate }

pub type Fault =
  | never_on
  | no_tracks
  | unsteady(Stretch)
  | off_level(own: Rate, typical: Rate)  // It disagrees with the other runs of its setup.

// Chance gives this about once in two million comparisons, and a run has at most some two thousand.
const fault_sigmas = 5.0

// It's about as unlikely to see no tracks when this many are expected.
const enough_to_miss = 15.0

// A run's tracks, its working time, and the part of that in which they came. The times are whole
// microseconds, so that sums are exact.
data Sample { run: Size, tracks: Int, worked: Int, covered: Int }

fn Sample.rate(self) -> Rate { Rate { tracks: @tracks, exposure: hours(@covered) } }

// The tracks of each slice came in its share of the working time, out of `whole`.
data Cover { shares: List<Int>, whole: Int }

fn Cover.even(count: Size) -> Cover { Cover { shares: List.filled(count, 1), whole: count } }

fn Cover.part_of(self, worked: Int) -> Int { Int(i128(worked) * @shares.sum() / @whole) }

// With coarse times, one slice may hold more ticks than the next. If the times fit two clocks, the
// run is only unsteady if it is by both.
fn cover_of(slices: [Int], uptime: Uptime, stamps: Stamps, tolerance: F64) -> Cover {
  if uptime.total == 0 { return Cover.even(slices.size) }
  slicing = Slicing { worked: uptime.total, count: slices.size }
  covers = stamps.clocks()
    .map(clock => Cover { shares: clock.time_in_slices(uptime, slicing), whole: uptime.total })

  covers.first_where(cover => worst_stretch(slices, cover, hours(uptime.total), tolerance) is none)
    else covers.first()
    else Cover.even(slices.size)
}

// Returns each run's fault, or none if it's kept. `tolerance` is how much a rate may really vary,
// as it does with the weather.
pub fn faults(survey: Survey, tally: Tally, tolerance: F64) -> List<Fault?> {
  var found = List<Fault?>(), steady = List.filled(survey.rates.setups.size, List<Sample>())
  totals_per_hour = survey.rates.setups.map(setup => setup.per_hour.sum())
  for place, run in survey.runs {
    slices = tally.runs[place].slices
    (worked, cover) =
      (run.uptime.total, cover_of(slices, run.uptime, tally.stamps[place], tolerance))
    fault = own_fault(slices, cover, hours(worked), totals_per_hour[run.setup], tolerance)
    if fault is none {
      covered = cover.part_of(worked)
      steady[run.setup].push(Sample {
        run: place,
        tracks: tally.runs[place].in_view(),
        worked,
        covered,
      })
    }

    found.push(fault)
  }

  for samples in steady {
    typical = median(samples) else continue
    var kept = List<Sample>()
    for sample in samples {
      if chance.sigmas_apart(sample.rate(), typical, tolerance) >= fault_sigmas {
        found[sample.run] = :off_level(sample.rate(), typical)
      } else {
        kept.push(sample)
      }
    }

    // A short median run has too few tracks to disagree with anything, but the rest together do.
    while worst_outlier(kept, tolerance) is some((at, rest)) {
      outlier = kept.remove(at)
      found[outlier.run] = :off_level(outlier.rate(), rest)
    }
  }

  found
}

// Compares each run with the others together. Returns the position of the one that differs most, if
// any differs, and the others' rate.
fn worst_outlier(samples: [Sample], tolerance: F64) -> (Size, Rate)? {
  tracks = samples.sum(sample => sample.tracks)
  covered = samples.sum(sample => sample.covered)

  // The run may be a tolerance to one side of the typical rate, and the others to the other.
  both_ways = (1.0 + tolerance) * (1.0 + tolerance) - 1.0
  var worst: (Size, Rate)? = none, worst_score = 0.0
  for at, sample in samples {
    rest = Rate { tracks: tracks - sample.tracks, exposure: hours(covered - sample.covered) }
    sigmas = chance.sigmas_apart(sample.rate(), rest, both_ways)
    if sigmas < fault_sigmas { continue }

    // Within a standard deviation it's a tie, and the higher rate goes, as it can make an excess.
    score = if sample.rate().value() > rest.value() { sigmas + 1.0 } else { sigmas }
    if score > worst_score {
      worst = (at, rest)
      worst_score = score
    }
  }

  worst
}

// What's wrong with a run when it's taken alone.
fn own_fault(
  slices: [Int],
  cover: Cover,
  worked_hours: F64,
  expected_per_hour: F64,
  tolerance: F64,
) -> Fault? {
  if worked_hours == 0.0 { return :never_on }
  if slices.sum() == 0 and worked_hours * expected_per_hour >= enough_to_miss { return :no_tracks }
  :unsteady(try worst_stretch(slices, cover, worked_hours, tolerance))
}

// Compares each slice with the rest of the run, then each pair of slices, and so on up to halves.
// The short stretches catch bursts and outages, and the long ones catch drifts.
fn worst_stretch(slices: [Int], cover: Cover, worked_hours: F64, tolerance: F64) -> Stretch? {
  (total, shares) = (slices.sum(), cover.shares.sum())
  slice_hours = worked_hours / F64(slices.size)
  var worst: Stretch? = none, worst_sigmas = fault_sigmas, width = 1
  while width < slices.size {
    for from in 0..slices.size by width {
      (tracks, share) = (slices[from..from + width].sum(), cover.shares[from..from + width].sum())
      stretch = Stretch {
        from_hour: F64(from) * slice_hours,
        to_hour: F64(from + width) * slice_hours,
        inside: Rate { tracks, exposure: F64(share) / F64(cover.whole) * worked_hours },
        outside: Rate {
          tracks: total - tracks,
          exposure: F64(shares - share) / F64(cover.whole) * worked_hours,
        },
      }

      sigmas = chance.sigmas_apart(stretch.inside, stretch.outside, tolerance)
      if sigmas >= worst_sigmas {
        worst = stretch
        worst_sigmas = sigmas
      }
    }

    width *= 2
  }

  worst
}

// The median by working time, so that many short runs can't outvote a long one. A tie goes to the
// lower rate, which can't make an excess.
fn median(samples: [Sample]) -> Rate? {
  total = samples.sum(sample => sample.worked)
  var passed = 0
  for sample in samples.sorted_by(sample => sample.rate().value()) {
    passed += sample.worked
    if passed >= total - passed { return sample.rate() }
  }

  none
}
