import random
import ./fixtures { add_evenly, add_tracks, run_of, survey_of, usual }
import ./sky { Orientation }
import ./tally { Sighting }

fn level(observed: Int, expected: F64, margin: F64) -> Text {
  warning = level_warning(Count { observed, expected }, margin) else return "fits"
  warning.words().get(1) else panic("a warning has several words")
}

test level {
  0, 0.0, 0.0          => "fits"
  130, 100.0, 0.0      => "fits"
  1_009_000, 1e6, 0.0  => "fits"
  1_030_000, 1e6, 0.0  => "above"
  1_030_000, 1e6, 0.03 => "fits"
  970_000, 1e6, 0.0    => "below"
}

// By exact sums, the chances of these counts are 3.0e-7 and 2.86e-7, and then 3.0e-7 and 2.868e-7.
test "a view is off from five standard deviations beyond 1%" {
  expect [10_606, 10_607, 9408, 9407].map(observed => level(observed, 1e4, 0.0))
    == ["fits", "above", "fits", "below"]
}

test "runs that share rates should point the same way" {
  listed = [
    run_of(0, 0, 2h),
    Run { ..run_of(0, 5, 2h), orientation: Orientation.new(0.0, 3.0, 0.0) },
  ]
  expect pointing_warning([], 2.0) is none
  expect pointing_warning(listed, 4.0) is none
  expect pointing_warning(listed, 2.0)
    == "has one set of rates, but its runs from 0 and from 5 point over a bin apart."
}

// The angles are in degrees. A run that isn't kept never works.
data Turned { azimuth: Int, tilt: Int, roll: Int, is_kept: Bool = true }

// The runs are of one setup, whose bins are `width` degrees by 10.
fn warnings_for(turned: [Turned], width: Int) -> List<Text> {
  listed = List.filled_by(turned.size, place => {
    given = turned[place]
    Run {
      ..run_of(0, place, if given.is_kept { 1h } else { 0s }),
      name: "r{place}",
      orientation: Orientation.new(F64(given.azimuth), F64(given.tilt), F64(given.roll)),
    }
  })

  survey = survey_of(listed, "a,0,{width},0,10,0.01")
  about(analysis.of(survey, survey.empty_tally(), [], usual))
}

fn rolled(first: Int, other: Int) -> Text {
  "setup a has one set of rates, but its runs r{first} and r{other} are rolled differently."
}

// Written out as east, north and up, where the code applies one turn after another.
fn Turned.x_axis(self) -> [F64; 3] {
  (a, t, r) = (F64(@azimuth).to_radians(), F64(@tilt).to_radians(), F64(@roll).to_radians())
  [
    r.cos() * a.cos() - r.sin() * t.cos() * a.sin(),
    -r.cos() * a.sin() - r.sin() * t.cos() * a.cos(),
    r.sin() * t.sin(),
  ]
}

fn is_over(degrees: Int, a: [F64; 3], b: [F64; 3]) -> Bool {
  (a[0] * b[0] + a[1] * b[1] + a[2] * b[2]).abs() < F64(degrees).to_radians().cos() - 1e-12
}

test "a setup is warned of rolls just when a kept run's x axis is over a bin off" (seed: u64) {
  var rng = random.new(seed)
  for _ in 0..100 {
    width = rng.between(1, 20)
    (azimuth, tilt) = (rng.between(-180, 180), rng.below(2) * rng.between(0, 170))
    roll = rng.between(-90, 90)

    // Each run differs from these by quarter turns, by a little, by both or not at all.
    turned = List.filled_by(rng.between(0, 5), _ => Turned {
      azimuth: azimuth
        + rng.below(2) * rng.between(-5, 5)
        + if tilt == 0 { 90 * rng.below(2) } else { 0 },
      tilt: tilt + rng.below(2) * rng.between(0, 3),
      roll: roll + rng.below(2) * rng.between(-12, 12) + 90 * rng.between(-2, 2),
      is_kept: rng.chance(0.8),
    })

    given = warnings_for(turned, width)
    if given.any(warning => warning.ends_with("point over a bin apart.")) {
      expect given.size == 1
    } else if turned.find_where(run => run.is_kept) is some(first)
        and turned.find_where(run => {
          run.is_kept and is_over(min(width, 10), run.x_axis(), turned[first].x_axis())
        }) is some(other) {
      expect given == [rolled(first, other)]
    } else {
      expect given == []
    }
  }
}

test "a tilt of exactly a bin gets no warning, whichever way its sines round" {
  azimuth = each(0, 40)
  for width in 1..=10 {
    for tilt in 0..170 by 13 {
      first = Turned { azimuth, tilt, roll: 0 }
      expect warnings_for([first, Turned { ..first, tilt: tilt + width }], width) == []
      expect warnings_for([first, Turned { ..first, tilt: tilt + width + 1 }], width)
        == ["setup a has one set of rates, but its runs r0 and r1 point over a bin apart."]
    }
  }
}

test "a roll of exactly a bin gets no warning, whichever way its sines round" {
  for width in 1..=10 {
    for roll in -170..170 by 17 {
      first = Turned { azimuth: 40, tilt: 25, roll }
      for turn in [width, -width, 180 - width, width - 180] {
        expect warnings_for([first, Turned { ..first, roll: roll + turn }], width) == []
      }

      expect warnings_for([first, Turned { ..first, roll: roll + width + 1 }], width)
        == [rolled(0, 1)]
    }
  }
}

// Setup `a` expects 10 tracks an hour, and `b` 3. A burst triples a run's second half.
data Leveled { setup: Size, hours: Int, per_hour: Int, has_burst: Bool }

fn analysis_of(given: [Leveled]) -> Analysis {
  survey = survey_of(
    List.filled_by(given.size, at => run_of(given[at].setup, 100 * at, given[at].hours * 1h))
  )
  var tally = survey.empty_tally()
  for run, leveled in given {
    count = tally.runs[run].slices.size
    for slice in 0..count {
      tracks = leveled.per_hour * leveled.hours / count
      burst = if leveled.has_burst and 2 * slice >= count { 3 } else { 1 }
      add_tracks(edit tally, Sighting { run, bin: 0, part: 0, slice }, burst * tracks)
    }
  }

  analysis.of(survey, tally, [], usual)
}

// The factor by which some runs are off their rates, as a fraction of whole numbers.
fn factor_off(runs: [Leveled]) -> (Int, Int) {
  observed = runs.sum(run => run.hours * run.per_hour * if run.has_burst { 2 } else { 1 })
  expected = runs.sum(run => run.hours * [10, 3][run.setup])
  (max(observed, expected), min(observed, expected))
}

test "the rates are never blamed alone if a run that differs from the kept ones fits them better" (
  seed: u64,
) {
  set_time_limit(120s)
  var rng = random.new(seed), named = 0, unnamed = 0
  for _ in 0..60 {
    given = List.filled_by(rng.between(2, 6), _ => Leveled {
      setup: Size(rng.below(2)),
      hours: 16 << rng.below(3),
      per_hour: [0, 1, 3, 4, 5, 9, 10, 20, 25][rng.below(9)],
      has_burst: rng.chance(0.15),
    })

    judged = analysis_of(given)
    warnings = about(judged)
    var expected = List<Text>()
    for setup, name in ["a", "b"] {
      blame = warnings.first_where(warning => warning.starts_with("setup {name} is")) else continue
      expected.push(blame)

      own = List.filled_by(given.size, at => at).filter(at => given[at].setup == setup)
      kept = own.filter(at => judged.faults[at] is none)
      (more, less) = factor_off(kept.map(at => given[at]))
      better = own.first_where(at => {
        off = factor_off([given[at]])
        judged.faults[at] is some(:off_level(_, _)) and off.0 * less < more * off.1
      })

      if better is some(at) {
        run = "a rejected run, from {100 * at}"
        expected.push("setup {name} has {run}, that fits its rates better than the kept ones.")
        named += 1
      } else {
        unnamed += 1
      }
    }

    expect warnings.filter(warning => warning.starts_with("setup")) == expected
  }

  expect named > 0 and unnamed > 0
}

test "a run that's off by just the same factor the other way isn't named" {
  for tenths in 1..=200 {
    survey = survey_of([run_of(0, 0, 90h), run_of(0, 100, 30h)], "a,0,1,0,1,{tenths}e-1")
    var tally = survey.empty_tally()
    add_evenly(edit tally, 0, 3 * tenths)
    add_evenly(edit tally, 1, 9 * tenths)
    expect better_run_warning(analysis.of(survey, tally, [], usual), 0) is none
  }
}
