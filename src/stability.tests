import random
import ./fixtures { add_evenly, read_tracks, run_of, survey_of, upright_run }
import ./runs { Run }

fn name_of(fault: Fault?) -> Text {
  match fault else return "kept" {
    :never_on => "never on"
    :no_tracks => "no tracks"
    :unsteady(stretch) => "hours {stretch.from_hour} to {stretch.to_hour}"
    :off_level(own, typical) => "{own.value()} for {typical.value()}"
  }
}

test "an empty run is only a fault if tracks were to be expected" {
  expect lack_of_data(0, 2.0, 10.0) == :no_tracks
  expect lack_of_data(0, 0.1, 10.0) is none
  expect lack_of_data(0, 0.0, 10.0) == :never_on
}

test "an empty run is rejected from 15 expected tracks, by its own setup's rates" {
  expect lack_of_data(0, 1.0, 14.99) is none
  expect lack_of_data(0, 1.0, 15.0) == :no_tracks
  expect together([(0, 4, 0), (1, 4, 0), (1, 5, 0)]) == ["no tracks", "kept", "no tracks"]
}

test "a run is off its setup's level from five standard deviations beyond the tolerance" {
  expect together([(0, 2, 500), (0, 2, 647)]) == ["kept", "kept"]
  expect together([(0, 2, 500), (0, 2, 648)]) == ["kept", "648 for 500"]
}

// A run whose tracks are spread evenly over its working time.
data Even { setup: Size = 0, minutes: Int, tracks: Int }

fn judged(given: [Even]) -> List<Fault?> {
  survey = survey_of(given.map(even => run_of(even.setup, 0, even.minutes * 1m)))
  var tally = survey.empty_tally()
  for run, even in given { add_evenly(edit tally, run, even.tracks) }
  faults(survey, tally, 0.05)
}

fn are_kept(given: [Even]) -> List<Bool> { judged(given).map(fault => fault is none) }

// Judges steady runs, each given as its setup, its hours and its tracks per hour.
fn together(given: [(Size, Int, Int)]) -> List<Text> {
  listed = given.map(((setup, worked, per_hour)) => Even {
    setup,
    minutes: 60 * worked,
    tracks: worked * per_hour,
  })

  judged(listed).map(fault => name_of(fault))
}

test "a run has to agree with the others of its setup, and only with those" {
  expect together([(0, 2, 500), (0, 2, 900), (0, 2, 510), (0, 2, 505), (0, 2, 200), (1, 2, 30)])
    == ["kept", "900 for 505", "kept", "kept", "200 for 505", "kept"]
}

test "the typical rate goes by working time, ignores faulty runs, and is the lower in a tie" {
  expect together([(0, 8, 500), (0, 2, 200), (0, 2, 200)]) == ["kept", "200 for 500", "200 for 500"]
  expect together([(0, 64, 0), (0, 0, 0), (0, 2, 500)]) == ["no tracks", "never on", "kept"]
  expect together([(0, 2, 900), (0, 2, 500)]) == ["900 for 500", "kept"]
}

test "a tie goes to the lower rate when the hours aren't round" {
  (good, hot) = (Even { minutes: 1434, tracks: 2390 }, Even { minutes: 1434, tracks: 3585 })
  expect are_kept([good, hot, good, hot, good, hot]) == [true, false, true, false, true, false]
}

type Minutes = Int where 30 <= it <= 300
type Lengths = List<Minutes> where 1 <= it.size <= 8
type Lead = Int where -1 <= it <= 1

// The fast runs have the slow ones' lengths in another order, and `lead` more minutes in all.
test "of two levels, the one with more working time is kept, or else the lower" (
  lengths: Lengths,
  lead: Lead,
) {
  var given = lengths.map(minutes => Even { minutes, tracks: 5 * minutes })
  for at, length in lengths.reversed() {
    minutes = length + if at == 0 { lead } else { 0 }
    given.push(Even { minutes, tracks: 15 * minutes })
  }

  expect are_kept(given)
    == List.filled(lengths.size, lead <= 0) + List.filled(lengths.size, lead > 0)
}

test "a long run that's 50% fast is rejected when the median run is short" {
  hourly = List.filled(600, Even { minutes: 60, tracks: 100 })
  expect are_kept(hourly + [Even { minutes: 200 * 60, tracks: 30_000 }])
    == List.filled(600, true) + [false]
}

test "a trial of six minutes doesn't save a month that's 50% fast" {
  (good, hot) =
    (Even { minutes: 43_200, tracks: 72_000 }, Even { minutes: 43_200, tracks: 108_000 })
  expect are_kept([good, hot]) == [true, false]
  expect are_kept([good, Even { minutes: 6, tracks: each(11, 14) }, hot]) == [true, true, false]
}

type Brief = Int where 1 <= it <= 20
type Noise = Int where -1 <= it <= 1
type Long = Int where 240 <= it <= 600
data Stint { minutes: Brief, noise: Noise }
type Stints = List<Stint> where 1 <= it.size <= 6

// The good runs repeat `stints` until they have twice the odd run's time.
test "an odd run is rejected however the good time is divided into runs" (
  stints: Stints,
  odd_minutes: Long,
  is_fast: Bool,
) {
  var good = List<Even>()
  while good.sum(even => even.minutes) < 2 * odd_minutes {
    good += stints.map(stint => Even {
      minutes: stint.minutes,
      tracks: 4 * stint.minutes + stint.noise,
    })
  }

  odd = Even { minutes: odd_minutes, tracks: odd_minutes * if is_fast { 8 } else { 2 } }
  expect are_kept(good + [odd]) == List.filled(good.size, true) + [false]
}

test "runs on both sides of the median are kept if each is within the tolerance of it" {
  expect together([(0, 16, 9550), (0, 4, 10_000), (0, 16, 10_480)]) == ["kept", "kept", "kept"]
}

// A run's periods, in seconds from 1970. It has a track every six seconds of them, or three in
// `burst`.
data Timed { periods: List<(Int, Int)>, burst: (Int, Int) = (0, 0) }

// The runs' times are cut to `step` seconds, in a zone that's `ahead` seconds ahead of UTC.
fn read_and_judge(given: [Timed], step: Int, ahead: Int) -> List<Fault?> {
  var listed = List<Run>(), rows = ""
  for place, timed in given {
    periods = timed.periods.map(((from, to)) => ((from * 1s).micros(), (to * 1s).micros()))
    listed.push(upright_run("r{place}", 0, periods))
    for (from, to) in timed.periods {
      for second in from..to by 6 {
        row = "r{place},{Moment.from_seconds(second - (second + ahead).floor_mod(step))},0.5,0.5\n"
        rows += row.repeat(if timed.burst.0 <= second < timed.burst.1 { 3 } else { 1 })
      }
    }
  }

  survey = survey_of(listed)
  faults(survey, read_tracks(survey, rows).0, 0.05)
}

// The first period lasts at least `least` seconds. Periods begin and end on any multiple of `unit`.
fn draw_periods(edit rng: random.Rng, start: Int, least: Int, unit: Int) -> List<(Int, Int)> {
  var periods = List<(Int, Int)>(), from = start + unit * rng.below(3600 / unit)
  for at in 0..rng.between(1, 4) {
    to = from + (if at == 0 { least } else { 0 }) + unit * rng.between(1, 10_800 / unit)
    periods.push((from, to))
    from = to + unit * rng.below(7200 / unit)
  }

  periods
}

fn draw_step(edit rng: random.Rng) -> Int {
  60 * [1, 2, 3, 4, 5, 6, 10, 12, 15, 20, 30, 60, 60, 60][rng.below(14)]
}

// Each run works through some tick of its clock, or it would have no tracks.
test "steady runs are kept, whatever their periods and the minutes that their times are cut to" (
  seed: u64,
) {
  set_time_limit(120s)
  var rng = random.new(seed)
  (step, unit) = (draw_step(edit rng), [1, 60, 3600][rng.below(3)])
  given = [-1, 0, 1].map(day => Timed { periods: draw_periods(edit rng, day * 86_400, step, unit) })
  expect read_and_judge(given, step, 0).map(fault => name_of(fault)) == ["kept", "kept", "kept"]
}

test "a run is kept if it's steady and rejected for a burst, whatever its step and its zone" (
  seed: u64,
) {
  set_time_limit(120s)
  var rng = random.new(seed)
  (step, ahead) = (draw_step(edit rng), 900 * rng.below(4))
  periods = draw_periods(edit rng, 0, 5 * 3600, [1, 60, 3600][rng.below(3)])
  expect read_and_judge([Timed { periods }], step, ahead) == [none]

  from = periods[0].0 + rng.between(3600, 3 * 3600)
  expect read_and_judge([Timed { periods, burst: (from, from + 3600) }], step, ahead)
    is [some(:unsteady(_))]
}
