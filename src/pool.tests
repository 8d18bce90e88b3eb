import random
import ./counts { Bin, Count }
import ./examined
import ./fixtures { add_tracks, read_tracks, run_of, survey_of, upright_run }
import ./grid { Cell }
import ./tally { Sighting }
import ./uptime { hours }

// Run number n has 10^n tracks in its first half and twice that in its second, all in the first
// bin.
fn pooled(listed: [Run], faults: [Fault?]) -> (Pool, List<Bin>) {
  survey = survey_of(listed)
  var tally = survey.empty_tally()
  for run in 0..listed.size {
    last_slice = tally.runs[run].slices.size - 1
    add_tracks(edit tally, Sighting { run, bin: 0, part: 0, slice: 0 }, (10).pow(run))
    add_tracks(edit tally, Sighting { run, bin: 0, part: 1, slice: last_slice }, 2 * (10).pow(run))
  }

  pool = of(survey.rates, survey.runs, survey.parts, tally, faults)
  (pool, examined.bins_of(pool, survey.rates))
}

fn count(observed: Int, expected: Int) -> Count { Count { observed, expected: F64(expected) } }

test "a single run is cut in its middle, and a bin that it can't see isn't examined" {
  (_, bins) = pooled([run_of(0, 0, 2h)], [none])
  expect bins == [
    Bin {
      cell: Cell { column: 0, row: 0 },
      early: count(1, 10),
      late: count(2, 10),
      setups: [count(3, 20), count(0, 0)],
    },
  ]
}

test "runs are taken in order of time, and cut near the middle of their working time" {
  (_, bins) = pooled([run_of(0, 900, 2h), run_of(0, 0, 4h), run_of(0, 10, 8h)], [none, none, none])
  expect (bins[0].early, bins[0].late) == (count(130, 80), count(203, 60))
}

test "each setup is cut by itself, and has its own rates" {
  (_, bins) = pooled([run_of(0, 0, 2h), run_of(1, 100, 6h)], [none, none])
  expect bins.map(bin => (bin.early, bin.late))
    == [(count(11, 13), count(22, 13)), (count(0, 6), count(0, 6))]
  expect bins.map(bin => bin.setups) == [[count(3, 20), count(30, 6)], [count(0, 0), count(0, 12)]]
}

test "a rejected run adds neither tracks nor time" {
  (pool, bins) = pooled([run_of(0, 0, 2h), run_of(each(0, 1), 2, 50h)], [none, :no_tracks])
  expect bins.map(bin => bin.whole()) == [count(3, 20)]
  expect pool.rejections.count(:unstable_run) == 30
}

test "a piece with as much working time before it as after it is late" {
  (pool, _) = pooled(
    each([run_of(0, 0, 2h), run_of(0, 9, 4h)], [run_of(0, 0, 4h), run_of(0, 9, 2h)]),
    [none, none],
  )
  expect (hours(pool.early.worked[0]), hours(pool.late.worked[0])) == (2.0, 4.0)
}

// A run of setup 0 or 1 that works for some ticks, which are microseconds from 0 to 39. It has a
// track in each of those, and in each of `off_ticks`.
data TickRun { setup: Size = 0, ticks: List<Int> = [], off_ticks: List<Int> = [], is_steady: Bool }

fn TickRun.is_kept(self) -> Bool { @is_steady and not @ticks.is_empty() }

// Each tick of each setup has a bin of its own.
fn TickRun.bin(self, tick: Int) -> Int { 40 * @setup + tick }

fn pool_ticks(given: [TickRun], split_at: Split? = none) -> Pool {
  var listed = List<Run>(), faults = List<Fault?>(), rows = ""
  for place, run in given {
    listed.push(upright_run("r{place}", run.setup, run.ticks.map(tick => (tick, tick + 1))))
    faults.push(if run.is_kept() { none } else { :no_tracks })
    for tick in run.ticks + run.off_ticks {
      rows += "r{place},1970-01-01T00:00:00.{tick.zero_pad(6)}Z,{run.bin(tick)}.5,0.5\n"
    }
  }

  solid = List.filled_by(80, east => "s{east / 40},{east},{east + 1},0,1,1\n")
  survey = survey_of(listed, solid.join(""))
  of(survey.rates, survey.runs, survey.parts, read_tracks(survey, rows).0, faults, split_at)
}

type Ticks = List<Bool> where it.size <= 9
data ModelRun { was_on: Ticks, is_rejected: Bool }
type ModelRuns = List<ModelRun> where it.size <= 4

// There's one track in every microsecond, so a half should have as many tracks as microseconds.
test "a track is in the same half as the microsecond that it came in" (given: ModelRuns) {
  var listed = given.map(model => TickRun { is_steady: not model.is_rejected })
  for place, model in given {
    for tick, is_on in model.was_on {
      edit ticks = if is_on { listed[place].ticks } else { listed[place].off_ticks }
      ticks.push(10 * place + tick)
    }
  }

  pool = pool_ticks(listed)
  kept =
    given.filter(model => not model.is_rejected).sum(model => model.was_on.count(is_on => is_on))
  expect pool.early.tracks.sum() == pool.early.worked[0]
  expect pool.late.tracks.sum() == pool.late.worked[0]
  expect pool.early.tracks.sum() + pool.late.tracks.sum() == kept
}

type Owner = Int where 0 <= it <= 2
type Schedule = List<Owner?> where it.size <= 24

// Each microsecond is one run's or nobody's, and has one track in a bin of its own.
test "all of the early half comes before the late half, however the runs take turns" (
  schedule: Schedule,
  is_rejected: [Bool; 3],
) {
  var listed = is_rejected.map(is_out => TickRun { is_steady: not is_out })
  for tick, owner in schedule {
    if owner is some(place) { listed[place].ticks.push(tick) }
  }

  pool = pool_ticks(listed)
  if pool.early.tracks.find_last_where(tracks => tracks > 0) is some(last_early) {
    expect pool.late.tracks[..last_early].sum() == 0
  }

  // Each half has its own tracks' time, and a quarter of the whole but for rounding.
  kept = schedule.count(owner => owner is some(place) and not is_rejected[place])
  for half in [pool.early, pool.late] {
    expect half.tracks.sum() == half.worked[0]
    expect 4 * half.worked[0] >= kept - 3
  }
}

fn split_after(since: Duration) -> Split { Split { typed: "", instant: since.micros() } }

// A detector tends to stay with a run, so that some runs take turns and others don't.
fn draw_tick_runs(edit rng: random.Rng) -> List<TickRun> {
  var drawn = List.filled_by(6, place => TickRun { setup: place / 3, is_steady: rng.chance(0.8) })
  for setup in 0..2 {
    var owner = rng.below(3)
    for tick in 0..12 {
      if rng.chance(0.4) { owner = rng.below(3) }
      if rng.chance(0.8) { drawn[3 * setup + owner].ticks.push(tick) }
    }
  }

  rng.shuffle(edit drawn)
  drawn
}

test "a split puts a run where it began, but for what follows a late run's start" (seed: u64) {
  set_time_limit(120s)
  var rng = random.new(seed)
  for _ in 0..20 {
    (given, time) = (draw_tick_runs(edit rng), rng.between(-1, 13))
    pool = pool_ticks(given, split_after(time * 1us))

    empty = Half { tracks: List.filled(80, 0), worked: [0, 0] }
    var early = copy empty, late = copy empty
    kept = given.filter(run => run.is_kept())
    for run in kept {
      for tick in run.ticks {
        is_resumed = kept.any(other => other.setup == run.setup and time <= other.ticks[0] < tick)
        edit half = if run.ticks[0] < time and not is_resumed { early } else { late }
        half.tracks[run.bin(tick)] += 1
        half.worked[run.setup] += 1
      }
    }

    // Nothing but the halves differs from the pool with no split.
    expect pool == Pool { ..pool_ticks(given, none), early, late }
  }
}

test "nothing in a setup's late half comes before the split or its early half" (seed: u64) {
  set_time_limit(120s)
  var rng = random.new(seed)
  for _ in 0..20 {
    time = rng.between(-1, 13)
    pool = pool_ticks(draw_tick_runs(edit rng), split_after(time * 1us))
    for from in [0, 40] {
      first_late = pool.late.tracks[from..from + 40].find(1) else continue
      expect first_late >= time
      expect pool.early.tracks[from + first_late..from + 40].sum() == 0
    }
  }
}
