// Adds up the kept runs on the common grid, as an early and a late half, and for each setup.
import ./counts { Bin, Count }
import ./grid { Cell }
import ./parts { Part }
import ./rates { Rates }
import ./runs { Run }
import ./split { Split }
import ./stability { Fault }
import ./survey { is_in_view }
import ./tally { Rejections, Tally }
import ./uptime { Instant, hours }

pub data Half {
  tracks: List<Int>,  // For each bin.
  worked: List<Int>,  // Microseconds, for each setup.
}

pub data Pool {
  early: Half,
  late: Half,
  setup_tracks: List<List<Int>>,  // For each setup and bin, over both halves.
  rejections: Rejections,
}

// Pools the runs that have no fault.
pub fn of(
  rates: Rates,
  runs: [Run],
  run_parts: [List<Part>],
  tally: Tally,
  faults: [Fault?],
  split_at: Split? = none,
) -> Pool {
  require tally.runs.size == runs.size, faults.size == runs.size

  // Every track that was read is in one half's bins, or under a rejection reason.
  claim tally.tracks_read
    == result.early.tracks.sum() + result.late.tracks.sum() + result.rejections.total()

  claim result.has_just_kept(rates, runs, tally, faults)
  claim result.divides_kept_by_setup(rates, runs, tally, faults)

  claim if split_at is some(chosen) { result.is_cut_for(chosen, runs, faults) }

  // If the runs have tracks only where they expect some, so does the pool.
  claim if is_in_view(tally, rates, runs) { result.watches_its_tracks(rates) } by {
    prove every bin in 0..rates.cells.size {
      if not result.watches(bin, rates) { kept_tracks(tally, faults, bin, runs.size) == 0 }
    } by {
      no_tracks_without_time(rates, runs, tally, faults, bin, runs.size)
    }
  }

  empty = Half {
    tracks: List.filled(rates.cells.size, 0),
    worked: List.filled(rates.setups.size, 0),
  }

  var early = copy empty, late = copy empty, rejections = copy tally.rejections
  cuts = if split_at is some(chosen) {
    List.filled_by(rates.setups.size, setup => chosen.cut(setup, runs, faults))
  } else {
    middle_cuts(runs, run_parts, faults, rates.setups.size)
  }

  for place, run in runs {
    invariant early.tracks.sum() + late.tracks.sum() + rejections.total()
      == tally.rejections.total() + tally.runs[..place].sum(counts => counts.total())
    invariant every bin in 0..rates.cells.size {
      early.tracks[bin] + late.tracks[bin] == kept_tracks(tally, faults, bin, place)
    }

    invariant every setup in 0..rates.setups.size {
      early.worked[setup] + late.worked[setup] == kept_time(runs, faults, setup, place)
    }

    invariant every setup in 0..rates.setups.size {
      early.worked[setup] == kept_time_before(cuts[setup], runs, faults, setup, place)
    }

    invariant early.fits(rates) and late.fits(rates)

    counts = tally.runs[place]
    if faults[place] is not none {
      rejections.add(:unstable_run, counts.in_view())
      continue
    }

    (early_parts, early_time) = if cuts[run.setup] is some(cut) {
      (run_parts[place].count(part => part.start < cut), run.uptime.worked_before(cut))
    } else {
      (counts.parts.size, run.uptime.total)  // Its setup has no late half.
    }

    early.add(counts.parts[..early_parts], run.setup, early_time)
    late.add(counts.parts[early_parts..], run.setup, run.uptime.total - early_time)
  }

  setup_tracks = List.filled_by(
    rates.setups.size,
    setup => tracks_of_setup(setup, runs, tally, faults, rates.cells.size),
  )
  Pool { early, late, setup_tracks, rejections }
}

// A setup's tracks in each bin, from its kept runs.
fn tracks_of_setup(
  setup: Int,
  runs: [Run],
  tally: Tally,
  faults: [Fault?],
  bin_count: Size,
) -> List<Int> {
  claim result.size == bin_count
  claim every bin in 0..bin_count {
    result[bin] == kept_tracks_of(setup, runs, tally, faults, bin, runs.size)
  }

  var tracks = List.filled(bin_count, 0)
  for place, run in runs {
    invariant every bin in 0..bin_count {
      tracks[bin] == kept_tracks_of(setup, runs, tally, faults, bin, place)
    }

    if run.setup == setup and faults[place] is none {
      add_parts(edit tracks, tally.runs[place].parts)
    }
  }

  tracks
}

// Between the two halves, a bin has its tracks from the kept runs and no others, and a setup has
// the working time of its kept runs and no other time.
pub spec fn Pool.has_just_kept(
  self,
  rates: Rates,
  runs: [Run],
  tally: Tally,
  faults: [Fault?],
) -> Bool {
  @early.fits(rates)
    and @late.fits(rates)
    and (every bin in 0..rates.cells.size {
      @early.tracks[bin] + @late.tracks[bin] == kept_tracks(tally, faults, bin, runs.size)
    })
    and every setup in 0..rates.setups.size {
      @early.worked[setup] + @late.worked[setup] == kept_time(runs, faults, setup, runs.size)
    }
}

// In each bin, a setup has the tracks of its own kept runs and no others.
pub spec fn Pool.divides_kept_by_setup(
  self,
  rates: Rates,
  runs: [Run],
  tally: Tally,
  faults: [Fault?],
) -> Bool {
  @setup_tracks.size == rates.setups.size and every setup, tracks in @setup_tracks {
    tracks.size == rates.cells.size and every bin in 0..rates.cells.size {
      tracks[bin] == kept_tracks_of(setup, runs, tally, faults, bin, runs.size)
    }
  }
}

// Each setup's early half has just the working time of its kept runs from before the split's cut.
pub spec fn Pool.is_cut_for(self, chosen: Split, runs: [Run], faults: [Fault?]) -> Bool {
  faults.size == runs.size and every setup, time in @early.worked {
    time == kept_time_before(chosen.cut(setup, runs, faults), runs, faults, setup, runs.size)
  }
}

spec fn Half.fits(self, rates: Rates) -> Bool {
  @tracks.size == rates.cells.size
    and @worked.size == rates.setups.size
    and every time in @worked { time >= 0 }
}

// The tracks in a bin, from the runs before `end` that were kept.
spec fn kept_tracks(tally: Tally, faults: [Fault?], bin: Int, end: Int) -> Int {
  if end <= 0 { return 0 }
  before = kept_tracks(tally, faults, bin, end - 1)
  (some(counts), some(none)) = (tally.runs.get(end - 1), faults.get(end - 1)) else return before
  before + counts.tracks_in(bin)
}

// A setup's tracks in a bin, from the runs before `end` that were kept.
spec fn kept_tracks_of(
  setup: Int,
  runs: [Run],
  tally: Tally,
  faults: [Fault?],
  bin: Int,
  end: Int,
) -> Int {
  if end <= 0 { return 0 }
  before = kept_tracks_of(setup, runs, tally, faults, bin, end - 1)
  (some(run), some(none)) = (runs.get(end - 1), faults.get(end - 1)) else return before
  if run.setup == setup { before + tally.tracks_in(end - 1, bin) } else { before }
}

// A setup's working time, in the runs before `end` that were kept.
spec fn kept_time(runs: [Run], faults: [Fault?], setup: Int, end: Int) -> Int {
  claim result >= 0

  if end <= 0 { return 0 }
  before = kept_time(runs, faults, setup, end - 1)
  (some(run), some(none)) = (runs.get(end - 1), faults.get(end - 1)) else return before
  if run.setup == setup { before + run.uptime.total } else { before }
}

// The part of that time that came before a cut, or all of it if there's none.
spec fn kept_time_before(
  cut: Instant?,
  runs: [Run],
  faults: [Fault?],
  setup: Int,
  end: Int,
) -> Int {
  if end <= 0 { return 0 }
  before = kept_time_before(cut, runs, faults, setup, end - 1)
  (some(run), some(none)) = (runs.get(end - 1), faults.get(end - 1)) else return before
  if run.setup != setup { return before }
  before + if cut is some(instant) { run.uptime.time_before(instant) } else { run.uptime.total }
}

proof fn no_tracks_without_time(
  rates: Rates,
  runs: [Run],
  tally: Tally,
  faults: [Fault?],
  bin: Int,
  end: Int,
) {
  require is_in_view(tally, rates, runs), 0 <= bin < rates.cells.size, end <= runs.size
  require every setup in 0..rates.setups.size {
    if rates.sees(setup, bin) { kept_time(runs, faults, setup, end) == 0 }
  }

  claim kept_tracks(tally, faults, bin, end) == 0

  if end > 0 {
    no_tracks_without_time(rates, runs, tally, faults, bin, end - 1)
  }
}

fn Half.add(edit self, counts: [List<Int>], setup: Size, worked: Int) {
  require setup < @worked.size

  claim @tracks.size == old @tracks.size and @worked.size == old @worked.size
  claim @tracks.sum() == (old @tracks).sum() + counts.sum(part => part.sum())
  claim every bin in 0..@tracks.size {
    @tracks[bin] == (old @tracks)[bin] + counts.sum(part => part.get(bin) else 0)
  }

  claim every other in 0..@worked.size {
    @worked[other] == (old @worked)[other] + if other == setup { worked } else { 0 }
  }

  add_parts(edit @tracks, counts)
  @worked[setup] += worked
}

fn add_parts(edit totals: List<Int>, counts: [List<Int>]) {
  claim totals.size == old totals.size
  claim totals.sum() == (old totals).sum() + counts.sum(part => part.sum())
  claim every bin in 0..totals.size {
    totals[bin] == (old totals)[bin] + counts.sum(part => part.get(bin) else 0)
  }

  for part in counts { add_part(edit totals, part) }
}

fn add_part(edit totals: List<Int>, tracks: [Int]) {
  require tracks.size == totals.size

  claim totals.size == old totals.size
  claim totals.sum() == (old totals).sum() + tracks.sum()
  claim every bin in 0..tracks.size { totals[bin] == (old totals)[bin] + tracks[bin] }

  for bin, count in tracks { totals[bin] += count }
}

// When each setup's late half begins, if it has a kept run. Each is cut near the middle of its own
// kept time, so both halves see the same directions, and a passing fault tends to be in only one.
fn middle_cuts(
  runs: [Run],
  run_parts: [List<Part>],
  faults: [Fault?],
  setup_count: Size,
) -> List<Instant?> {
  var kept = List.filled(setup_count, List<Part>())
  for place, run in runs {
    if faults[place] is none { kept[run.setup].extend(run_parts[place]) }
  }

  kept.map(of_setup => parts.middle_cut(of_setup))
}

// What the setups before `end` expect in a bin: each one's rate there, times the hours it worked.
spec fn Half.expected_in(self, bin: Int, rates: Rates, end: Int) -> F64 {
  if end <= 0 { return 0.0 }
  worked_hours = F64(@worked.get(end - 1) else 0) / 3.6e9
  @expected_in(bin, rates, end - 1) + rates.per_hour(end - 1, bin) * worked_hours
}

spec fn Half.has_count(self, bin: Int, rates: Rates, count: Count) -> Bool {
  @tracks.get(bin) == count.observed
    and identical(count.expected, @expected_in(bin, rates, rates.setups.size))
}

// Whether any setup that sees the bin worked in this half.
spec fn Half.watches(self, bin: Int, rates: Rates) -> Bool {
  any setup in 0..rates.setups.size { rates.sees(setup, bin) and (@worked.get(setup) else 0) != 0 }
}

fn Half.count_in(self, bin: Size, rates: Rates) -> Count {
  claim @has_count(bin, rates, result)

  // Nothing is expected where no detector was on.
  claim @watches(bin, rates) or result.expected == 0.0

  var expected = 0.0
  for place, setup in rates.setups {
    invariant identical(expected, @expected_in(bin, rates, place))
    invariant @watches(bin, rates) or expected == 0.0

    expected += expected_tracks(setup.per_hour[bin], @worked[place])
  }

  Count { observed: @tracks[bin], expected }
}

// Each setup has its own tracks in the bin, and expects its rate there times the hours it worked.
spec fn Pool.has_setup_counts(self, bin: Int, rates: Rates, counts: [Count]) -> Bool {
  counts.size == rates.setups.size and every setup, count in counts {
    worked = (@early.worked.get(setup) else 0) + (@late.worked.get(setup) else 0)
    @setup_tracks.get(setup) is some(tracks)
      and tracks.get(bin) == count.observed
      and identical(count.expected, rates.per_hour(setup, bin) * (F64(worked) / 3.6e9))
  }
}

fn Pool.setup_counts(self, bin: Size, rates: Rates) -> List<Count> {
  claim @has_setup_counts(bin, rates, result)

  List.filled_by(rates.setups.size, setup => Count {
    observed: @setup_tracks[setup][bin],
    expected: expected_tracks(
      rates.setups[setup].per_hour[bin],
      @early.worked[setup] + @late.worked[setup],
    ),
  })
}

fn expected_tracks(per_hour: F64, worked: Int) -> F64 {
  claim if per_hour == 0.0 { result == 0.0 }
  claim if worked == 0 and 0.0 <= per_hour <= 1e100 { result == 0.0 }

  per_hour * hours(worked)
}

spec fn Pool.watches(self, bin: Int, rates: Rates) -> Bool {
  @early.watches(bin, rates) or @late.watches(bin, rates)
}

fn Pool.is_examined(self, bin: Size, rates: Rates) -> Bool {
  claim result == @watches(bin, rates)

  for place, setup in rates.setups {
    has_worked = @early.worked[place] != 0 or @late.worked[place] != 0
    if has_worked and setup.per_hour[bin] > 0.0 { return true }
  }

  false
}

// The list has each watched bin once and no other, with its counts for each half and each setup.
pub spec fn Pool.is_mapped_by(self, bins: [Bin], rates: Rates) -> Bool {
  (every number, cell in rates.cells {
    bins.count(bin => bin.cell == cell) == if @watches(number, rates) { 1 } else { 0 }
  }) and every bin in bins { @has_counts(bin, rates) }
}

spec fn Pool.has_counts(self, bin: Bin, rates: Rates) -> Bool {
  rates.bin_at(bin.cell) is some(number)
    and @early.has_count(number, rates, bin.early)
    and @late.has_count(number, rates, bin.late)
    and @has_setup_counts(number, rates, bin.setups)
}

// No track is in a bin that nothing watched.
pub spec fn Pool.watches_its_tracks(self, rates: Rates) -> Bool {
  @early.tracks.size == rates.cells.size
    and @late.tracks.size == rates.cells.size
    and every bin in 0..rates.cells.size {
      @watches(bin, rates) or @early.tracks[bin] + @late.tracks[bin] == 0
    }
}

// The directions examined, which are the bins that some kept run could see, row by row.
pub fn Pool.examined(self, rates: Rates) -> List<Bin> {
  proved require @watches_its_tracks(rates)

  claim @is_mapped_by(result, rates)
  claim result.sum(bin => bin.early.observed + bin.late.observed)
    == @early.tracks.sum() + @late.tracks.sum()

  var bins = List<Bin>()
  for number, cell in rates.cells {
    invariant every bin in bins { @has_counts(bin, rates) }
    invariant every at, other in rates.cells {
      bins.count(bin => bin.cell == other)
        == if at < number and @watches(at, rates) { 1 } else { 0 }
    }

    invariant bins.sum(bin => bin.early.observed + bin.late.observed)
      == @early.tracks[..number].sum() + @late.tracks[..number].sum()

    if not @is_examined(number, rates) { continue }
    bins.push(Bin {
      cell,
      early: @early.count_in(number, rates),
      late: @late.count_in(number, rates),
      setups: @setup_counts(number, rates),
    })
  }

  bins.sort_by(bin => (bin.cell.row, bin.cell.column))
  bins
}
