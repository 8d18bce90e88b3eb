// Adds up the kept runs on the common grid, as an early and a late half, and for each setup.
import ./kept { kept_time, kept_time_before, kept_tracks, kept_tracks_of, no_tracks_without_time }
import ./parts { Part }
import ./rates { Rates }
import ./runs { Run }
import ./split { Split }
import ./stability { Fault }
import ./survey { is_in_view }
import ./tally { Rejections, Tally }
import ./uptime { Instant }

pub data Half {
  tracks: List<Int>,  // For each bin.
  worked: List<Int>,  // Microseconds, for each setup.
}

pub data Pool {
  early: Half,
  late: Half,
  setup_tracks: List<List<Int>>,  // For each setup and bin, over both halves.
  rejections: Rejections,
}

// Pools the runs that have no fault.
pub fn of(
  rates: Rates,
  runs: [Run],
  run_parts: [List<Part>],
  tally: Tally,
  faults: [Fault?],
  split_at: Split? = none,
) -> Pool {
  require tally.runs.size == runs.size, faults.size == runs.size

  // Every track that was read is in one half's bins, or under a rejection reason.
  claim tally.tracks_read
    == result.early.tracks.sum() + result.late.tracks.sum() + result.rejections.total()

  claim result.has_just_kept(rates, runs, tally, faults)
  claim result.divides_kept_by_setup(rates, runs, tally, faults)

  claim if split_at is some(chosen) { result.is_cut_for(chosen, runs, faults) }

  // If the runs have tracks only where they expect some, so does the pool.
  claim if is_in_view(tally, rates, runs) { result.watches_its_tracks(rates) } by {
    prove every bin in 0..rates.cells.size {
      if not result.watches(bin, rates) { kept_tracks(tally, faults, bin, runs.size) == 0 }
    } by {
      no_tracks_without_time(rates, runs, tally, faults, bin, runs.size)
    }
  }

  empty = Half {
    tracks: List.filled(rates.cells.size, 0),
    worked: List.filled(rates.setups.size, 0),
  }

  var early = copy empty, late = copy empty, rejections = copy tally.rejections
  cuts = if split_at is some(chosen) {
    List.filled_by(rates.setups.size, setup => chosen.cut(setup, runs, faults))
  } else {
    middle_cuts(runs, run_parts, faults, rates.setups.size)
  }

  for place, run in runs {
    invariant early.tracks.sum() + late.tracks.sum() + rejections.total()
      == tally.rejections.total() + tally.runs[..place].sum(counts => counts.total())

    // Between them, the halves have just the tracks and the time of the kept runs so far.
    invariant every bin in 0..rates.cells.size {
      early.tracks[bin] + late.tracks[bin] == kept_tracks(tally, faults, bin, place)
    }

    invariant every setup in 0..rates.setups.size {
      early.worked[setup] + late.worked[setup] == kept_time(runs, faults, setup, place)
    }

    invariant every setup in 0..rates.setups.size {
      early.worked[setup] == kept_time_before(cuts[setup], runs, faults, setup, place)
    }

    invariant early.fits(rates) and late.fits(rates)

    counts = tally.runs[place]
    if faults[place] is not none {
      rejections.add(:unstable_run, counts.in_view())
      continue
    }

    (early_parts, early_time) = if cuts[run.setup] is some(cut) {
      (run_parts[place].count(part => part.start < cut), run.uptime.worked_before(cut))
    } else {
      (counts.parts.size, run.uptime.total)  // Its setup has no late half.
    }

    early.add(counts.parts[..early_parts], run.setup, early_time)
    late.add(counts.parts[early_parts..], run.setup, run.uptime.total - early_time)
  }

  setup_tracks = List.filled_by(
    rates.setups.size,
    setup => tracks_of_setup(setup, runs, tally, faults, rates.cells.size),
  )
  Pool { early, late, setup_tracks, rejections }
}

// A setup's tracks in each bin, from its kept runs.
fn tracks_of_setup(
  setup: Int,
  runs: [Run],
  tally: Tally,
  faults: [Fault?],
  bin_count: Size,
) -> List<Int> {
  claim result.size == bin_count
  claim every bin in 0..bin_count {
    result[bin] == kept_tracks_of(setup, runs, tally, faults, bin, runs.size)
  }

  var tracks = List.filled(bin_count, 0)
  for place, run in runs {
    invariant every bin in 0..bin_count {
      tracks[bin] == kept_tracks_of(setup, runs, tally, faults, bin, place)
    }

    if run.setup == setup and faults[place] is none {
      add_parts(edit tracks, tally.runs[place].parts)
    }
  }

  tracks
}

fn Half.add(edit self, counts: [List<Int>], setup: Size, worked: Int) {
  require setup < @worked.size

  claim @tracks.size == old @tracks.size and @worked.size == old @worked.size
  claim @tracks.sum() == (old @tracks).sum() + counts.sum(part => part.sum())
  claim every bin in 0..@tracks.size {
    @tracks[bin] == (old @tracks)[bin] + counts.sum(part => part.get(bin) else 0)
  }

  claim every other in 0..@worked.size {
    @worked[other] == (old @worked)[other] + if other == setup { worked } else { 0 }
  }

  add_parts(edit @tracks, counts)
  @worked[setup] += worked
}

fn add_parts(edit totals: List<Int>, counts: [List<Int>]) {
  claim totals.size == old totals.size
  claim totals.sum() == (old totals).sum() + counts.sum(part => part.sum())
  claim every bin in 0..totals.size {
    totals[bin] == (old totals)[bin] + counts.sum(part => part.get(bin) else 0)
  }

  for part in counts { add_part(edit totals, part) }
}

fn add_part(edit totals: List<Int>, tracks: [Int]) {
  require tracks.size == totals.size

  claim totals.size == old totals.size
  claim totals.sum() == (old totals).sum() + tracks.sum()
  claim every bin in 0..tracks.size { totals[bin] == (old totals)[bin] + tracks[bin] }

  for bin, count in tracks { totals[bin] += count }
}

// When each setup's late half begins, if it has a kept run. Each is cut near the middle of its own
// kept time, so both halves see the same directions, and a passing fault tends to be in only one.
fn middle_cuts(
  runs: [Run],
  run_parts: [List<Part>],
  faults: [Fault?],
  setup_count: Size,
) -> List<Instant?> {
  var kept = List.filled(setup_count, List<Part>())
  for place, run in runs {
    if faults[place] is none { kept[run.setup].extend(run_parts[place]) }
  }

  kept.map(of_setup => parts.middle_cut(of_setup))
}

// Between the two halves, a bin has its tracks from the kept runs and no others, and a setup has
// the working time of its kept runs and no other time.
pub spec fn Pool.has_just_kept(
  self,
  rates: Rates,
  runs: [Run],
  tally: Tally,
  faults: [Fault?],
) -> Bool {
  @early.fits(rates)
    and @late.fits(rates)
    and (every bin in 0..rates.cells.size {
      @early.tracks[bin] + @late.tracks[bin] == kept_tracks(tally, faults, bin, runs.size)
    })
    and every setup in 0..rates.setups.size {
      @early.worked[setup] + @late.worked[setup] == kept_time(runs, faults, setup, runs.size)
    }
}

// In each bin, a setup has the tracks of its own kept runs and no others.
pub spec fn Pool.divides_kept_by_setup(
  self,
  rates: Rates,
  runs: [Run],
  tally: Tally,
  faults: [Fault?],
) -> Bool {
  @setup_tracks.size == rates.setups.size and every setup, tracks in @setup_tracks {
    tracks.size == rates.cells.size and every bin in 0..rates.cells.size {
      tracks[bin] == kept_tracks_of(setup, runs, tally, faults, bin, runs.size)
    }
  }
}

// Each setup's early half has just the working time of its kept runs from before the split's cut.
pub spec fn Pool.is_cut_for(self, chosen: Split, runs: [Run], faults: [Fault?]) -> Bool {
  faults.size == runs.size and every setup, time in @early.worked {
    time == kept_time_before(chosen.cut(setup, runs, faults), runs, faults, setup, runs.size)
  }
}

spec fn Half.fits(self, rates: Rates) -> Bool {
  @tracks.size == rates.cells.size
    and @worked.size == rates.setups.size
    and every time in @worked { time >= 0 }
}

// Whether any setup that sees the bin worked in this half.
pub spec fn Half.watches(self, bin: Int, rates: Rates) -> Bool {
  any setup in 0..rates.setups.size { rates.sees(setup, bin) and (@worked.get(setup) else 0) != 0 }
}

pub spec fn Pool.watches(self, bin: Int, rates: Rates) -> Bool {
  @early.watches(bin, rates) or @late.watches(bin, rates)
}

// No track is in a bin that nothing watched.
pub spec fn Pool.watches_its_tracks(self, rates: Rates) -> Bool {
  @early.tracks.size == rates.cells.size
    and @late.tracks.size == rates.cells.size
    and every bin in 0..rates.cells.size {
      @watches(bin, rates) or @early.tracks[bin] + @late.tracks[bin] == 0
    }
}
