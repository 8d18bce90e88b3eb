// Turns a pool into the bins that are searched, each with its observed and expected tracks.
import ./counts { Bin, Count }
import ./pool { Half, Pool }
import ./rates { Rates }
import ./uptime { hours }

// The directions examined, which are the bins that some kept run could see, row by row.
pub fn bins_of(pool: Pool, rates: Rates) -> List<Bin> {
  proved require pool.watches_its_tracks(rates)

  claim is_mapped_by(pool, result, rates)
  claim result.sum(bin => bin.early.observed + bin.late.observed)
    == pool.early.tracks.sum() + pool.late.tracks.sum()

  var bins = List<Bin>()
  for number, cell in rates.cells {
    invariant every bin in bins { has_counts(pool, bin, rates) }
    invariant every at, other in rates.cells {
      bins.count(bin => bin.cell == other)
        == if at < number and pool.watches(at, rates) { 1 } else { 0 }
    }

    invariant bins.sum(bin => bin.early.observed + bin.late.observed)
      == pool.early.tracks[..number].sum() + pool.late.tracks[..number].sum()

    if not is_examined(pool, number, rates) { continue }
    bins.push(Bin {
      cell,
      early: count_in(pool.early, number, rates),
      late: count_in(pool.late, number, rates),
      setups: setup_counts(pool, number, rates),
    })
  }

  bins.sort_by(bin => (bin.cell.row, bin.cell.column))
  bins
}

fn is_examined(pool: Pool, bin: Size, rates: Rates) -> Bool {
  claim result == pool.watches(bin, rates)

  for place, setup in rates.setups {
    has_worked = pool.early.worked[place] != 0 or pool.late.worked[place] != 0
    if has_worked and setup.per_hour[bin] > 0.0 { return true }
  }

  false
}

fn count_in(half: Half, bin: Size, rates: Rates) -> Count {
  claim has_count(half, bin, rates, result)

  // Nothing is expected where no detector was on.
  claim half.watches(bin, rates) or result.expected == 0.0

  var expected = 0.0
  for place, setup in rates.setups {
    invariant identical(expected, expected_in(half, bin, rates, place))
    invariant half.watches(bin, rates) or expected == 0.0

    expected += expected_tracks(setup.per_hour[bin], half.worked[place])
  }

  Count { observed: half.tracks[bin], expected }
}

fn setup_counts(pool: Pool, bin: Size, rates: Rates) -> List<Count> {
  claim has_setup_counts(pool, bin, rates, result)

  List.filled_by(rates.setups.size, setup => Count {
    observed: pool.setup_tracks[setup][bin],
    expected: expected_tracks(
      rates.setups[setup].per_hour[bin],
      pool.early.worked[setup] + pool.late.worked[setup],
    ),
  })
}

fn expected_tracks(per_hour: F64, worked: Int) -> F64 {
  claim if per_hour == 0.0 { result == 0.0 }
  claim if worked == 0 and 0.0 <= per_hour <= 1e100 { result == 0.0 }

  per_hour * hours(worked)
}

// The list has each watched bin once and no other, with its counts for each half and each setup.
pub spec fn is_mapped_by(pool: Pool, bins: [Bin], rates: Rates) -> Bool {
  (every number, cell in rates.cells {
    bins.count(bin => bin.cell == cell) == if pool.watches(number, rates) { 1 } else { 0 }
  }) and every bin in bins { has_counts(pool, bin, rates) }
}

spec fn has_counts(pool: Pool, bin: Bin, rates: Rates) -> Bool {
  rates.bin_at(bin.cell) is some(number)
    and has_count(pool.early, number, rates, bin.early)
    and has_count(pool.late, number, rates, bin.late)
    and has_setup_counts(pool, number, rates, bin.setups)
}

// What the setups before `end` expect in a bin: each one's rate there, times the hours it worked.
spec fn expected_in(half: Half, bin: Int, rates: Rates, end: Int) -> F64 {
  if end <= 0 { return 0.0 }
  worked_hours = F64(half.worked.get(end - 1) else 0) / 3.6e9
  expected_in(half, bin, rates, end - 1) + rates.per_hour(end - 1, bin) * worked_hours
}

spec fn has_count(half: Half, bin: Int, rates: Rates, count: Count) -> Bool {
  half.tracks.get(bin) == count.observed
    and identical(count.expected, expected_in(half, bin, rates, rates.setups.size))
}

// Each setup has its own tracks in the bin, and expects its rate there times the hours it worked.
spec fn has_setup_counts(pool: Pool, bin: Int, rates: Rates, counts: [Count]) -> Bool {
  counts.size == rates.setups.size and every setup, count in counts {
    worked = (pool.early.worked.get(setup) else 0) + (pool.late.worked.get(setup) else 0)
    pool.setup_tracks.get(setup) is some(tracks)
      and tracks.get(bin) == count.observed
      and identical(count.expected, rates.per_hour(setup, bin) * (F64(worked) / 3.6e9))
  }
}
