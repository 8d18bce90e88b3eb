// What the kept runs add up to, said plainly for the claims on a pool. None of this is ever run,
// and the code mustn't be made to share it.
import ./rates { Rates }
import ./runs { Run }
import ./stability { Fault }
import ./survey { is_in_view }
import ./tally { Tally }
import ./uptime { Instant }

// The tracks in a bin, from the runs before `end` that were kept.
pub spec fn kept_tracks(tally: Tally, faults: [Fault?], bin: Int, end: Int) -> Int {
  if end <= 0 { return 0 }
  before = kept_tracks(tally, faults, bin, end - 1)
  (some(counts), some(none)) = (tally.runs.get(end - 1), faults.get(end - 1)) else return before
  before + counts.tracks_in(bin)
}

// A setup's tracks in a bin, from the runs before `end` that were kept.
pub spec fn kept_tracks_of(
  setup: Int,
  runs: [Run],
  tally: Tally,
  faults: [Fault?],
  bin: Int,
  end: Int,
) -> Int {
  if end <= 0 { return 0 }
  before = kept_tracks_of(setup, runs, tally, faults, bin, end - 1)
  (some(run), some(none)) = (runs.get(end - 1), faults.get(end - 1)) else return before
  if run.setup == setup { before + tally.tracks_in(end - 1, bin) } else { before }
}

// A setup's working time, in the runs before `end` that were kept.
pub spec fn kept_time(runs: [Run], faults: [Fault?], setup: Int, end: Int) -> Int {
  claim result >= 0

  if end <= 0 { return 0 }
  before = kept_time(runs, faults, setup, end - 1)
  (some(run), some(none)) = (runs.get(end - 1), faults.get(end - 1)) else return before
  if run.setup == setup { before + run.uptime.total } else { before }
}

// The part of that time that came before a cut, or all of it if there's none.
pub spec fn kept_time_before(
  cut: Instant?,
  runs: [Run],
  faults: [Fault?],
  setup: Int,
  end: Int,
) -> Int {
  if end <= 0 { return 0 }
  before = kept_time_before(cut, runs, faults, setup, end - 1)
  (some(run), some(none)) = (runs.get(end - 1), faults.get(end - 1)) else return before
  if run.setup != setup { return before }
  before + if cut is some(instant) { run.uptime.time_before(instant) } else { run.uptime.total }
}

pub proof fn no_tracks_without_time(
  rates: Rates,
  runs: [Run],
  tally: Tally,
  faults: [Fault?],
  bin: Int,
  end: Int,
) {
  require is_in_view(tally, rates, runs), 0 <= bin < rates.cells.size, end <= runs.size
  require every setup in 0..rates.setups.size {
    if rates.sees(setup, bin) { kept_time(runs, faults, setup, end) == 0 }
  }

  claim kept_tracks(tally, faults, bin, end) == 0

  if end > 0 {
    no_tracks_without_time(rates, runs, tally, faults, bin, end - 1)
  }
}
