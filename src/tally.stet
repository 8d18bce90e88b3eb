// Counts tracks as they're read, each in one bin of its run or under one rejection reason.
import ./clocks { Stamps }
import ./uptime { Instant }

// Why a track isn't on the map. If several reasons apply, it's counted under the first.
pub table Reason   | label: Str {
  unreadable       | "unreadable row"
  impossible_angle | "impossible angle"
  unknown_run      | "unknown run"
  detector_off     | "detector off"
  below_horizon    | "not above the horizon"
  no_rate          | "no expected rate"
  unstable_run     | "unstable run"
}

pub type Rejections { counts: List<Int> }
  claim @counts.size == Reason.all.size

pub fn Rejections.new() -> Rejections {
  claim result.total() == 0

  Rejections { counts: List.filled(Reason.all.size, 0) }
}

pub fn Rejections.count(self, reason: Reason) -> Int { @counts[Int(reason)] }

pub spec fn Rejections.total(self) -> Int { @counts.sum() }

pub fn Rejections.add(edit self, reason: Reason, tracks: Int) {
  claim @total() == (old self).total() + tracks
  claim every other: Reason {
    @count(other) == (old self).count(other) + if other == reason { tracks } else { 0 }
  }

  @counts[Int(reason)] += tracks
}

// A run's working time is cut in two ways, both in order of time: into parts, which go to one half
// of the survey or the other, and into equal slices, which show whether it was steady.
pub data RunCounts {
  parts: List<List<Int>>,  // Tracks in each bin, during each part.
  slices: List<Int>,       // Tracks in each slice, over all bins.
}

// The run's tracks in view, which are those in any of its bins.
pub fn RunCounts.in_view(self) -> Int { @slices.sum() }

pub spec fn RunCounts.total(self) -> Int { @parts.sum(part => part.sum()) }

pub spec fn RunCounts.tracks_in(self, bin: Int) -> Int { @parts.sum(part => part.get(bin) else 0) }

pub data Sighting { run: Size, bin: Size, part: Size, slice: Size }

pub type Fate = binned(Sighting) | rejected(Reason)

pub type Tally {
  pub readonly tracks_read: Int,
  pub readonly rejections: Rejections,
  pub readonly runs: List<RunCounts>,
  pub readonly stamps: List<Stamps>,  // For each run.
}
  claim @tracks_read == @rejections.total() + @runs.sum(run => run.total())
  // A run's steadiness is judged on the very tracks that are in its bins.
  claim every run in @runs { run.slices.sum() == run.total() }

pub spec fn Tally.tracks_in(self, run: Int, bin: Int) -> Int {
  counts = @runs.get(run) else return 0
  counts.tracks_in(bin)
}

// `sizes` has the number of parts and of slices for each run.
pub fn Tally.new(bin_count: Size, sizes: [(Size, Size)]) -> Tally {
  claim result.tracks_read == 0
  claim every run: Int {
    every bin: Int { result.tracks_in(run, bin) == 0 }
  }

  runs = sizes.map(((part_count, slice_count)) => RunCounts {
    parts: List.filled(part_count, List.filled(bin_count, 0)),
    slices: List.filled(slice_count, 0),
  })

  Tally {
    tracks_read: 0,
    rejections: Rejections.new(),
    runs,
    stamps: List.filled(sizes.size, Stamps.new()),
  }
}

pub fn Tally.add_stamp(edit self, run: Size, instant: Instant) { @stamps[run].add(instant) }

pub fn Tally.add(edit self, fate: Fate) {
  claim @tracks_read == old @tracks_read + 1

  // It's counted where its fate says, and nowhere else.
  claim every run: Int {
    every bin: Int {
      @tracks_in(run, bin)
        == (old self).tracks_in(run, bin)
          + if fate is :binned(seen) and seen.run == run and seen.bin == bin { 1 } else { 0 }
    }
  }

  claim every reason: Reason {
    @rejections.count(reason)
      == (old @rejections).count(reason) + if fate == :rejected(reason) { 1 } else { 0 }
  }

  match fate {
    :rejected(reason) => @rejections.add(reason, 1)
    :binned(sighting) => @runs[sighting.run].add(sighting)
  }

  @tracks_read += 1
}

fn RunCounts.add(edit self, sighting: Sighting) {
  claim @total() == (old self).total() + 1

  @slices[sighting.slice] += 1
  @parts[sighting.part][sighting.bin] += 1
}
