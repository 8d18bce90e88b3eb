// All that's known before the tracks are read, and the fate that it gives each of them.
import ./parts { Part }
import ./rates { Rates }
import ./runs { Run }
import ./sky { Lean }
import ./slicing { Slicing }
import ./tally { Fate, Sighting, Tally }
import ./uptime { Instant }

pub type Survey {
  pub readonly rates: Rates,
  pub readonly runs: List<Run>,
  pub readonly parts: List<List<Part>>,  // For each run.
  pub readonly places: Map<Text, Size>,  // Each run's place in `runs`, by its name.
}
  claim every name, place in @places { place < @runs.size and @runs[place].name == name }

pub fn Survey.new(take rates_given: Rates, take runs_given: List<Run>) -> Survey {
  Survey {
    places: runs.places(runs_given),
    parts: parts.of(runs_given, rates_given.setups.size),
    rates: rates_given,
    runs: runs_given,
  }
}

pub fn Survey.empty_tally(self) -> Tally {
  claim result.tracks_read == 0 and is_in_view(result, @rates, @runs)

  sizes = List.filled_by(
    @runs.size,
    run => (Size(@parts[run].size), Slicing.of(@runs[run].uptime.total).count),
  )
  Tally.new(@rates.cells.size, sizes)
}

// A run has tracks only where it expects some: in bins that its setup sees, and only if it worked.
pub spec fn is_in_view(counts: Tally, solid: Rates, listed: [Run]) -> Bool {
  every place, run in listed {
    every bin in 0..solid.cells.size {
      counts.tracks_in(place, bin) == 0 or (run.uptime.total > 0 and solid.sees(run.setup, bin))
    }
  }
}

pub data Track { run: Str, instant: Instant, x: F64, y: F64 }

// The caller looks up the track's run, since it needs that too.
pub fn Survey.fate_of(self, track: Track, its_run: Size?) -> Fate {
  proved require its_run == @places.get(track.run)

  // No track reaches a bin from a time when its detector was off.
  claim if result is :binned(sighting) { @runs[sighting.run].uptime.is_on(track.instant) }

  // It goes to the run that it names, and to the bin of its direction, which that run sees.
  claim if result is :binned(sighting) {
    @runs.get(sighting.run) is some(named)
      and named.name == track.run
      and named.uptime.total > 0
      and @rates.sees(named.setup, sighting.bin)
      and named.orientation.direction_of(Lean { x: track.x, y: track.y }) is some(toward)
      and @rates.cells.get(sighting.bin) == @rates.grid.cell_of(toward)
  }

  lean = Lean.of(track.x, track.y) else return :rejected(:impossible_angle)
  place = its_run else return :rejected(:unknown_run)
  run = @runs[place]
  worked = run.uptime.worked_by(track.instant) else return :rejected(:detector_off)
  direction = run.orientation.direction_of(lean) else return :rejected(:below_horizon)
  bin = @rates.bin_in_view(run.setup, direction) else return :rejected(:no_rate)
  slice = Slicing.of(run.uptime.total).slice_at(worked)
  part = parts.holding(@parts[place], track.instant)
  :binned(Sighting { run: place, bin, part, slice })
}
