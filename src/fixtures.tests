// Surveys, tallies and bins for the tests of several modules.
import ./counts { Bin, Count }
import ./findings { Criteria }
import ./grid { Cell }
import ./rates { Rates }
import ./runs { Run }
import ./sky { Orientation }
import ./survey { Survey }
import ./tally { Sighting, Tally }
import ./tracks { TrackFile }
import ./uptime { Period, Uptime }

pub const rates_header = "setup,east_from,east_to,north_from,north_to,per_hour\n"
pub const runs_header = "run,setup,azimuth,tilt,roll\n"
pub const working_header = "run,start,end\n"
pub const tracks_header = "run,time,x_angle,y_angle\n"

// The command's defaults.
pub const usual = Criteria { false_alarm: 0.001, margin: 0.0, tolerance: 0.05 }

pub fn rates_from(rows: Str) -> Rates { rates.parse(rates_header + rows) }

pub fn runs_from(run_rows: Str, working_rows: Str, solid: Rates) -> List<Run> {
  var listed = runs.parse(runs_header + run_rows, solid)
  runs.add_working_time(edit listed, working_header + working_rows)
  listed
}

// Each period is a start and an end, in microseconds.
pub fn uptime_of(periods: [(Int, Int)]) -> Uptime {
  var uptime = Uptime.new()
  for (start, end) in periods {
    if not uptime.append(Period { start, end }) { panic("the periods are in order") }
  }

  uptime
}

// `was_on` has an item for each microsecond from 0.
pub fn uptime_when(was_on: [Bool]) -> Uptime {
  var periods = List<(Int, Int)>(), start = 0
  for stretch in was_on.chunks_by(is_on => is_on) {
    if stretch[0] { periods.push((start, start + stretch.size)) }
    start += stretch.size
  }

  uptime_of(periods)
}

pub fn upright_run(name: Str, setup: Size, periods: [(Int, Int)]) -> Run {
  Run { name, setup, orientation: Orientation.new(0.0, 0.0, 0.0), uptime: uptime_of(periods) }
}

// An upright run that works without a break.
pub fn run_of(setup: Size, start_hour: Int, worked: Duration) -> Run {
  start = (start_hour * 1h).micros()
  periods = List.filled(if worked > 0s { 1 } else { 0 }, (start, start + worked.micros()))
  upright_run("from {start_hour}", setup, periods)
}

// Setup `a` expects 10 tracks an hour in the first bin, and can't see the second. Setup `b` expects
// 1 and 2.
const two_bins = "a,0,1,0,1,10\nb,0,1,0,1,1\nb,1,2,0,1,2"

pub fn survey_of(listed: [Run], rate_rows: Str = two_bins) -> Survey {
  Survey.new(rates_from(rate_rows), listed)
}

pub fn read_tracks(survey: Survey, rows: Str, header: Str = tracks_header) -> (Tally, TrackFile) {
  var file = TrackFile.new(), tally = survey.empty_tally()
  for line in (header + rows).lines() { file.add_line(line, survey, edit tally) }
  file.finish()
  (tally, file)
}

pub fn add_tracks(edit tally: Tally, sighting: Sighting, tracks: Int) {
  for _ in 0..tracks { tally.add(:binned(sighting)) }
}

// Spreads tracks evenly over a run's slices, in the first bin.
pub fn add_evenly(edit tally: Tally, run: Size, tracks: Int) {
  count = tally.runs[run].slices.size
  for slice in 0..count {
    share = tracks * (slice + 1) / count - tracks * slice / count
    add_tracks(edit tally, Sighting { run, bin: 0, part: 0, slice }, share)
  }
}

// A bin that one setup sees. It has the tracks of `halves`, which share `expected` equally.
pub fn bin_with(column: Int, row: Int, halves: (Int, Int), expected: F64) -> Bin {
  Bin {
    cell: Cell { column, row },
    early: Count { observed: halves.0, expected: expected / 2.0 },
    late: Count { observed: halves.1, expected: expected / 2.0 },
    setups: [Count { observed: halves.0 + halves.1, expected }],
  }
}

// A row of bins that expect 100 tracks in each half. Those after the given ones have just that.
pub fn row_of(size: Size, counts: [(Int, Int)]) -> List<Bin> {
  List.filled_by(size, column => bin_with(column, 0, counts.get(column) else (100, 100), 200.0))
}
