// Reads tracks a line at a time, and decides the fate of each.
import csv
import time
import ./copies { Fingerprint }
import ./overlaps { TimeSpan }
import ./parts { Part }
import ./rates { Rates }
import ./runs { Run }
import ./sheet { BadInput, bad_line }
import ./sky { Lean }
import ./tally { Fate, Sighting, Tally }
import ./uptime { Instant }

// All that's known before the tracks are read.
pub type Survey {
  pub readonly rates: Rates,
  pub readonly runs: List<Run>,
  pub readonly parts: List<List<Part>>,  // For each run.
  places: Map<Text, Size>,
}
  claim every name, place in @places { place < @runs.size and @runs[place].name == name }

pub fn Survey.new(take rates_given: Rates, take runs_given: List<Run>) -> Survey {
  Survey {
    places: runs.places(runs_given),
    parts: parts.of(runs_given, rates_given.setups.size),
    rates: rates_given,
    runs: runs_given,
  }
}

pub fn Survey.empty_tally(self) -> Tally {
  claim result.tracks_read == 0 and is_in_view(result, @rates, @runs)

  sizes = List.filled_by(
    @runs.size,
    run => (Size(@parts[run].size), slice_count(@runs[run].uptime.total)),
  )
  Tally.new(@rates.cells.size, sizes)
}

// A run has tracks only where it expects some: in bins that its setup sees, and only if it worked.
pub spec fn is_in_view(counts: Tally, solid: Rates, listed: [Run]) -> Bool {
  every place, run in listed {
    every bin in 0..solid.cells.size {
      counts.tracks_in(place, bin) == 0 or (run.uptime.total > 0 and solid.sees(run.setup, bin))
    }
  }
}

const max_slices = 1024

// Halves a run's working time once, and then for as long as the slices last at least an hour.
fn slice_count(worked: Int) -> Size {
  var count: Size = 2
  while count < max_slices and worked / (2 * count) >= (1h).micros() { count *= 2 }
  count
}

data Track { run: Str, instant: Instant, x: F64, y: F64 }

fn Survey.fate_of(self, track: Track) -> Fate {
  // No track reaches a bin from a time when its detector was off.
  claim if result is :binned(sighting) { @runs[sighting.run].uptime.is_on(track.instant) }

  // It goes to the run that it names, and to the bin of its direction, which that run sees.
  claim if result is :binned(sighting) {
    @runs.get(sighting.run) is some(named)
      and named.name == track.run
      and named.uptime.total > 0
      and @rates.sees(named.setup, sighting.bin)
      and named.orientation.direction_of(Lean { x: track.x, y: track.y }) is some(toward)
      and @rates.cells.get(sighting.bin) == @rates.grid.cell_of(toward)
  }

  lean = Lean.of(track.x, track.y) else return :rejected(:impossible_angle)
  place = @places.get(track.run) else return :rejected(:unknown_run)
  run = @runs[place]
  worked = run.uptime.worked_by(track.instant) else return :rejected(:detector_off)
  direction = run.orientation.direction_of(lean) else return :rejected(:below_horizon)
  bin = @rates.bin_in_view(run.setup, direction) else return :rejected(:no_rate)
  slice = run.uptime.slice_at(worked, slice_count(run.uptime.total))
  part = parts.holding(@parts[place], track.instant)
  :binned(Sighting { run: place, bin, part, slice })
}

// Where each column is in a row.
data Columns { count: Size, run: Size, time: Size, x: Size, y: Size }

fn Columns.of(header: [Text], line: Int) -> Columns {
  Columns {
    count: header.size,
    run: find_column(header, "run", line),
    time: find_column(header, "time", line),
    x: find_column(header, "x_angle", line),
    y: find_column(header, "y_angle", line),
  }
}

fn find_column(header: [Text], name: Str, line: Int) -> Size {
  if header.count(cell => cell.trim() == name) != 1 {
    fail bad_line(line, "the header needs one column named {name}")
  }

  header.find_where(cell => cell.trim() == name) else panic("the column was just counted")
}

fn Columns.track_in(self, row: [Text]) -> Track? {
  if row.size != @count { return none }
  Track {
    run: row[@run].trim(),
    instant: (try time.parse(row[@time].trim())).micros(),
    x: try row[@x].trim().to_float(),
    y: try row[@y].trim().to_float(),
  }
}

// What's kept of one run's tracks in view in one file, to tell whether they were given twice.
pub data Batch { fingerprint: Fingerprint, span: TimeSpan }

fn Batch.starting_at(instant: Instant) -> Batch {
  Batch { fingerprint: Fingerprint.new(), span: TimeSpan.at(instant) }
}

fn Batch.add(edit self, track: Track) {
  @fingerprint.add(track.instant, track.x, track.y)
  @span = @span.including(track.instant)
}

// The state of reading one file of tracks.
pub type TrackFile {
  rows: csv.LineReader,
  columns: Columns? = none,
  line: Int = 0,
  pub readonly first_unreadable_line: Int? = none,
  pub readonly batches: Map<Size, Batch> = Map(),  // By run.
}

pub fn TrackFile.new() -> TrackFile { TrackFile { rows: csv.line_reader(',') } }

pub fn TrackFile.add_line(edit self, line: [u8], survey: Survey, edit counts: Tally) {
  // After the header, every line that isn't empty is counted once, whatever it holds.
  claim counts.tracks_read
    == old counts.tracks_read + if (old @columns) is none or line.is_empty() { 0 } else { 1 }
  claim if is_in_view(old counts, survey.rates, survey.runs) {
    is_in_view(counts, survey.rates, survey.runs)
  }

  // A row that can be read is counted as `fate_of` decides, from that row's own cells.
  claim before Tally.add(_, counted) {
    counted == :rejected(:unreadable)
      or (last Columns.track_in returned some(found)
        and last Survey.fate_of(_, judged) returned decided
        and identical(judged, found)
        and counted == decided)
  }

  @line += 1
  if line.is_empty() { return }
  is_row = @rows.add_line(line) is :row
  if not is_row { _ = @rows.end() }  // Otherwise a stray quote would swallow the tracks after it.

  columns = @columns else {
    if not is_row { fail bad_line(@line, "the header isn't valid CSV") }
    @columns = Columns.of(@rows.row, @line)
    return
  }

  if is_row and columns.track_in(@rows.row) is some(track) {
    fate = survey.fate_of(track)
    counts.add(fate)
    if fate is :binned(sighting) {
      counts.add_stamp(sighting.run, track.instant)
      @batches.get_or_insert(sighting.run, Batch.starting_at(track.instant)).add(track)
    } else if survey.places.get(track.run) is some(place) {
      counts.add_stamp(place, track.instant)  // A rejected track shows its run's clock too.
    }
  } else {
    counts.add(:rejected(:unreadable))
    @first_unreadable_line = @first_unreadable_line else @line
  }
}

pub fn TrackFile.finish(self) {
  if @columns is none { fail BadInput { message: "there is no header" } }
}
