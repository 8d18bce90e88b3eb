// Reads a file of tracks into the tally, a line at a time.
import csv
import time
import ./copies { Fingerprint }
import ./overlaps { TimeSpan }
import ./sheet { BadInput, bad_line }
import ./survey { Survey, Track, is_in_view }
import ./tally { Tally }
import ./uptime { Instant }

// Where each column is in a row.
data Columns { count: Size, run: Size, time: Size, x: Size, y: Size }

fn Columns.of(header: [Text], line: Int) -> Columns {
  Columns {
    count: header.size,
    run: find_column(header, "run", line),
    time: find_column(header, "time", line),
    x: find_column(header, "x_angle", line),
    y: find_column(header, "y_angle", line),
  }
}

fn find_column(header: [Text], name: Str, line: Int) -> Size {
  if header.count(cell => cell.trim() == name) != 1 {
    fail bad_line(line, "the header needs one column named {name}")
  }

  header.find_where(cell => cell.trim() == name) else panic("the column was just counted")
}

fn Columns.track_in(self, row: [Text]) -> Track? {
  if row.size != @count { return none }
  Track {
    run: row[@run].trim(),
    instant: (try time.parse(row[@time].trim())).micros(),
    x: try row[@x].trim().to_float(),
    y: try row[@y].trim().to_float(),
  }
}

// What's kept of one run's tracks in view in one file, to tell whether they were given twice.
pub data Batch { fingerprint: Fingerprint, span: TimeSpan }

fn Batch.starting_at(instant: Instant) -> Batch {
  Batch { fingerprint: Fingerprint.new(), span: TimeSpan.at(instant) }
}

fn Batch.add(edit self, track: Track) {
  @fingerprint.add(track.instant, track.x, track.y)
  @span = @span.including(track.instant)
}

// The state of reading one file of tracks.
pub type TrackFile {
  rows: csv.LineReader,
  columns: Columns? = none,
  line: Int = 0,
  pub readonly first_unreadable_line: Int? = none,
  pub readonly batches: Map<Size, Batch> = Map(),  // By run.
}

pub fn TrackFile.new() -> TrackFile { TrackFile { rows: csv.line_reader(',') } }

pub fn TrackFile.add_line(edit self, line: [u8], survey: Survey, edit counts: Tally) {
  // After the header, every line that isn't empty is counted once, whatever it holds.
  claim counts.tracks_read
    == old counts.tracks_read + if (old @columns) is none or line.is_empty() { 0 } else { 1 }
  claim if is_in_view(old counts, survey.rates, survey.runs) {
    is_in_view(counts, survey.rates, survey.runs)
  }

  // A row that can be read is counted as `fate_of` decides, from that row's own cells.
  claim before Tally.add(_, counted) {
    counted == :rejected(:unreadable)
      or (last Columns.track_in returned some(found)
        and last Survey.fate_of(_, judged, _) returned decided
        and identical(judged, found)
        and counted == decided)
  }

  @line += 1
  if line.is_empty() { return }
  columns = @columns else {
    @read_header(line)
    return
  }

  if parse_line(edit @rows, line) and columns.track_in(@rows.row) is some(track) {
    add_track(track, survey, edit counts, edit @batches)
  } else {
    counts.add(:rejected(:unreadable))
    @first_unreadable_line = @first_unreadable_line else @line
  }
}

fn TrackFile.read_header(edit self, line: [u8]) {
  if not parse_line(edit @rows, line) { fail bad_line(@line, "the header isn't valid CSV") }
  @columns = Columns.of(@rows.row, @line)
}

// Returns whether the line is a whole row of CSV, which is then in `rows.row`.
inline fn parse_line(edit rows: csv.LineReader, line: [u8]) -> Bool {
  is_row = rows.add_line(line) is :row
  if not is_row { _ = rows.end() }  // Otherwise a stray quote would swallow the tracks after it.
  is_row
}

// This and `parse_line` are inline since they run for every track, and their calls cost about 4%.
inline fn add_track(
  track: Track,
  survey: Survey,
  edit counts: Tally,
  edit batches: Map<Size, Batch>,
) {
  its_run = survey.places.get(track.run)
  fate = survey.fate_of(track, its_run)
  counts.add(fate)

  run = its_run else return
  counts.add_stamp(run, track.instant)  // Even a rejected track shows its run's clock.
  if fate is :binned(_) {
    batches.get_or_insert(run, Batch.starting_at(track.instant)).add(track)
  }
}

pub fn TrackFile.finish(self) {
  if @columns is none { fail BadInput { message: "there is no header" } }
}
