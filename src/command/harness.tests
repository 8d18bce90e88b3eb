// What the command's tests use to write its input files and to check what it prints.
import time
import server/scenarios { CommandResult, run_command, write_file }
import /src/fixtures { rates_header, runs_header, tracks_header, working_header }

pub const inputs = "--rates rates --runs runs --working working"

pub fn run_split(hour: Int, more: Str = "") -> CommandResult {
  run_command("{inputs} tracks --split 2026-03-01T{hour.zero_pad(2)}:00:00Z {more}")
}

pub fn printed(output: Str) -> CommandResult { CommandResult { exit_code: 0, stdout: output } }

pub fn refused(message: Str) -> CommandResult {
  CommandResult { exit_code: 2, stderr: "muon-survey: {message}\n" }
}

const golden_files = embed "../../test/golden/"

pub fn golden(name: Str) -> Text {
  file = golden_files.first_where(file => file.0 == "{name}.txt") else panic("no such golden file")
  file.1.utf8_lossy()
}

pub fn write_rates(rows: Str) { write_file("rates", rates_header + rows) }

pub fn write_runs(rows: Str) { write_file("runs", runs_header + rows) }

// Each period is a run's name and two times, in hours from the start of March.
pub fn write_working(periods: [(Str, Int, Int)], more_rows: Str = "") {
  rows = periods.map(((run, from, to)) => "{run},{in_march(from * 1h)},{in_march(to * 1h)}\n")
  write_file("working", working_header + rows.join("") + more_rows)
}

// The start and the end of a period that's too short to halve.
pub const one_microsecond = "2026-03-01T00:00:00Z,2026-03-01T00:00:00.000001Z"

pub fn write_tracks(rows: Str, file: Str = "tracks") { write_file(file, tracks_header + rows) }

pub fn in_march(since: Duration) -> Moment {
  (time.parse("2026-03-01T00:00:00Z") else panic("that's a time")) + since
}

// Rows of tracks that are spread evenly over an hour, with their times cut to the minute.
pub fn hour_of(run: Str, hour: Int, count: Int, angles: Str) -> Text {
  minutes = List.filled_by(count, index => 60 * hour + index * 60 / count)
  minutes.map(minute => "{run},{in_march(minute * 1m)},{angles}\n").join("")
}

// Rows of tracks that are spread evenly between two times, in hours from the start of March.
pub fn spread(run: Str, from: Int, to: Int, count: Int, angles: Str) -> Text {
  rows = List.filled_by(count, index => {
    since = from * 1h + (to - from) * (2 * index + 1) * 1h / (2 * count)
    "{run},{in_march(since)},{angles}\n"
  })

  rows.join("")
}
