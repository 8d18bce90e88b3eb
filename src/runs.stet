// The runs of a survey: which setup took each, how it pointed and when it worked.
import csv
import time
import ./rates { Rates }
import ./sheet { BadInput, bad_line }
import ./sky { Orientation }
import ./uptime { Period, Uptime }

pub data Run {
  name: Text,
  setup: Size,  // Its place among the setups that have rates.
  orientation: Orientation,
  uptime: Uptime,
}

data RunRow { run: Text, setup: Text, azimuth: F64, tilt: F64, roll: F64 }
RunRow is csv.Csv

// The runs have no working time until `add_working_time` gives it to them.
pub fn parse(text: Str, rates: Rates) -> List<Run> {
  var runs = List<Run>(), names = Set<Text>()
  for (line, row) in sheet.rows<RunRow>(text) {
    if row.run.is_empty() { fail bad_line(line, "a run needs a name") }
    if names.has(row.run) { fail bad_line(line, "run {row.run} is listed twice") }
    setup = rates.setups.find_where(setup => setup.name == row.setup)
      else fail bad_line(line, "setup {row.setup} has no rates")
    if not (row.azimuth.abs() <= 360.0 and row.roll.abs() <= 360.0) {
      fail bad_line(line, "azimuth and roll must be from -360 to 360 degrees")
    }

    if not (0.0 <= row.tilt <= 180.0) { fail bad_line(line, "tilt must be from 0 to 180 degrees") }

    names.add(row.run)
    orientation = Orientation.new(row.azimuth, row.tilt, row.roll)
    runs.push(Run { name: row.run, setup, orientation, uptime: Uptime.new() })
  }

  if runs.is_empty() { fail BadInput { message: "there are no runs" } }
  runs
}

// Each run's place in the list, by its name.
pub fn places(runs: [Run]) -> Map<Text, Size> {
  var by_name = Map<Text, Size>()
  for place, run in runs { by_name[run.name] = place }
  by_name
}

data WorkingRow { run: Text, start: Text, end: Text }
WorkingRow is csv.Csv

fn WorkingRow.period(self, line: Int) -> Period {
  (some(start), some(end)) = (time.parse(@start), time.parse(@end))
    else fail bad_line(line, "start and end must be times like 2026-03-01T12:00:00Z")
  if end <= start { fail bad_line(line, "a period must end after it starts") }
  Period { start: start.micros(), end: end.micros() }
}

// Reads the table of working periods, whose rows may be in any order.
pub fn add_working_time(edit runs: List<Run>, text: Str) {
  by_name = places(runs)
  var periods = List<(Int, Size, Period)>()
  for (line, row) in sheet.rows<WorkingRow>(text) {
    place = by_name.get(row.run) else fail bad_line(line, "run {row.run} isn't in the list of runs")
    periods.push((line, place, row.period(line)))
  }

  periods.sort_by(((_, _, period)) => period.start)
  var total = 0  // If this fits in an Int, so does every later sum of working times.
  for (line, place, period) in periods {
    total = total.checked_add(period.length())
      else fail bad_line(line, "the working time adds up to more than 290,000 years")
    if not runs[place].uptime.append(period) {
      fail bad_line(line, "two periods of run {runs[place].name} overlap")
    }
  }
}
