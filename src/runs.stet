// The runs of a survey: which setup took each, how it pointed and when it worked.
import csv
import time
import ./rates { Rates }
import ./sheet { BadInput, bad_line }
import ./sky { Orientation }
import ./uptime { Period, Uptime }

pub data Run {
  name: Text,
  setup: Size,  // Its place among the setups that have rates.
  orientation: Orientation,
  uptime: Uptime,
}

data RunRow { run: Text, setup: Text, azimuth: F64, tilt: F64, roll: F64 }
RunRow is csv.Csv

// The runs have no working time until `add_working_time` gives it to them.
pub fn parse(text: Str, rates: Rates) -> List<Run> {
  claim if succeeds { are_new(result) }

  var runs = List<Run>(), names = Set<Text>()
  for (line, row) in sheet.rows<RunRow>(text) {
    invariant are_new(runs)
    invariant every run in runs { names.has(run.name) }

    if row.run.is_empty() { fail bad_line(line, "a run needs a name") }
    if names.has(row.run) { fail bad_line(line, "run {row.run} is listed twice") }
    setup = rates.setups.find_where(setup => setup.name == row.setup)
      else fail bad_line(line, "setup {row.setup} has no rates")
    if not (row.azimuth.abs() <= 360.0 and row.roll.abs() <= 360.0) {
      fail bad_line(line, "azimuth and roll must be from -360 to 360 degrees")
    }

    if not (0.0 <= row.tilt <= 180.0) { fail bad_line(line, "tilt must be from 0 to 180 degrees") }

    names.add(row.run)
    orientation = Orientation.new(row.azimuth, row.tilt, row.roll)
    runs.push(Run { name: row.run, setup, orientation, uptime: Uptime.new() })
  }

  if runs.is_empty() { fail BadInput { message: "there are no runs" } }
  runs
}

// The runs have different names, and no working time yet.
spec fn are_new(runs: [Run]) -> Bool {
  every place, run in runs {
    run.uptime.total == 0
      and (every instant: Int { not run.uptime.is_on(instant) })
      and every earlier in 0..place { runs[earlier].name != run.name }
  }
}

// Each run's place in the list, by its name.
pub fn places(runs: [Run]) -> Map<Text, Size> {
  claim every name, place in result { place < runs.size and runs[place].name == name }
  claim every run in runs { result.has(run.name) }

  var by_name = Map<Text, Size>()
  for place, run in runs { by_name[run.name] = place }
  by_name
}

pub data WorkingRow { run: Text, start: Text, end: Text }
WorkingRow is csv.Csv

spec fn micros_of(timestamp: Str) -> Int { time.parse(timestamp)?.micros() else 0 }

// The run was on during the rows that name it and at no other time, and their lengths add up to its
// working time.
pub spec fn Run.works_as_in(self, rows: [(Int, WorkingRow)]) -> Bool {
  @uptime.total == listed_time(rows, @name)
    and every instant: Int { @uptime.is_on(instant) == is_listed(rows, @name, instant) }
}

spec fn listed_time(rows: [(Int, WorkingRow)], run: Str) -> Int {
  rows.sum(((_, row)) => if row.run == run { micros_of(row.end) - micros_of(row.start) } else { 0 })
}

spec fn is_listed(rows: [(Int, WorkingRow)], run: Str, instant: Int) -> Bool {
  any (_, row) in rows {
    row.run == run and micros_of(row.start) <= instant < micros_of(row.end)
  }
}

// No two runs of one setup are on at once, so no instant of a detector's time is counted twice.
pub spec fn take_turns(runs: [Run]) -> Bool {
  every later, run in runs {
    every earlier in 0..later {
      runs[earlier].setup != run.setup or every instant: Int {
        not (runs[earlier].uptime.is_on(instant) and run.uptime.is_on(instant))
      }
    }
  }
}

fn WorkingRow.period(self, line: Int) -> Period {
  claim if succeeds {
    result.start == micros_of(@start) and result.end == micros_of(@end)
  }

  (some(start), some(end)) = (time.parse(@start), time.parse(@end))
    else fail bad_line(line, "start and end must be times like 2026-03-01T12:00:00Z")
  if end <= start { fail bad_line(line, "a period must end after it starts") }
  Period { start: start.micros(), end: end.micros() }
}

// Reads the table of working periods, whose rows may be in any order.
pub fn add_working_time(edit runs: List<Run>, text: Str) {
  proved require are_new(runs)

  claim if succeeds and sheet.rows<WorkingRow>(text) returns rows {
    every run in runs { run.works_as_in(rows) }
  }

  claim if succeeds { take_turns(runs) }

  add_rows(edit runs, sheet.rows<WorkingRow>(text))
}

fn add_rows(edit runs: List<Run>, rows: [(Int, WorkingRow)]) {
  proved require are_new(runs)

  claim if succeeds {
    every run in runs { run.works_as_in(rows) }
  }

  claim if succeeds { take_turns(runs) }

  var shifts = shifts_in(rows, runs)
  shifts.sort_by(shift => shift.period.start)

  // No two runs share a name, so a run's shifts are just the rows that name it.
  prove every place, run in runs { time_in(shifts, place) == listed_time(rows, run.name) }
  prove every place, run in runs {
    every instant: Int {
      is_during(shifts, place, instant) == is_listed(rows, run.name, instant)
    }
  }

  add_shifts(edit runs, shifts)
  refuse_shared_time(runs, shifts)
}

// A row of the table, with its run's place in the list.
data Shift { line: Int, place: Size, period: Period }

fn shifts_in(rows: [(Int, WorkingRow)], runs: [Run]) -> List<Shift> {
  claim if succeeds {
    result.size == rows.size and every at, shift in result {
      shift.place < runs.size
        and runs[shift.place].name == rows[at].1.run
        and shift.period.start == micros_of(rows[at].1.start)
        and shift.period.end == micros_of(rows[at].1.end)
    }
  }

  by_name = places(runs)
  var shifts = List<Shift>()
  for (line, row) in rows {
    place = by_name.get(row.run) else fail bad_line(line, "run {row.run} isn't in the list of runs")
    shifts.push(Shift { line, place, period: row.period(line) })
  }

  shifts
}

spec fn time_in(shifts: [Shift], place: Int) -> Int {
  shifts.sum(shift => if shift.place == place { shift.period.end - shift.period.start } else { 0 })
}

spec fn is_during(shifts: [Shift], place: Int, instant: Int) -> Bool {
  any shift in shifts {
    shift.place == place and shift.period.start <= instant < shift.period.end
  }
}

// The runs are as they were before, but for the time of their own shifts.
spec fn have_gained(runs: [Run], before: [Run], shifts: [Shift]) -> Bool {
  runs.size == before.size and every place, run in runs {
    identical(run, Run { ..before[place], uptime: run.uptime })
      and run.uptime.total == before[place].uptime.total + time_in(shifts, place)
      and every instant: Int {
        run.uptime.is_on(instant)
          == (before[place].uptime.is_on(instant) or is_during(shifts, place, instant))
      }
  }
}

// The shifts have to be in order of time.
fn add_shifts(edit runs: List<Run>, shifts: [Shift]) {
  claim if succeeds { have_gained(runs, old runs, shifts) }

  var total = 0  // If this fits in an Int, so does every later sum of working times.
  for shift in shifts {
    total = total.checked_add(shift.period.length())
      else fail bad_line(shift.line, "the working time adds up to more than 290,000 years")
    if not runs[shift.place].uptime.append(shift.period) {
      fail bad_line(shift.line, "two periods of run {runs[shift.place].name} overlap")
    }
  }
}

// A setup is one detector, so runs that share its time would share its tracks too. The shifts have
// to be in order of time.
fn refuse_shared_time(runs: [Run], shifts: [Shift]) {
  claim if succeeds { are_apart(runs, shifts) }

  var latest = Map<Size, Shift>()  // By setup.
  for at, shift in shifts {
    invariant every done in shifts[..at] {
      runs.get(done.place) is some(owner)
        and latest.get(owner.setup) is some(last)
        and done.period.end <= last.period.end
    }

    run = runs[shift.place]
    if latest.get(run.setup) is some(before) and shift.period.start < before.period.end {
      other = runs[before.place]
      fail bad_line(shift.line, "runs {other.name} and {run.name} overlap, and have the same setup")
    }

    latest[run.setup] = shift
  }
}

spec fn are_apart(runs: [Run], shifts: [Shift]) -> Bool {
  every later, shift in shifts {
    every earlier in 0..later {
      runs.get(shifts[earlier].place)?.setup != runs.get(shift.place)?.setup
        or shifts[earlier].period.end <= shift.period.start
    }
  }
}
