import ./fixtures { rates_from, runs_from }

fn load(run_rows: Str, working_rows: Str) -> List<Run> {
  runs_from(run_rows, working_rows, rates_from("a,0,1,0,1,5\nb,0,1,0,1,5"))
}

fn refusal(run_rows: Str, working_rows: Str = "") -> Text {
  _ = load(run_rows, working_rows) catch e { return e.message }
  "accepted"
}

test "periods may come in any order and time zone, and a run may have none" {
  runs = load(
    "r1,b,0,0,0\nr2,a,90,30,-5",
    "r1,2026-03-02T00:00:00Z,2026-03-02T03:00:00+02:00\nr1,2026-03-01T00:00:00Z,2026-03-01T02:00:00Z",
  )
  expect runs.map(run => (run.setup, run.uptime.total)) == [(1, (3h).micros()), (0, 0)]
}

test "mistakes in the list of runs" {
  expect refusal("") == "there are no runs"
  expect refusal("r,a,0,0,0\nr,b,0,0,0") == "run r is listed twice, on line 3"
  expect refusal(",a,0,0,0") == "a run needs a name, on line 2"
  expect refusal("r,c,0,0,0") == "setup c has no rates, on line 2"
  expect refusal(each("r,a,361,0,0", "r,a,0,0,-361"))
    == "azimuth and roll must be from -360 to 360 degrees, on line 2"
  expect refusal("r,a,0,-1,0") == "tilt must be from 0 to 180 degrees, on line 2"
}

test "mistakes in the working periods" {
  run = "r,a,0,0,0"
  day = "2026-03-01T00:00:00Z,2026-03-02T00:00:00Z"
  expect refusal(run, "x,{day}") == "run x isn't in the list of runs, on line 2"
  expect refusal(run, "r,{day}\nr,{day}") == "two periods of run r overlap, on line 3"
  expect refusal(run, "r,2026-03-01,2026-03-02")
    == "start and end must be times like 2026-03-01T12:00:00Z, on line 2"
  expect refusal(run, "r,2026-03-01T00:00:00Z,2026-03-01T00:00:00Z")
    == "a period must end after it starts, on line 2"
}

// A survey with each run entered under two names once gave a candidate in a solid pyramid.
test "runs may work at the same time only if they have different setups" {
  day = "2026-03-01T00:00:00Z,2026-03-02T00:00:00Z"
  listed = "r,a,0,0,0\nother,b,0,0,0\ncopy,a,0,0,0"
  expect refusal(listed, "r,{day}\nother,{day}\ncopy,{day}")
    == "runs r and copy overlap, and have the same setup, on line 4"
  expect refusal(listed, "copy,2026-03-01T23:59:59.999999Z,2026-03-03T00:00:00Z\nr,{day}")
    == "runs r and copy overlap, and have the same setup, on line 2"
  expect refusal(listed, "copy,2026-03-02T00:00:00Z,2026-03-03T00:00:00Z\nr,{day}\nother,{day}")
    == "accepted"
}

test "working time that's too long to add up is refused" {
  var run_rows = "", working_rows = ""
  for number in 0..30 {
    run_rows.add("r{number},a,0,0,0\n")
    working_rows.add("r{number},0001-01-01T00:00:00Z,9999-01-01T00:00:00Z\n")
  }

  expect refusal(run_rows, working_rows)
    == "the working time adds up to more than 290,000 years, on line 31"
}

type Hour = Int where 0 <= it <= 12
type Length = Int where 1 <= it <= 3
data ModelRow { is_second_run: Bool, start: Hour, length: Length }
type ModelRows = List<ModelRow> where it.size <= 6

fn timestamp(hour: Int) -> Text { "1970-01-01T{hour.zero_pad(2)}:00:00Z" }

// The proofs say what an accepted table gives, and not which tables are accepted.
test "a table is accepted unless it gives a run some hour twice" (given: ModelRows) {
  var rows = "", worked = Set<(Int, Int)>()
  for row in given {
    run = if row.is_second_run { 1 } else { 0 }
    rows.add("r{run},{timestamp(row.start)},{timestamp(row.start + row.length)}\n")
    for hour in row.start..row.start + row.length { worked.add((run, hour)) }
  }

  listed = "r0,a,0,0,0\nr1,b,0,0,0"
  if worked.size < given.sum(row => Int(row.length)) {
    expect refusal(listed, rows).starts_with("two periods of run")
    return
  }

  for place, run in load(listed, rows) {
    expect run.uptime.total == worked.count(((owner, _)) => owner == place) * (1h).micros()
    for hour in 0..16 {
      expect (run.uptime.worked_by(hour * (1h).micros()) is not none) == worked.has((place, hour))
    }
  }
}
