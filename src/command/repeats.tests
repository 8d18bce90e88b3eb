// Tracks that are given twice: copies are refused, and files that overlap are warned of.
import server/scenarios { run_command, write_file }
import /src/main { with_tool }
import ./harness {
  golden, hour_of, inputs, printed, refused, spread, write_rates, write_runs, write_tracks,
  write_working,
}
import ./surveys { write_twins }

test "a copy of a file of tracks is refused" with scenarios {
  with_tool(() => {
    for name in ["tracks", "backup"] { write_tracks(hour_of("up", 0, 10, "5,5"), name) }

    expect run_command("{inputs} tracks backup")
      == refused("backup: run up has the same tracks as run up in tracks")
  })
}

test "a run that's copied under another setup is refused" with scenarios {
  with_tool(() => {
    write_twins()
    write_tracks(hour_of("up", 0, 10, "5,5") + hour_of("twin", 0, 10, "5,5"))
    expect run_command("{inputs} tracks")
      == refused("tracks: run twin has the same tracks as run up in tracks")
  })
}

type Minute = Int where 0 <= it <= 59
type Degrees = Int where 0 <= it <= 9
data Hit { minute: Minute, x: Degrees, y: Degrees }
type Hits = List<Hit> where 9 <= it.size <= 12
type Change = nothing | time | x_angle | y_angle | one_more

// The second set is in reverse order, with its columns, times and numbers written another way.
test "ten or more tracks are refused just when they repeat, however they're written" (
  hits: Hits,
  change: Change,
  is_twin: Bool,
) with scenarios {
  with_tool(() => {
    write_twins()
    rows = hits.map(hit => "up,2026-03-01T00:{hit.minute.zero_pad(2)}:00Z,{hit.x},{hit.y}\n")
    write_tracks(rows.join(""))

    var again = hits.reversed()
    match change {
      :nothing => {}
      :time => again[0].minute = (again[0].minute + 1) % 60
      :x_angle => again[0].x = (again[0].x + 1) % 10
      :y_angle => again[0].y = (again[0].y + 1) % 10
      :one_more => again.push(hits[0])
    }

    run = if is_twin { "twin" } else { "up" }
    other_rows = again.map(
      hit => "{hit.y}.0,{hit.x}.0,2026-03-01T01:{hit.minute.zero_pad(2)}:00+01:00,{run}\r\n"
    )
    write_file("more", "y_angle,x_angle,time,run\r\n" + other_rows.join(""))

    result = run_command("{inputs} tracks more")
    if change == :nothing and hits.size >= 10 {
      expect result == refused("more: run {run} has the same tracks as run up in tracks")
    } else {
      expect result.exit_code == 0
      expect result.stdout.ends_with(" {hits.size + again.size}\n")
    }
  })
}

// Runs r1 and r2 work for twelve hours each, and their one bin expects a track an hour.
fn write_two_runs() {
  write_rates("a,0,10,0,10,1\n")
  write_runs("r1,a,0,0,0\nr2,a,0,0,0\n")
  write_working([("r1", 0, 12), ("r2", 12, 24)])
}

test "an older export beside a newer one is counted, with a warning" with scenarios {
  with_tool(() => {
    write_two_runs()
    write_tracks(spread("r1", 0, 11, 11, "5,5"), "old.csv")
    write_tracks(spread("r1", 0, 12, 12, "5,5") + spread("r2", 12, 24, 12, "4,6"), "new.csv")
    expect run_command("{inputs} old.csv new.csv") == printed(golden("two_exports"))
  })
}

test "files that only touch, or overlap only out of view, get no warning" with scenarios {
  with_tool(() => {
    write_two_runs()
    first = [1, 2, 4, 5, 6].map(hour => hour_of("r1", hour, 1, "5,5")).join("")
    second = [6, 7, 9, 10, 11].map(hour => hour_of("r1", hour, 1, "3,7")).join("")
    out_of_view = hour_of("r1", 10, 1, "45,5")
    write_tracks(first + out_of_view + spread("r2", 18, 24, 6, "4,6"), "a.csv")
    write_tracks(second + spread("r2", 12, 18, 6, "4,6"), "b.csv")
    expect run_command("{inputs} a.csv b.csv") == printed(golden("files_that_touch"))
  })
}

type Hour = Int where 0 <= it <= 5

// Each run works until hour 5, so a track in that hour isn't in view either.
data Exported { is_twin: Bool, hour: Hour, is_aside: Bool }
type Export = List<Exported> where it.size <= 6
type Exports = List<Export> where 1 <= it.size <= 6

fn Exported.run(self) -> Str {
  if @is_twin { "twin" } else { "up" }
}

// The two runs have different angles, so that neither is refused as a copy of the other.
fn export_text(export: [Exported]) -> Text {
  rows = export.map(track => {
    (x, y) = (if track.is_aside { 45 } else { 5 }, if track.is_twin { 6 } else { 5 })
    hour_of(track.run(), track.hour, 1, "{x},{y}")
  })

  rows.join("")
}

fn hours_in_view(export: [Exported], run: Str) -> List<Hour> {
  export
    .filter(track => track.run() == run and track.hour < 5 and not track.is_aside)
    .map(track => track.hour)
}

// Whether each file has a track of the run in view that's before one of the other file's.
fn interleave(a: [Exported], b: [Exported], run: Str) -> Bool {
  (in_a, in_b) = (hours_in_view(a, run), hours_in_view(b, run))
  in_a.any(x => in_b.any(y => x < y)) and in_b.any(y => in_a.any(x => y < x))
}

test "each run is warned of its first files that overlap, and all rows count" (exports: Exports)
    with scenarios {
  with_tool(() => {
    write_twins()
    write_working([("twin", 0, 5), ("up", 0, 5)])
    names = List.filled_by(exports.size, at => "./export-{9 - at}")
    for at, export in exports { write_tracks(export_text(export), "export-{9 - at}") }

    var expected = List<Text>()
    for run in ["up", "twin"] {
      var pairs = List<Text>()
      for later in 0..exports.size {
        for earlier in 0..later {
          if interleave(exports[earlier], exports[later], run) {
            pairs.push("{names[earlier]} and {names[later]}")
          }
        }
      }

      if pairs.first() is some(pair) {
        expected.push("run {run} has tracks from the same time in {pair}. Any repeats count twice.")
      }
    }

    report = run_command("{inputs} {names.join(" ")}").stdout
    expect report.lines().filter(line => line.contains("repeats")).join("\n") == expected.join("\n")

    // But for those warnings, it's the report on one file that has all of the rows.
    write_tracks(export_text(exports.flat_map(export => export)))
    expect without_overlaps(report) == without_overlaps(run_command("{inputs} tracks").stdout)
  })
}

fn without_overlaps(report: Str) -> List<Str> {
  report.lines().filter(line => not (line is "" | "WARNINGS" or line.contains("repeats")))
}
