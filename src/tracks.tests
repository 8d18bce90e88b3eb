import ./fixtures { rates_from, read_tracks, runs_from, tracks_header }
import ./tally { Reason }

// Run `up` works from 00:00 to 01:00 and from 05:00 to 08:00, and run `side` looks at the horizon.
fn small_survey() -> Survey {
  solid = rates_from("a,0,1,0,1,5\na,1,2,0,1,5")
  periods = """
    up,2026-03-01T00:00:00Z,2026-03-01T01:00:00Z
    up,2026-03-01T05:00:00Z,2026-03-01T08:00:00Z
    side,2026-03-02T00:00:00Z,2026-03-03T00:00:00Z
    """
  Survey.new(solid, runs_from("up,a,0,0,0\nside,a,0,90,0", periods, solid))
}

fn read_lines(lines: [Str], header: Str = tracks_header) -> (Tally, TrackFile) {
  read_tracks(small_survey(), lines.join("\n"), header)
}

fn reasons_for(line: Str) -> List<Reason> {
  (counts, _) = read_lines([line])
  Reason.all.filter(reason => counts.rejections.count(reason) > 0)
}

test reasons_for {
  "up,2026-03-01T00:00:00Z,0.5,0.5"   => []
  "up,2026-03-01T00:00:00Z,0.5"       => [:unreadable]
  "up,2026-03-01T00:00:00Z,0.5,0.5,1" => [:unreadable]
  "up,noon,0.5,0.5"                   => [:unreadable]
  "up,2026-03-01T00:00:00Z,half,0.5"  => [:unreadable]
  "down,2026-03-01T00:00:00Z,90,0.5"  => [:impossible_angle]
  "down,2026-03-01T00:00:00Z,0.5,0.5" => [:unknown_run]
  "up,2026-03-01T01:00:00Z,40,0.5"    => [:detector_off]
  "side,2026-03-02T01:00:00Z,0,5"     => [:below_horizon]
  "up,2026-03-01T00:00:00Z,2,0.5"     => [:no_rate]
}

test "halves and slices go by working time, and not by the calendar" {
  (counts, _) = read_lines(
    ["0.5,9,0.5,2026-03-01T05:59:59.999Z,up", "0.5,9, 1.5,2026-03-01T06:00:00Z,\"up\""],
    header: "y_angle,energy, x_angle,time,run\n",
  )
  expect counts.runs[0].slices == [0, 1, 1, 0]
  expect counts.runs[0].parts[0] == [1, 0]
  expect counts.runs[0].parts[1] == [0, 1]
}

test "a stray quote costs only its own line" {
  good = "up,2026-03-01T00:00:00Z,0.5,0.5"
  (counts, file) = read_lines(["", each("\"up,", "u\"p,"), good, "?", good])
  expect counts.tracks_read == 4
  expect counts.runs[0].parts[0] == [2, 0]
  expect file.first_unreadable_line == 3
}

test "a huge line is one unreadable track" {
  huge = each("", "\"") + "x".repeat(1_100_000)
  (counts, _) = read_lines([huge, "up,2026-03-01T00:00:00Z,0.5,0.5"])
  expect counts.rejections.count(:unreadable) == 1
  expect counts.runs[0].parts[0] == [1, 0]
}

test "a file needs a header with each column once" {
  expect read_lines([], "\n") fails BadInput { message: "there is no header" }
  expect read_lines([], "\"run") fails BadInput { message: "the header isn't valid CSV, on line 1" }
  expect read_lines([], each("run,time,x,y", "run,time,x_angle,x_angle,y_angle")) fails BadInput {
    message: "the header needs one column named x_angle, on line 1",
  }
}

test "a run's clock goes by all of its readable tracks, and by no other run's" {
  (line, is_coarse) = each(
    ("up,2026-03-01T06:00:00Z,0.5,0.5", true),
    ("up,2026-03-01T06:00:01Z,0.5,0.5", false),
    ("up,2026-03-01T06:00:01Z,40,0.5", false),
    ("up,2026-03-01T03:00:00.000001Z,0.5,0.5", false),
    ("up,2026-03-01T06:00:01Z,half,0.5", true),
    ("side,2026-03-02T06:00:01Z,0.5,0.5", true),
    ("down,2026-03-01T06:00:01Z,0.5,0.5", true),
  )
  (counts, _) = read_lines(["up,2026-03-01T00:00:00Z,0.5,0.5", line])
  expect counts.stamps[0].clocks().is_empty() != is_coarse
}
