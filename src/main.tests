// These tests run the real main on a simulated machine.
import time
import server/scenarios { CommandResult, run_command, start_command, write_file }
import ./fixtures { rates_header, runs_header, tracks_header, working_header }

// The survey that each test starts with. Run `up` works for two hours, and its two bins each expect
// a track an hour. Its last track comes after it has stopped.
const usual_rates = "a,0,10,0,10,1\na,10,20,0,10,1\n"
const usual_run = "up,a,0,0,0\n"

const usual_tracks = """
  up,2026-03-01T00:10:00Z,5,5
  up,2026-03-01T01:10:00Z,15,5
  up,2026-03-01T02:10:00Z,5,5
  """

const inputs = "--rates rates --runs runs --working working"

fn with_tool(scene: fn()) {
  scenarios.run(main, autostart: false, () => {
    write_rates(usual_rates)
    write_runs(usual_run)
    write_working([("up", 0, 2)])
    write_tracks(usual_tracks)
    scene()
  })
}

fn write_rates(rows: Str) { write_file("rates", rates_header + rows) }

fn write_runs(rows: Str) { write_file("runs", runs_header + rows) }

// Each period is a run's name and two times, in hours from the start of March.
fn write_working(periods: [(Str, Int, Int)], more_rows: Str = "") {
  rows = periods.map(((run, from, to)) => "{run},{in_march(from * 1h)},{in_march(to * 1h)}\n")
  write_file("working", working_header + rows.join("") + more_rows)
}

// The start and the end of a period that's too short to halve.
const one_microsecond = "2026-03-01T00:00:00Z,2026-03-01T00:00:00.000001Z"

fn write_tracks(rows: Str, file: Str = "tracks") { write_file(file, tracks_header + rows) }

fn refused(message: Str) -> CommandResult {
  CommandResult { exit_code: 2, stderr: "muon-survey: {message}\n" }
}

test "tracks from several files are accounted for" with scenarios {
  with_tool(() => {
    write_file(
      "more",
      "\u{feff}run,time,x_angle,y_angle\r\nup,2026-03-01T00:20:00Z,5,5\r\n\r\nup,20",
    )
    result = run_command("{inputs} tracks more")
    expect result.exit_code == 0
    expect result.stderr == "muon-survey: more has unreadable rows, the first on line 4\n"
    expect result.stdout.contains("""
      TRACKS
      in a direction bin               3
      rejected: unreadable row         1
      rejected: impossible angle       0
      rejected: unknown run            0
      rejected: detector off           1
      rejected: not above the horizon  0
      rejected: no expected rate       0
      rejected: unstable run           0
      total read                       5
      """)
  })
}

test "an input that can't be used is named, and there's no report" with scenarios {
  with_tool(() => {
    expect run_command("{inputs} nowhere") == refused("nowhere: no such file or folder")
    expect run_command("{inputs} tracks ./tracks")
      == refused("./tracks: this file was already given, as tracks")
    expect run_command("{inputs} runs")
      == refused("runs: the header needs one column named time, on line 1")
    write_runs(usual_run + "side,b,0,90,0")
    expect run_command("{inputs} tracks") == refused("runs: setup b has no rates, on line 3")
  })
}

test "the command line is checked" with scenarios {
  with_tool(() => {
    expect run_command("--help").stdout.contains("usage")
    expect run_command(inputs).exit_code == 2
    expect run_command("tracks").exit_code == 2
  })
}

test "an option that's given twice is refused, by name" with scenarios {
  with_tool(() => {
    write_file("east", rates_header + "a,20,30,0,10,1\n")
    (option, first, second) = each(
      ("--rates", "", "--rates east"),
      ("--runs", "", "--runs runs"),
      ("--working", "", "--working=working"),
      ("--false-alarm", "--false-alarm 0.1", "--false-alarm 0.01"),
      ("--margin", "--margin=0", "--margin 0"),
      ("--tolerance", "--tolerance 5", "--tolerance 6"),
      ("--broad", "--broad 3", "--broad 5"),
      ("--split", "--split 2026-03-01T00:00:00Z", "--split 2026-03-01T01:00:00Z"),
      ("--others", "--others 1", "--others 2"),
      ("--bins", "--bins", "--bins"),
    )
    expect run_command("{inputs} {first} tracks").exit_code == 0
    result = run_command("{inputs} {first} tracks {second}")
    expect result.exit_code == 2 and result.stdout == ""
    expect result.stderr.contains("{option} was given twice")
  })
}

test "a file of tracks may be named like an option, after --" with scenarios {
  with_tool(() => {
    write_tracks(usual_tracks, "--bins")
    expect run_command("{inputs} --bins -- --bins") == run_command("{inputs} --bins tracks")
  })
}

test "a reader that goes away ends the tool with 141" with scenarios {
  with_tool(() => {
    process = start_command("{inputs} tracks")
    process.close_output()
    expect process.wait_for_exit(1m) == 141
  })
}

// Rows of tracks that are spread evenly over an hour.
fn hour_of(run: Str, hour: Int, count: Int, angles: Str) -> Text {
  var rows = ""
  for index in 0..count {
    rows.add(
      "{run},2026-03-01T{hour.zero_pad(2)}:{(index * 60 / count).zero_pad(2)}:00Z,{angles}\n"
    )
  }

  rows
}

// Both bins expect 20 tracks an hour, and the eastern one has 50. Run `up` pauses for eight hours,
// run `turned` faces south, run `noisy` has a burst, and run `idle` never started.
fn write_chamber_survey() {
  write_rates("a,0,10,0,10,20\na,10,20,0,10,20")
  write_runs(usual_run + "turned,a,180,0,0\nnoisy,a,0,0,0\nidle,a,0,0,0\n")
  write_working([("up", 0, 1), ("up", 9, 10), ("turned", 12, 14), ("noisy", 15, 17)])
  var rows = ""
  for hour in [0, 9] {
    rows += hour_of("up", hour, 20, "5,5") + hour_of("up", hour, 50, "15,5")
  }

  for hour in [12, 13] {
    rows += hour_of("turned", hour, 20, "-5,-5") + hour_of("turned", hour, 50, "-15,-5")
  }

  rows += hour_of("up", 4, 7, "5,5") + hour_of("turned", 12, 3, "5,5")
  rows += hour_of("noisy", 15, 70, "5,5") + hour_of("noisy", 16, 200, "5,5")
  write_tracks(rows)
}

test "the whole report on a survey with a chamber" with scenarios {
  with_tool(() => {
    write_chamber_survey()
    expect run_command("{inputs} tracks").stdout == golden("chamber")
  })
}

test "the bins can be printed for plotting" with scenarios {
  with_tool(() => {
    write_chamber_survey()
    expect run_command("{inputs} tracks --bins").stdout.lines() == [
      "east_from,east_to,north_from,north_to,early_observed,early_expected,late_observed,late_expected,log10_p,region",
      "0,10,0,10,40,40,40,40,-0.288,",
      "10,20,0,10,100,40,100,40,-28.803,1",
    ]
  })
}

test "the bins come with a warning that the rates don't fit" with scenarios {
  with_tool(() => {
    write_chamber_survey()
    expect run_command("{inputs} tracks --bins").stderr
      == "muon-survey: setup a is above its rates as a whole. If they're too low, candidates may be false.\n"
  })
}

// Setup `b` leans 30 degrees to the east, and its second run is rolled. It sees a chamber of two
// bins, and setup `a` sees a weaker one. Both see the bin from 10 to 20 east. Setup `c` never
// worked.
fn write_mixed_survey() {
  write_rates("""
    a,10,20,0,5,20
    a,0,10,0,5,20
    b,30,40,5,10,30
    b,30,40,0,5,30
    b,10,20,0,5,10
    c,-10,0,0,5,10
    c,0,10,0,5,10
    """)
  write_runs(usual_run + "leaning,b,90,30,0\nrolled,b,90,30,90\nidle,c,0,0,0\n")
  write_working([("up", 0, 2), ("leaning", 0, 2), ("rolled", 5, 9)])
  var rows = ""
  for hour in 0..2 {
    rows += hour_of("up", hour, 50, "5,2") + hour_of("up", hour, 20, "15,2")
    rows += hour_of("leaning", hour, 60, "-2,5") + hour_of("leaning", hour, 55, "-6,5")
    rows += hour_of("leaning", hour, 10, "-2,-15")
  }

  for hour in 5..9 {
    rows += hour_of("rolled", hour, 60, "-5,-2") + hour_of("rolled", hour, 55, "-5,-6")
    rows += hour_of("rolled", hour, 10, "15,-2")
  }

  // Each of these is in a bin that only other setups see.
  write_tracks(rows + hour_of("up", 0, 1, "35,2") + hour_of("up", 0, 1, "-5,2"))
}

test "the whole report and the bins of setups that point different ways" with scenarios {
  with_tool(() => {
    write_mixed_survey()
    expect run_command("{inputs} tracks").stdout == golden("mixed")
    expect run_command("{inputs} tracks --bins").stdout.lines()[1..] == [
      "0,10,0,5,50,20,50,20,-14.919,2",
      "10,20,0,5,40,40,60,60,-0.29,",
      "30,40,0,5,120,60,240,120,-31.576,1",
      "30,40,5,10,110,60,220,120,-23.045,1",
    ]
  })
}

// Run `rolled` now leans 7 degrees further, which is more than the shorter side of a bin. The idle
// run points elsewhere too, but isn't kept.
test "warnings allow for the margin, and compare the kept runs of each setup" with scenarios {
  with_tool(() => {
    write_mixed_survey()
    expect run_command("{inputs} tracks --margin 80").stdout.contains("""
      WARNINGS
      setup b has one set of rates, but its runs leaning and rolled are rolled differently.


      """)

    write_runs(usual_run + "leaning,b,90,27,0\nrolled,b,90,34,90\nidle,a,0,45,0\n")
    expect run_command("{inputs} tracks --margin 80").stdout.contains("""
      WARNINGS
      setup b has one set of rates, but its runs leaning and rolled point over a bin apart.


      """)
  })
}

test "every warning of the report also comes with the bins" with scenarios {
  with_tool(() => {
    write_mixed_survey()
    write_runs(usual_run + "leaning,b,90,27,0\nrolled,b,90,{each(27, 34)},90\nidle,a,0,0,0")
    command = "{inputs} tracks --margin {each(0, 40, 80)}"
    report = run_command(command)
    warned = report.stdout.cut_text("WARNINGS\n").1?.cut_text("\n\n").0 else ""
    expect report.stderr == ""
    expect run_command("{command} --bins").stderr
      == warned.lines().map(warning => "muon-survey: {warning}\n").join("")
  })
}

test "five regions that may be chance are listed by default" with scenarios {
  with_tool(() => {
    var solid = ""
    var rows = ""
    for east in 0..14 by 2 {
      solid.add("a,{east},{east + 1},0,1,1\n")
      for hour in 0..2 { rows += hour_of("up", hour, 3, "{east},0") }
    }

    write_rates(solid)
    write_tracks(rows)
    expect run_command("{inputs} tracks").stdout.contains("REGIONS, 5 of 7\n")
  })
}

test "the criteria can be set" with scenarios {
  with_tool(() => {
    write_chamber_survey()
    strict = "{inputs} tracks --false-alarm 1e-40"
    expect run_command(strict).stdout.contains("may be chance")
    expect not run_command("{strict} --others 0").stdout.contains("REGIONS")
    expect run_command("{inputs} tracks --others 0").stdout.contains("CANDIDATE")
    expect run_command("{inputs} tracks --margin 150").stdout.starts_with("0 candidates")
    expect run_command("{inputs} tracks --tolerance 300").stdout.contains("270  kept")
    for bad in ["--false-alarm 0", "--false-alarm 1", "--margin -1", "--tolerance nan"] {
      expect run_command("{inputs} tracks {bad}").exit_code == 2
    }
  })
}

// With the margin, a bin may expect 96 tracks. The chances were summed in 80-digit arithmetic.
test "the margin is in every chance that's printed, and in no expected count" with scenarios {
  with_tool(() => {
    write_chamber_survey()
    expect run_command("{inputs} tracks --margin 20").stdout
      .contains("200      80.0  +150.0%  1.4e-20     5.6e-20  CANDIDATE")
    expect run_command("{inputs} tracks --margin 20 --bins").stdout.lines()[1..] == [
      "0,10,0,10,40,40,40,40,-0.019,",
      "10,20,0,10,100,40,100,40,-19.855,1",
    ]
  })
}

// The run is steady, with 500 tracks in each hour, but the eastern bin goes from 100 to 160.
test "the tolerance decides whether unequal halves confirm a region" with scenarios {
  with_tool(() => {
    write_rates("a,0,10,0,10,400\na,10,20,0,10,50")
    var rows = ""
    rows += hour_of("up", 0, 400, "5,5") + hour_of("up", 0, 100, "15,5")
    rows += hour_of("up", 1, 340, "5,5") + hour_of("up", 1, 160, "15,5")
    write_tracks(rows)

    strict = run_command("{inputs} tracks --others 0").stdout
    expect strict.starts_with("0 candidates") and strict.contains("  unconfirmed\n")
    expect strict.contains("100      50.0  +100.0%   160      50.0  +220.0%  unequal\n")
    expect run_command("{inputs} tracks --tolerance 20").stdout.starts_with("1 candidate")
  })
}

// The runs alternate for eight hours, and the eastern bin is noisy in the first two.
test "a passing fault isn't confirmed by runs that take turns" with scenarios {
  with_tool(() => {
    write_rates("a,0,10,0,10,400\na,10,20,0,10,50")
    write_runs("even,a,0,0,0\nodd,a,0,0,0\n")
    var periods = List<(Str, Int, Int)>(), rows = ""
    for hour in 0..8 {
      run = if hour % 2 == 0 { "even" } else { "odd" }
      periods.push((run, hour, hour + 1))
      rows += hour_of(run, hour, 400 + hour, "5,5")
      rows += hour_of(run, hour, if hour < 2 { 110 } else { 50 }, "15,5")
    }

    write_working(periods)
    write_tracks(rows)
    report = run_command("{inputs} tracks").stdout
    expect report.starts_with("0 candidates")
    expect report.contains("320     200.0  +60.0%   200     200.0   +0.0%  not in both\n")
  })
}

test "a survey with no usable run says so, and exits with 1" with scenarios {
  with_tool(() => {
    write_working([])
    result = run_command("{inputs} tracks")
    expect result.exit_code == 1
    expect result.stdout.starts_with("No direction could be examined")
  })
}

// Run `up` works in hours 0 and 2, and `turned`, which faces south, in hours 3 and 4.
table Source | run: Str   | hours: [Int] | sign: Int {
  up         | "up"       | [0, 2]       | 1
  turned     | "turned"   | [3, 4]       | -1
  stranger   | "stranger" | []           | 1
}

type Hour = Int where 0 <= it <= 5
type Tens = Int where -1 <= it <= 2
data ModelTrack { source: Source, hour: Hour, east_tens: Tens, is_damaged: Bool }

// So few tracks can't show that a run is unstable.
type ModelTracks = List<ModelTrack> where it.size <= 16

fn ModelTrack.fate(self) -> Text {
  if @is_damaged { return "rejected: unreadable row" }
  if @source == :stranger { return "rejected: unknown run" }
  if not @source.hours.has(@hour) { return "rejected: detector off" }
  if @east_tens is 0 | 1 { "in a direction bin" } else { "rejected: no expected rate" }
}

test "the tracks and bins match a plain model" (given: ModelTracks) with scenarios {
  with_tool(() => {
    write_runs(usual_run + "turned,a,180,0,0\n")
    write_working([("turned", 3, 5), ("up", 2, 3), ("up", 0, 1)])
    var rows = ""
    for track in given {
      if track.is_damaged { rows.add("\"") }
      sign = track.source.sign
      rows += hour_of(track.source.run, track.hour, 1, "{sign * 10 * track.east_tens},{sign * 5}")
    }

    write_tracks(rows)

    (_, some(accounts)) = run_command("{inputs} tracks").stdout.cut_text("TRACKS\n")
      else panic("a report accounts for its tracks")
    for line in accounts.lines() {
      (label, count) = line.cut_last(' ')
      matching = given.count(track => label.trim() == "total read" or label.trim() == track.fate())
      expect count == "{matching}"
    }

    bins = run_command("{inputs} tracks --bins").stdout
    for tens in 0..2 {
      inside =
        given.filter(track => track.fate() == "in a direction bin" and track.east_tens == tens)
      early = inside.count(track => track.source == :up)
      expect bins.contains("\n{10 * tens},{10 * tens + 10},0,10,{early},2,{inside.size - early},2,")
    }
  })
}

// Run `twin` has a setup of its own, with the rates and the working time of run `up`.
fn write_twins() {
  write_rates(usual_rates + "b,0,10,0,10,1\nb,10,20,0,10,1\n")
  write_runs(usual_run + "twin,b,0,0,0\n")
  write_working([("up", 0, 2), ("twin", 0, 2)])
}

test "a copy of a file of tracks is refused" with scenarios {
  with_tool(() => {
    for name in ["tracks", "backup"] { write_tracks(hour_of("up", 0, 10, "5,5"), name) }

    expect run_command("{inputs} tracks backup")
      == refused("backup: run up has the same tracks as run up in tracks")
  })
}

test "a run that's copied under another setup is refused" with scenarios {
  with_tool(() => {
    write_twins()
    write_tracks(hour_of("up", 0, 10, "5,5") + hour_of("twin", 0, 10, "5,5"))
    expect run_command("{inputs} tracks")
      == refused("tracks: run twin has the same tracks as run up in tracks")
  })
}

type Minute = Int where 0 <= it <= 59
type Degrees = Int where 0 <= it <= 9
data Hit { minute: Minute, x: Degrees, y: Degrees }
type Hits = List<Hit> where 9 <= it.size <= 12
type Change = nothing | time | x_angle | y_angle | one_more

// The second set is in reverse order, with its columns, times and numbers written another way.
test "ten or more tracks are refused just when they repeat, however they're written" (
  hits: Hits,
  change: Change,
  is_twin: Bool,
) with scenarios {
  with_tool(() => {
    write_twins()
    rows = hits.map(hit => "up,2026-03-01T00:{hit.minute.zero_pad(2)}:00Z,{hit.x},{hit.y}\n")
    write_tracks(rows.join(""))

    var again = hits.reversed()
    match change {
      :nothing => {}
      :time => again[0].minute = (again[0].minute + 1) % 60
      :x_angle => again[0].x = (again[0].x + 1) % 10
      :y_angle => again[0].y = (again[0].y + 1) % 10
      :one_more => again.push(hits[0])
    }

    run = if is_twin { "twin" } else { "up" }
    other_rows = again.map(
      hit => "{hit.y}.0,{hit.x}.0,2026-03-01T01:{hit.minute.zero_pad(2)}:00+01:00,{run}\r\n"
    )
    write_file("more", "y_angle,x_angle,time,run\r\n" + other_rows.join(""))

    result = run_command("{inputs} tracks more")
    if change == :nothing and hits.size >= 10 {
      expect result == refused("more: run {run} has the same tracks as run up in tracks")
    } else {
      expect result.exit_code == 0
      expect result.stdout.ends_with(" {hits.size + again.size}\n")
    }
  })
}

// Rows of tracks that are spread evenly between two times, in hours from the start of March.
fn spread(run: Str, from: Int, to: Int, count: Int, angles: Str) -> Text {
  rows = List.filled_by(count, index => {
    since = from * 1h + (to - from) * (2 * index + 1) * 1h / (2 * count)
    "{run},{in_march(since)},{angles}\n"
  })

  rows.join("")
}

fn in_march(since: Duration) -> Moment {
  (time.parse("2026-03-01T00:00:00Z") else panic("that's a time")) + since
}

// In the western bin, setup `long` expects 12 tracks and setup `brief` expects 2.
fn report_on_long_and_brief(long_tracks: Int, brief_tracks: Int) -> CommandResult {
  write_rates(
    "long,0,10,0,10,0.2\nlong,10,20,0,10,1.5\nbrief,0,10,0,10,0.2\nbrief,10,20,0,10,1.5\n"
  )
  write_runs("r1,long,0,0,0\nr2,brief,0,0,0\n")
  write_working([("r1", 0, 60), ("r2", 60, 70)])
  var rows = spread("r1", 0, 60, long_tracks, "5,5") + spread("r1", 0, 60, 90, "15,5")
  rows += spread("r2", 60, 70, brief_tracks, "5,5") + spread("r2", 60, 70, 14, "15,5")
  write_tracks(rows)
  run_command("{inputs} tracks")
}

fn printed(output: Str) -> CommandResult { CommandResult { exit_code: 0, stdout: output } }

const golden_files = embed "../test/golden/"

fn golden(name: Str) -> Text {
  file = golden_files.first_where(file => file.0 == "{name}.txt") else panic("no such golden file")
  file.1.utf8_lossy()
}

test "an excess in one setup is unconfirmed if the others disagree" with scenarios {
  with_tool(() => {
    expect report_on_long_and_brief(12, 20) == printed(golden("lone_setup"))
    expect run_command("{inputs} tracks --bins").stderr
      == "muon-survey: region 1 is an excess only with setup brief, and the other setups disagree.\n"
  })
}

test "a candidate stands if the others show it too, or have too little data" with scenarios {
  with_tool(() => {
    expect report_on_long_and_brief(24, 20) == printed(golden("both_setups"))
    expect report_on_long_and_brief(40, 2) == printed(golden("too_brief"))
  })
}

// Each run is a name, a setup, an orientation and its tracks' angles. It works for four hours out
// of twenty, and has a track in each. One that's given no angles works for all twenty, and has no
// tracks.
fn report_on_turned(setups: [Str], listed: [(Str, Str, Str, Str?)]) -> CommandResult {
  write_rates(setups.map(setup => "{setup},-5,5,-5,5,1\n").join(""))
  var table_of_runs = "", rows = ""
  var periods = List<(Str, Int, Int)>()
  for place, (run, setup, orientation, angles) in listed {
    table_of_runs += "{run},{setup},{orientation}\n"
    start = 20 * place
    periods.push((run, start, start + if angles is none { 20 } else { 4 }))
    if angles is some(seen) { rows += spread(run, start, start + 4, 4, seen) }
  }

  write_runs(table_of_runs)
  write_working(periods)
  write_tracks(rows)
  run_command("{inputs} tracks")
}

test "runs that are rolled differently get a warning, unless they also point apart" with scenarios {
  with_tool(() => {
    expect report_on_turned(
      ["a", "b", "c"],
      [
        ("a1", "a", "0,0,0", "1.0,2.0"),
        ("a2", "a", "0,0,180", "-1.0,-2.0"),
        ("a3", "a", "0,0,90", "-2.0,1.0"),
        ("b1", "b", "0,0,0", "1.0,2.0"),
        ("b2", "b", "90,0,0", "-2.0,1.0"),
        ("c1", "c", "0,0,0", "1.0,2.0"),
        ("c2", "c", "0,20,90", "18.0,1.051"),
      ],
    ) == printed(golden("rolled"))
  })
}

test "a near half turn, a roll that's swung back and a rejected run get no warning" with scenarios {
  with_tool(() => {
    expect report_on_turned(
      ["a"],
      [
        ("a1", "a", "0,0,0", "1.0,2.0"),
        ("a2", "a", "0,0,175", "-1.171,-1.905"),
        ("a3", "a", "90,0,-90", "1.0,2.0"),
        ("a4", "a", "0,0,90", none),
      ],
    ) == printed(golden("hardly_rolled"))
  })
}

// Runs r1 and r2 work for twelve hours each, and their one bin expects a track an hour.
fn write_two_runs() {
  write_rates("a,0,10,0,10,1\n")
  write_runs("r1,a,0,0,0\nr2,a,0,0,0\n")
  write_working([("r1", 0, 12), ("r2", 12, 24)])
}

test "an older export beside a newer one is counted, with a warning" with scenarios {
  with_tool(() => {
    write_two_runs()
    write_tracks(spread("r1", 0, 11, 11, "5,5"), "old.csv")
    write_tracks(spread("r1", 0, 12, 12, "5,5") + spread("r2", 12, 24, 12, "4,6"), "new.csv")
    expect run_command("{inputs} old.csv new.csv") == printed(golden("two_exports"))
  })
}

test "files that only touch, or overlap only out of view, get no warning" with scenarios {
  with_tool(() => {
    write_two_runs()
    first = [1, 2, 4, 5, 6].map(hour => hour_of("r1", hour, 1, "5,5")).join("")
    second = [6, 7, 9, 10, 11].map(hour => hour_of("r1", hour, 1, "3,7")).join("")
    out_of_view = hour_of("r1", 10, 1, "45,5")
    write_tracks(first + out_of_view + spread("r2", 18, 24, 6, "4,6"), "a.csv")
    write_tracks(second + spread("r2", 12, 18, 6, "4,6"), "b.csv")
    expect run_command("{inputs} a.csv b.csv") == printed(golden("files_that_touch"))
  })
}

// Each run works until hour 5, so a track in that hour isn't in view either.
data Exported { is_twin: Bool, hour: Hour, is_aside: Bool }
type Export = List<Exported> where it.size <= 6
type Exports = List<Export> where 1 <= it.size <= 6

fn Exported.run(self) -> Str {
  if @is_twin { "twin" } else { "up" }
}

// The two runs have different angles, so that neither is refused as a copy of the other.
fn export_text(export: [Exported]) -> Text {
  rows = export.map(track => {
    (x, y) = (if track.is_aside { 45 } else { 5 }, if track.is_twin { 6 } else { 5 })
    hour_of(track.run(), track.hour, 1, "{x},{y}")
  })

  rows.join("")
}

fn hours_in_view(export: [Exported], run: Str) -> List<Hour> {
  export
    .filter(track => track.run() == run and track.hour < 5 and not track.is_aside)
    .map(track => track.hour)
}

// Whether each file has a track of the run in view that's before one of the other file's.
fn interleave(a: [Exported], b: [Exported], run: Str) -> Bool {
  (in_a, in_b) = (hours_in_view(a, run), hours_in_view(b, run))
  in_a.any(x => in_b.any(y => x < y)) and in_b.any(y => in_a.any(x => y < x))
}

test "each run is warned of its first files that overlap, and all rows count" (exports: Exports)
    with scenarios {
  with_tool(() => {
    write_twins()
    write_working([("twin", 0, 5), ("up", 0, 5)])
    names = List.filled_by(exports.size, at => "./export-{9 - at}")
    for at, export in exports { write_tracks(export_text(export), "export-{9 - at}") }

    var expected = List<Text>()
    for run in ["up", "twin"] {
      var pairs = List<Text>()
      for later in 0..exports.size {
        for earlier in 0..later {
          if interleave(exports[earlier], exports[later], run) {
            pairs.push("{names[earlier]} and {names[later]}")
          }
        }
      }

      if pairs.first() is some(pair) {
        expected.push("run {run} has tracks from the same time in {pair}. Any repeats count twice.")
      }
    }

    report = run_command("{inputs} {names.join(" ")}").stdout
    expect report.lines().filter(line => line.contains("repeats")).join("\n") == expected.join("\n")

    // But for those warnings, it's the report on one file that has all of the rows.
    write_tracks(export_text(exports.flat_map(export => export)))
    expect without_overlaps(report) == without_overlaps(run_command("{inputs} tracks").stdout)
  })
}

fn without_overlaps(report: Str) -> List<Str> {
  report.lines().filter(line => not (line is "" | "WARNINGS" or line.contains("repeats")))
}

// Runs r2 and r3 are in both files, and r3 is rejected for a burst.
test "warnings come by setup, then by run, kept or not, and then by region" with scenarios {
  with_tool(() => {
    write_rates("a,0,10,0,10,10\na,20,30,0,10,10\nb,0,10,0,10,1\nb,20,30,0,10,1\n")
    write_runs("r3,a,0,0,0\nr1,a,0,0,0\nr2,b,0,0,0\nr4,b,0,0,90\n")
    write_working([("r1", 0, 2), ("r2", 0, 2), ("r3", 2, 4), ("r4", 2, 4)])
    var rows = spread("r1", 0, 2, 20, "5,5") + spread("r1", 0, 2, 20, "25,5")
    rows += spread("r2", 0, 2, 40, "5,5") + spread("r3", 2, 3, 60, "5,5")
    rows += spread("r4", 2, 4, 40, "-5,5") + spread("r4", 2, 4, 30, "-5,25")
    write_tracks(rows)
    write_tracks(spread("r2", 0, 2, 30, "25,5") + spread("r3", 2, 3, 5, "5,5"), "more")

    expected = [
      "setup b is above its rates as a whole. If they're too low, candidates may be false.",
      "setup b has one set of rates, but its runs r2 and r4 are rolled differently.",
      "run r3 has tracks from the same time in tracks and more. Any repeats count twice.",
      "run r2 has tracks from the same time in tracks and more. Any repeats count twice.",
      "region 1 is an excess only with setup b, and the other setups disagree.",
      "region 2 is an excess only with setup b, and the other setups disagree.",
    ]
    report = run_command("{inputs} tracks more").stdout
    expect report.contains("\nWARNINGS\n{expected.join("\n")}\n\n")
    expect report.contains(" 65  rejected: ")
    expect run_command("{inputs} tracks more --bins").stderr
      == expected.map(warning => "muon-survey: {warning}\n").join("")
  })
}

// The western bin has so few tracks that its chance rounds to 1.
test "the bins have 0 and not -0, and their warnings go to standard error" with scenarios {
  with_tool(() => {
    write_runs("r1,a,0,0,0\nr2,a,0,0,90\n")
    write_working([("r1", 0, 6), ("r2", 6, 12)])
    rows =
      spread("r1", 0, 6, 1, "5,5") + spread("r1", 0, 6, 8, "15,5") + spread("r2", 6, 12, 8, "-5,15")
    write_tracks(rows)
    expect run_command("{inputs} tracks --bins") == CommandResult {
      exit_code: 0,
      stdout: """
        east_from,east_to,north_from,north_to,early_observed,early_expected,late_observed,late_expected,log10_p,region
        0,10,0,10,1,6,0,6,0,
        10,20,0,10,8,6,8,6,-0.808,

        """,
      stderr: "muon-survey: setup a has one set of rates, but its runs r1 and r2 are rolled differently.\n",
    }
  })
}

type FewTracks = Int where 0 <= it <= 30
type PerHour = Int where 1 <= it <= 500

// Every zero of the inputs is written as -0. Setup `b` sees nothing, and the run of `c` is so short
// that one of its halves expects nothing.
test "no cell of the bins is -0, whatever the counts" (per_hour: PerHour, count: FewTracks)
    with scenarios {
  with_tool(() => {
    write_rates("a,-0,10,-10,-0,{per_hour}\na,-10,-0,-0,10,1\nb,-0,10,-10,-0,-0\nc,10,20,-0,10,1\n")
    write_runs(usual_run + "blind,b,-0,-0,-0\nblink,c,0,0,0\n")
    write_working([("up", 0, 2), ("blind", 0, 2)], "blink,{one_microsecond}")
    write_tracks(spread("up", 0, 2, count, "5,-5") + spread("up", 0, 2, 2, "-5,5"))
    rows = run_command("{inputs} tracks --bins --margin=-0").stdout.lines()
    expect rows.size == 4
    expect rows.filter(row => row.split(',').has("-0")) == []
  })
}

// A rectangle of bins, in columns and rows from its southwest corner. `per_hour` has the tracks
// that each bin gets in an hour, during each equal part of a stint. If it's empty, the bins aren't
// seen.
data Block { corner: (Int, Int) = (0, 0), size: (Int, Int), per_hour: List<F64> }

fn flat(size: (Int, Int), per_hour: F64 = 2.0) -> List<Block> {
  [Block { size, per_hour: [per_hour] }]
}

// A view of `size` bins, with a square chamber from the second column and the second row. The
// numbers are a bin's tracks in an hour.
fn chamber(size: (Int, Int), inside: F64, outside: F64 = 2.0, side: Int = 1) -> List<Block> {
  [
    Block { size, per_hour: [outside] },
    Block { corner: (1, 1), size: (side, side), per_hour: [inside] },
  ]
}

// A working period of an upright run, in hours from the start of March. Where its blocks overlap,
// the later one counts.
data Stint { run: Text, setup: Text = "a", hours: (Int, Int), blocks: List<Block> }

// The tracks an hour of each bin that's seen, by its column and row.
fn Stint.bins(self) -> Map<(Int, Int), List<F64>> {
  var bins = Map<(Int, Int), List<F64>>()
  for block in @blocks {
    for row in block.corner.1..block.corner.1 + block.size.1 {
      for column in block.corner.0..block.corner.0 + block.size.0 {
        bins[(column, row)] = block.per_hour
      }
    }
  }

  bins.retain((_, per_hour) => not per_hour.is_empty())
  bins
}

// When a bin's tracks come. They're evenly spaced in each part, and late by `lag` of a space.
fn Stint.times(self, per_hour: [F64], lag: F64) -> List<Moment> {
  part_hours = F64(@hours.1 - @hours.0) / F64(per_hour.size)
  var times = List<Moment>()
  for part, rate in per_hour {
    for at in 0..nearest(rate * part_hours) {
      hour = F64(@hours.0) + F64(part) * part_hours + (F64(at) + lag) / rate
      times.push(in_march(nearest(hour * 3.6e9) * 1us))
    }
  }

  times
}

fn nearest(value: F64) -> Int { value.round().to_int() else panic("the survey is small") }

// Writes all four files. Bins are `degrees` wide, and a setup expects `rate` tracks an hour in each
// that it sees.
fn write_survey(stints: [Stint], rate: Int = 2, degrees: Int = 2) {
  var solid = Set<Text>(), listed = Set<Text>(), seen = ""
  for stint in stints {
    listed.add("{stint.run},{stint.setup},0,0,0\n")
    bins = stint.bins().entry_list()
    for place, bin in bins {
      (east, north) = (degrees * bin.key.0, degrees * bin.key.1)
      solid.add("{stint.setup},{east},{east + degrees},{north},{north + degrees},{rate}\n")
      center = "{F64(2 * east + degrees) / 2.0},{F64(2 * north + degrees) / 2.0}"

      // Each bin has its own lag, so that the bins' tracks don't come in bunches.
      for moment in stint.times(bin.value, F64(place) / F64(bins.size)) {
        seen += "{stint.run},{moment},{center}\n"
      }
    }
  }

  write_rates(solid.keys().join(""))
  write_runs(listed.keys().join(""))
  write_working(stints.map(stint => (stint.run[..], stint.hours.0, stint.hours.1)))
  write_tracks(seen)
}

test "a chamber with no bin that's an excess is found just with --broad" with scenarios {
  with_tool(() => {
    blocks = [
      Block { corner: (-5, -5), size: (10, 10), per_hour: [2.0] },
      Block { corner: (-3, -2), size: (5, 5), per_hour: [4.0] },
    ]
    write_survey([Stint { run: "a1", hours: (0, 2), blocks }])
    expect run_command("{inputs} tracks --broad 7") == printed(golden("broad_chamber"))
    expect run_command("{inputs} tracks").stdout
      .starts_with("0 candidates among 100 directions examined.")
  })
}

fn two_setups(seen_by_a: [Block], seen_by_b: [Block]) -> List<Stint> {
  [
    Stint { run: "a1", hours: (0, 2), blocks: seen_by_a },
    Stint { run: "b1", setup: "b", hours: (2, 4), blocks: seen_by_b },
  ]
}

test "a setup whose whole view is high gives no patch, and doesn't hide another's" with scenarios {
  with_tool(() => {
    seen_by_a = [Block { size: (5, 3), per_hour: [8.0] }]
    seen_by_b = [
      Block { corner: (5, 0), size: (4, 3), per_hour: [4.0] },
      Block { corner: (9, 0), size: (3, 3), per_hour: [8.0, 9.0] },
    ]
    write_survey(two_setups(seen_by_a, seen_by_b), rate: 5)
    expect run_command("{inputs} tracks --broad 3 --false-alarm 0.01 --margin 4")
      == printed(golden("two_raises"))
  })
}

test "a patch goes around an unconfirmed region and a bin that wasn't examined" with scenarios {
  with_tool(() => {
    blocks = [
      Block { size: (9, 7), per_hour: [5.0, 4.0] },
      Block { size: (4, 3), per_hour: [8.0] },
      Block { corner: (1, 1), size: (1, 1), per_hour: [6.0, 34.0] },
      Block { corner: (2, 0), size: (1, 1), per_hour: [] },
    ]
    write_survey([Stint { run: "a1", hours: (0, 2), blocks }], rate: 5)
    expect run_command("{inputs} tracks --broad 5") == printed(golden("region_and_patch"))
  })
}

test "a region that fails once its chance is doubled may be in a patch" with scenarios {
  with_tool(() => {
    blocks = [
      Block { size: (4, 4), per_hour: [5.0, 4.0] },
      Block { size: (1, 1), per_hour: [7.0, 6.0] },
      Block { corner: (1, 1), size: (1, 1), per_hour: [13.0, 14.0] },
      Block { corner: (2, 1), size: (1, 1), per_hour: [7.0] },
    ]
    write_survey([Stint { run: "a1", hours: (0, 2), blocks }], rate: 5)
    command = "{inputs} tracks --false-alarm 0.0003"
    expect run_command("{command} --broad 3") == printed(golden("doubled_region"))
    expect run_command(command).stdout.starts_with("1 candidate")
    expect not run_command("{command} --broad 3 --others 0").stdout.contains("PATCH")
  })
}

test "a patch that's in one half is unconfirmed, and is listed with no others" with scenarios {
  with_tool(() => {
    blocks = [
      Block { size: (10, 5), per_hour: [4.0] },
      Block { corner: (0, 1), size: (3, 3), per_hour: [4.0, 12.0] },
      Block { corner: (7, 0), size: (3, 3), per_hour: [7.0] },
    ]
    write_survey([Stint { run: "a1", hours: (0, 2), blocks }], rate: 5)
    expect run_command("{inputs} tracks --broad 3 --others 0") == printed(golden("passing_patch"))
    expect run_command("{inputs} tracks --broad 3 --others 1").stdout.contains("PATCHES, 2 of 2\n")
  })
}

// The halves have 5 hours and 3. With the margin, the western bin expects 100 tracks and 60.
test "halves of unequal length are each raised for their own time" with scenarios {
  with_tool(() => {
    write_rates("a,0,10,0,10,10\na,50,60,0,10,100\n")
    write_runs("r1,a,0,0,0\nr2,a,0,0,0\n")
    write_working([("r1", 0, 2), ("r2", 2, 8)])
    (early, late, halves) =
      each((121, 77, "in both"), (120, 77, "not in both"), (121, 76, "not in both"))
    var rows = spread("r1", 0, 2, 200, "55,5") + spread("r2", 2, 8, 600, "55,5")
    rows += spread("r1", 0, 2, 48, "5,5") + spread("r2", 2, 5, early - 48, "5,5")
    write_tracks(rows + spread("r2", 5, 8, late, "5,5"))
    report = run_command("{inputs} tracks --broad 3 --margin 100").stdout
    expect report.cut_text("PATCH HALVES\n").1?.cut_text("\n\n").0.ends_with("%  {halves}") == true
  })
}

test "--broad is odd and from 3 to 51" with scenarios {
  with_tool(() => {
    for bad in ["4", "1", "2", "0", "-3", "52", "53", "3.5", "wide", ""] {
      result = run_command("{inputs} tracks --broad {bad}")
      expect result.exit_code == 2 and result.stdout == "" and result.stderr.contains("--broad")
    }

    expect run_command("{inputs} tracks --broad 51").stdout
      .starts_with("0 candidates among 2 directions and 50 squares examined.\n")
  })
}

test "--broad changes nothing in the report if no direction was examined" with scenarios {
  with_tool(() => {
    write_working([])
    expect run_command("{inputs} tracks --broad 3") == run_command("{inputs} tracks")
  })
}

// Only setup `a` has an excess in the southwest.
fn lone_patch(more_of_b: [Block]) -> List<Stint> {
  two_setups(
    [Block { size: (8, 4), per_hour: [4.0] }, Block { size: (3, 3), per_hour: [11.0] }],
    [Block { size: (8, 4), per_hour: [5.0] }, Block { size: (3, 3), per_hour: [3.0, 4.0] }]
      + more_of_b,
  )
}

test "a patch in one setup is unconfirmed, whatever the tolerance" with scenarios {
  with_tool(() => {
    write_survey(lone_patch([]), rate: 5)
    expect run_command("{inputs} tracks --broad 3 --false-alarm 0.01 --tolerance 100")
      == printed(golden("lone_patch"))
  })
}

test "the patches' warnings come after the regions', in the report and with the bins"
    with scenarios {
  with_tool(() => {
    write_survey(lone_patch([Block { corner: (7, 3), size: (1, 1), per_hour: [30.0] }]), rate: 5)
    expected = [
      "region 1 is an excess only with setup b, and the other setups disagree.",
      "patch 1 is an excess only with setup a, and the other setups disagree.",
    ]
    command = "{inputs} tracks --broad 3 --false-alarm 0.01"
    expect run_command(command).stdout.contains("\nWARNINGS\n{expected.join("\n")}\n\n")
    expect run_command("{command} --bins").stderr
      == expected.map(warning => "muon-survey: {warning}\n").join("")
  })
}

test "the bins have their patch's rank, listed or not" with scenarios {
  with_tool(() => {
    blocks = [
      Block { size: (7, 3), per_hour: [3.0, 4.0] },
      Block { size: (3, 3), per_hour: [8.0] },
      Block { corner: (1, 1), size: (1, 1), per_hour: [20.0] },
      Block { corner: (6, 0), size: (1, 1), per_hour: [9.0] },
    ]
    write_survey([Stint { run: "a1", hours: (0, 2), blocks }], rate: 5)
    expect run_command("{inputs} tracks --broad 3 --bins") == printed(golden("patch_bins"))
    unlisted = "{inputs} tracks --broad 3 --false-alarm 1e-6 --others 0"
    expect not run_command(unlisted).stdout.contains("PATCH")
    expect run_command("{unlisted} --bins") == printed(golden("patch_bins"))
  })
}

test "the bins have a column for patches even if there are none" with scenarios {
  with_tool(() => {
    plain = run_command("{inputs} tracks --bins").stdout.lines()
    expect run_command("{inputs} tracks --bins --broad 3").stdout.lines().map(line => "{line}")
      == ["{plain[0]},patch", "{plain[1]},", "{plain[2]},"]
  })
}

fn run_split(hour: Int, more: Str = "") -> CommandResult {
  run_command("{inputs} tracks --split 2026-03-01T{hour.zero_pad(2)}:00:00Z {more}")
}

test "a fault of the first campaign passes for a chamber only without --split" with scenarios {
  with_tool(() => {
    write_survey([
      Stint { run: "r1", hours: (0, 2), blocks: flat((3, 3)) },
      Stint { run: "r2", hours: (2, 6), blocks: chamber((3, 3), 12.0) },
      Stint { run: "r3", hours: (6, 8), blocks: flat((3, 3)) },
    ])
    expect run_split(6) == printed(golden("split_fault"))
    expect run_command("{inputs} tracks").stdout.starts_with("1 candidate")
  })
}

test "a run that's under way at the split is all early" with scenarios {
  with_tool(() => {
    write_survey([
      Stint { run: "r1", hours: (0, 2), blocks: chamber((3, 2), 8.0) },
      Stint { run: "r2", hours: (3, 7), blocks: chamber((3, 2), 8.0) },
      Stint { run: "r3", hours: (8, 10), blocks: chamber((3, 2), 8.0) },
    ])
    expect run_split(4) == printed(golden("split_under_way"))
  })
}

test "a setup may be wholly in one half" with scenarios {
  with_tool(() => {
    write_survey([
      Stint { run: "a1", hours: (0, 2), blocks: chamber((2, 2), 8.0) },
      Stint { run: "a2", hours: (4, 7), blocks: chamber((2, 2), 8.0) },
      Stint { run: "b1", setup: "b", hours: (3, 6), blocks: chamber((2, 2), 8.0) },
      Stint { run: "c1", setup: "c", hours: (5, 7), blocks: chamber((2, 2), 8.0) },
    ])
    expect run_split(4) == printed(golden("split_setups"))
  })
}

test "the bins follow the split, and a run begins with its earliest period" with scenarios {
  with_tool(() => {
    write_survey([
      Stint { run: "r2", hours: (9, 11), blocks: chamber((2, 2), 6.0) },
      Stint { run: "r1", hours: (5, 8), blocks: chamber((2, 2), 5.0) },
      Stint { run: "r1", hours: (0, 2), blocks: chamber((2, 2), 5.0) },
    ])
    expect run_split(3, "--bins") == printed("""
      east_from,east_to,north_from,north_to,early_observed,early_expected,late_observed,late_expected,log10_p,region
      0,2,0,2,10,10,4,4,-0.271,
      2,4,0,2,10,10,4,4,-0.271,
      0,2,2,4,10,10,4,4,-0.271,
      2,4,2,4,25,10,12,4,-6.616,1

      """)
  })
}

test "a patch's halves follow the split" with scenarios {
  with_tool(() => {
    blocks = chamber((9, 7), 3.0, outside: 1.0, side: 5)
    write_survey([
      Stint { run: "r1", hours: (0, 2), blocks },
      Stint { run: "r2", hours: (2, 4), blocks },
      Stint { run: "r3", hours: (4, 5), blocks },
    ])
    expect run_split(4, "--broad 5 --others 0") == printed(golden("split_patch"))
  })
}

test "--split refuses the times that the working periods do" with scenarios {
  with_tool(() => {
    for bad in ["April", "2026-03-01", "2026-03-01T00:00:00", "2026-02-30T00:00:00Z", "0", ""] {
      write_working([("up", 0, 2)])
      result = run_command("{inputs} tracks --split={bad}")
      expect result.exit_code == 2 and result.stdout == "" and result.stderr.contains("--split")

      write_working([], "up,{bad},2026-03-09T00:00:00Z\n")
      expect run_command("{inputs} tracks").exit_code == 2
    }
  })
}

test "the split is printed as it was typed, and counts to the microsecond" with scenarios {
  with_tool(() => {
    write_survey([
      Stint { run: "r1", hours: (0, 1), blocks: flat((1, 1)) },
      Stint { run: "r2", hours: (1, 3), blocks: flat((1, 1)) },
      Stint { run: "r3", hours: (3, 7), blocks: flat((1, 1)) },
    ])
    for (typed, hours) in [
      ("2026-03-01T03:00:00+02:00", "1.0         6.0"),
      ("2026-03-01T01:00:00.000Z", "1.0         6.0"),
      ("2026-03-01T01:00:00.000001Z", "3.0         4.0"),
      ("2026-02-28T23:00:00-03:00", "3.0         4.0"),
    ] {
      report = run_command("{inputs} tracks --split {typed}").stdout
      expect report.lines()[1].ends_with("tolerance 5%, split at {typed}.")
      expect report.contains("\na              {hours}  ")
    }
  })
}

test "a late half with only a rejected run is empty, and the bins say so too" with scenarios {
  with_tool(() => {
    write_survey([
      Stint { run: "r1", hours: (0, 4), blocks: chamber((3, 2), 10.0) },
      Stint { run: "r2", hours: (5, 8), blocks: flat((3, 2), 0.0) },
    ])
    expect run_split(5) == printed(golden("no_late_half"))

    bins = run_split(5, "--bins")
    expect bins.exit_code == 0
    expect bins.stderr == "muon-survey: the late half is empty, so nothing can be a candidate.\n"
  })
}

test "the warning of an empty half comes first" with scenarios {
  with_tool(() => {
    write_survey([
      Stint { run: "r1", hours: (24, 28), blocks: chamber((2, 2), 14.0, outside: 3.0) },
    ])
    expect run_split(0) == printed(golden("no_early_half"))
  })
}

test "a mistyped year gets a warning, and no region or patch is a candidate" with scenarios {
  with_tool(() => {
    (year, half) = each(("0000", "early"), ("2025", "early"), ("2027", "late"), ("9999", "late"))
    blocks = chamber((9, 7), each(3.0, 9.0), outside: 1.0, side: 5)
    write_survey([Stint { run: "r1", hours: (0, 4), blocks }])
    command = "{inputs} tracks --broad 5"
    expect run_command(command).stdout.starts_with("1 candidate")

    report = run_command("{command} --split {year}-03-01T02:00:00Z").stdout
    expect report.starts_with("0 candidates")
    expect report.contains("WARNINGS\nthe {half} half is empty, so nothing can be a candidate.\n")
  })
}

test "no half is warned of if no direction was examined" with scenarios {
  with_tool(() => {
    write_rates("a,0,10,0,10,0\n")
    all_early = run_command("{inputs} tracks").stdout.replace("1.0         1.0", "2.0         0.0")
    expect run_split(1) == CommandResult { exit_code: 1, stdout: all_early }

    write_working([])
    expect run_split(1) == run_command("{inputs} tracks")
  })
}

test "without --split, a run too short to halve gets no warning" with scenarios {
  with_tool(() => {
    write_working([], "up,{one_microsecond}")
    result = run_command("{inputs} tracks")
    expect result.exit_code == 0 and not result.stdout.contains("WARNINGS")
  })
}

// The fault lasts from hour 2 to hour 6. As whole runs, each half would have two hours of it.
test "a passing fault isn't confirmed by runs that take turns across the split" with scenarios {
  with_tool(() => {
    write_survey([
      Stint { run: "r1", hours: (0, 2), blocks: flat((5, 5)) },
      Stint { run: "r2", hours: (2, 4), blocks: chamber((5, 5), 10.0) },
      Stint { run: "r1", hours: (4, 6), blocks: chamber((5, 5), 10.0) },
      Stint { run: "r2", hours: (6, 8), blocks: flat((5, 5)) },
    ])
    report = run_split(each(1, 2)).stdout
    expect report.starts_with("0 candidates")
    expect report.contains("4       4.0   +0.0%    44      12.0  +266.7%  not in both\n")
    expect report.contains("""
      WARNINGS
      setup a has runs that take turns across the split, so run r1 is in both halves.


      """)
  })
}

test "a run stays whole around one that's early, rejected or of another setup" with scenarios {
  with_tool(() => {
    (between, hours) = each(
      (Stint { run: "r2", hours: (2, 4), blocks: flat((3, 3)) }, "6.0         1.0"),
      (Stint { run: "r2", hours: (3, 4), blocks: flat((3, 3), 0.0) }, "4.0         1.0"),
      (Stint { run: "r2", setup: "b", hours: (3, 4), blocks: flat((3, 3)) }, "4.0         1.0"),
    )
    write_survey([
      Stint { run: "r1", hours: (0, 2), blocks: flat((3, 3)) },
      between,
      Stint { run: "r1", hours: (4, 6), blocks: flat((3, 3)) },
      Stint { run: "r3", hours: (6, 7), blocks: flat((3, 3)) },
    ])
    report = run_split(3).stdout
    expect report.contains("\na              {hours}  ") and not report.contains("WARNINGS")
  })
}

// Run r1 has a fault in 4 by 4 bins. There r2 has just the 160 tracks that it expects, and the
// region is the bins where it happens to be high.
test "a fault of one campaign isn't confirmed by the other's luck" with scenarios {
  with_tool(() => {
    faulty = flat((8, 6), 1.0) + flat((4, 4), 1.8)
    high = [
      Block { size: (4, 1), per_hour: [1.3] },
      Block { size: (1, 3), per_hour: [1.3] },
      Block { corner: (2, 0), size: (1, 3), per_hour: [1.3] },
    ]
    stints = [
      Stint { run: "r1", hours: (0, 10), blocks: faulty },
      Stint { run: "r2", hours: (10, 20), blocks: flat((8, 6), 1.0) + flat((4, 4), 0.7) + high },
    ]
    write_survey(stints, rate: 1, degrees: 1)
    expect run_split(10) == printed(golden("one_campaign"))
    expect run_command("{inputs} tracks").stdout
      == golden("one_campaign").replace(", split at 2026-03-01T10:00:00Z", "")
  })
}

test "a setup backs up a patch even if it has a noisy bin, or sees only the patch" with scenarios {
  with_tool(() => {
    patch = Block { corner: (1, 1), size: (5, 5), per_hour: [1.5] }
    noisy = Block { corner: (15, 0), size: (1, 1), per_hour: [100.0] }
    (rest, report) =
      each((flat((16, 12), 1.0) + [noisy], "noisy_backer"), (List<Block>(), "follow_up"))
    stints = [
      Stint { run: "a1", hours: (0, 10), blocks: chamber((16, 12), 1.6, outside: 1.0, side: 5) },
      Stint { run: "b1", setup: "b", hours: (0, 4), blocks: rest + [patch] },
    ]
    write_survey(stints, rate: 1, degrees: 1)
    expect run_command("{inputs} tracks --broad 5 --others 0") == printed(golden(report))
  })
}

test "a steady run is kept if its times are cut to the hour" with scenarios {
  with_tool(() => {
    write_rates("a,0,1,0,1,100\n")
    write_runs("r1,a,0,0,0\n")
    write_working([("r1", 0, 10)])
    hours = List.filled_by(10, hour => hour_of("r1", hour, 1, "0.5,0.5").repeat(100))
    write_tracks(hours.join(""))
    expect run_command("{inputs} tracks") == printed(golden("hourly"))
  })
}

test "a rejected run that fits the rates is named after the warning about them" with scenarios {
  with_tool(() => {
    stints = [
      Stint { run: "r1", hours: (0, 51), blocks: flat((2, 2), 1.0 / 3.0) },
      Stint { run: "r2", hours: (51, 100), blocks: flat((2, 2), 1.0) },
    ]
    write_survey(stints, rate: 1, degrees: 1)
    expect run_command("{inputs} tracks") == printed(golden("better_run"))
  })
}

// Run r2 is also tilted by exactly a bin.
test "a count that's just below its rates has an excess of +0.0%" with scenarios {
  with_tool(() => {
    write_rates("a,0,3,0,3,1.0001\n")
    write_runs("r1,a,0,0,0\nr2,a,0,3,0\n")
    write_working([("r1", 0, 5), ("r2", 5, 10)])
    write_tracks(spread("r1", 0, 5, 5, "1.5,1.5") + spread("r2", 5, 10, 5, "1.5,-1.5"))
    expect run_command("{inputs} tracks") == printed(golden("just_below"))
  })
}
