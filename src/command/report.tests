// The whole report, and how it accounts for each track and run.
import server/scenarios { CommandResult, run_command, write_file }
import /src/main { with_tool }
import ./harness {
  golden, hour_of, inputs, printed, spread, write_rates, write_runs, write_tracks, write_working,
}
import ./surveys { Stint, flat, usual_run, write_chamber_survey, write_mixed_survey, write_survey }

test "the whole report on a survey with a chamber" with scenarios {
  with_tool(() => {
    write_chamber_survey()
    expect run_command("{inputs} tracks").stdout == golden("chamber")
  })
}

test "the whole report and the bins of setups that point different ways" with scenarios {
  with_tool(() => {
    write_mixed_survey()
    expect run_command("{inputs} tracks").stdout == golden("mixed")
    expect run_command("{inputs} tracks --bins").stdout.lines()[1..] == [
      "0,10,0,5,50,20,50,20,-14.919,2",
      "10,20,0,5,40,40,60,60,-0.29,",
      "30,40,0,5,120,60,240,120,-31.576,1",
      "30,40,5,10,110,60,220,120,-23.045,1",
    ]
  })
}

test "five regions that may be chance are listed by default" with scenarios {
  with_tool(() => {
    var solid = ""
    var rows = ""
    for east in 0..14 by 2 {
      solid.add("a,{east},{east + 1},0,1,1\n")
      for hour in 0..2 { rows += hour_of("up", hour, 3, "{east},0") }
    }

    write_rates(solid)
    write_tracks(rows)
    expect run_command("{inputs} tracks").stdout.contains("REGIONS, 5 of 7\n")
  })
}

// With the margin, a bin may expect 96 tracks. The chances were summed in 80-digit arithmetic.
test "the margin is in every chance that's printed, and in no expected count" with scenarios {
  with_tool(() => {
    write_chamber_survey()
    expect run_command("{inputs} tracks --margin 20").stdout
      .contains("200      80.0  +150.0%  1.4e-20     5.6e-20  CANDIDATE")
    expect run_command("{inputs} tracks --margin 20 --bins").stdout.lines()[1..] == [
      "0,10,0,10,40,40,40,40,-0.019,",
      "10,20,0,10,100,40,100,40,-19.855,1",
    ]
  })
}

// Run r2 is also tilted by exactly a bin.
test "a count that's just below its rates has an excess of +0.0%" with scenarios {
  with_tool(() => {
    write_rates("a,0,3,0,3,1.0001\n")
    write_runs("r1,a,0,0,0\nr2,a,0,3,0\n")
    write_working([("r1", 0, 5), ("r2", 5, 10)])
    write_tracks(spread("r1", 0, 5, 5, "1.5,1.5") + spread("r2", 5, 10, 5, "1.5,-1.5"))
    expect run_command("{inputs} tracks") == printed(golden("just_below"))
  })
}

test "tracks from several files are accounted for" with scenarios {
  with_tool(() => {
    write_file(
      "more",
      "\u{feff}run,time,x_angle,y_angle\r\nup,2026-03-01T00:20:00Z,5,5\r\n\r\nup,20",
    )
    result = run_command("{inputs} tracks more")
    expect result.exit_code == 0
    expect result.stderr == "muon-survey: more has unreadable rows, the first on line 4\n"
    expect result.stdout.contains("""
      TRACKS
      in a direction bin               3
      rejected: unreadable row         1
      rejected: impossible angle       0
      rejected: unknown run            0
      rejected: detector off           1
      rejected: not above the horizon  0
      rejected: no expected rate       0
      rejected: unstable run           0
      total read                       5
      """)
  })
}

// A track that has two faults is counted under the first.
test "each reason for rejecting a track has its own count" with scenarios {
  with_tool(() => {
    write_rates("a,0,1,0,1,5\na,1,2,0,1,5\n")
    write_runs("r1,a,0,0,0\nburst,a,0,0,0\nidle,a,0,0,0\nlevel,a,0,90,0\n")
    write_working([("r1", 0, 4), ("burst", 4, 6), ("level", 6, 8)])
    var rows = ""
    for angles in ["0.5,0.5", "1.5,0.5"] {
      rows += spread("r1", 0, 4, 21, angles) + spread("burst", 4, 5, 31, angles)
    }

    rows += "r1,,0.5,0.5\n" + hour_of("stranger", 0, 2, "90,0.5")
    rows += hour_of("stranger", 0, 3, "0.5,0.5") + hour_of("r1", 4, 4, "40,0.5")
    write_tracks(rows + hour_of("level", 7, 5, "0,5") + hour_of("r1", 0, 6, "2,0.5"))
    expect run_command("{inputs} tracks") == CommandResult {
      ..printed(golden("every_fate")),
      stderr: "muon-survey: tracks has unreadable rows, the first on line 106\n",
    }
  })
}

test "nothing is examined if the only run has none of the 15 tracks that it expects"
    with scenarios {
  with_tool(() => {
    write_survey([Stint { run: "r1", hours: (0, 15), blocks: flat((1, 1), 0.0) }], rate: 1)
    expect run_command("{inputs} tracks")
      == CommandResult { exit_code: 1, stdout: golden("no_tracks") }
  })
}

// Run `up` works in hours 0 and 2, and `turned`, which faces south, in hours 3 and 4.
table Source | run: Str   | hours: [Int] | sign: Int {
  up         | "up"       | [0, 2]       | 1
  turned     | "turned"   | [3, 4]       | -1
  stranger   | "stranger" | []           | 1
}

type Hour = Int where 0 <= it <= 5
type Tens = Int where -1 <= it <= 2
data ModelTrack { source: Source, hour: Hour, east_tens: Tens, is_damaged: Bool }

// So few tracks can't show that a run is unstable.
type ModelTracks = List<ModelTrack> where it.size <= 16

fn ModelTrack.fate(self) -> Text {
  if @is_damaged { return "rejected: unreadable row" }
  if @source == :stranger { return "rejected: unknown run" }
  if not @source.hours.has(@hour) { return "rejected: detector off" }
  if @east_tens is 0 | 1 { "in a direction bin" } else { "rejected: no expected rate" }
}

test "the tracks and bins match a plain model" (given: ModelTracks) with scenarios {
  with_tool(() => {
    write_runs(usual_run + "turned,a,180,0,0\n")
    write_working([("turned", 3, 5), ("up", 2, 3), ("up", 0, 1)])
    var rows = ""
    for track in given {
      if track.is_damaged { rows.add("\"") }
      sign = track.source.sign
      rows += hour_of(track.source.run, track.hour, 1, "{sign * 10 * track.east_tens},{sign * 5}")
    }

    write_tracks(rows)

    (_, some(accounts)) = run_command("{inputs} tracks").stdout.cut_text("TRACKS\n")
      else panic("a report accounts for its tracks")
    for line in accounts.lines() {
      (label, count) = line.cut_last(' ')
      matching = given.count(track => label.trim() == "total read" or label.trim() == track.fate())
      expect count == "{matching}"
    }

    bins = run_command("{inputs} tracks --bins").stdout
    for tens in 0..2 {
      inside =
        given.filter(track => track.fate() == "in a direction bin" and track.east_tens == tens)
      early = inside.count(track => track.source == :up)
      expect bins.contains("\n{10 * tens},{10 * tens + 10},0,10,{early},2,{inside.size - early},2,")
    }
  })
}
