// These tests run the real main on a simulated machine. Here are those of the command line and the
// exit codes, and the rest are in command/, by topic.
import server/scenarios { run_command, start_command, write_file }
import ./fixtures { rates_header }
import ./command/harness { inputs, refused, write_runs, write_tracks, write_working }
import ./command/surveys { usual_run, usual_tracks, write_chamber_survey, write_usual_survey }

// Runs `scene` on a machine that has the usual survey's files.
pub fn with_tool(scene: fn()) {
  scenarios.run(main, autostart: false, () => {
    write_usual_survey()
    scene()
  })
}

test "the command line is checked" with scenarios {
  with_tool(() => {
    expect run_command("--help").stdout.contains("usage")
    expect run_command(inputs).exit_code == 2
    expect run_command("tracks").exit_code == 2
  })
}

test "the criteria can be set" with scenarios {
  with_tool(() => {
    write_chamber_survey()
    strict = "{inputs} tracks --false-alarm 1e-40"
    expect run_command(strict).stdout.contains("may be chance")
    expect not run_command("{strict} --others 0").stdout.contains("REGIONS")
    expect run_command("{inputs} tracks --others 0").stdout.contains("CANDIDATE")
    expect run_command("{inputs} tracks --margin 150").stdout.starts_with("0 candidates")
    expect run_command("{inputs} tracks --tolerance 300").stdout.contains("270  kept")
    for bad in ["--false-alarm 0", "--false-alarm 1", "--margin -1", "--tolerance nan"] {
      expect run_command("{inputs} tracks {bad}").exit_code == 2
    }
  })
}

test "--broad is odd and from 3 to 51" with scenarios {
  with_tool(() => {
    for bad in ["4", "1", "2", "0", "-3", "52", "53", "3.5", "wide", ""] {
      result = run_command("{inputs} tracks --broad {bad}")
      expect result.exit_code == 2 and result.stdout == "" and result.stderr.contains("--broad")
    }

    expect run_command("{inputs} tracks --broad 51").stdout
      .starts_with("0 candidates among 2 directions and 50 squares examined.\n")
  })
}

test "--split refuses the times that the working periods do" with scenarios {
  with_tool(() => {
    for bad in ["April", "2026-03-01", "2026-03-01T00:00:00", "2026-02-30T00:00:00Z", "0", ""] {
      write_working([("up", 0, 2)])
      result = run_command("{inputs} tracks --split={bad}")
      expect result.exit_code == 2 and result.stdout == "" and result.stderr.contains("--split")

      write_working([], "up,{bad},2026-03-09T00:00:00Z\n")
      expect run_command("{inputs} tracks").exit_code == 2
    }
  })
}

test "an option that's given twice is refused, by name" with scenarios {
  with_tool(() => {
    write_file("east", rates_header + "a,20,30,0,10,1\n")
    (option, first, second) = each(
      ("--rates", "", "--rates east"),
      ("--runs", "", "--runs runs"),
      ("--working", "", "--working=working"),
      ("--false-alarm", "--false-alarm 0.1", "--false-alarm 0.01"),
      ("--margin", "--margin=0", "--margin 0"),
      ("--tolerance", "--tolerance 5", "--tolerance 6"),
      ("--broad", "--broad 3", "--broad 5"),
      ("--split", "--split 2026-03-01T00:00:00Z", "--split 2026-03-01T01:00:00Z"),
      ("--others", "--others 1", "--others 2"),
      ("--bins", "--bins", "--bins"),
    )
    expect run_command("{inputs} {first} tracks").exit_code == 0
    result = run_command("{inputs} {first} tracks {second}")
    expect result.exit_code == 2 and result.stdout == ""
    expect result.stderr.contains("{option} was given twice")
  })
}

test "a file of tracks may be named like an option, after --" with scenarios {
  with_tool(() => {
    write_tracks(usual_tracks, "--bins")
    expect run_command("{inputs} --bins -- --bins") == run_command("{inputs} --bins tracks")
  })
}

test "an input that can't be used is named, and there's no report" with scenarios {
  with_tool(() => {
    expect run_command("{inputs} nowhere") == refused("nowhere: no such file or folder")
    expect run_command("{inputs} tracks ./tracks")
      == refused("./tracks: this file was already given, as tracks")
    expect run_command("{inputs} runs")
      == refused("runs: the header needs one column named time, on line 1")
    write_runs(usual_run + "side,b,0,90,0")
    expect run_command("{inputs} tracks") == refused("runs: setup b has no rates, on line 3")
  })
}

test "a survey with no usable run says so, and exits with 1" with scenarios {
  with_tool(() => {
    write_working([])
    result = run_command("{inputs} tracks")
    expect result.exit_code == 1
    expect result.stdout.starts_with("No direction could be examined")
  })
}

test "a reader that goes away ends the tool with 141" with scenarios {
  with_tool(() => {
    process = start_command("{inputs} tracks")
    process.close_output()
    expect process.wait_for_exit(1m) == 141
  })
}
