// The warnings about setups, and the order of all warnings.
import server/scenarios { CommandResult, run_command }
import /src/main { with_tool }
import ./harness {
  golden, inputs, printed, run_split, spread, write_rates, write_runs, write_tracks, write_working,
}
import ./surveys {
  Block, Stint, chamber, flat, lone_patch, usual_run, write_mixed_survey, write_survey,
}

test "a rejected run that fits the rates is named after the warning about them" with scenarios {
  with_tool(() => {
    stints = [
      Stint { run: "r1", hours: (0, 51), blocks: flat((2, 2), 1.0 / 3.0) },
      Stint { run: "r2", hours: (51, 100), blocks: flat((2, 2), 1.0) },
    ]
    write_survey(stints, rate: 1, degrees: 1)
    expect run_command("{inputs} tracks") == printed(golden("better_run"))
  })
}

// Run `rolled` now leans 7 degrees further, which is more than the shorter side of a bin. The idle
// run points elsewhere too, but isn't kept.
test "warnings allow for the margin, and compare the kept runs of each setup" with scenarios {
  with_tool(() => {
    write_mixed_survey()
    expect run_command("{inputs} tracks --margin 80").stdout.contains("""
      WARNINGS
      setup b has one set of rates, but its runs leaning and rolled are rolled differently.


      """)

    write_runs(usual_run + "leaning,b,90,27,0\nrolled,b,90,34,90\nidle,a,0,45,0\n")
    expect run_command("{inputs} tracks --margin 80").stdout.contains("""
      WARNINGS
      setup b has one set of rates, but its runs leaning and rolled point over a bin apart.


      """)
  })
}

// Each run is a name, a setup, an orientation and its tracks' angles. It works for four hours out
// of twenty, and has a track in each. One that's given no angles works for all twenty, and has no
// tracks.
fn report_on_turned(setups: [Str], listed: [(Str, Str, Str, Str?)]) -> CommandResult {
  write_rates(setups.map(setup => "{setup},-5,5,-5,5,1\n").join(""))
  var table_of_runs = "", rows = ""
  var periods = List<(Str, Int, Int)>()
  for place, (run, setup, orientation, angles) in listed {
    table_of_runs += "{run},{setup},{orientation}\n"
    start = 20 * place
    periods.push((run, start, start + if angles is none { 20 } else { 4 }))
    if angles is some(seen) { rows += spread(run, start, start + 4, 4, seen) }
  }

  write_runs(table_of_runs)
  write_working(periods)
  write_tracks(rows)
  run_command("{inputs} tracks")
}

test "runs that are rolled differently get a warning, unless they also point apart" with scenarios {
  with_tool(() => {
    expect report_on_turned(
      ["a", "b", "c"],
      [
        ("a1", "a", "0,0,0", "1.0,2.0"),
        ("a2", "a", "0,0,180", "-1.0,-2.0"),
        ("a3", "a", "0,0,90", "-2.0,1.0"),
        ("b1", "b", "0,0,0", "1.0,2.0"),
        ("b2", "b", "90,0,0", "-2.0,1.0"),
        ("c1", "c", "0,0,0", "1.0,2.0"),
        ("c2", "c", "0,20,90", "18.0,1.051"),
      ],
    ) == printed(golden("rolled"))
  })
}

test "a near half turn, a roll that's swung back and a rejected run get no warning" with scenarios {
  with_tool(() => {
    expect report_on_turned(
      ["a"],
      [
        ("a1", "a", "0,0,0", "1.0,2.0"),
        ("a2", "a", "0,0,175", "-1.171,-1.905"),
        ("a3", "a", "90,0,-90", "1.0,2.0"),
        ("a4", "a", "0,0,90", none),
      ],
    ) == printed(golden("hardly_rolled"))
  })
}

test "the warning of an empty half comes first" with scenarios {
  with_tool(() => {
    write_survey([
      Stint { run: "r1", hours: (24, 28), blocks: chamber((2, 2), 14.0, outside: 3.0) },
    ])
    expect run_split(0) == printed(golden("no_early_half"))
  })
}

// Runs r2 and r3 are in both files, and r3 is rejected for a burst.
test "warnings come by setup, then by run, kept or not, and then by region" with scenarios {
  with_tool(() => {
    write_rates("a,0,10,0,10,10\na,20,30,0,10,10\nb,0,10,0,10,1\nb,20,30,0,10,1\n")
    write_runs("r3,a,0,0,0\nr1,a,0,0,0\nr2,b,0,0,0\nr4,b,0,0,90\n")
    write_working([("r1", 0, 2), ("r2", 0, 2), ("r3", 2, 4), ("r4", 2, 4)])
    var rows = spread("r1", 0, 2, 20, "5,5") + spread("r1", 0, 2, 20, "25,5")
    rows += spread("r2", 0, 2, 40, "5,5") + spread("r3", 2, 3, 60, "5,5")
    rows += spread("r4", 2, 4, 40, "-5,5") + spread("r4", 2, 4, 30, "-5,25")
    write_tracks(rows)
    write_tracks(spread("r2", 0, 2, 30, "25,5") + spread("r3", 2, 3, 5, "5,5"), "more")

    expected = [
      "setup b is above its rates as a whole. If they're too low, candidates may be false.",
      "setup b has one set of rates, but its runs r2 and r4 are rolled differently.",
      "run r3 has tracks from the same time in tracks and more. Any repeats count twice.",
      "run r2 has tracks from the same time in tracks and more. Any repeats count twice.",
      "region 1 is an excess only with setup b, and the other setups disagree.",
      "region 2 is an excess only with setup b, and the other setups disagree.",
    ]
    report = run_command("{inputs} tracks more").stdout
    expect report.contains("\nWARNINGS\n{expected.join("\n")}\n\n")
    expect report.contains(" 65  rejected: ")
    expect run_command("{inputs} tracks more --bins").stderr
      == expected.map(warning => "muon-survey: {warning}\n").join("")
  })
}

test "the patches' warnings come after the regions', in the report and with the bins"
    with scenarios {
  with_tool(() => {
    write_survey(lone_patch([Block { corner: (7, 3), size: (1, 1), per_hour: [30.0] }]), rate: 5)
    expected = [
      "region 1 is an excess only with setup b, and the other setups disagree.",
      "patch 1 is an excess only with setup a, and the other setups disagree.",
    ]
    command = "{inputs} tracks --broad 3 --false-alarm 0.01"
    expect run_command(command).stdout.contains("\nWARNINGS\n{expected.join("\n")}\n\n")
    expect run_command("{command} --bins").stderr
      == expected.map(warning => "muon-survey: {warning}\n").join("")
  })
}
