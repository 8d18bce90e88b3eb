// How the halves and the setups confirm a region.
import server/scenarios { CommandResult, run_command }
import /src/main { with_tool }
import ./harness {
  golden, hour_of, inputs, printed, run_split, spread, write_rates, write_runs, write_tracks,
  write_working,
}
import ./surveys { Block, Stint, flat, write_survey }

// The run is steady, with 500 tracks in each hour, but the eastern bin goes from 100 to 160.
test "the tolerance decides whether unequal halves confirm a region" with scenarios {
  with_tool(() => {
    write_rates("a,0,10,0,10,400\na,10,20,0,10,50")
    var rows = hour_of("up", 0, 400, "5,5") + hour_of("up", 0, 100, "15,5")
    rows += hour_of("up", 1, 340, "5,5") + hour_of("up", 1, 160, "15,5")
    write_tracks(rows)

    strict = run_command("{inputs} tracks --others 0").stdout
    expect strict.starts_with("0 candidates") and strict.contains("  unconfirmed\n")
    expect strict.contains("100      50.0  +100.0%   160      50.0  +220.0%  unequal\n")
    expect run_command("{inputs} tracks --tolerance 20").stdout.starts_with("1 candidate")
  })
}

test "a region is unconfirmed if it's an excess in both halves, but far more in one"
    with scenarios {
  with_tool(() => {
    stints = [
      Stint { run: "r1", hours: (0, 1), blocks: flat((4, 2), 20.0) + flat((1, 1), 40.0) },
      Stint { run: "r2", hours: (1, 2), blocks: flat((4, 2), 20.0) + flat((1, 1), 80.0) },
    ]
    write_survey(stints, rate: 20, degrees: 1)
    expect run_command("{inputs} tracks") == printed(golden("unequal_halves"))
  })
}

// The runs alternate for eight hours, and the eastern bin is noisy in the first two.
test "a passing fault isn't confirmed by runs that take turns" with scenarios {
  with_tool(() => {
    write_rates("a,0,10,0,10,400\na,10,20,0,10,50")
    write_runs("even,a,0,0,0\nodd,a,0,0,0\n")
    var periods = List<(Str, Int, Int)>(), rows = ""
    for hour in 0..8 {
      run = if hour % 2 == 0 { "even" } else { "odd" }
      periods.push((run, hour, hour + 1))
      rows += hour_of(run, hour, 400 + hour, "5,5")
      rows += hour_of(run, hour, if hour < 2 { 110 } else { 50 }, "15,5")
    }

    write_working(periods)
    write_tracks(rows)
    report = run_command("{inputs} tracks").stdout
    expect report.starts_with("0 candidates")
    expect report.contains("320     200.0  +60.0%   200     200.0   +0.0%  not in both\n")
  })
}

// Run r1 has a fault in 4 by 4 bins. There r2 has just the 160 tracks that it expects, and the
// region is the bins where it happens to be high.
test "a fault of one campaign isn't confirmed by the other's luck" with scenarios {
  with_tool(() => {
    faulty = flat((8, 6), 1.0) + flat((4, 4), 1.8)
    high = [
      Block { size: (4, 1), per_hour: [1.3] },
      Block { size: (1, 3), per_hour: [1.3] },
      Block { corner: (2, 0), size: (1, 3), per_hour: [1.3] },
    ]
    stints = [
      Stint { run: "r1", hours: (0, 10), blocks: faulty },
      Stint { run: "r2", hours: (10, 20), blocks: flat((8, 6), 1.0) + flat((4, 4), 0.7) + high },
    ]
    write_survey(stints, rate: 1, degrees: 1)
    expect run_split(10) == printed(golden("one_campaign"))
    expect run_command("{inputs} tracks").stdout
      == golden("one_campaign").replace(", split at 2026-03-01T10:00:00Z", "")
  })
}

// The late half is the weaker. It clears its luck, but wouldn't if the margin doubled that again.
test "a half's luck gets the margin only once" with scenarios {
  with_tool(() => {
    stints = [
      Stint { run: "r1", hours: (0, 10), blocks: flat((4, 3), 2.0) + flat((3, 3), 3.4) },
      Stint { run: "r2", hours: (10, 20), blocks: flat((4, 3), 2.0) + flat((3, 3), 2.7) },
    ]
    write_survey(stints, rate: 1, degrees: 1)
    expect run_command("{inputs} tracks --margin 100") == printed(golden("luck_with_margin"))
  })
}

// In the western bin, setup `long` expects 12 tracks and setup `brief` expects 2.
fn report_on_long_and_brief(long_tracks: Int, brief_tracks: Int) -> CommandResult {
  write_rates(
    "long,0,10,0,10,0.2\nlong,10,20,0,10,1.5\nbrief,0,10,0,10,0.2\nbrief,10,20,0,10,1.5\n"
  )
  write_runs("r1,long,0,0,0\nr2,brief,0,0,0\n")
  write_working([("r1", 0, 60), ("r2", 60, 70)])
  var rows = spread("r1", 0, 60, long_tracks, "5,5") + spread("r1", 0, 60, 90, "15,5")
  rows += spread("r2", 60, 70, brief_tracks, "5,5") + spread("r2", 60, 70, 14, "15,5")
  write_tracks(rows)
  run_command("{inputs} tracks")
}

test "an excess in one setup is unconfirmed if the others disagree" with scenarios {
  with_tool(() => {
    expect report_on_long_and_brief(12, 20) == printed(golden("lone_setup"))
    expect run_command("{inputs} tracks --bins").stderr
      == "muon-survey: region 1 is an excess only with setup brief, and the other setups disagree.\n"
  })
}

test "a candidate stands if the others show it too, or have too little data" with scenarios {
  with_tool(() => {
    expect report_on_long_and_brief(24, 20) == printed(golden("both_setups"))
    expect report_on_long_and_brief(40, 2) == printed(golden("too_brief"))
  })
}
