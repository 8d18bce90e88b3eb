// The halves that --split makes, and its warnings.
import server/scenarios { CommandResult, run_command }
import /src/main { with_tool }
import ./harness { golden, inputs, one_microsecond, printed, run_split, write_rates, write_working }
import ./surveys { Stint, chamber, flat, write_survey }

test "a fault of the first campaign passes for a chamber only without --split" with scenarios {
  with_tool(() => {
    write_survey([
      Stint { run: "r1", hours: (0, 2), blocks: flat((3, 3)) },
      Stint { run: "r2", hours: (2, 6), blocks: chamber((3, 3), 12.0) },
      Stint { run: "r3", hours: (6, 8), blocks: flat((3, 3)) },
    ])
    expect run_split(6) == printed(golden("split_fault"))
    expect run_command("{inputs} tracks").stdout.starts_with("1 candidate")
  })
}

test "a run that's under way at the split is all early" with scenarios {
  with_tool(() => {
    write_survey([
      Stint { run: "r1", hours: (0, 2), blocks: chamber((3, 2), 8.0) },
      Stint { run: "r2", hours: (3, 7), blocks: chamber((3, 2), 8.0) },
      Stint { run: "r3", hours: (8, 10), blocks: chamber((3, 2), 8.0) },
    ])
    expect run_split(4) == printed(golden("split_under_way"))
  })
}

test "a setup may be wholly in one half" with scenarios {
  with_tool(() => {
    write_survey([
      Stint { run: "a1", hours: (0, 2), blocks: chamber((2, 2), 8.0) },
      Stint { run: "a2", hours: (4, 7), blocks: chamber((2, 2), 8.0) },
      Stint { run: "b1", setup: "b", hours: (3, 6), blocks: chamber((2, 2), 8.0) },
      Stint { run: "c1", setup: "c", hours: (5, 7), blocks: chamber((2, 2), 8.0) },
    ])
    expect run_split(4) == printed(golden("split_setups"))
  })
}

test "a patch's halves follow the split" with scenarios {
  with_tool(() => {
    blocks = chamber((9, 7), 3.0, outside: 1.0, side: 5)
    write_survey([
      Stint { run: "r1", hours: (0, 2), blocks },
      Stint { run: "r2", hours: (2, 4), blocks },
      Stint { run: "r3", hours: (4, 5), blocks },
    ])
    expect run_split(4, "--broad 5 --others 0") == printed(golden("split_patch"))
  })
}

test "the split is printed as it was typed, and counts to the microsecond" with scenarios {
  with_tool(() => {
    write_survey([
      Stint { run: "r1", hours: (0, 1), blocks: flat((1, 1)) },
      Stint { run: "r2", hours: (1, 3), blocks: flat((1, 1)) },
      Stint { run: "r3", hours: (3, 7), blocks: flat((1, 1)) },
    ])
    for (typed, hours) in [
      ("2026-03-01T03:00:00+02:00", "1.0         6.0"),
      ("2026-03-01T01:00:00.000Z", "1.0         6.0"),
      ("2026-03-01T01:00:00.000001Z", "3.0         4.0"),
      ("2026-02-28T23:00:00-03:00", "3.0         4.0"),
    ] {
      report = run_command("{inputs} tracks --split {typed}").stdout
      expect report.lines()[1].ends_with("tolerance 5%, split at {typed}.")
      expect report.contains("\na              {hours}  ")
    }
  })
}

// The fault lasts from hour 2 to hour 6. As whole runs, each half would have two hours of it.
test "a passing fault isn't confirmed by runs that take turns across the split" with scenarios {
  with_tool(() => {
    write_survey([
      Stint { run: "r1", hours: (0, 2), blocks: flat((5, 5)) },
      Stint { run: "r2", hours: (2, 4), blocks: chamber((5, 5), 10.0) },
      Stint { run: "r1", hours: (4, 6), blocks: chamber((5, 5), 10.0) },
      Stint { run: "r2", hours: (6, 8), blocks: flat((5, 5)) },
    ])
    report = run_split(each(1, 2)).stdout
    expect report.starts_with("0 candidates")
    expect report.contains("4       4.0   +0.0%    44      12.0  +266.7%  not in both\n")
    expect report.contains("""
      WARNINGS
      setup a has runs that take turns across the split, so run r1 is in both halves.


      """)
  })
}

test "a run stays whole around one that's early, rejected or of another setup" with scenarios {
  with_tool(() => {
    (between, hours) = each(
      (Stint { run: "r2", hours: (2, 4), blocks: flat((3, 3)) }, "6.0         1.0"),
      (Stint { run: "r2", hours: (3, 4), blocks: flat((3, 3), 0.0) }, "4.0         1.0"),
      (Stint { run: "r2", setup: "b", hours: (3, 4), blocks: flat((3, 3)) }, "4.0         1.0"),
    )
    write_survey([
      Stint { run: "r1", hours: (0, 2), blocks: flat((3, 3)) },
      between,
      Stint { run: "r1", hours: (4, 6), blocks: flat((3, 3)) },
      Stint { run: "r3", hours: (6, 7), blocks: flat((3, 3)) },
    ])
    report = run_split(3).stdout
    expect report.contains("\na              {hours}  ") and not report.contains("WARNINGS")
  })
}

test "a late half with only a rejected run is empty, and the bins say so too" with scenarios {
  with_tool(() => {
    write_survey([
      Stint { run: "r1", hours: (0, 4), blocks: chamber((3, 2), 10.0) },
      Stint { run: "r2", hours: (5, 8), blocks: flat((3, 2), 0.0) },
    ])
    expect run_split(5) == printed(golden("no_late_half"))

    bins = run_split(5, "--bins")
    expect bins.exit_code == 0
    expect bins.stderr == "muon-survey: the late half is empty, so nothing can be a candidate.\n"
  })
}

test "a mistyped year gets a warning, and no region or patch is a candidate" with scenarios {
  with_tool(() => {
    (year, half) = each(("0000", "early"), ("2025", "early"), ("2027", "late"), ("9999", "late"))
    blocks = chamber((9, 7), each(3.0, 9.0), outside: 1.0, side: 5)
    write_survey([Stint { run: "r1", hours: (0, 4), blocks }])
    command = "{inputs} tracks --broad 5"
    expect run_command(command).stdout.starts_with("1 candidate")

    report = run_command("{command} --split {year}-03-01T02:00:00Z").stdout
    expect report.starts_with("0 candidates")
    expect report.contains("WARNINGS\nthe {half} half is empty, so nothing can be a candidate.\n")
  })
}

test "no half is warned of if no direction was examined" with scenarios {
  with_tool(() => {
    write_rates("a,0,10,0,10,0\n")
    all_early = run_command("{inputs} tracks").stdout.replace("1.0         1.0", "2.0         0.0")
    expect run_split(1) == CommandResult { exit_code: 1, stdout: all_early }

    write_working([])
    expect run_split(1) == run_command("{inputs} tracks")
  })
}

test "without --split, a run too short to halve gets no warning" with scenarios {
  with_tool(() => {
    write_working([], "up,{one_microsecond}")
    result = run_command("{inputs} tracks")
    expect result.exit_code == 0 and not result.stdout.contains("WARNINGS")
  })
}
