// The search for patches, with --broad.
import server/scenarios { run_command }
import /src/main { with_tool }
import ./harness {
  golden, inputs, printed, spread, write_rates, write_runs, write_tracks, write_working,
}
import ./surveys { Block, Stint, chamber, flat, lone_patch, two_setups, write_survey }

test "a chamber with no bin that's an excess is found just with --broad" with scenarios {
  with_tool(() => {
    blocks = [
      Block { corner: (-5, -5), size: (10, 10), per_hour: [2.0] },
      Block { corner: (-3, -2), size: (5, 5), per_hour: [4.0] },
    ]
    write_survey([Stint { run: "a1", hours: (0, 2), blocks }])
    expect run_command("{inputs} tracks --broad 7") == printed(golden("broad_chamber"))
    expect run_command("{inputs} tracks").stdout
      .starts_with("0 candidates among 100 directions examined.")
  })
}

test "a setup whose whole view is high gives no patch, and doesn't hide another's" with scenarios {
  with_tool(() => {
    seen_by_a = [Block { size: (5, 3), per_hour: [8.0] }]
    seen_by_b = [
      Block { corner: (5, 0), size: (4, 3), per_hour: [4.0] },
      Block { corner: (9, 0), size: (3, 3), per_hour: [8.0, 9.0] },
    ]
    write_survey(two_setups(seen_by_a, seen_by_b), rate: 5)
    expect run_command("{inputs} tracks --broad 3 --false-alarm 0.01 --margin 4")
      == printed(golden("two_raises"))
  })
}

test "a patch goes around an unconfirmed region and a bin that wasn't examined" with scenarios {
  with_tool(() => {
    blocks = [
      Block { size: (9, 7), per_hour: [5.0, 4.0] },
      Block { size: (4, 3), per_hour: [8.0] },
      Block { corner: (1, 1), size: (1, 1), per_hour: [6.0, 34.0] },
      Block { corner: (2, 0), size: (1, 1), per_hour: [] },
    ]
    write_survey([Stint { run: "a1", hours: (0, 2), blocks }], rate: 5)
    expect run_command("{inputs} tracks --broad 5") == printed(golden("region_and_patch"))
  })
}

test "a region that fails once its chance is doubled may be in a patch" with scenarios {
  with_tool(() => {
    blocks = [
      Block { size: (4, 4), per_hour: [5.0, 4.0] },
      Block { size: (1, 1), per_hour: [7.0, 6.0] },
      Block { corner: (1, 1), size: (1, 1), per_hour: [13.0, 14.0] },
      Block { corner: (2, 1), size: (1, 1), per_hour: [7.0] },
    ]
    write_survey([Stint { run: "a1", hours: (0, 2), blocks }], rate: 5)
    command = "{inputs} tracks --false-alarm 0.0003"
    expect run_command("{command} --broad 3") == printed(golden("doubled_region"))
    expect run_command(command).stdout.starts_with("1 candidate")
    expect not run_command("{command} --broad 3 --others 0").stdout.contains("PATCH")
  })
}

test "a patch that's in one half is unconfirmed, and is listed with no others" with scenarios {
  with_tool(() => {
    blocks = [
      Block { size: (10, 5), per_hour: [4.0] },
      Block { corner: (0, 1), size: (3, 3), per_hour: [4.0, 12.0] },
      Block { corner: (7, 0), size: (3, 3), per_hour: [7.0] },
    ]
    write_survey([Stint { run: "a1", hours: (0, 2), blocks }], rate: 5)
    expect run_command("{inputs} tracks --broad 3 --others 0") == printed(golden("passing_patch"))
    expect run_command("{inputs} tracks --broad 3 --others 1").stdout.contains("PATCHES, 2 of 2\n")
  })
}

// The halves have 5 hours and 3. With the margin, the western bin expects 100 tracks and 60.
test "halves of unequal length are each raised for their own time" with scenarios {
  with_tool(() => {
    write_rates("a,0,10,0,10,10\na,50,60,0,10,100\n")
    write_runs("r1,a,0,0,0\nr2,a,0,0,0\n")
    write_working([("r1", 0, 2), ("r2", 2, 8)])
    (early, late, halves) =
      each((121, 77, "in both"), (120, 77, "not in both"), (121, 76, "not in both"))
    var rows = spread("r1", 0, 2, 200, "55,5") + spread("r2", 2, 8, 600, "55,5")
    rows += spread("r1", 0, 2, 48, "5,5") + spread("r2", 2, 5, early - 48, "5,5")
    write_tracks(rows + spread("r2", 5, 8, late, "5,5"))
    report = run_command("{inputs} tracks --broad 3 --margin 100").stdout
    expect report.cut_text("PATCH HALVES\n").1?.cut_text("\n\n").0.ends_with("%  {halves}") == true
  })
}

test "a patch in one setup is unconfirmed, whatever the tolerance" with scenarios {
  with_tool(() => {
    write_survey(lone_patch([]), rate: 5)
    expect run_command("{inputs} tracks --broad 3 --false-alarm 0.01 --tolerance 100")
      == printed(golden("lone_patch"))
  })
}

test "a setup backs up a patch even if it has a noisy bin, or sees only the patch" with scenarios {
  with_tool(() => {
    patch = Block { corner: (1, 1), size: (5, 5), per_hour: [1.5] }
    noisy = Block { corner: (15, 0), size: (1, 1), per_hour: [100.0] }
    (rest, report) =
      each((flat((16, 12), 1.0) + [noisy], "noisy_backer"), (List<Block>(), "follow_up"))
    stints = [
      Stint { run: "a1", hours: (0, 10), blocks: chamber((16, 12), 1.6, outside: 1.0, side: 5) },
      Stint { run: "b1", setup: "b", hours: (0, 4), blocks: rest + [patch] },
    ]
    write_survey(stints, rate: 1, degrees: 1)
    expect run_command("{inputs} tracks --broad 5 --others 0") == printed(golden(report))
  })
}

test "--broad changes nothing in the report if no direction was examined" with scenarios {
  with_tool(() => {
    write_working([])
    expect run_command("{inputs} tracks --broad 3") == run_command("{inputs} tracks")
  })
}
