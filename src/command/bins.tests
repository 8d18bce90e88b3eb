// The table that --bins prints in place of the report.
import server/scenarios { CommandResult, run_command }
import /src/main { with_tool }
import ./harness {
  golden, inputs, one_microsecond, printed, run_split, spread, write_rates, write_runs,
  write_tracks, write_working,
}
import ./surveys {
  Block, Stint, chamber, usual_run, write_chamber_survey, write_mixed_survey, write_survey,
}

test "the bins can be printed for plotting" with scenarios {
  with_tool(() => {
    write_chamber_survey()
    expect run_command("{inputs} tracks --bins").stdout.lines() == [
      "east_from,east_to,north_from,north_to,early_observed,early_expected,late_observed,late_expected,log10_p,region",
      "0,10,0,10,40,40,40,40,-0.288,",
      "10,20,0,10,100,40,100,40,-28.803,1",
    ]
  })
}

test "the bins follow the split, and a run begins with its earliest period" with scenarios {
  with_tool(() => {
    write_survey([
      Stint { run: "r2", hours: (9, 11), blocks: chamber((2, 2), 6.0) },
      Stint { run: "r1", hours: (5, 8), blocks: chamber((2, 2), 5.0) },
      Stint { run: "r1", hours: (0, 2), blocks: chamber((2, 2), 5.0) },
    ])
    expect run_split(3, "--bins") == printed("""
      east_from,east_to,north_from,north_to,early_observed,early_expected,late_observed,late_expected,log10_p,region
      0,2,0,2,10,10,4,4,-0.271,
      2,4,0,2,10,10,4,4,-0.271,
      0,2,2,4,10,10,4,4,-0.271,
      2,4,2,4,25,10,12,4,-6.616,1

      """)
  })
}

test "the bins have their patch's rank, listed or not" with scenarios {
  with_tool(() => {
    blocks = [
      Block { size: (7, 3), per_hour: [3.0, 4.0] },
      Block { size: (3, 3), per_hour: [8.0] },
      Block { corner: (1, 1), size: (1, 1), per_hour: [20.0] },
      Block { corner: (6, 0), size: (1, 1), per_hour: [9.0] },
    ]
    write_survey([Stint { run: "a1", hours: (0, 2), blocks }], rate: 5)
    expect run_command("{inputs} tracks --broad 3 --bins") == printed(golden("patch_bins"))
    unlisted = "{inputs} tracks --broad 3 --false-alarm 1e-6 --others 0"
    expect not run_command(unlisted).stdout.contains("PATCH")
    expect run_command("{unlisted} --bins") == printed(golden("patch_bins"))
  })
}

test "the bins have a column for patches even if there are none" with scenarios {
  with_tool(() => {
    plain = run_command("{inputs} tracks --bins").stdout.lines()
    expect run_command("{inputs} tracks --bins --broad 3").stdout.lines().map(line => "{line}")
      == ["{plain[0]},patch", "{plain[1]},", "{plain[2]},"]
  })
}

test "the bins come with a warning that the rates don't fit" with scenarios {
  with_tool(() => {
    write_chamber_survey()
    expect run_command("{inputs} tracks --bins").stderr
      == "muon-survey: setup a is above its rates as a whole. If they're too low, candidates may be false.\n"
  })
}

test "every warning of the report also comes with the bins" with scenarios {
  with_tool(() => {
    write_mixed_survey()
    write_runs(usual_run + "leaning,b,90,27,0\nrolled,b,90,{each(27, 34)},90\nidle,a,0,0,0")
    command = "{inputs} tracks --margin {each(0, 40, 80)}"
    report = run_command(command)
    warned = report.stdout.cut_text("WARNINGS\n").1?.cut_text("\n\n").0 else ""
    expect report.stderr == ""
    expect run_command("{command} --bins").stderr
      == warned.lines().map(warning => "muon-survey: {warning}\n").join("")
  })
}

// The western bin has so few tracks that its chance rounds to 1.
test "the bins have 0 and not -0, and their warnings go to standard error" with scenarios {
  with_tool(() => {
    write_runs("r1,a,0,0,0\nr2,a,0,0,90\n")
    write_working([("r1", 0, 6), ("r2", 6, 12)])
    rows =
      spread("r1", 0, 6, 1, "5,5") + spread("r1", 0, 6, 8, "15,5") + spread("r2", 6, 12, 8, "-5,15")
    write_tracks(rows)
    expect run_command("{inputs} tracks --bins") == CommandResult {
      exit_code: 0,
      stdout: """
        east_from,east_to,north_from,north_to,early_observed,early_expected,late_observed,late_expected,log10_p,region
        0,10,0,10,1,6,0,6,0,
        10,20,0,10,8,6,8,6,-0.808,

        """,
      stderr: "muon-survey: setup a has one set of rates, but its runs r1 and r2 are rolled differently.\n",
    }
  })
}

type FewTracks = Int where 0 <= it <= 30
type PerHour = Int where 1 <= it <= 500

// Every zero of the inputs is written as -0. Setup `b` sees nothing, and the run of `c` is so short
// that one of its halves expects nothing.
test "no cell of the bins is -0, whatever the counts" (per_hour: PerHour, count: FewTracks)
    with scenarios {
  with_tool(() => {
    write_rates("a,-0,10,-10,-0,{per_hour}\na,-10,-0,-0,10,1\nb,-0,10,-10,-0,-0\nc,10,20,-0,10,1\n")
    write_runs(usual_run + "blind,b,-0,-0,-0\nblink,c,0,0,0\n")
    write_working([("up", 0, 2), ("blind", 0, 2)], "blink,{one_microsecond}")
    write_tracks(spread("up", 0, 2, count, "5,-5") + spread("up", 0, 2, 2, "-5,5"))
    rows = run_command("{inputs} tracks --bins --margin=-0").stdout.lines()
    expect rows.size == 4
    expect rows.filter(row => row.split(',').has("-0")) == []
  })
}
