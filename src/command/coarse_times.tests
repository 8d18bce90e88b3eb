// Runs whose times are cut to the hour.
import server/scenarios { run_command }
import /src/main { with_tool }
import ./harness {
  golden, in_march, inputs, printed, write_rates, write_runs, write_tracks, write_working,
}

// Rows from a detector that's read out every hour, beginning `first` after the start of March.
fn readouts(run: Str, first: Duration, counts: [Size]) -> Text {
  var rows = ""
  for hour, count in counts {
    rows += "{run},{in_march(first + hour * 1h)},0.5,0.5\n".repeat(count)
  }

  rows
}

test "a steady run is kept if its times are cut to the hour" with scenarios {
  with_tool(() => {
    write_rates("a,0,1,0,1,100\n")
    write_runs("r1,a,0,0,0\n")
    write_working([("r1", 0, 10)])
    write_tracks(readouts("r1", 0s, List.filled(10, Size(100))))
    expect run_command("{inputs} tracks") == printed(golden("hourly"))
  })
}

test "a run that begins between steps is kept, and expects the tracks that it loses"
    with scenarios {
  with_tool(() => {
    write_rates("a,0,1,0,1,300\n")
    write_runs("r1,a,0,0,0\nr2,a,0,0,0\n")
    write_working([("r1", 0, 4)], "r2,2026-03-01T05:06:00Z,2026-03-01T07:00:00Z")
    write_tracks(readouts("r1", 0s, [300, 300, 300, 300]) + readouts("r2", 5h, [270, 300]))
    expect run_command("{inputs} tracks") == printed(golden("between_steps"))
  })
}

test "in a half-hour zone, a steady run is kept and a burst is found" with scenarios {
  with_tool(() => {
    write_rates("a,0,1,0,1,100\nb,0,1,0,1,100\n")
    write_runs("steady,a,0,0,0\nburst,b,0,0,0\n")
    period = "2026-03-01T00:30:00Z,2026-03-01T05:30:00Z"
    write_working([], "steady,{period}\nburst,{period}")
    steady = readouts("steady", 30m, [100, 100, 100, 100, 100])
    write_tracks(steady + readouts("burst", 30m, [100, 100, 250, 100, 100]))
    expect run_command("{inputs} tracks") == printed(golden("half_hour_zone"))
  })
}
