// Surveys and tallies for the tests of several modules.
import ./rates
import ./runs { Run }
import ./sky { Orientation }
import ./tally { Sighting, Tally }
import ./tracks { Survey }
import ./uptime { Period, Uptime }

// An upright run that works without a break.
pub fn run_of(setup: Size, start_hour: Int, worked_hours: Int) -> Run {
  run_lasting(setup, start_hour, worked_hours * 1h)
}

pub fn run_lasting(setup: Size, start_hour: Int, worked: Duration) -> Run {
  start = (start_hour * 1h).micros()
  var uptime = Uptime.new()
  if worked > 0s {
    _ = uptime.append(Period { start, end: start + worked.micros() })
  }

  Run { name: "from {start_hour}", setup, orientation: Orientation.new(0.0, 0.0, 0.0), uptime }
}

// There are two bins. Setup 0 expects 10 tracks an hour in the first, and can't see the second.
// Setup 1 expects 1 and 2.
pub fn survey_of(listed: [Run]) -> Survey {
  solid = rates.parse("""
    setup,east_from,east_to,north_from,north_to,per_hour
    a,0,1,0,1,10
    b,0,1,0,1,1
    b,1,2,0,1,2
    """)
  Survey.new(solid, listed)
}

pub fn add_tracks(edit tally: Tally, sighting: Sighting, tracks: Int) {
  for _ in 0..tracks { tally.add(:binned(sighting)) }
}
