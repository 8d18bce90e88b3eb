// Writes whole surveys for the command's tests: first any that can be given as blocks of bins, and
// then those that several tests share.
import ./harness { hour_of, in_march, write_rates, write_runs, write_tracks, write_working }

// A rectangle of bins, in columns and rows from its southwest corner. `per_hour` has the tracks
// that each bin gets in an hour, during each equal part of a stint. If it's empty, the bins aren't
// seen.
pub data Block { corner: (Int, Int) = (0, 0), size: (Int, Int), per_hour: List<F64> }

pub fn flat(size: (Int, Int), per_hour: F64 = 2.0) -> List<Block> {
  [Block { size, per_hour: [per_hour] }]
}

// A view of `size` bins, with a square chamber from the second column and the second row. The
// numbers are a bin's tracks in an hour.
pub fn chamber(size: (Int, Int), inside: F64, outside: F64 = 2.0, side: Int = 1) -> List<Block> {
  [
    Block { size, per_hour: [outside] },
    Block { corner: (1, 1), size: (side, side), per_hour: [inside] },
  ]
}

// A working period of an upright run, in hours from the start of March. Where its blocks overlap,
// the later one counts.
pub data Stint { run: Text, setup: Text = "a", hours: (Int, Int), blocks: List<Block> }

// The tracks an hour of each bin that's seen, by its column and row.
fn Stint.bins(self) -> Map<(Int, Int), List<F64>> {
  var bins = Map<(Int, Int), List<F64>>()
  for block in @blocks {
    for row in block.corner.1..block.corner.1 + block.size.1 {
      for column in block.corner.0..block.corner.0 + block.size.0 {
        bins[(column, row)] = block.per_hour
      }
    }
  }

  bins.retain((_, per_hour) => not per_hour.is_empty())
  bins
}

// When a bin's tracks come. They're evenly spaced in each part, and late by `lag` of a space.
fn Stint.times(self, per_hour: [F64], lag: F64) -> List<Moment> {
  part_hours = F64(@hours.1 - @hours.0) / F64(per_hour.size)
  var times = List<Moment>()
  for part, rate in per_hour {
    for at in 0..nearest(rate * part_hours) {
      hour = F64(@hours.0) + F64(part) * part_hours + (F64(at) + lag) / rate
      times.push(in_march(nearest(hour * 3.6e9) * 1us))
    }
  }

  times
}

fn nearest(value: F64) -> Int { value.round().to_int() else panic("the survey is small") }

// Writes all four files. Bins are `degrees` wide, and a setup expects `rate` tracks an hour in each
// that it sees.
pub fn write_survey(stints: [Stint], rate: Int = 2, degrees: Int = 2) {
  var solid = Set<Text>(), listed = Set<Text>(), seen = ""
  for stint in stints {
    listed.add("{stint.run},{stint.setup},0,0,0\n")
    bins = stint.bins().entry_list()
    for place, bin in bins {
      (east, north) = (degrees * bin.key.0, degrees * bin.key.1)
      solid.add("{stint.setup},{east},{east + degrees},{north},{north + degrees},{rate}\n")
      center = "{F64(2 * east + degrees) / 2.0},{F64(2 * north + degrees) / 2.0}"

      // Each bin has its own lag, so that the bins' tracks don't come in bunches.
      for moment in stint.times(bin.value, F64(place) / F64(bins.size)) {
        seen += "{stint.run},{moment},{center}\n"
      }
    }
  }

  write_rates(solid.keys().join(""))
  write_runs(listed.keys().join(""))
  write_working(stints.map(stint => (stint.run[..], stint.hours.0, stint.hours.1)))
  write_tracks(seen)
}

// The survey that each test starts with. Run `up` works for two hours, and its two bins each expect
// a track an hour. Its last track comes after it has stopped.
const usual_rates = "a,0,10,0,10,1\na,10,20,0,10,1\n"
pub const usual_run = "up,a,0,0,0\n"

pub const usual_tracks = """
  up,2026-03-01T00:10:00Z,5,5
  up,2026-03-01T01:10:00Z,15,5
  up,2026-03-01T02:10:00Z,5,5
  """

pub fn write_usual_survey() {
  write_rates(usual_rates)
  write_runs(usual_run)
  write_working([("up", 0, 2)])
  write_tracks(usual_tracks)
}

// Run `twin` has a setup of its own, with the rates and the working time of run `up`.
pub fn write_twins() {
  write_rates(usual_rates + "b,0,10,0,10,1\nb,10,20,0,10,1\n")
  write_runs(usual_run + "twin,b,0,0,0\n")
  write_working([("up", 0, 2), ("twin", 0, 2)])
}

// Both bins expect 20 tracks an hour, and the eastern one has 50. Run `up` pauses for eight hours,
// run `turned` faces south, run `noisy` has a burst, and run `idle` never started.
pub fn write_chamber_survey() {
  write_rates("a,0,10,0,10,20\na,10,20,0,10,20")
  write_runs(usual_run + "turned,a,180,0,0\nnoisy,a,0,0,0\nidle,a,0,0,0\n")
  write_working([("up", 0, 1), ("up", 9, 10), ("turned", 12, 14), ("noisy", 15, 17)])
  var rows = ""
  for hour in [0, 9] {
    rows += hour_of("up", hour, 20, "5,5") + hour_of("up", hour, 50, "15,5")
  }

  for hour in [12, 13] {
    rows += hour_of("turned", hour, 20, "-5,-5") + hour_of("turned", hour, 50, "-15,-5")
  }

  rows += hour_of("up", 4, 7, "5,5") + hour_of("turned", 12, 3, "5,5")
  rows += hour_of("noisy", 15, 70, "5,5") + hour_of("noisy", 16, 200, "5,5")
  write_tracks(rows)
}

// Setup `b` leans 30 degrees to the east, and its second run is rolled. It sees a chamber of two
// bins, and setup `a` sees a weaker one. Both see the bin from 10 to 20 east. Setup `c` never
// worked.
pub fn write_mixed_survey() {
  write_rates("""
    a,10,20,0,5,20
    a,0,10,0,5,20
    b,30,40,5,10,30
    b,30,40,0,5,30
    b,10,20,0,5,10
    c,-10,0,0,5,10
    c,0,10,0,5,10
    """)
  write_runs(usual_run + "leaning,b,90,30,0\nrolled,b,90,30,90\nidle,c,0,0,0\n")
  write_working([("up", 0, 2), ("leaning", 0, 2), ("rolled", 5, 9)])
  var rows = ""
  for hour in 0..2 {
    rows += hour_of("up", hour, 50, "5,2") + hour_of("up", hour, 20, "15,2")
    rows += hour_of("leaning", hour, 60, "-2,5") + hour_of("leaning", hour, 55, "-6,5")
    rows += hour_of("leaning", hour, 10, "-2,-15")
  }

  for hour in 5..9 {
    rows += hour_of("rolled", hour, 60, "-5,-2") + hour_of("rolled", hour, 55, "-5,-6")
    rows += hour_of("rolled", hour, 10, "15,-2")
  }

  // Each of these is in a bin that only other setups see.
  write_tracks(rows + hour_of("up", 0, 1, "35,2") + hour_of("up", 0, 1, "-5,2"))
}

pub fn two_setups(seen_by_a: [Block], seen_by_b: [Block]) -> List<Stint> {
  [
    Stint { run: "a1", hours: (0, 2), blocks: seen_by_a },
    Stint { run: "b1", setup: "b", hours: (2, 4), blocks: seen_by_b },
  ]
}

// Only setup `a` has an excess in the southwest.
pub fn lone_patch(more_of_b: [Block]) -> List<Stint> {
  two_setups(
    [Block { size: (8, 4), per_hour: [4.0] }, Block { size: (3, 3), per_hour: [11.0] }],
    [Block { size: (8, 4), per_hour: [5.0] }, Block { size: (3, 3), per_hour: [3.0, 4.0] }]
      + more_of_b,
  )
}
