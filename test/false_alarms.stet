// Counts false alarms as users would meet them: at the default rate of 0.001, on thousands of bins
// with hundreds of tracks in each. The halves and the setups are left out, as they can only lower
// the count.
import parallel
import random
import /src/counts { Bin }
import /src/findings { Criteria }
import /src/grid { Cell }
import /src/regions
import ./poisson { Poisson }

const pyramids = 40_000
const columns = 50
const rows = 40
const criteria = Criteria { false_alarm: 0.001, margin: 0.0, tolerance: 0.05 }

fn raises_alarm(pyramid: Int, by_row: [Poisson]) -> Bool {
  var rng = random.stream(1, pyramid), bins = List<Bin>()
  for row, half in by_row {
    for column in 0..columns {
      bins.push(Bin {
        cell: Cell { column, row },
        early: half.draw(edit rng),
        late: half.draw(edit rng),
        setups: [],
      })
    }
  }

  regions.ranked(bins, criteria).any(finding => finding.verdict != :insignificant)
}

fn main() -> u8 {
  // Over both halves, a bin expects from 200 tracks in the first row to 590 in the last.
  by_row = List.filled_by(rows, row => Poisson.new(100.0 + 5.0 * F64(row)))
  alarms = parallel
    .filled_by(pyramids, pyramid => raises_alarm(pyramid, by_row))
    .count(is_alarm => is_alarm)

  // Far too few would mean that the program is deaf to faint chambers.
  most = criteria.false_alarm * F64(pyramids)
  Console.print("{alarms} alarms in {pyramids} solid pyramids, where {most / 4.0} to {most} pass")
  if most / 4.0 <= F64(alarms) <= most { 0 } else { 1 }
}
