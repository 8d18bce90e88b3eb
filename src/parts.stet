// Where a setup's time can be cut into halves. That depends on which runs are kept, which isn't
// known until the tracks have been read. So tracks are counted in parts, between the possible cuts.
import ./runs { Run }
import ./uptime { Instant, Uptime }

// A run's working time, in microseconds, from one possible cut up to the next.
pub data Part { start: Instant, worked: Int }

// Returns each run's parts, in order of time. A setup can be cut where any of its runs begins or is
// half done, so a run has two parts unless another works during its pauses.
pub fn of(runs: [Run], setup_count: Size) -> List<List<Part>> {
  var cuts = List.filled(setup_count, List<Instant>())
  for run in runs {
    if run.uptime.start() is some(start) { cuts[run.setup].push(start) }
    if run.uptime.middle() is some(middle) { cuts[run.setup].push(middle) }
  }

  for edit instants in cuts { instants.sort() }
  runs.map(run => divide(run.uptime, cuts[run.setup]))
}

// `cuts` are in order, and include the run's start. Parts with no working time are left out.
fn divide(uptime: Uptime, cuts: [Instant]) -> List<Part> {
  start = uptime.start() else return []
  var parts = List<Part>(), done = 0
  for at in cuts.partition_point(cut => cut < start)..cuts.size {
    by_next = if cuts.get(at + 1) is some(next) { uptime.worked_before(next) } else { uptime.total }
    if by_next > done { parts.push(Part { start: cuts[at], worked: by_next - done }) }
    if by_next == uptime.total { break }
    done = by_next
  }

  parts
}

// The part of a run that holds one of its working instants.
pub fn holding(parts: [Part], instant: Instant) -> Size {
  Size(parts.partition_point(part => part.start <= instant) - 1)
}

// The start of a part that divides the parts' working time most evenly, and the earlier in a tie.
pub fn middle_cut(parts: [Part]) -> Instant? {
  var best: Instant? = none, best_gap = Int.max_value()
  var before = 0, after = parts.sum(part => part.worked)
  for together in parts.sorted_by(part => part.start).chunks_by(part => part.start) {
    if (after - before).abs() < best_gap {
      best = together[0].start
      best_gap = (after - before).abs()
    }

    worked = together.sum(part => part.worked)
    before += worked
    after -= worked
  }

  best
}
