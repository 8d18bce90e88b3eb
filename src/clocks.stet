// Coarse times. If a run's times are cut to some number of minutes, the tracks of each tick came in
// the working time from then until the next.
import ./slicing { Slicing }
import ./uptime { Instant, Uptime }

const minute = (1m).micros()
const hour = (1h).micros()

// It ticks at `origin`, and every `step` microseconds before and after.
pub data CoarseClock { origin: Instant, step: Int }

// What a run's times have in common: `spacing` is the most that divides both the hour and the time
// between any two of them.
pub type Stamps { first: Instant? = none, spacing: Int = hour }

pub fn Stamps.new() -> Stamps { Stamps {} }

pub fn Stamps.add(edit self, instant: Instant) {
  first = @first else instant
  @first = first
  if (instant - first) % @spacing != 0 { @spacing = @spacing.gcd(instant - first) }
}

// The coarsest clock that could have given these times in UTC, and then any coarser one in a zone
// that's some quarter hours off. There's none unless the times are all whole minutes.
pub fn Stamps.clocks(self) -> List<CoarseClock> {
  origin = @first else return []
  in_utc = CoarseClock { origin, step: @spacing.gcd(origin) }
  if in_utc.step % minute != 0 { return [] }

  var step = in_utc.step
  for ahead in [15, 30, 45] { step = max(step, @spacing.gcd(origin + ahead * minute)) }
  if step > in_utc.step { [in_utc, CoarseClock { origin, step }] } else { [in_utc] }
}

fn CoarseClock.first_tick_from(self, instant: Int) -> Instant {
  Instant(instant + (@origin - instant).floor_mod(@step))
}

// For each of a run's equal slices, the working time in which its tracks came. What follows a tick
// when the run was off is in none, since those tracks were rejected.
pub fn CoarseClock.time_in_slices(self, uptime: Uptime, slicing: Slicing) -> List<Int> {
  var lengths = List.filled(slicing.count, 0)
  for period in uptime.periods() {
    var tick = @first_tick_from(period.start)
    while uptime.worked_by(tick) is some(worked) and tick < period.end {
      slice = slicing.slice_at(worked)

      // Skips the period's other ticks in this slice, and adds their time all at once.
      next = @first_tick_from(min(period.end, tick + (slicing.end_of(slice) - worked)))
      lengths[slice] += uptime.worked_before(next) - worked
      tick = next
    }
  }

  lengths
}
