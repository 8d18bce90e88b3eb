// A time that the user chose, at which the halves are divided.
import time
import ./runs { Run }
import ./stability { Fault }
import ./uptime { Instant }

pub data Split { typed: Text, instant: Instant }

pub Split is Shown {
  fn text(self) -> Text { @typed }
}

pub Split is FromText {
  misfit = "must be a time like 2026-03-01T12:00:00Z"

  fn read(text: Str) -> Split? {
    Split { typed: text, instant: (try time.parse(text)).micros() }
  }
}

// Where a setup's late half begins, if it has one: with the first of its kept runs that began at
// the split or after. So runs stay whole, unless an earlier one works again after that. It's then
// cut, since all of a setup's early half has to come before its late half.
pub fn Split.cut(self, setup: Int, runs: [Run], faults: [Fault?]) -> Instant? {
  var first: Instant? = none
  for place, run in runs {
    if run.setup != setup or faults[place] is not none { continue }
    if run.uptime.start() is some(start) and start >= @instant {
      first = min(start, first else start)
    }
  }

  first
}
