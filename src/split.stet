// A time that the user chose, at which the halves are divided.
import time
import ./runs { Run }
import ./stability { Fault }
import ./uptime { Instant }

pub data Split { typed: Text, instant: Instant }

pub Split is Shown {
  fn text(self) -> Text { @typed }
}

pub Split is FromText {
  misfit = "must be a time like 2026-03-01T12:00:00Z"

  fn read(text: Str) -> Split? {
    Split { typed: text, instant: (try time.parse(text)).micros() }
  }
}

// Where a setup's late half begins, if it has one: with the first of its kept runs that began at
// the split or after. So runs stay whole, unless an earlier one works again after that. It's then
// cut, since all of a setup's early half has to come before its late half.
pub fn Split.cut(self, setup: Int, runs: [Run], faults: [Fault?]) -> Instant? {
  require faults.size == runs.size

  // Nothing from before the split is late.
  claim if result is some(cut) { cut >= @instant }

  // One of the setup's kept runs began at the cut, and none began between the split and the cut.
  claim if result is some(cut) {
    any place, run in runs {
      run.setup == setup and faults[place] is none and run.uptime.start() == cut
    }
  }

  claim every place, run in runs {
    if run.setup == setup and faults[place] is none and run.uptime.start() is some(start) {
      (start >= @instant) == (result is some(cut) and cut <= start)
    }
  }

  var first: Instant? = none
  for place, run in runs {
    if run.setup != setup or faults[place] is not none { continue }
    if run.uptime.start() is some(start) and start >= @instant {
      first = min(start, first else start)
    }
  }

  first
}

// A kept run that began at the split or after has no working time before the cut. One that began
// earlier has all of it there, unless it was on again once such a run of its setup had begun.
pub proof fn keeps_runs_whole(chosen: Split, runs: List<Run>, faults: List<Fault?>, place: Size) {
  require faults.size == runs.size, place < runs.size, faults[place] is none

  spec run = runs[place]
  claim if run.uptime.start() is some(start) and start >= chosen.instant {
    chosen.cut(run.setup, runs, faults) is some(cut) and run.uptime.time_before(cut) == 0
  }

  spec ends_first = every at, other in runs {
    if other.setup == run.setup and faults[at] is none and other.uptime.start() is some(start) {
      start < chosen.instant
        or every instant: Int { instant < start or not run.uptime.is_on(instant) }
    }
  }

  claim if ends_first and chosen.cut(run.setup, runs, faults) is some(cut) {
    run.uptime.time_before(cut) == run.uptime.total
  }
}
