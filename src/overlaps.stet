// Finds files that have a run's tracks from the same time, as an older and a newer export do. Their
// rows can't show whether they're the same muons, so they're only warned of.
import ./uptime { Instant }

// From the earliest to the latest of some tracks.
pub data TimeSpan { first: Instant, last: Instant } where first <= last

pub fn TimeSpan.at(instant: Instant) -> TimeSpan { TimeSpan { first: instant, last: instant } }

pub fn TimeSpan.including(self, instant: Instant) -> TimeSpan {
  TimeSpan { first: min(@first, instant), last: max(@last, instant) }
}

// Each begins strictly before the other ends, so files that were split at an instant don't overlap.
fn TimeSpan.overlaps(self, other: TimeSpan) -> Bool { @first < other.last and other.first < @last }

// A file's tracks in view for one run. Files go by their places on the command line.
pub data FileSpan { file: Size, span: TimeSpan }

// The files have the names that they were given by.
pub data Overlap { run: Size, earlier: Text, later: Text }

// `by_run` has each run's spans, in the order of `names`. Returns at most one overlap for each run.
pub fn find(by_run: [List<FileSpan>], names: [Text]) -> List<Overlap> {
  var found = List<Overlap>()
  for run, files in by_run {
    (earlier, later) = first_pair(files.map(file => file.span)) else continue
    found.push(Overlap {
      run,
      earlier: names[files[earlier].file],
      later: names[files[later].file],
    })
  }

  found
}

// Returns the positions of two spans that overlap, with the earlier first.
fn first_pair(spans: [TimeSpan]) -> (Size, Size)? {
  claim if result is some((one, other)) {
    one < other < spans.size and spans[one].overlaps(spans[other])
  }

  // No overlap is missed, and none comes sooner, going by its later span and then its earlier one.
  claim every second, span in spans {
    every first in 0..second {
      if spans[first].overlaps(span) {
        result is some((one, other)) and (other < second or (other == second and one <= first))
      }
    }
  }

  if are_apart(spans) { return none }
  for later, span in spans {
    if spans[..later].find_where(other => other.overlaps(span)) is some(earlier) {
      return (earlier, later)
    }
  }

  none
}

// A run may have a file for each minute, so sorting saves comparing billions of pairs.
fn are_apart(spans: [TimeSpan]) -> Bool {
  claim if result {
    every later, span in spans {
      every earlier in 0..later { not spans[earlier].overlaps(span) }
    }
  }

  sorted = spans.sorted_by(span => (span.first, span.last))
  for at in 1..sorted.size {
    invariant every later in 0..min(at, sorted.size) {
      every earlier in 0..later { sorted[earlier].last <= sorted[later].first }
    }

    if sorted[at].first < sorted[at - 1].last { return false }
  }

  true
}
