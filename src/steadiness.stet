// Whether one run's rate stayed the same through its working time.
import ./chance { Rate }
import ./clocks { CoarseClock }
import ./slicing { Slicing }
import ./uptime { Uptime, hours }

// Chance gives this about once in two million comparisons, and a run has at most some two thousand.
pub const fault_sigmas = 5.0

// A stretch of a run's working hours, and how its rate compares with the rest of the run's.
pub data Stretch { from_hour: F64, to_hour: F64, inside: Rate, outside: Rate }

pub type Steadiness =
  | steady(covered: Int)  // The microseconds of its working time in which its tracks came.
  | unsteady(Stretch)

// `slices` has the run's tracks in each slice, and `clocks` are those that its times fit, if
// they're coarse. It's steady if it is by any of them, and otherwise its fault is the one by the
// first.
pub fn of(slices: [Int], uptime: Uptime, clocks: [CoarseClock], tolerance: F64) -> Steadiness {
  slicing = Slicing { worked: uptime.total, count: slices.size }
  if clocks.is_empty() { return judge(slices, Cover.exact(slicing), tolerance) }

  outcomes = clocks.map(clock => judge(slices, Cover.coarse(slicing, clock, uptime), tolerance))
  outcomes.first_where(outcome => outcome is :steady(_)) else outcomes[0]
}

// The microseconds of working time in which a run's tracks came. With coarse times, one slice may
// hold more ticks than the next, so `by_slice` has each one's time. With exact times, they're
// equal.
data Cover { slicing: Slicing, total: Int, by_slice: List<Int>? }

fn Cover.exact(slicing: Slicing) -> Cover {
  Cover { slicing, total: slicing.worked, by_slice: none }
}

fn Cover.coarse(slicing: Slicing, clock: CoarseClock, uptime: Uptime) -> Cover {
  by_slice = clock.time_in_slices(uptime, slicing)
  Cover { slicing, total: by_slice.sum(), by_slice }
}

// The fractions of the working time that are covered by slices `from` up to `to`, and by the rest.
fn Cover.fractions(self, from: Int, to: Int) -> (F64, F64) {
  if @by_slice is some(times) {
    (inside, worked) = (times[from..to].sum(), F64(@slicing.worked))
    return (F64(inside) / worked, F64(@total - inside) / worked)
  }

  share = F64(to - from) / F64(@slicing.count)
  (share, 1.0 - share)
}

// Compares each slice with the rest of the run, then each pair of slices, and so on up to halves.
// The short stretches catch bursts and outages, and the long ones catch drifts.
fn judge(slices: [Int], cover: Cover, tolerance: F64) -> Steadiness {
  (total, worked_hours) = (slices.sum(), hours(cover.slicing.worked))
  slice_hours = worked_hours / F64(slices.size)
  var outcome = Steadiness.steady(cover.total), worst_sigmas = fault_sigmas, width = 1
  while width < slices.size {
    for from in 0..slices.size by width {
      tracks = slices[from..from + width].sum()
      (inside, outside) = cover.fractions(from, from + width)
      stretch = Stretch {
        from_hour: F64(from) * slice_hours,
        to_hour: F64(from + width) * slice_hours,
        inside: Rate { tracks, exposure: inside * worked_hours },
        outside: Rate { tracks: total - tracks, exposure: outside * worked_hours },
      }

      sigmas = chance.sigmas_apart(stretch.inside, stretch.outside, tolerance)
      if sigmas >= worst_sigmas {
        outcome = :unsteady(stretch)
        worst_sigmas = sigmas
      }
    }

    width *= 2
  }

  outcome
}
