// Raises the expected counts for squares. Summed over many bins, rates that are a few percent low
// would look like chambers everywhere. There are two raisings. A setup's whole view sets the one
// for a square's chance and halves, and the rest of its view sets the one for comparing a patch's
// setups.
import ./counts { Bin, Count }

// A setup's rates are raised by the margin or by their excess in some view, whichever is greater.
fn fraction_for(view: Count, margin: F64) -> F64 { max(margin, view.rate().value() - 1.0) }

// What one setup's whole view adds, in all and in each half. Each is a fraction of what the setup
// expects over both halves.
pub data Raise { whole: F64, early: F64, late: F64 }

// `view` is the setup's count over all of its bins, and the times are what it worked in each half.
pub fn of_whole_view(view: Count, early_time: Int, late_time: Int, margin: F64) -> Raise {
  // A setup is raised by the margin or by its excess, whichever is greater.
  claim if view.expected != 0.0 {
    identical(result.whole, max(margin, F64(view.observed) / view.expected - 1.0))
  }

  // A setup that never worked, or sees nothing, has no excess and nothing to raise.
  if view.expected == 0.0 { return Raise { whole: 0.0, early: 0.0, late: 0.0 } }

  whole = fraction_for(view, margin)
  worked = F64(early_time + late_time)
  Raise {
    whole,
    early: whole * (F64(early_time) / worked),
    late: whole * (F64(late_time) / worked),
  }
}

// `raises` has one for each setup.
pub fn apply(raises: [Raise], bin: Bin) -> Bin {
  // No track is added, lost or moved.
  claim result.cell == bin.cell
    and result.early.observed == bin.early.observed
    and result.late.observed == bin.late.observed
  claim result.setups.size == bin.setups.size
  claim every setup, count in bin.setups { result.setups[setup].observed == count.observed }

  var raised = copy bin
  for setup, count in bin.setups {
    raised.early.expected += count.expected * raises[setup].early
    raised.late.expected += count.expected * raises[setup].late
    raised.setups[setup].expected += count.expected * raises[setup].whole
  }

  raised
}

// Sums of rates that should be equal can differ by this fraction, from the order of adding them up.
const rounding = 1e-10

// A setup's count in a patch, raised by what the rest of `view` says of its rates. The patch itself
// has no say, or a setup that sees little else could never show it.
pub fn by_rest_of_view(view: Count, patch: Count, margin: F64) -> Count {
  claim result.observed == patch.observed

  rest = Count {
    observed: view.observed - patch.observed,
    expected: view.expected - patch.expected,
  }

  can_tell = rest.expected > patch.expected * (1.0 - rounding)
  fraction = if can_tell { fraction_for(rest, margin) } else { margin }
  Count { ..patch, expected: patch.expected + patch.expected * fraction }
}
