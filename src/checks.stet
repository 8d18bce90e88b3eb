// The checks that tell a chamber from a fault: it has to be in both halves, and no setup that shows
// it may be contradicted by the others.
import ./chance
import ./counts { Area, Count }
import ./excesses { is_excess }
import ./luck

// What a check lets pass, as fractions. `margin` is how far the expected counts may be too low, and
// `tolerance` is how much two rates may really differ.
pub data Leeway { margin: F64 = 0.0, tolerance: F64 = 0.0 }

// Two halves, or a setup and the others, disagree from this far beyond the tolerance.
const disagreement_sigmas = 3.0

pub table Halves | label: Str {
  agree          | "in both"
  one_weak       | "not in both"
  differ         | "unequal"
}

// How an area's bins were chosen. Picking each for being an excess brings luck with it.
pub type Picked = bin_by_bin | as_a_square

// A chamber is there all the time, so it should be an excess in each half, and about as large.
pub fn compare_halves(area: Area, picked: Picked, leeway: Leeway) -> Halves {
  claim (result != :one_weak)
    == (is_excess(area.early(), leeway.margin)
      and is_excess(area.late(), leeway.margin)
      and not (picked == :bin_by_bin and luck.explains_a_half(area, leeway.margin)))

  // The 3 is README.md's, and is written out so that it doesn't follow a change to the constant.
  claim if result != :one_weak {
    (result == :agree)
      == (chance.sigmas_apart(area.early().rate(), area.late().rate(), leeway.tolerance) < 3.0)
  }

  (early, late) = (area.early(), area.late())
  if not (is_excess(early, leeway.margin) and is_excess(late, leeway.margin)) { return :one_weak }
  if picked == :bin_by_bin and luck.explains_a_half(area, leeway.margin) { return :one_weak }

  sigmas = chance.sigmas_apart(early.rate(), late.rate(), leeway.tolerance)
  if sigmas < disagreement_sigmas { :agree } else { :differ }
}

// A fault that lasts through a setup's time is in both halves, but isn't in the other setups.
pub fn first_contradicted(setups: [Count], leeway: Leeway) -> Size? {
  // The others contradict the setup that's returned, and none before it.
  claim if result is some(found) {
    found < setups.size and is_contradicted(setups[found], all_but(found, setups), leeway)
  }

  claim every setup in 0..(result else setups.size) {
    not is_contradicted(setups[setup], all_but(setup, setups), leeway)
  }

  // No chamber is lost because only one setup could see it.
  claim if result is some(found) {
    any setup, count in setups { setup != found and count.expected != 0.0 }
  }

  for setup, own in setups {
    if is_contradicted(own, all_but(setup, setups), leeway) { return setup }
  }

  none
}

fn is_contradicted(own: Count, others: Count, leeway: Leeway) -> Bool {
  // As with the halves, the 3 is README.md's.
  claim result
    == (F64(own.observed) / own.expected > F64(others.observed) / others.expected
      and chance.sigmas_apart(own.rate(), others.rate(), leeway.tolerance) >= 3.0
      and not is_excess(others, leeway.margin))

  // Others that expect nothing can't disagree.
  claim if others.expected == 0.0 { not result }

  own.rate().value() > others.rate().value()
    and chance.sigmas_apart(own.rate(), others.rate(), leeway.tolerance) >= disagreement_sigmas
    and not is_excess(others, leeway.margin)
}

// These are added up afresh, since the whole less one setup's share could be just rounding error.
fn all_but(left_out: Int, setups: [Count]) -> Count {
  claim result.observed
    == setups.sum(count => count.observed) - (setups.get(left_out)?.observed else 0)
  claim result.expected == 0.0
    or any setup, count in setups { setup != left_out and count.expected != 0.0 }

  var total = Count {}
  for setup, count in setups {
    if setup != left_out { total = total.plus(count) }
  }

  total
}
