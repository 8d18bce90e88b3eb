// The checks that tell a chamber from a fault: it has to be in both halves, and no setup that shows
// it may be contradicted by the others.
import ./chance
import ./counts { Count }
import ./excesses { is_excess }
import ./findings { Criteria }

pub table Halves | label: Str {
  agree          | "in both"
  one_weak       | "not in both"
  differ         | "unequal"
}

const unequal_sigmas = 3.0

// A chamber is there all the time, so it should be an excess in each half, and about as large.
pub fn compare_halves(early: Count, late: Count, criteria: Criteria) -> Halves {
  claim (result != :one_weak)
    == (is_excess(early, criteria.margin) and is_excess(late, criteria.margin))

  // The 3 is README.md's, and is written out so that it doesn't follow a change to the constant.
  claim if result != :one_weak {
    (result == :agree) == (chance.sigmas_apart(early.rate(), late.rate(), criteria.tolerance) < 3.0)
  }

  if not (is_excess(early, criteria.margin) and is_excess(late, criteria.margin)) {
    return :one_weak
  }

  sigmas = chance.sigmas_apart(early.rate(), late.rate(), criteria.tolerance)
  if sigmas < unequal_sigmas { :agree } else { :differ }
}

// A fault that lasts through a setup's time is in both halves, but isn't in the other setups.
pub fn first_contradicted(setups: [Count], criteria: Criteria) -> Size? {
  // The others contradict the setup that's returned, and none before it.
  claim if result is some(found) {
    found < setups.size and is_contradicted(setups[found], all_but(found, setups), criteria)
  }

  claim every setup in 0..(result else setups.size) {
    not is_contradicted(setups[setup], all_but(setup, setups), criteria)
  }

  // No chamber is lost because only one setup could see it.
  claim if result is some(found) {
    any setup, count in setups { setup != found and count.expected != 0.0 }
  }

  for setup, own in setups {
    if is_contradicted(own, all_but(setup, setups), criteria) { return setup }
  }

  none
}

fn is_contradicted(own: Count, others: Count, criteria: Criteria) -> Bool {
  // As with the halves, the 3 is README.md's.
  claim result
    == (F64(own.observed) / own.expected > F64(others.observed) / others.expected
      and chance.sigmas_apart(own.rate(), others.rate(), criteria.tolerance) >= 3.0
      and not is_excess(others, criteria.margin))

  // Others that expect nothing can't disagree.
  claim if others.expected == 0.0 { not result }

  own.rate().value() > others.rate().value()
    and chance.sigmas_apart(own.rate(), others.rate(), criteria.tolerance) >= unequal_sigmas
    and not is_excess(others, criteria.margin)
}

// These are added up afresh, since the whole less one setup's share could be just rounding error.
fn all_but(left_out: Int, setups: [Count]) -> Count {
  claim result.observed
    == setups.sum(count => count.observed) - (setups.get(left_out)?.observed else 0)
  claim result.expected == 0.0
    or any setup, count in setups { setup != left_out and count.expected != 0.0 }

  var total = Count {}
  for setup, count in setups {
    if setup != left_out { total = total.plus(count) }
  }

  total
}
