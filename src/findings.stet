// Ranks the regions, allows for how many others could have turned up, and checks them in the halves
// and between the setups.
import ./chance
import ./counts { Area, Bin, Count }
import ./regions
import ./split { Split }
import ./squares { Side }

// Each of the floats is a fraction, so 0.05 is 5%.
pub data Criteria {
  false_alarm: F64,      // How often a solid pyramid may give a candidate.
  margin: F64,           // How far the expected rates may be too low.
  tolerance: F64,        // How much a rate may really vary with time.
  broad: Side? = none,   // The widest square, if patches are searched for too.
  split: Split? = none,  // Where the halves are divided, if not near each setup's middle.
}

// If there are two searches, they share the false alarm rate, so each chance anywhere is doubled.
pub fn Criteria.ln_searches(self) -> F64 {
  if @broad is none { 0.0 } else { (2.0).ln() }
}

pub table Halves | label: Str {
  agree          | "in both"
  one_weak       | "not in both"
  differ         | "unequal"
}

pub table Verdict | label: Str {
  candidate       | "CANDIDATE"
  unconfirmed     | "unconfirmed"
  insignificant   | "may be chance"
}

// A region or a patch, with its verdict.
pub data Finding {
  area: Area,
  ln_chance_here: F64,
  ln_chance_anywhere: F64,  // This is an upper bound, so it may be above 0.
  halves: Halves,
  lone_setup: Size?,  // If it would be a candidate, the first setup that the others contradict.
  verdict: Verdict,
}

// Returns every region of the examined bins, with the least likely first.
pub fn ranked(examined: [Bin], criteria: Criteria) -> List<Finding> {
  // A candidate's chance is within the limit even when it's multiplied by the number of directions
  // examined, by the allowance for its shape, and by the number of searches.
  claim every finding in result {
    (finding.verdict == :candidate)
      == (finding.halves == :agree
        and first_contradicted(finding.area.setups(), criteria) is none
        and finding.ln_chance_here
            + F64(examined.size).ln()
            + ln_shape_allowance(finding.area.bins.size)
            + criteria.ln_searches()
          <= criteria.false_alarm.ln())
  }

  // Its chances and its halves come from its own region's counts, by the criteria that were given.
  claim every finding in result {
    identical(finding.ln_chance_here, regions.ln_chance_here(finding.area, criteria.margin))
      and identical(
        finding.ln_chance_anywhere,
        finding.ln_chance_here
          + F64(examined.size).ln()
          + ln_shape_allowance(finding.area.bins.size)
          + criteria.ln_searches(),
      )
      and finding.halves
        == if has_lucky_half(finding.area, criteria.margin) {
          :one_weak
        } else {
          compare_halves(finding.area.early(), finding.area.late(), criteria)
        }
  }

  // A setup is named just when it's all that keeps a region from being a candidate.
  claim every finding in result {
    finding.lone_setup
      == if finding.verdict == :unconfirmed and finding.halves == :agree {
        first_contradicted(finding.area.setups(), criteria)
      } else {
        none
      }
  }

  // They're ranked by their chance anywhere.
  claim every later in 0..result.size {
    every earlier in 0..later {
      not (result[later].ln_chance_anywhere < result[earlier].ln_chance_anywhere)
    }
  }

  // Each region is judged once.
  claim is_permutation(result.map(finding => finding.area), regions.join(examined, criteria.margin))

  joined = regions.join(examined, criteria.margin)
  var findings = joined.map(region => judge(region, examined.size, criteria))
  spec unsorted = findings
  prove identical(unsorted.map(finding => finding.area), joined)

  findings.sort_by(finding => finding.ln_chance_anywhere)
  findings
}

// A region of k bins could have begun at any of the directions, in any of its shapes. Multiplying
// its chance by both counts bounds the chance of one as strong anywhere (Bonferroni's bound).
fn judge(region: Area, directions: Size, criteria: Criteria) -> Finding {
  ln_chance_here = regions.ln_chance_here(region, criteria.margin)
  ln_chance_anywhere = ln_chance_here
    + F64(directions).ln()
    + ln_shape_allowance(region.bins.size)
    + criteria.ln_searches()
  halves = if has_lucky_half(region, criteria.margin) {
    Halves.one_weak
  } else {
    compare_halves(region.early(), region.late(), criteria)
  }

  is_significant = ln_chance_anywhere <= criteria.false_alarm.ln()
  lone_setup = if is_significant and halves == :agree {
    first_contradicted(region.setups(), criteria)
  } else {
    none
  }

  verdict = verdict_for(is_significant, halves, lone_setup)
  Finding { area: region, ln_chance_here, ln_chance_anywhere, halves, lone_setup, verdict }
}

pub table verdict_for(is_significant: Bool, halves: Halves, lone_setup: Size?) -> Verdict {
  true  | :agree | none => :candidate
  true  | _      | _    => :unconfirmed
  false | _      | _    => :insignificant
}

// How many shapes of 1 to 10 bins there are (the fixed polyominoes).
const shape_counts = [1, 2, 6, 19, 63, 216, 760, 2725, 9910, 36_446]

// There are fewer than this to the power k shapes of k bins (Klarner and Rivest, 1973).
const shape_growth = 4.65

// Regions of k bins get 1 / (k (k + 1)) of the false alarm rate, which adds up to 1 over all sizes,
// and their shapes share that equally.
fn ln_shape_allowance(size: Size) -> F64 {
  ln_shapes = if size <= shape_counts.size {
    F64(shape_counts[size - 1]).ln()
  } else {
    F64(size) * shape_growth.ln()
  }

  ln_shapes + (F64(size) * F64(size + 1)).ln()
}

const weaker_sigmas = 2.0

// Whether one half is weaker than the other, and no more than the luck of picking the bins would
// make it. Picking lifts both halves alike, so it can't hide that they differ. The tolerance could.
fn has_lucky_half(region: Area, margin: F64) -> Bool {
  (early, late) = (region.early(), region.late())
  if chance.sigmas_apart(early.rate(), late.rate(), 0.0) < weaker_sigmas { return false }

  is_early = early.rate().value() < late.rate().value()
  luck = regions.luck_in(region.bins, bin => if is_early { bin.early } else { bin.late }, margin)
  not regions.is_excess_beyond(luck, if is_early { early } else { late }, margin)
}

const unequal_sigmas = 3.0

// A chamber is there all the time, so it should be an excess in each half, and about as large.
pub fn compare_halves(early: Count, late: Count, criteria: Criteria) -> Halves {
  claim (result != :one_weak)
    == (regions.is_excess(early, criteria.margin) and regions.is_excess(late, criteria.margin))

  // The 3 is README.md's, and is written out so that it doesn't follow a change to the constant.
  claim if result != :one_weak {
    (result == :agree) == (chance.sigmas_apart(early.rate(), late.rate(), criteria.tolerance) < 3.0)
  }

  if not (regions.is_excess(early, criteria.margin) and regions.is_excess(late, criteria.margin)) {
    return :one_weak
  }

  sigmas = chance.sigmas_apart(early.rate(), late.rate(), criteria.tolerance)
  if sigmas < unequal_sigmas { :agree } else { :differ }
}

// A fault that lasts through a setup's time is in both halves, but isn't in the other setups.
pub fn first_contradicted(setups: [Count], criteria: Criteria) -> Size? {
  // The others contradict the setup that's returned, and none before it.
  claim if result is some(found) {
    found < setups.size and is_contradicted(setups[found], all_but(found, setups), criteria)
  }

  claim every setup in 0..(result else setups.size) {
    not is_contradicted(setups[setup], all_but(setup, setups), criteria)
  }

  // No chamber is lost because only one setup could see it.
  claim if result is some(found) {
    any setup, count in setups { setup != found and count.expected != 0.0 }
  }

  for setup, own in setups {
    if is_contradicted(own, all_but(setup, setups), criteria) { return setup }
  }

  none
}

fn is_contradicted(own: Count, others: Count, criteria: Criteria) -> Bool {
  // As with the halves, the 3 is README.md's.
  claim result
    == (F64(own.observed) / own.expected > F64(others.observed) / others.expected
      and chance.sigmas_apart(own.rate(), others.rate(), criteria.tolerance) >= 3.0
      and not regions.is_excess(others, criteria.margin))

  // Others that expect nothing can't disagree.
  claim if others.expected == 0.0 { not result }

  own.rate().value() > others.rate().value()
    and chance.sigmas_apart(own.rate(), others.rate(), criteria.tolerance) >= unequal_sigmas
    and not regions.is_excess(others, criteria.margin)
}

// These are added up afresh, since the whole less one setup's share could be just rounding error.
fn all_but(left_out: Int, setups: [Count]) -> Count {
  claim result.observed
    == setups.sum(count => count.observed) - (setups.get(left_out)?.observed else 0)
  claim result.expected == 0.0
    or any setup, count in setups { setup != left_out and count.expected != 0.0 }

  var total = Count {}
  for setup, count in setups {
    if setup != left_out { total = total.plus(count) }
  }

  total
}
