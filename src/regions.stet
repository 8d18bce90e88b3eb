// The search for regions, whose bins are each an excess. It ranks them, and allows for how many
// others could have turned up.
import ./chance
import ./checks { compare_halves, first_contradicted }
import ./counts { Area, Bin }
import ./excesses { excess_chance, ln_chance_of }
import ./findings { Criteria, Finding }

// Returns every region of the examined bins, with the least likely first.
pub fn ranked(examined: [Bin], criteria: Criteria) -> List<Finding> {
  // A candidate's chance is within the limit even when it's multiplied by the number of directions
  // examined, by the allowance for its shape, and by the number of searches.
  claim every finding in result {
    (finding.verdict == :candidate)
      == (finding.halves == :agree
        and first_contradicted(finding.area.setups(), criteria.leeway()) is none
        and finding.ln_chance_here
            + F64(examined.size).ln()
            + ln_shape_allowance(finding.area.bins.size)
            + criteria.ln_searches()
          <= criteria.false_alarm.ln())
  }

  // Its chances and its halves come from its own region's counts, by the criteria that were given.
  claim every finding in result {
    identical(finding.ln_chance_here, ln_chance_here(finding.area, criteria.margin))
      and identical(
        finding.ln_chance_anywhere,
        finding.ln_chance_here
          + F64(examined.size).ln()
          + ln_shape_allowance(finding.area.bins.size)
          + criteria.ln_searches(),
      )
      and finding.halves == compare_halves(finding.area, :bin_by_bin, criteria.leeway())
  }

  // A setup is named just when it's all that keeps a region from being a candidate.
  claim every finding in result {
    finding.lone_setup
      == if finding.verdict == :unconfirmed and finding.halves == :agree {
        first_contradicted(finding.area.setups(), criteria.leeway())
      } else {
        none
      }
  }

  // They're ranked by their chance anywhere.
  claim every later in 0..result.size {
    every earlier in 0..later {
      not (result[later].ln_chance_anywhere < result[earlier].ln_chance_anywhere)
    }
  }

  // Each region is judged once.
  claim is_permutation(
    result.map(finding => finding.area),
    excesses.join(examined, criteria.margin),
  )

  joined = excesses.join(examined, criteria.margin)
  var found = joined.map(region => judge(region, examined.size, criteria))
  spec unsorted = found
  prove identical(unsorted.map(finding => finding.area), joined)

  found.sort_by(finding => finding.ln_chance_anywhere)
  found
}

// A region of k bins could have begun at any of the directions, in any of its shapes. Multiplying
// its chance by both counts bounds the chance of one as strong anywhere (Bonferroni's bound).
fn judge(region: Area, directions: Size, criteria: Criteria) -> Finding {
  ln_chance = ln_chance_here(region, criteria.margin)
  findings.conclude(
    region,
    ln_chance,
    ln_chance + F64(directions).ln() + ln_shape_allowance(region.bins.size),
    compare_halves(region, :bin_by_bin, criteria.leeway()),
    criteria,
    () => first_contradicted(region.setups(), criteria.leeway()),
  )
}

// The chance that solid stone makes every one of these very bins an excess, with a product of their
// chances as small as this. It's a truncated form of Fisher's method: given that k bins are
// excesses, the logarithms of how far they pass the threshold add up to at most a gamma variable of
// shape k. The chance of the summed count wouldn't do, since it forgets that each bin had to pass
// alone.
pub fn ln_chance_here(region: Area, margin: F64) -> F64 {
  beyond = region.bins.sum(bin => excess_chance.ln() - ln_chance_of(bin.whole(), margin))
  F64(region.bins.size) * excess_chance.ln() + chance.ln_at_most(region.bins.size - 1, beyond)
}

// How many shapes of 1 to 10 bins there are (the fixed polyominoes).
const shape_counts = [1, 2, 6, 19, 63, 216, 760, 2725, 9910, 36_446]

// There are fewer than this to the power k shapes of k bins (Klarner and Rivest, 1973).
const shape_growth = 4.65

// Regions of k bins get 1 / (k (k + 1)) of the false alarm rate, which adds up to 1 over all sizes,
// and their shapes share that equally.
fn ln_shape_allowance(size: Size) -> F64 {
  ln_shapes = if size <= shape_counts.size {
    F64(shape_counts[size - 1]).ln()
  } else {
    F64(size) * shape_growth.ln()
  }

  ln_shapes + (F64(size) * F64(size + 1)).ln()
}
