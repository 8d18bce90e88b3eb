// Ranks the regions, allows for how many others could have turned up, and checks the halves.
import ./chance
import ./pool { Bin, Count }
import ./regions { Region }

// Each of these is a fraction, so 0.05 is 5%.
pub data Criteria {
  false_alarm: F64,  // How often a solid pyramid may give a candidate.
  margin: F64,       // How far the expected rates may be too low.
  tolerance: F64,    // How much a rate may really vary with time.
}

pub table Halves | label: Str {
  agree          | "in both"
  one_weak       | "not in both"
  differ         | "unequal"
}

pub table Verdict | label: Str {
  candidate       | "CANDIDATE"
  unconfirmed     | "unconfirmed"
  insignificant   | "may be chance"
}

pub data Finding {
  region: Region,
  ln_chance_here: F64,
  ln_chance_anywhere: F64,  // This is an upper bound, so it may be above 0.
  halves: Halves,
  verdict: Verdict,
}

// Returns every region of the examined bins, with the least likely first.
pub fn ranked(examined: [Bin], criteria: Criteria) -> List<Finding> {
  // A candidate's chance is within the limit even when it's multiplied by the number of directions
  // examined, and by the allowance for its shape.
  claim every finding in result {
    (finding.verdict == :candidate)
      == (finding.halves == :agree
        and finding.ln_chance_here
            + F64(examined.size).ln()
            + ln_shape_allowance(finding.region.bins.size)
          <= criteria.false_alarm.ln())
  }

  // Its chances and its halves come from its own region's counts, by the criteria that were given.
  claim every finding in result {
    identical(finding.ln_chance_here, finding.region.ln_chance_here(criteria.margin))
      and identical(
        finding.ln_chance_anywhere,
        finding.ln_chance_here
          + F64(examined.size).ln()
          + ln_shape_allowance(finding.region.bins.size),
      )
      and finding.halves == compare_halves(finding.region.early(), finding.region.late(), criteria)
  }

  // They're ranked by their chance anywhere.
  claim every later in 0..result.size {
    every earlier in 0..later {
      not (result[later].ln_chance_anywhere < result[earlier].ln_chance_anywhere)
    }
  }

  // Each region is judged once.
  claim is_permutation(
    result.map(finding => finding.region),
    regions.join(examined, criteria.margin),
  )

  joined = regions.join(examined, criteria.margin)
  var findings = joined.map(region => judge(region, examined.size, criteria))
  spec unsorted = findings
  prove identical(unsorted.map(finding => finding.region), joined)

  findings.sort_by(finding => finding.ln_chance_anywhere)
  findings
}

// A region of k bins could have begun at any of the directions, in any of its shapes. Multiplying
// its chance by both counts bounds the chance of one as strong anywhere (Bonferroni's bound).
fn judge(region: Region, directions: Size, criteria: Criteria) -> Finding {
  ln_chance_here = region.ln_chance_here(criteria.margin)
  ln_chance_anywhere = ln_chance_here + F64(directions).ln() + ln_shape_allowance(region.bins.size)
  halves = compare_halves(region.early(), region.late(), criteria)
  verdict = verdict_for(ln_chance_anywhere <= criteria.false_alarm.ln(), halves)
  Finding { region, ln_chance_here, ln_chance_anywhere, halves, verdict }
}

table verdict_for(is_significant: Bool, halves: Halves) -> Verdict {
  true  | :agree => :candidate
  true  | _      => :unconfirmed
  false | _      => :insignificant
}

// How many shapes of 1 to 10 bins there are (the fixed polyominoes).
const shape_counts = [1, 2, 6, 19, 63, 216, 760, 2725, 9910, 36_446]

// There are fewer than this to the power k shapes of k bins (Klarner and Rivest, 1973).
const shape_growth = 4.65

// Regions of k bins get 1 / (k (k + 1)) of the false alarm rate, which adds up to 1 over all sizes,
// and their shapes share that equally.
fn ln_shape_allowance(size: Size) -> F64 {
  ln_shapes = if size <= shape_counts.size {
    F64(shape_counts[size - 1]).ln()
  } else {
    F64(size) * shape_growth.ln()
  }

  ln_shapes + (F64(size) * F64(size + 1)).ln()
}

const unequal_sigmas = 3.0

// A chamber is there all the time, so it should be an excess in each half, and about as large.
fn compare_halves(early: Count, late: Count, criteria: Criteria) -> Halves {
  claim (result != :one_weak)
    == (regions.is_excess(early, criteria.margin) and regions.is_excess(late, criteria.margin))

  // The 3 is README.md's, and is written out so that it doesn't follow a change to the constant.
  claim if result != :one_weak {
    (result == :agree) == (chance.sigmas_apart(early.rate(), late.rate(), criteria.tolerance) < 3.0)
  }

  if not (regions.is_excess(early, criteria.margin) and regions.is_excess(late, criteria.margin)) {
    return :one_weak
  }

  sigmas = chance.sigmas_apart(early.rate(), late.rate(), criteria.tolerance)
  if sigmas < unequal_sigmas { :agree } else { :differ }
}
