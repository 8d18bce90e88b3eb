// What the searches for regions and for patches share: their criteria, and how a verdict is
// reached.
import ./checks { Halves, Leeway }
import ./counts { Area }
import ./split { Split }
import ./squares { Side }

// Each of the floats is a fraction, so 0.05 is 5%.
pub data Criteria {
  false_alarm: F64,      // How often a solid pyramid may give a candidate.
  margin: F64,           // How far the expected rates may be too low.
  tolerance: F64,        // How much a rate may really vary with time.
  broad: Side? = none,   // The widest square, if patches are searched for too.
  split: Split? = none,  // Where the halves are divided, if not near each setup's middle.
}

// If there are two searches, they share the false alarm rate, so each chance anywhere is doubled.
pub fn Criteria.ln_searches(self) -> F64 {
  if @broad is none { 0.0 } else { (2.0).ln() }
}

pub fn Criteria.leeway(self) -> Leeway {
  claim identical(result.margin, @margin) and identical(result.tolerance, @tolerance)

  Leeway { margin: @margin, tolerance: @tolerance }
}

pub table Verdict | label: Str {
  candidate       | "CANDIDATE"
  unconfirmed     | "unconfirmed"
  insignificant   | "may be chance"
}

// A region or a patch, with its verdict.
pub data Finding {
  area: Area,
  ln_chance_here: F64,
  ln_chance_anywhere: F64,  // This is an upper bound, so it may be above 0.
  halves: Halves,
  lone_setup: Size?,  // If it would be a candidate, the first setup that the others contradict.
  verdict: Verdict,
}

// Reaches the verdict on a region or a patch. `ln_chance_in_search` allows for all that its own
// search examined. `find_contradicted` compares the setups, and is called only if all else passes.
pub fn conclude(
  area: Area,
  ln_chance_here: F64,
  ln_chance_in_search: F64,
  halves: Halves,
  criteria: Criteria,
  find_contradicted: fn() -> Size?,
) -> Finding {
  ln_chance_anywhere = ln_chance_in_search + criteria.ln_searches()
  is_significant = ln_chance_anywhere <= criteria.false_alarm.ln()
  lone_setup = if is_significant and halves == :agree { find_contradicted() } else { none }
  verdict = verdict_for(is_significant, halves, lone_setup)
  Finding { area, ln_chance_here, ln_chance_anywhere, halves, lone_setup, verdict }
}

table verdict_for(is_significant: Bool, halves: Halves, lone_setup: Size?) -> Verdict {
  true  | :agree | none => :candidate
  true  | _      | _    => :unconfirmed
  false | _      | _    => :insignificant
}
