// What the searches for regions and for patches share: their criteria, and how a verdict is
// reached.
import ./checks { Halves }
import ./counts { Area }
import ./split { Split }
import ./squares { Side }

// Each of the floats is a fraction, so 0.05 is 5%.
pub data Criteria {
  false_alarm: F64,      // How often a solid pyramid may give a candidate.
  margin: F64,           // How far the expected rates may be too low.
  tolerance: F64,        // How much a rate may really vary with time.
  broad: Side? = none,   // The widest square, if patches are searched for too.
  split: Split? = none,  // Where the halves are divided, if not near each setup's middle.
}

// If there are two searches, they share the false alarm rate, so each chance anywhere is doubled.
pub fn Criteria.ln_searches(self) -> F64 {
  if @broad is none { 0.0 } else { (2.0).ln() }
}

pub table Verdict | label: Str {
  candidate       | "CANDIDATE"
  unconfirmed     | "unconfirmed"
  insignificant   | "may be chance"
}

// A region or a patch, with its verdict.
pub data Finding {
  area: Area,
  ln_chance_here: F64,
  ln_chance_anywhere: F64,  // This is an upper bound, so it may be above 0.
  halves: Halves,
  lone_setup: Size?,  // If it would be a candidate, the first setup that the others contradict.
  verdict: Verdict,
}

pub table verdict_for(is_significant: Bool, halves: Halves, lone_setup: Size?) -> Verdict {
  true  | :agree | none => :candidate
  true  | _      | _    => :unconfirmed
  false | _      | _    => :insignificant
}
