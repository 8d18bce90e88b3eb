// Takes a survey from its counted tracks to its ranked regions.
import ./findings { Criteria, Finding }
import ./pool { Bin, Count, Pool }
import ./runs { Run }
import ./stability { Fault }
import ./tally { Tally }
import ./tracks { Survey }
import ./uptime { hours }

pub data Analysis {
  survey: Survey,
  tally: Tally,
  criteria: Criteria,
  faults: List<Fault?>,  // For each run.
  pool: Pool,
  examined: List<Bin>,
  findings: List<Finding>,
}

pub fn of(take survey: Survey, take tally: Tally, criteria: Criteria) -> Analysis {
  proved require tracks.is_in_view(tally, survey.rates, survey.runs)

  faults = stability.faults(survey, tally, criteria.tolerance)
  pooled = pool.of(survey.rates, survey.runs, tally, faults)
  examined = pooled.examined(survey.rates)
  ranked = findings.ranked(examined, criteria)
  Analysis { survey, tally, criteria, faults, pool: pooled, examined, findings: ranked }
}

// A setup's kept tracks, over all of its bins.
pub fn Analysis.whole_view(self, setup: Size) -> Count {
  var observed = 0
  for place, run in @survey.runs {
    if run.setup == setup and @faults[place] is none { observed += @tally.runs[place].slices.sum() }
  }

  worked = hours(@pool.early.worked[setup] + @pool.late.worked[setup])
  Count { observed, expected: @survey.rates.setups[setup].per_hour.sum() * worked }
}

pub fn Analysis.kept_runs(self, setup: Size) -> List<Run> {
  var kept = List<Run>()
  for place, run in @survey.runs {
    if run.setup == setup and @faults[place] is none { kept.push(run) }
  }

  kept
}
