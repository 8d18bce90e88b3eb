// Takes a survey from its counted tracks to its ranked regions and patches.
import ./counts { Bin, Count }
import ./examined { bins_of, is_mapped_by }
import ./findings { Criteria, Finding }
import ./overlaps { Overlap }
import ./patches
import ./pool { Pool }
import ./raises { Raise }
import ./regions
import ./runs { Run }
import ./stability { Fault }
import ./survey { Survey, is_in_view }
import ./tally { Tally }
import ./uptime { hours }

// All that's printed comes from one of these, so its claims join up those of the steps.
pub type Analysis {
  pub readonly survey: Survey,
  pub readonly tally: Tally,
  pub readonly overlaps: List<Overlap>,  // These are only warned of.
  pub readonly criteria: Criteria,
  pub readonly faults: List<Fault?>,  // For each run.
  pub readonly pool: Pool,
  pub readonly whole_views: List<Count>,  // Each setup's kept tracks, over all of its bins.
  pub readonly examined: List<Bin>,
  pub readonly regions: List<Finding>,
  pub readonly patches: List<Finding>,
}
  // Every track that was read is in an examined bin, or under a rejection reason.
  claim @tally.tracks_read
    == @examined.sum(bin => bin.early.observed + bin.late.observed) + @pool.rejections.total()

  // The examined bins have the tracks and the working time of the kept runs, and no others.
  claim @pool.has_just_kept(@survey.rates, @survey.runs, @tally, @faults)
  claim @pool.divides_kept_by_setup(@survey.rates, @survey.runs, @tally, @faults)
  claim is_mapped_by(@pool, @examined, @survey.rates)

  // The halves follow the user's split.
  claim if @criteria.split is some(chosen) { @pool.is_cut_for(chosen, @survey.runs, @faults) }

  claim patches.keep_apart(@patches, @regions)

pub fn of(
  take survey: Survey,
  take tally: Tally,
  take overlaps: List<Overlap>,
  criteria: Criteria,
) -> Analysis {
  proved require is_in_view(tally, survey.rates, survey.runs)

  claim identical(result.survey, survey)
    and identical(result.tally, tally)
    and identical(result.criteria, criteria)

  // Of the criteria, only the tolerance decides which runs are kept.
  claim identical(result.faults, stability.faults(survey, tally, criteria.tolerance))

  // The regions are found among all of the examined bins.
  claim identical(result.regions, regions.ranked(result.examined, criteria))

  // So are the patches, if they're asked for, with each setup raised for its own whole view.
  claim identical(result.whole_views, whole_views_of(survey, tally, result.faults, result.pool))
  claim if criteria.broad is not none {
    identical(
      result.patches,
      patches.ranked(
        result.examined,
        result.regions,
        raises_of(result.whole_views, result.pool, criteria.margin),
        criteria,
      ),
    )
  } else {
    result.patches.is_empty()
  }

  faults = stability.faults(survey, tally, criteria.tolerance)
  pooled = pool.of(survey.rates, survey.runs, survey.parts, tally, faults, criteria.split)
  examined = bins_of(pooled, survey.rates)
  ranked = regions.ranked(examined, criteria)
  whole_views = whole_views_of(survey, tally, faults, pooled)
  raised_by = raises_of(whole_views, pooled, criteria.margin)
  broad = patches.ranked(examined, ranked, raised_by, criteria)

  Analysis {
    survey,
    tally,
    overlaps,
    criteria,
    faults,
    pool: pooled,
    whole_views,
    examined,
    regions: ranked,
    patches: broad,
  }
}

fn whole_views_of(survey: Survey, tally: Tally, faults: [Fault?], pooled: Pool) -> List<Count> {
  var views = List.filled_by(survey.rates.setups.size, setup => {
    worked = hours(pooled.early.worked[setup] + pooled.late.worked[setup])
    Count { expected: survey.rates.setups[setup].per_hour.sum() * worked }
  })

  for place, run in survey.runs {
    if faults[place] is none { views[run.setup].observed += tally.runs[place].in_view() }
  }

  views
}

fn raises_of(whole_views: [Count], pooled: Pool, margin: F64) -> List<Raise> {
  List.filled_by(whole_views.size, setup => {
    raises.of_whole_view(
      whole_views[setup],
      pooled.early.worked[setup],
      pooled.late.worked[setup],
      margin,
    )
  })
}

pub fn Analysis.kept_runs(self, setup: Size) -> List<Run> {
  var kept = List<Run>()
  for place, run in @survey.runs {
    if run.setup == setup and @faults[place] is none { kept.push(run) }
  }

  kept
}
