// The search for broad, faint chambers, whose bins needn't be excesses alone. Its patches are
// judged as regions are, but on raised counts.
import ./checks { Leeway, compare_halves, first_contradicted }
import ./counts { Area, Bin, Count }
import ./excesses
import ./findings { Criteria, Finding }
import ./grid { Cell }
import ./raises { Raise }
import ./squares

// Returns every patch, with the least likely first, if the criteria ask for them. `found` is the
// regions of the same bins.
pub fn ranked(
  examined: [Bin],
  found: [Finding],
  raised_by: [Raise],
  criteria: Criteria,
) -> List<Finding> {
  // A patch is made of examined bins, with their counts unraised.
  claim every patch in result {
    every bin in patch.area.bins { excesses.is_among(bin, examined) }
  }

  claim keep_apart(result, found)

  // Its chances and its halves come from its own bins, raised, and with no further margin.
  claim every patch in result {
    identical(
      patch.ln_chance_here,
      squares.ln_chance_of(raised_by_whole_views(patch.area, raised_by).whole()),
    )
      and criteria.broad is some(side)
      and identical(
        patch.ln_chance_anywhere,
        patch.ln_chance_here + F64(squares.examined_count(examined.size, side)).ln() + (2.0).ln(),
      )
      and patch.halves
        == compare_halves(raised_by_whole_views(patch.area, raised_by), :as_a_square, Leeway {
          margin: 0.0,
          tolerance: criteria.tolerance,
        })
  }

  spec no_leeway = Leeway { margin: 0.0, tolerance: 0.0 }
  spec views = views_without(significant_cells(found), examined, raised_by.size)

  // It's a candidate just when it's significant, its halves agree, and no setup is contradicted.
  claim every patch in result {
    (patch.verdict != :insignificant) == (patch.ln_chance_anywhere <= criteria.false_alarm.ln())
      and (patch.verdict == :candidate)
        == (patch.verdict != :insignificant
          and patch.halves == :agree
          and first_contradicted(
            raised_by_rest_of_views(patch.area, views, criteria.margin),
            no_leeway,
          ) is none)
  }

  // A setup is named just when it's all that keeps a patch from being a candidate.
  claim every patch in result {
    patch.lone_setup
      == if patch.verdict == :unconfirmed and patch.halves == :agree {
        first_contradicted(raised_by_rest_of_views(patch.area, views, criteria.margin), no_leeway)
      } else {
        none
      }
  }

  widest = criteria.broad else return []
  square_count = squares.examined_count(examined.size, widest)
  left_out = significant_cells(found)
  views_less_regions = views_without(left_out, examined, raised_by.size)
  squares.pick(examined, left_out, raised_by, widest)
    .map(patch => judge(patch, raised_by, views_less_regions, square_count, criteria))
}

// No bin is in two patches, or in both a patch and a region that's a candidate or unconfirmed.
pub spec fn keep_apart(patches: [Finding], found: [Finding]) -> Bool {
  (every cell: Cell { times_held(patches, cell) <= 1 }) and every finding in found {
    finding.verdict == :insignificant
      or every bin in finding.area.bins { times_held(patches, bin.cell) == 0 }
  }
}

spec fn times_held(patches: [Finding], cell: Cell) -> Int {
  excesses.times_in(patches.map(patch => patch.area), cell)
}

fn significant_cells(found: [Finding]) -> Set<Cell> {
  claim every finding in found {
    finding.verdict == :insignificant or every bin in finding.area.bins { result.has(bin.cell) }
  }

  var cells = Set<Cell>()
  for finding in found {
    if finding.verdict == :insignificant { continue }
    for bin in finding.area.bins { cells.add(bin.cell) }
  }

  cells
}

// The patch as its chance and its halves are judged.
fn raised_by_whole_views(patch: Area, raised_by: [Raise]) -> Area {
  Area { bins: patch.bins.map(bin => raises.apply(raised_by, bin)) }
}

// Each setup's count over its view, but for the bins that are left out.
fn views_without(left_out: Set<Cell>, examined: [Bin], setup_count: Size) -> List<Count> {
  var views = List.filled(setup_count, Count {})
  for bin in examined {
    if left_out.has(bin.cell) { continue }
    for setup, count in bin.setups { views[setup] = views[setup].plus(count) }
  }

  views
}

// Each setup's count in a patch, as it's compared with the others'. `views` include the patch.
fn raised_by_rest_of_views(patch: Area, views: [Count], margin: F64) -> List<Count> {
  own = patch.setups()
  List.filled_by(own.size, setup => raises.by_rest_of_view(views[setup], own[setup], margin))
}

fn judge(
  patch: Area,
  raised_by: [Raise],
  views: [Count],
  square_count: Int,
  criteria: Criteria,
) -> Finding {
  counts = raised_by_whole_views(patch, raised_by)
  ln_chance = squares.ln_chance_of(counts.whole())

  // Neither check gets the margin, which is already in the raised counts. Nor do the setups get the
  // tolerance, which could hide all of so faint an excess.
  findings.conclude(
    patch,
    ln_chance,
    ln_chance + F64(square_count).ln(),
    compare_halves(counts, :as_a_square, Leeway { tolerance: criteria.tolerance }),
    criteria,
    () => first_contradicted(raised_by_rest_of_views(patch, views, criteria.margin), Leeway {}),
  )
}
