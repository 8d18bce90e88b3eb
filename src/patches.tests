import random
import ./checks { Halves }
import ./findings { Verdict }
import ./fixtures { bin_with, row_of, usual }
import ./regions

const broad = Criteria { ..usual, broad: 3 }

fn raise_of(fraction: F64) -> Raise {
  Raise { whole: fraction, early: fraction / 2.0, late: fraction / 2.0 }
}

// The right answer was summed term by term, in 80-digit arithmetic: 900 tracks for 750.
test "a patch's chance is from its raised count, and allows for the squares and the two searches" {
  bins = row_of(10, [(150, 150), (150, 150), (150, 150)])
  found =
    ranked(bins, [], [raise_of(0.25)], Criteria { ..usual, broad: 5, margin: each(0.0, 0.25) })
  expect found.size == 1
  expect found[0].ln_chance_here.is_near(-16.648626928829668, 1e-9)
  expect (found[0].ln_chance_anywhere - found[0].ln_chance_here).exp().is_near(40.0, 1e-9)
  expect found[0].area.whole() == Count { observed: 900, expected: 600.0 }
  expect found[0].verdict == :candidate
}

test "a patch leaves out a region that's a candidate or unconfirmed, and no other" {
  (middle, verdict, columns) = each(
    ((150, 150), Verdict.candidate, [0, 2][..]),
    ((100, 200), Verdict.unconfirmed, [0, 2][..]),
    ((120, 120), Verdict.insignificant, [0, 1, 2][..]),
  )
  bins = row_of(3, [(113, 113), middle, (113, 113)])
  found = regions.ranked(bins, broad)
  expect found.map(finding => finding.verdict) == [verdict]
  patches = ranked(bins, found, [raise_of(0.0)], broad)
  expect patches.map(patch => patch.area.bins.map(bin => bin.cell.column).sorted()) == [columns]
}

// One bin expects 160 tracks, which are raised to 200. The setups share them equally.
fn outcome(halves: (Int, Int), setups: [Int], criteria: Criteria) -> (Verdict, Halves, Size?) {
  counts = setups.map(observed => Count { observed, expected: 160.0 / F64(setups.size) })
  bins = [Bin { ..bin_with(0, 0, halves, 160.0), setups: counts }]
  patch = ranked(bins, [], setups.map(_ => raise_of(0.25)), criteria)[0]
  (patch.verdict, patch.halves, patch.lone_setup)
}

// For 100 tracks, 121 are an excess and 120 aren't.
test "each half has to clear its raised count, with no further margin" {
  criteria = Criteria { ..broad, margin: 0.25 }
  expect outcome(each((160, 120), (120, 160)), [280], criteria) == (:unconfirmed, :one_weak, none)
  expect outcome(each((160, 121), (121, 160)), [281], criteria) == (:candidate, :agree, none)
}

// These are the limits at which a region's halves differ.
test "the halves get the tolerance" {
  (tolerance, most) = each((0.0, 264), (0.05, 276), (0.5, 388))
  criteria = Criteria { ..broad, tolerance }
  expect outcome((200, most), [200 + most], criteria) == (:candidate, :agree, none)
  expect outcome((200, most + 1), [201 + most], criteria) == (:unconfirmed, :differ, none)
}

// Beside 120 tracks, 171 are 2.997 standard deviations away, and 172 are 3.05.
test "the setups get no tolerance, and the others back one up by clearing their raised count" {
  criteria = Criteria { ..broad, margin: 0.25, tolerance: each(0.0, 1.0) }
  expect outcome((145, 146), [120, 171], criteria) == (:candidate, :agree, none)
  expect outcome((146, 146), [120, 172], criteria) == (:unconfirmed, :agree, 1)
  expect outcome((210, 211), [121, 300], criteria) == (:candidate, :agree, none)
}

test "a setup is named only if it's all that keeps a patch from being a candidate" {
  expect outcome((100, 200), [100, 200], broad) == (:unconfirmed, :one_weak, none)
  expect outcome((121, 121), [50, 192], broad) == (:insignificant, :agree, none)
}

// A row of 40 bins. Each setup sees a stretch that has the first ten, and may have a faint excess
// in those, rates that are too low, and a noisy bin.
fn draw_row(edit rng: random.Rng) -> List<Bin> {
  var setups = List.filled(40, List<Count>())
  for _ in 0..3 {
    (seen, noisy) = (5 * rng.between(2, 8), rng.below(80))
    (faint, level) = (8 * rng.below(3), 2 * rng.below(2))
    for column, edit counts in setups {
      more = if column == noisy { 600 } else if column < 10 { faint } else { 0 }
      counts.push(
        if column < seen {
          Count { observed: 100 + level + more, expected: 100.0 }
        } else {
          Count {}
        }
      )
    }
  }

  bins = List.filled_by(40, column => {
    half = Count {
      observed: setups[column].sum(count => count.observed) / 2,
      expected: setups[column].sum(count => count.expected) / 2.0,
    }

    Bin { cell: Cell { column, row: 0 }, early: half, late: half, setups: setups[column] }
  })

  bins.filter(bin => bin.whole().expected > 0.0)
}

fn total_of(setup: Int, bins: [Bin]) -> Count {
  Count {
    observed: bins.sum(bin => bin.setups[setup].observed),
    expected: bins.sum(bin => bin.setups[setup].expected),
  }
}

test "each setup is raised for its view outside the patch and the significant regions" (seed: u64) {
  set_time_limit(120s)
  var rng = random.new(seed), upheld = 0, contradicted = 0
  for _ in 0..200 {
    (bins, margin) = (draw_row(edit rng), 0.01 * F64(rng.below(2)))
    criteria = Criteria { ..usual, false_alarm: 0.2, margin, broad: 11 }
    found = regions.ranked(bins, criteria)
    taken =
      found.filter(region => region.verdict != :insignificant).flat_map(region => region.area.bins)
    for patch in ranked(bins, found, List.filled(3, raise_of(margin)), criteria) {
      if patch.verdict == :insignificant or patch.halves != :agree { continue }
      outside = bins.filter(bin => not (taken.has(bin) or patch.area.bins.has(bin)))
      counts = List.filled_by(3, setup => {
        (own, rest) = (total_of(setup, patch.area.bins), total_of(setup, outside))
        ratio = if rest.expected < own.expected { 1.0 } else { rest.rate().value() }
        Count { ..own, expected: own.expected * max(1.0 + margin, ratio) }
      })

      lone = first_contradicted(counts, Leeway { margin: 0.0, tolerance: 0.0 })
      expect patch.lone_setup == lone
      if lone is none { upheld += 1 } else { contradicted += 1 }
    }
  }

  expect upheld > 0 and contradicted > 0
}
