import random
import ./checks { Halves }
import ./counts { Count }
import ./findings { Verdict }
import ./fixtures { bin_with, row_of, usual }
import ./grid { Cell }

fn outcomes(
  size: Size,
  counts: [(Int, Int)],
  criteria: Criteria = usual,
) -> List<(Verdict, Halves)> {
  ranked(row_of(size, counts), criteria).map(finding => (finding.verdict, finding.halves))
}

test "the same excess is a candidate among 10 directions, and not among 10,000" {
  expect outcomes(10, [(133, 133)]) == [(:candidate, :agree)]
  expect outcomes(10_000, [(133, 133)]) == [(:insignificant, :agree)]
}

test "with a search for patches too, a region's chance anywhere is doubled before its verdict" {
  bins = row_of(10, [(133, 133)])
  alone = ranked(bins, usual)[0]
  criteria = Criteria { ..usual, false_alarm: 1.5 * alone.ln_chance_anywhere.exp() }
  shared = ranked(bins, Criteria { ..criteria, broad: each(3, 51) })[0]
  expect shared.ln_chance_here == alone.ln_chance_here
  expect (shared.ln_chance_anywhere - alone.ln_chance_anywhere).exp().is_near(2.0, 1e-9)
  expect (ranked(bins, criteria)[0].verdict, shared.verdict) == (:candidate, :insignificant)
}

test "an excess that comes and goes isn't a candidate, however strong" {
  expect outcomes(10, [each((900, 100), (100, 900))]) == [(:unconfirmed, :one_weak)]
  expect outcomes(10, [each((900, 140), (140, 900))]) == [(:unconfirmed, :differ)]
}

test "the chance of one bin is its own, and that of two has a closed form" {
  (a, b) = (bin_with(0, 0, (65, 65), 100.0), bin_with(1, 0, (70, 70), 100.0))
  (ln_a, ln_b) = (chance.ln_at_least(130, 100.0), chance.ln_at_least(140, 100.0))
  expect ln_chance_here(Area { bins: [a] }, 0.0).is_near(ln_a, 1e-9)

  ln_both = ln_a + ln_b + (1.0 + 2.0 * excess_chance.ln() - ln_a - ln_b).ln()
  expect ln_chance_here(Area { bins: [a, b] }, 0.0).is_near(ln_both, 1e-9)
}

// The right answers were summed term by term, in 80-digit arithmetic, for 220 tracks in a bin.
test "a region's chance is measured from its rates plus the margin" {
  criteria = Criteria { ..usual, margin: 0.1 }
  found = ranked(row_of(10, [(150, 150), (100, 100), (150, 150), (140, 140)]), criteria)
  expect found.size == 2
  expect found[0].ln_chance_here.is_near(-22.371585254109816, 1e-9)
  expect found[1].ln_chance_here.is_near(-15.527329688663236, 1e-9)
  expect outcomes(10, [(133, 133)], criteria) == [(:insignificant, :agree)]
  expect outcomes(10, [(122, 122)], criteria) == []
}

// Chance gives 131 tracks for 110 with probability 0.0278, and 132 with 0.0226.
test "each half has to clear the margin by itself" {
  criteria = Criteria { ..usual, margin: 0.1 }
  expect outcomes(10, [each((185, 131), (131, 185))], criteria) == [(:unconfirmed, :one_weak)]
  expect outcomes(10, [each((185, 132), (132, 185))], criteria) == [(:candidate, :agree)]
}

fn halves_of_sixteen(early: Int, late: Int) -> List<Halves> {
  outcomes(20, List.filled(16, each((early, late), (late, early)))).map(outcome => outcome.1)
}

// A bin needs 230 tracks to be picked. Over 16 bins, 122 and 114 are 2.08 standard deviations
// apart, and 122 and 115 are 1.82.
test "a half has to clear its luck from two standard deviations below the other" {
  expect halves_of_sixteen(115, 115) == [:agree]
  expect halves_of_sixteen(122, 115) == [:agree]
  expect halves_of_sixteen(122, 114) == [:one_weak]
}

// By exact sums, the weaker half's chance with its luck is 0.0231 for 113, and 0.0089 for 114.
test "a weaker half stands if it's an excess beyond its luck" {
  expect halves_of_sixteen(130, 113) == [:one_weak]
  expect halves_of_sixteen(130, 114) == [:agree]
}

// Beside 200 tracks, `most` is 2.96 to 3 standard deviations beyond the tolerance, and one more
// track makes it 3 to 3.03.
test "the halves differ from three standard deviations beyond the tolerance" {
  (tolerance, most) = each((0.0, 264), (0.05, 276), (0.5, 388))
  criteria = Criteria { ..usual, tolerance }
  expect outcomes(10, [each((200, most), (most, 200))], criteria) == [(:candidate, :agree)]
  expect outcomes(10, [each((200, most + 1), (most + 1, 200))], criteria)
    == [(:unconfirmed, :differ)]
}

test "halves of unequal length are compared by their rates, over the whole region" {
  bins = [(0, 200, 350), (1, 100, 550)].map(((column, early, late)) => Bin {
    cell: Cell { column, row: 0 },
    early: Count { observed: early, expected: 100.0 },
    late: Count { observed: late, expected: 300.0 },
    setups: [],
  })

  expect ranked(bins, usual).map(finding => finding.verdict) == [:candidate]
}

test "a broad region outranks a sharper bin, and ties keep the grid's order" {
  lone = (133, 133)
  broad = (122, 122)
  plain = (100, 100)
  found = ranked(row_of(20, [lone, plain, lone, plain, broad, broad, broad, broad]), usual)
  expect found.map(finding => finding.area.bins[0].cell.column) == [4, 0, 2]
}

test "a region pays for its size and its shapes" {
  expect ln_shape_allowance(1).exp().is_near(2.0, 1e-9)
  expect ln_shape_allowance(4).exp().is_near(19.0 * 20.0, 1e-9)
  expect ln_shape_allowance(11).exp() >= 135_268.0 * 132.0
}

test "the table of shapes agrees with growing them a bin at a time" {
  set_time_limit(120s)
  var shapes: List<List<(Int, Int)>> = [[(0, 0)]]
  for size in 1..=shape_counts.size {
    if size > 1 { shapes = grown(shapes) }
    expect shapes.size == shape_counts[size - 1]
    expect ln_shape_allowance(size).is_near(F64(shapes.size * size * (size + 1)).ln(), 1e-9)
  }
}

// Nobody has counted the shapes of large regions, so the allowance has to cover a proved bound.
// This is Klarner and Rivest's, to the digits that they published.
test "past the table, a region pays for as many shapes as there could be, and hardly more" {
  for size in shape_counts.size + 1..=100_000 {
    ln_shapes = ln_shape_allowance(size) - F64(size * (size + 1)).ln()
    expect 4.649551 <= (ln_shapes / F64(size)).exp() <= 4.651
  }
}

fn grown(shapes: [List<(Int, Int)>]) -> List<List<(Int, Int)>> {
  var found = Set<List<(Int, Int)>>()
  for shape in shapes {
    for (x, y) in shape {
      for added in [(x - 1, y), (x + 1, y), (x, y - 1), (x, y + 1)] {
        if shape.has(added) { continue }
        cells = (shape + [added]).sorted()
        found.add(cells.map(((u, v)) => (u - cells[0].0, v - cells[0].1)))
      }
    }
  }

  found.keys()
}

// Knuth's method, which shares nothing with the code's tails.
fn drawn(edit rng: random.Rng, expected: F64) -> Count {
  floor = (-expected).exp()
  var observed = 0, product = rng.float()
  while product > floor {
    observed += 1
    product *= rng.float()
  }

  Count { observed, expected }
}

// The limit is loose so that alarms are common enough to count. The halves and the setups are left
// out, as they can only lower the count.
test "solid pyramids raise an alarm no more often than the limit, but nearly as often" {
  set_time_limit(120s)
  criteria = Criteria { ..usual, false_alarm: 0.2 }
  var rng = random.new(1), alarms = 0
  for _ in 0..1000 {
    var bins = List<Bin>()
    for at in 0..100 {
      expected = 0.5 + F64(at) / 3.0
      cell = Cell { column: at % 10, row: at / 10 }
      (early, late) = (drawn(edit rng, expected), drawn(edit rng, expected))
      bins.push(Bin { cell, early, late, setups: [] })
    }

    if ranked(bins, criteria).any(finding => finding.verdict != :insignificant) { alarms += 1 }
  }

  expect 50 <= alarms <= 200
}

// The chance that solid stone makes one given row of bins a significant region. That's far too rare
// to wait for, so each count is drawn from the excesses alone, and weighted by its true chance over
// the chance of drawing it (importance sampling).
fn alarm_chance(size: Size, expected: F64, directions: Size, criteria: Criteria) -> F64 {
  mean = expected * (1.0 + criteria.margin)  // The rates are as far too low as they may be.
  var exactly: List<F64> = [(-mean).exp()], least = 0
  for count in 1..4000 { exactly.push(exactly[count - 1] * mean / F64(count)) }
  while not excesses.is_excess(Count { observed: least, expected }, criteria.margin) { least += 1 }

  // Each count is drawn `ratio` times as often as the one below. Small regions need higher ones.
  ratio = (-1.0 / (mean.sqrt() * max(3.0 / F64(size), 0.4))).exp()
  draws = 10_000
  var rng = random.new(1), sum = 0.0
  for _ in 0..draws {
    var bins = List<Bin>(), weight = 1.0
    for column in 0..size {
      above = ((1.0 - rng.float()).ln() / ratio.ln()).floor()
      observed = least + (above.to_int() else panic("the draw is finite"))
      weight *= exactly[observed] / ((1.0 - ratio) * ratio.pow(above))
      bins.push(Bin {
        cell: Cell { column, row: 0 },
        early: Count { observed, expected },
        late: Count {},
        setups: [],
      })
    }

    if judge(Area { bins }, directions, criteria).verdict != :insignificant { sum += weight }
  }

  sum / F64(draws)
}

// test/false_alarms.stet counts whole pyramids, whose few alarms come mostly from single bins. This
// stops at 8 bins, since chance makes such regions too seldom to matter even if all are
// significant.
test "at 0.001 on 10,000 bins, regions of each size keep within their share of false alarms" {
  set_time_limit(120s)
  (size, shapes) = each((1, 1), (2, 2), (3, 6), (4, 19), (5, 63), (6, 216), (7, 760), (8, 2725))
  (expected, margin) = each((150.0, 0.0), (500.0, 0.03))
  alarms =
    10_000.0 * F64(shapes) * alarm_chance(size, expected, 10_000, Criteria { ..usual, margin })
  share = 0.001 / F64(size * (size + 1))
  expect alarms <= share

  // Counts are whole numbers, so some of a share goes unused, and more of it with each bin.
  if size <= 3 { expect alarms >= share / 2.0 }
}
