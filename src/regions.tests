import ./fixtures { bin_with }

// Each # is an excess, each dot is an ordinary bin, and a space wasn't examined.
fn region_sizes(picture: [Str]) -> List<Int> {
  var bins = List<Bin>()
  for row, line in picture {
    for column, mark in line.bytes {
      if mark != ' ' {
        bins.push(bin_with(column, row, if mark == '#' { (75, 75) } else { (50, 50) }, 100.0))
      }
    }
  }

  join(bins, 0.0).map(region => region.bins.size)
}

test "bins join across edges, but not corners, gaps or the two ends of a row" {
  expect region_sizes([]) == []
  expect region_sizes(["#.#", "###"]) == [5]
  expect region_sizes(["#.", ".#"]) == [1, 1]
  expect region_sizes(["## #", "#..."]) == [3, 1]
}

test "an excess starts at two standard deviations above the margin" {
  expect not is_excess(Count { observed: 120, expected: 100.0 }, 0.0)
  expect is_excess(Count { observed: 121, expected: 100.0 }, 0.0)
  expect not is_excess(Count { observed: 121, expected: 100.0 }, 0.02)
  expect not is_excess(Count { observed: 1, expected: 0.1 }, 0.0)
}

test "the chance of one bin is its own, and that of two has a closed form" {
  (a, b) = (bin_with(0, 0, (65, 65), 100.0), bin_with(1, 0, (70, 70), 100.0))
  (ln_a, ln_b) = (chance.ln_at_least(130, 100.0), chance.ln_at_least(140, 100.0))
  expect ln_chance_here(Area { bins: [a] }, 0.0).is_near(ln_a, 1e-9)

  ln_both = ln_a + ln_b + (1.0 + 2.0 * excess_chance.ln() - ln_a - ln_b).ln()
  expect ln_chance_here(Area { bins: [a, b] }, 0.0).is_near(ln_both, 1e-9)
}

// The model gives each excess its own label, and spreads the lower one across every shared edge.
test "regions match a plain model on any 8 by 4 picture" (marks: u32) {
  marked = List.filled_by(32, at => at).filter(at => ((Int(marks) >> at) & 1) == 1)
  var labels = copy marked
  for _ in marked {
    for i, a in marked {
      for j, b in marked {
        if (a % 8 - b % 8).abs() + (a / 8 - b / 8).abs() == 1 {
          labels[i] = min(labels[i], labels[j])
        }
      }
    }
  }

  var groups = Map<Int, List<Int>>()
  for i, at in marked { groups.get_or_insert(labels[i], []).push(at) }

  bins = List.filled_by(
    32,
    at => bin_with(at % 8, at / 8, if marked.has(at) { (75, 75) } else { (50, 50) }, 100.0),
  )
  found = join(bins, 0.0)
    .map(region => region.bins.map(bin => bin.cell.row * 8 + bin.cell.column).sorted())
  expect found == groups.values()
}

test "the least excess is one, and a track fewer isn't" (hundredths: u32, percent: u8) {
  expected = each(1e-100, 1e-6, 0.01) * F64(Int(hundredths) + 1)
  margin = F64(percent) / 100.0
  least = least_excess(expected, margin)
  expect is_excess(Count { observed: least, expected }, margin)
  expect not is_excess(Count { observed: least - 1, expected }, margin)
}

// With the margin, each half may expect 100 tracks, and the bin needs 230. By an exact sum, a count
// that's at least 105 is 11.23 above 100 on average.
test "a part's luck comes from what it needed, and is none if the rest was enough" {
  bins = [bin_with(0, 0, (125, 125), 100.0), bin_with(1, 0, (230, 230), 100.0)]
  expect luck_in(bins[..1], bin => bin.early, 1.0).is_near(11.23181035080391, 1e-9)
  expect luck_in(bins[1..], bin => bin.early, 1.0) == 0.0
  expect luck_in(bins, _ => Count {}, 1.0) == 0.0
}

// With the margin, the count may expect 80 tracks, and 100 with its luck.
test "luck adds just its own tracks to what's expected, whatever the margin" {
  expect not is_excess_beyond(20.0, Count { observed: 120, expected: 40.0 }, 1.0)
  expect is_excess_beyond(20.0, Count { observed: 121, expected: 40.0 }, 1.0)
}
