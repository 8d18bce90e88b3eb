import ./fixtures { bin_with }

// Each # is an excess, each dot is an ordinary bin, and a space wasn't examined.
fn region_sizes(picture: [Str]) -> List<Int> {
  var bins = List<Bin>()
  for row, line in picture {
    for column, mark in line.bytes {
      if mark != ' ' {
        bins.push(bin_with(column, row, if mark == '#' { (75, 75) } else { (50, 50) }, 100.0))
      }
    }
  }

  join(bins, 0.0).map(region => region.bins.size)
}

test "bins join across edges, but not corners, gaps or the two ends of a row" {
  expect region_sizes([]) == []
  expect region_sizes(["#.#", "###"]) == [5]
  expect region_sizes(["#.", ".#"]) == [1, 1]
  expect region_sizes(["## #", "#..."]) == [3, 1]
}

test "an excess starts at two standard deviations above the margin" {
  expect not is_excess(Count { observed: 120, expected: 100.0 }, 0.0)
  expect is_excess(Count { observed: 121, expected: 100.0 }, 0.0)
  expect not is_excess(Count { observed: 121, expected: 100.0 }, 0.02)
  expect not is_excess(Count { observed: 1, expected: 0.1 }, 0.0)
}

// The model gives each excess its own label, and spreads the lower one across every shared edge.
test "regions match a plain model on any 8 by 4 picture" (marks: u32) {
  marked = List.filled_by(32, at => at).filter(at => ((Int(marks) >> at) & 1) == 1)
  var labels = copy marked
  for _ in marked {
    for i, a in marked {
      for j, b in marked {
        if (a % 8 - b % 8).abs() + (a / 8 - b / 8).abs() == 1 {
          labels[i] = min(labels[i], labels[j])
        }
      }
    }
  }

  var groups = Map<Int, List<Int>>()
  for i, at in marked { groups.get_or_insert(labels[i], []).push(at) }

  bins = List.filled_by(
    32,
    at => bin_with(at % 8, at / 8, if marked.has(at) { (75, 75) } else { (50, 50) }, 100.0),
  )
  found = join(bins, 0.0)
    .map(region => region.bins.map(bin => bin.cell.row * 8 + bin.cell.column).sorted())
  expect found == groups.values()
}
