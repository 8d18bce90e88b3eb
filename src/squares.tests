import random
import ./chance
import ./fixtures { bin_with }

const unraised = [Raise { whole: 0.0, early: 0.0, late: 0.0 }]

// Each bin expects 10 tracks. A dot has 10, a # has 30, an x has 30 but is left out, and a space
// wasn't examined. The first line is the southmost. In the answer, a patch's bins have its rank.
fn picked(picture: [Str], widest: Side) -> List<Text> {
  var bins = List<Bin>(), left_out = Set<Cell>()
  for row, line in picture {
    for column, mark in line.bytes {
      if mark != ' ' {
        bins.push(bin_with(column, row, if mark == '.' { (5, 5) } else { (15, 15) }, 10.0))
      }

      if mark == 'x' { left_out.add(Cell { column, row }) }
    }
  }

  patches = pick(bins, left_out, unraised, widest)
  List.filled_by(picture.size, row => {
    marks = List.filled_by(picture[row].size, column => {
      place = patches.find_where(patch => patch.bins.any(bin => bin.cell == Cell { column, row }))
      if place is some(at) { "{at + 1}" } else { "{picture[row][column..column + 1]}" }
    })

    marks.join("")
  })
}

test "a square is as wide as the excess, up to the widest" {
  expect picked([], 3) == []
  expect picked([".....", "....."], 5) == [".....", "....."]
  expect picked([".#####."], each(5, 7, 51)) == [".11111."]
  expect picked([".#####."], 3) == [".111222"]
}

test "a side is measured across gaps, and a center may be left out" {
  expect picked(["#. .#"], 5) == ["11 22"]
  expect picked(["#x#"], 3) == ["1x1"]
  expect picked(["xxx"], 3) == ["xxx"]
}

test "squares that meet only in a bin that neither holds are both patches" {
  expect picked([each("##x##", "## ##")], 3)[0].replace("x", " ") == "11 22"
}

test "in a tie, the smaller side goes first, and then the south, and then the west" {
  expect picked(["# # #   ###", "xxxxx      "], 5) == ["2 2 2   111", "xxxxx      "]
  expect picked(["    #", "     ", "#   #"], 3) == ["    1", "     ", "2   3"]
}

// Added up from the center, one of these rows expects 0.6 tracks and the other 0.6000000000000001.
test "the order of adding up doesn't decide a tie" {
  (south, north) = each(([0.1, 0.2, 0.3], [0.3, 0.2, 0.1]), ([0.3, 0.2, 0.1], [0.1, 0.2, 0.3]))
  bins = List.filled_by(3, at => bin_with(at, 0, (2, 0), south[at]))
    + List.filled_by(3, at => bin_with(at, 9, (2, 0), north[at]))
  expect pick(bins, Set(), unraised, 3).map(patch => patch.bins[0].cell.row) == [0, 9]
}

test "a faint bin isn't lost beside a bright one" {
  bins = [
    bin_with(0, 0, (0, 0), 1e100),
    bin_with(2, 0, (0, 0), 1e-100),
    bin_with(3, 0, (1, 0), 1e-100),
  ]
  expect pick(bins, Set(), unraised, 3).map(patch => patch.whole())
    == [Count { observed: 1, expected: 2e-100 }]
}

// Chance gives 120 tracks for 100 with probability 0.0282, and 121 with 0.0227.
test "a patch starts at two standard deviations above its raised count" {
  quarter = [Raise { whole: 0.25, early: 0.125, late: 0.125 }]
  expect pick([bin_with(0, 0, (60, 60), 80.0)], Set(), quarter, 3).is_empty()
  expect pick([bin_with(0, 0, (60, 61), 80.0)], Set(), quarter, 3).size == 1
}

data ModelSquare { cells: List<(Int, Int)>, ln_chance: F64 }

// Lists every square that's an excess, and keeps taking the least likely and dropping those that
// share a bin with it. Every bin expects a whole number of tenths, so that sums and ties are exact.
fn model(bins: [Bin], left_out: Set<Cell>, widest: Int) -> List<List<(Int, Int)>> {
  var left = List<ModelSquare>()
  for side in 3..=widest by 2 {
    for center in bins.map(bin => (bin.cell.row, bin.cell.column)).sorted() {
      held = bins.filter(bin => {
        2 * (bin.cell.row - center.0).abs() < side
          and 2 * (bin.cell.column - center.1).abs() < side
          and not left_out.has(bin.cell)
      })

      tenths = held.sum(bin => (10.0 * bin.setups[0].expected).round())
      ln_chance = chance.ln_at_least(held.sum(bin => bin.setups[0].observed), tenths / 10.0)
      if ln_chance.exp() <= 0.02275 { left.push(ModelSquare { cells: cells_of(held), ln_chance }) }
    }
  }

  var patches = List<List<(Int, Int)>>()
  while not left.is_empty() {
    var best = 0
    for at, square in left {
      if square.ln_chance < left[best].ln_chance { best = at }
    }

    cells = left[best].cells
    left.retain(square => not square.cells.any(cell => cells.has(cell)))
    patches.push(cells)
  }

  patches
}

fn cells_of(bins: [Bin]) -> List<(Int, Int)> {
  bins.map(bin => (bin.cell.row, bin.cell.column)).sorted()
}

// There are few kinds of bin, so ties are common.
test "patches match a plain model, on grids with gaps and in any order" (seed: u64) {
  var rng = random.new(seed), bins = List<Bin>(), left_out = Set<Cell>()
  (gaps, bright) = (0.8 * rng.float(), 0.5 * rng.float())
  (columns, rows) = (rng.between(1, 12), rng.between(1, 12))
  for at in 0..columns * rows {
    if rng.chance(gaps) { continue }
    halves = if rng.chance(bright) { (1, 2) } else { (0, 0) }
    bin = bin_with(at % columns - 5, at / columns - 5, halves, F64(rng.between(1, 3)) / 10.0)
    if rng.chance(0.1) { left_out.add(bin.cell) }
    bins.push(bin)
  }

  rng.shuffle(edit bins)
  widest = 2 * rng.between(1, 5) + 1
  expect pick(bins, left_out, unraised, widest).map(patch => cells_of(patch.bins))
    == model(bins, left_out, widest)
}
