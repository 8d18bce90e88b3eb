// Simulates the pooled counts of surveys, to count how often a fault passes for a chamber, and how
// often a real chamber is lost.
import parallel
import random
import /src/counts { Bin, Count }
import /src/findings { Criteria, Finding }
import /src/grid { Cell }
import /src/patches
import /src/raises
import /src/regions
import /src/squares { Side }
import ./poisson { Poisson }

// A square of bins, which has `factors` times the usual tracks in the early half and in the late.
data Block { column: Int = 0, row: Int = 0, side: Int, factors: (F64, F64) = (1.0, 1.0) }

fn Block.has(self, cell: Cell) -> Bool {
  0 <= cell.column - @column < @side and 0 <= cell.row - @row < @side
}

const side = 20

// A setup expects `per_half` tracks in each bin of its view. Its blocks don't overlap, and the
// view's factors apply to them too.
data Setup { per_half: F64, view: Block = Block { side }, blocks: List<Block> }

// The distribution of each half in each block, and lastly in the rest of the view.
fn Setup.sources(self) -> List<(Poisson, Poisson)> {
  (@blocks.map(block => block.factors) + [(1.0, 1.0)]).map(
    ((early, late)) => (
      Poisson.new(@per_half * @view.factors.0 * early),
      Poisson.new(@per_half * @view.factors.1 * late),
    )
  )
}

fn draw(setups: [Setup], sources: [List<(Poisson, Poisson)>], edit rng: random.Rng) -> List<Bin> {
  var bins = List<Bin>()
  for at in 0..side * side {
    cell = Cell { column: at % side, row: at / side }
    var bin = Bin { cell, early: Count {}, late: Count {}, setups: setups.map(_ => Count {}) }
    for place, setup in setups {
      if not setup.view.has(cell) { continue }
      source =
        sources[place][setup.blocks.find_where(block => block.has(cell)) else setup.blocks.size]
      early = Count { ..source.0.draw(edit rng), expected: setup.per_half }
      late = Count { ..source.1.draw(edit rng), expected: setup.per_half }
      bin.early = bin.early.plus(early)
      bin.late = bin.late.plus(late)
      bin.setups[place] = early.plus(late)
    }

    bins.push(bin)
  }

  bins
}

fn patches_of(
  bins: [Bin],
  regions: [Finding],
  setups: [Setup],
  criteria: Criteria,
) -> List<Finding> {
  raised_by = List.filled_by(setups.size, place => {
    view = Count {
      observed: bins.sum(bin => bin.setups[place].observed),
      expected: bins.sum(bin => bin.setups[place].expected),
    }

    raises.of_whole_view(view, 1, 1, criteria.margin)
  })

  patches.ranked(bins, regions, raised_by, criteria)
}

// How many of 1,000 surveys pass `is_counted`, which is given their regions and their patches.
fn count(setups: [Setup], broad: Side?, is_counted: fn([Finding], [Finding]) -> Bool) -> Int {
  criteria = Criteria { false_alarm: 0.001, margin: 0.0, tolerance: 0.05, broad }
  sources = setups.map(setup => setup.sources())
  outcomes = parallel.filled_by(1000, survey => {
    var rng = random.stream(1, survey)
    bins = draw(setups, sources, edit rng)
    regions = regions.ranked(bins, criteria)
    is_counted(regions, patches_of(bins, regions, setups, criteria))
  })

  outcomes.count(outcome => outcome)
}

fn has_candidate(all: [Finding], block: Block) -> Bool {
  all.any(finding => {
    finding.verdict == :candidate and finding.area.bins.any(bin => block.has(bin.cell))
  })
}

// How many have a candidate in the first setup's first block.
fn found(setups: [Setup], broad: Side? = none) -> Int {
  count(setups, broad, (regions, wide) => has_candidate(regions + wide, setups[0].blocks[0]))
}

fn under(limit: Int, surveys: Int, what: Str) -> Bool {
  Console.print("{surveys} surveys, where under {limit} pass: {what}")
  surveys < limit
}

fn at_least(limit: Int, surveys: Int, what: Str) -> Bool {
  Console.print("{surveys} surveys, where {limit} or more pass: {what}")
  surveys >= limit
}

// A survey with one setup and one block.
fn alone(per_half: F64, block: Block, view: (F64, F64) = (1.0, 1.0)) -> List<Setup> {
  [Setup { per_half, view: Block { side, factors: view }, blocks: [block] }]
}

fn square(width: Int, early: F64, late: F64) -> Block {
  Block { column: 4, row: 4, side: width, factors: (early, late) }
}

// The faults are 2 to 4 standard deviations in each bin, where luck decides which bins are picked.
fn faults_of_one_half() -> List<Bool> {
  var passed = List<Bool>()
  for per_half in [3.0, 30.0, 3000.0] {
    for width in [3, 8] {
      for sigmas in [2.0, 3.0, 4.0] {
        factor = 1.0 + sigmas / per_half.sqrt()
        for (half, early, late) in [("early", factor, 1.0), ("late", 1.0, factor)] {
          what = "{sigmas} deviations on {per_half}, {width} bins wide, in the {half} half"
          passed.push(under(200, found(alone(per_half, square(width, early, late))), what))
        }
      }
    }
  }

  fault = alone(3000.0, square(8, 1.06, 1.0))
  passed + [
    under(200, found(fault), "a fault of 6% in one half"),
    under(200, found(fault, 9), "the same with --broad 9"),
    under(400, found(alone(3000.0, square(14, 1.04, 1.0))), "a wide fault of 4% in one half"),
    under(400, found(alone(3000.0, square(8, 1.06, 1.0), (1.0, 1.005))), "the other half high"),
  ]
}

fn chambers_of_both_halves() -> List<Bool> {
  chamber = square(8, 1.06, 1.06)
  [
    at_least(950, found(alone(3000.0, chamber, (1.02, 0.98))), "a chamber of 6% as the view falls"),
    at_least(950, found(alone(3000.0, chamber, (0.98, 1.02))), "the same as it rises"),
    at_least(950, found(alone(30_000.0, square(1, 1.06, 1.06), (1.02, 0.98))), "one bright bin"),
    at_least(950, found(alone(3000.0, square(3, 1.04, 1.04))), "a small chamber of 4%"),
    at_least(750, found(alone(3000.0, square(8, 1.02, 1.02))), "a marginal chamber of 2%"),
    at_least(950, found(alone(3000.0, square(8, 1.02, 1.02)), 9), "the same with --broad 9"),
    at_least(
      650,
      found(alone(3000.0, square(8, 1.02, 1.02), (1.005, 0.995))),
      "and as the view falls",
    ),
  ]
}

// Whatever else the second setup sees, it backs up a chamber that it shows, and disputes a fault of
// the first that it doesn't.
fn patches_of_two_setups() -> List<Bool> {
  var passed = List<Bool>()
  (chamber, whole) = (square(9, 1.06, 1.06), Block { side })
  corner = Block { column: 14, row: 14, side: 6, factors: (1.6, 1.6) }
  sights: List<(Str, Block, List<Block>)> = [
    ("nothing else", whole, []),
    ("a strong chamber", whole, [corner]),
    ("a noisy bin", whole, [Block { ..corner, side: 1, factors: (25.0, 25.0) }]),
    ("a bin that's noisy for a while", whole, [Block { ..corner, side: 1, factors: (50.0, 1.0) }]),
    ("only the patch", square(9, 1.0, 1.0), []),
    ("little but the patch", square(10, 1.0, 1.0), []),
  ]

  for (name, view, blocks) in sights {
    both = alone(150.0, chamber) + [Setup { per_half: 75.0, view, blocks: blocks + [chamber] }]
    disputed = count(both, 9, (_, wide) => wide.any(patch => patch.lone_setup is not none))
    passed.push(under(20, disputed, "a chamber is disputed by a setup that sees {name}"))
    passed.push(disputes_fault(Setup { per_half: 10.0, view, blocks }, name))
  }

  high = Setup { per_half: 10.0, view: Block { side, factors: (1.1, 1.1) }, blocks: [] }
  passed + [disputes_fault(high, "10% more than its rates")]
}

fn disputes_fault(other: Setup, sight: Str) -> Bool {
  fault = square(9, 1.2, 1.2)
  missed = count(alone(20.0, fault) + [other], 9, (_, wide) => has_candidate(wide, fault))
  under(100, missed, "a fault's patch gets past a setup that sees {sight}")
}

fn main() -> u8 {
  passed = faults_of_one_half() + chambers_of_both_halves() + patches_of_two_setups()
  if passed.has(false) { 1 } else { 0 }
}
