// Simulates the pooled counts of surveys, to count how often a fault passes for a chamber, and how
// often a real chamber is lost.
import /src/findings { Finding }
import /src/squares { Side }
import ./simulation { Block, Setup, Survey }

const whole = Block { size: (20, 20) }

// How many of 1,000 surveys pass `is_counted`, which is given their regions and their patches.
fn count(setups: [Setup], broad: Side?, is_counted: fn([Finding], [Finding]) -> Bool) -> Int {
  Survey { size: whole.size, setups, broad }.count(1000, is_counted)
}

fn has_candidate(all: [Finding], block: Block) -> Bool {
  all.any(finding => {
    finding.verdict == :candidate and finding.area.bins.any(bin => block.has(bin.cell))
  })
}

// How many have a candidate in the first setup's first block.
fn found(setups: [Setup], broad: Side? = none) -> Int {
  count(setups, broad, (regions, wide) => has_candidate(regions + wide, setups[0].blocks[0]))
}

fn under(limit: Int, surveys: Int, what: Str) -> Bool {
  Console.print("{surveys} surveys, where under {limit} pass: {what}")
  surveys < limit
}

fn at_least(limit: Int, surveys: Int, what: Str) -> Bool {
  Console.print("{surveys} surveys, where {limit} or more pass: {what}")
  surveys >= limit
}

// A survey with one setup and one block.
fn alone(per_half: F64, block: Block, view: (F64, F64) = (1.0, 1.0)) -> List<Setup> {
  [Setup { per_half, view: Block { ..whole, factors: view }, blocks: [block] }]
}

fn square(width: Int, early: F64, late: F64) -> Block {
  Block { corner: (4, 4), size: (width, width), factors: (early, late) }
}

// The faults are 2 to 4 standard deviations in each bin, where luck decides which bins are picked.
fn faults_of_one_half() -> List<Bool> {
  var passed = List<Bool>()
  for per_half in [3.0, 30.0, 3000.0] {
    for width in [3, 8] {
      for sigmas in [2.0, 3.0, 4.0] {
        factor = 1.0 + sigmas / per_half.sqrt()
        for (half, early, late) in [("early", factor, 1.0), ("late", 1.0, factor)] {
          what = "{sigmas} deviations on {per_half}, {width} bins wide, in the {half} half"
          passed.push(under(200, found(alone(per_half, square(width, early, late))), what))
        }
      }
    }
  }

  fault = alone(3000.0, square(8, 1.06, 1.0))
  passed + [
    under(200, found(fault), "a fault of 6% in one half"),
    under(200, found(fault, 9), "the same with --broad 9"),
    under(400, found(alone(3000.0, square(14, 1.04, 1.0))), "a wide fault of 4% in one half"),
    under(400, found(alone(3000.0, square(8, 1.06, 1.0), (1.0, 1.005))), "the other half high"),
  ]
}

fn chambers_of_both_halves() -> List<Bool> {
  chamber = square(8, 1.06, 1.06)
  [
    at_least(950, found(alone(3000.0, chamber, (1.02, 0.98))), "a chamber of 6% as the view falls"),
    at_least(950, found(alone(3000.0, chamber, (0.98, 1.02))), "the same as it rises"),
    at_least(950, found(alone(30_000.0, square(1, 1.06, 1.06), (1.02, 0.98))), "one bright bin"),
    at_least(950, found(alone(3000.0, square(3, 1.04, 1.04))), "a small chamber of 4%"),
    at_least(750, found(alone(3000.0, square(8, 1.02, 1.02))), "a marginal chamber of 2%"),
    at_least(950, found(alone(3000.0, square(8, 1.02, 1.02)), 9), "the same with --broad 9"),
    at_least(
      650,
      found(alone(3000.0, square(8, 1.02, 1.02), (1.005, 0.995))),
      "and as the view falls",
    ),
  ]
}

// The setups get no allowance for luck, so this fault often gets through. README.md says how often.
fn fault_of_one_setup() -> Bool {
  setups = alone(300.0, square(8, 1.16, 1.16)) + [Setup { per_half: 300.0, view: whole }]
  under(650, found(setups), "a fault of 16% in one of two setups")
}

// Whatever else the second setup sees, it backs up a chamber that it shows, and disputes a fault of
// the first that it doesn't.
fn patches_of_two_setups() -> List<Bool> {
  var passed = List<Bool>()
  chamber = square(9, 1.06, 1.06)
  strong = Block { corner: (14, 14), size: (6, 6), factors: (1.6, 1.6) }
  sights: List<(Str, Block, List<Block>)> = [
    ("nothing else", whole, []),
    ("a strong chamber", whole, [strong]),
    ("a noisy bin", whole, [Block { ..strong, size: (1, 1), factors: (25.0, 25.0) }]),
    (
      "a bin that's noisy for a while",
      whole,
      [Block { ..strong, size: (1, 1), factors: (50.0, 1.0) }],
    ),
    ("only the patch", square(9, 1.0, 1.0), []),
    ("little but the patch", square(10, 1.0, 1.0), []),
  ]

  for (name, view, blocks) in sights {
    both = alone(150.0, chamber) + [Setup { per_half: 75.0, view, blocks: blocks + [chamber] }]
    disputed = count(both, 9, (_, wide) => wide.any(patch => patch.lone_setup is not none))
    passed.push(under(20, disputed, "a chamber is disputed by a setup that sees {name}"))
    passed.push(disputes_fault(Setup { per_half: 10.0, view, blocks }, name))
  }

  high = Setup { per_half: 10.0, view: Block { ..whole, factors: (1.1, 1.1) }, blocks: [] }
  passed + [disputes_fault(high, "10% more than its rates")]
}

fn disputes_fault(other: Setup, sight: Str) -> Bool {
  fault = square(9, 1.2, 1.2)
  missed = count(alone(20.0, fault) + [other], 9, (_, wide) => has_candidate(wide, fault))
  under(100, missed, "a fault's patch gets past a setup that sees {sight}")
}

fn main() -> u8 {
  of_halves = faults_of_one_half() + chambers_of_both_halves()
  of_setups = patches_of_two_setups() + [fault_of_one_setup()]
  if (of_halves + of_setups).has(false) { 1 } else { 0 }
}
