// Tries squares of bins, and picks the least likely ones that share no bin.
import ./counts { Area, Bin, Count }
import ./excesses
import ./grid { Cell }
import ./raises { Raise }

// A square's side, in bins.
pub type Side = Int where 3 <= it <= 51 and it % 2 == 1, "must be odd, and from 3 to 51"

// Every square counts, even if it holds nothing or the same bins as another.
pub fn examined_count(directions: Size, widest: Side) -> Int {
  // Each direction has a square of side 3, and one more for each step of 2 up to the widest.
  claim 2 * result == directions * (widest - 1)

  directions * (widest / 2)
}

// The chance of at least a square's tracks, given its raised count. That's rounded first, or else
// the order in which bins were added up could decide between squares that should tie.
pub fn ln_chance_of(raised: Count) -> F64 {
  (fraction, exponent) = raised.expected.frexp()
  expected = fraction.ldexp(kept_bits).round().ldexp(exponent - kept_bits)
  excesses.ln_chance_of(Count { ..raised, expected }, 0.0)
}

const kept_bits = 34  // About ten digits.

data Square { center: Cell, side: Int, ln_chance: F64 }

// Returns the bins of each patch, with the least likely first. Their counts aren't raised.
pub fn pick(examined: [Bin], left_out: Set<Cell>, raised_by: [Raise], widest: Side) -> List<Area> {
  // A patch is made of examined bins, with just the counts that were given for them.
  claim every patch in result {
    every bin in patch.bins { excesses.is_among(bin, examined) }
  }

  // No direction is in the patches twice, and none that's left out is in them at all.
  claim every cell: Cell {
    excesses.times_in(result, cell) <= if left_out.has(cell) { 0 } else { 1 }
  }

  var raised = Map<Cell, Count>(), unclaimed = Map<Cell, Size>()
  for at, bin in examined {
    invariant points_into(unclaimed, examined)
    invariant is_at_most_once([], [], unclaimed, left_out)

    if left_out.has(bin.cell) { continue }
    raised[bin.cell] = raises.apply(raised_by, bin).whole()
    unclaimed[bin.cell] = at
  }

  offsets = outward(widest)
  var patches = List<Area>()
  for square in with_excess(examined, raised, offsets, widest) {
    invariant points_into(unclaimed, examined)
    invariant is_at_most_once(patches, [], unclaimed, left_out)

    within = offsets[..square.side * square.side]
    is_dropped = within.any(offset => {
      cell = square.center.plus(offset)
      raised.has(cell) and not unclaimed.has(cell)
    })

    if is_dropped { continue }
    var bins = List<Bin>()
    for offset in within {
      invariant points_into(unclaimed, examined)
      invariant is_at_most_once(patches, bins, unclaimed, left_out)

      if unclaimed.swap_remove(square.center.plus(offset)) is some(at) { bins.push(examined[at]) }
    }

    patches.push(Area { bins })
  }

  patches
}

spec fn points_into(places: Map<Cell, Size>, bins: [Bin]) -> Bool {
  every cell, at in places { at < bins.size and bins[at].cell == cell }
}

// A direction is in one place at most: in a finished patch, in the one that's growing, unclaimed or
// left out.
spec fn is_at_most_once(
  patches: [Area],
  growing: [Bin],
  unclaimed: Map<Cell, Size>,
  left_out: Set<Cell>,
) -> Bool {
  every cell: Cell {
    excesses.times_in(patches, cell)
        + growing.count(bin => bin.cell == cell)
        + (if unclaimed.has(cell) { 1 } else { 0 })
      <= if left_out.has(cell) { 0 } else { 1 }
  }
}

// The places in the widest square, from its center outward, so that each smaller square is a
// prefix.
fn outward(widest: Side) -> List<Cell> {
  offsets = List.filled_by(widest * widest, at => Cell {
    column: at % widest - widest / 2,
    row: at / widest - widest / 2,
  })

  offsets.sorted_by(offset => max(offset.column.abs(), offset.row.abs()))
}

// The squares that are an excess, in the order in which they may become patches. Each is added up
// from its own bins, since a difference of running totals would lose a faint bin beside a bright
// one.
fn with_excess(
  centers: [Bin],
  raised: Map<Cell, Count>,
  offsets: [Cell],
  widest: Side,
) -> List<Square> {
  var squares = List<Square>()
  for center in centers {
    var total = Count {}, added = 0
    for side in 3..=widest by 2 {
      for offset in offsets[added..side * side] {
        if raised.get(center.cell.plus(offset)) is some(count) { total = total.plus(count) }
      }

      added = side * side
      ln_chance = ln_chance_of(total)
      if ln_chance <= excesses.excess_chance.ln() {
        squares.push(Square { center: center.cell, side, ln_chance })
      }
    }
  }

  squares.sort_by(
    square => (square.ln_chance, square.side, square.center.row, square.center.column)
  )
  squares
}
