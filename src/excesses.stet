// What counts as an excess, and how neighboring bins that have one are joined into regions.
import ./chance
import ./counts { Area, Bin, Count }
import ./grid { Cell }

// A count is an excess if chance alone would give as much no more often than this, which is two
// standard deviations. It isn't an option, since trying several would be a search of its own.
pub const excess_chance = 0.02275

// The chance that solid stone gives this count or more, if its rates may be low by up to `margin`
// (0.02 for 2%).
pub fn ln_chance_of(count: Count, margin: F64) -> F64 {
  chance.ln_at_least(count.observed, count.expected * (1.0 + margin))
}

pub fn is_excess(count: Count, margin: F64) -> Bool {
  ln_chance_of(count, margin) <= excess_chance.ln()
}

// Returns the groups of excess bins that share edges, in the order of their first bins.
pub fn join(bins: [Bin], margin: F64) -> List<Area> {
  // A region is made of excesses, with just the counts that were given for them.
  claim every region in result {
    region.bins.size > 0
      and every bin in region.bins { is_among(bin, bins) and is_excess(bin.whole(), margin) }
  }

  // Every excess is in a region, and no direction is there twice.
  claim every bin in bins {
    if is_excess(bin.whole(), margin) { times_in(result, bin.cell) == 1 }
  }

  excesses = bins.filter(bin => is_excess(bin.whole(), margin))
  var unclaimed = Map<Cell, Bin>(), regions = List<Area>()
  for at, bin in excesses {
    invariant every cell, left in unclaimed { left.cell == cell and is_among(left, excesses) }
    invariant every done in excesses[..at] { unclaimed.has(done.cell) }

    unclaimed[bin.cell] = bin
  }

  for at, bin in excesses {
    invariant every cell, left in unclaimed { left.cell == cell and is_among(left, excesses) }
    invariant every done in excesses[..at] { not unclaimed.has(done.cell) }
    invariant every region in regions {
      region.bins.size > 0 and every member in region.bins { is_among(member, excesses) }
    }

    invariant is_each_once(excesses, regions, [], unclaimed)

    seed = unclaimed.swap_remove(bin.cell) else continue
    var members: List<Bin> = [seed], visited = 0
    while visited < members.size {
      invariant every key, left in unclaimed { left.cell == key and is_among(left, excesses) }
      invariant every done in excesses[..at + 1] { not unclaimed.has(done.cell) }
      invariant members.size > 0
      invariant every member in members { is_among(member, excesses) }
      invariant is_each_once(excesses, regions, members, unclaimed)

      cell = members[visited].cell
      for neighbor in cell.neighbors() {
        invariant every key, left in unclaimed { left.cell == key and is_among(left, excesses) }
        invariant every done in excesses[..at + 1] { not unclaimed.has(done.cell) }
        invariant members.size > 0
        invariant every member in members { is_among(member, excesses) }
        invariant is_each_once(excesses, regions, members, unclaimed)

        if unclaimed.swap_remove(neighbor) is some(joined) { members.push(joined) }
      }

      visited += 1
    }

    regions.push(Area { bins: members })
  }

  regions
}

pub spec fn is_among(bin: Bin, bins: [Bin]) -> Bool {
  any other in bins { identical(other, bin) }
}

pub spec fn times_in(regions: [Area], cell: Cell) -> Int {
  regions.sum(region => region.bins.count(bin => bin.cell == cell))
}

// Each excess is in one place: in a finished region, in the one that's growing, or unclaimed.
spec fn is_each_once(
  excesses: [Bin],
  regions: [Area],
  growing: [Bin],
  unclaimed: Map<Cell, Bin>,
) -> Bool {
  every bin in excesses {
    times_in(regions, bin.cell) + growing.count(member => member.cell == bin.cell)
      == if unclaimed.has(bin.cell) { 0 } else { 1 }
  }
}
