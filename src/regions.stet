// Joins neighboring bins that have an excess into regions.
import ./chance
import ./grid { Cell }
import ./pool { Bin, Count }

// A count is an excess if chance alone would give as much no more often than this, which is two
// standard deviations. It isn't an option, since trying several would be a search of its own.
pub const excess_chance = 0.02275

// The chance that solid stone gives this count or more, if its rates may be low by up to `margin`
// (0.02 for 2%).
pub fn ln_chance_of(count: Count, margin: F64) -> F64 {
  chance.ln_at_least(count.observed, count.expected * (1.0 + margin))
}

pub fn is_excess(count: Count, margin: F64) -> Bool {
  ln_chance_of(count, margin) <= excess_chance.ln()
}

pub data Region { bins: List<Bin> }

pub fn Region.total(self, part: fn(Bin) -> Count) -> Count {
  var total = Count {}
  for bin in @bins { total = total.plus(part(bin)) }
  total
}

// Returns the groups of excess bins that share edges, in the order of their first bins.
pub fn join(bins: [Bin], margin: F64) -> List<Region> {
  excesses = bins.filter(bin => is_excess(bin.whole(), margin))
  var unclaimed = Map<Cell, Bin>(), regions = List<Region>()
  for bin in excesses { unclaimed[bin.cell] = bin }

  for bin in excesses {
    seed = unclaimed.swap_remove(bin.cell) else continue
    var members: List<Bin> = [seed], visited = 0
    while visited < members.size {
      cell = members[visited].cell
      for neighbor in cell.neighbors() {
        if unclaimed.swap_remove(neighbor) is some(joined) { members.push(joined) }
      }

      visited += 1
    }

    regions.push(Region { bins: members })
  }

  regions
}

// The chance that solid stone makes every one of these very bins an excess, with a product of their
// chances as small as this. It's a truncated form of Fisher's method: given that k bins are
// excesses, the logarithms of how far they pass the threshold add up to at most a gamma variable of
// shape k. The chance of the summed count wouldn't do, since it forgets that each bin had to pass
// alone.
pub fn Region.ln_chance_here(self, margin: F64) -> F64 {
  beyond = @bins.sum(bin => excess_chance.ln() - ln_chance_of(bin.whole(), margin))
  F64(@bins.size) * excess_chance.ln() + chance.ln_at_most(@bins.size - 1, beyond)
}
