// Observed and expected tracks, alone, in a bin and in an area of bins.
import ./chance { Rate }
import ./grid { Cell }

// Tracks that were seen, beside how many a solid pyramid would have let through.
pub data Count { observed: Int = 0, expected: F64 = 0.0 }

pub fn Count.plus(self, other: Count) -> Count {
  Count { observed: @observed + other.observed, expected: @expected + other.expected }
}

pub fn Count.rate(self) -> Rate { Rate { tracks: @observed, exposure: @expected } }

// A direction that was examined.
pub data Bin {
  cell: Cell,
  early: Count,
  late: Count,
  setups: List<Count>,  // The same tracks again, divided by setup and not by time.
}

pub fn Bin.whole(self) -> Count { @early.plus(@late) }

// The bins of a region or of a patch.
pub data Area { bins: List<Bin> }

pub fn Area.early(self) -> Count {
  claim result.observed == @bins.sum(bin => bin.early.observed)

  @total(bin => bin.early)
}

pub fn Area.late(self) -> Count {
  claim result.observed == @bins.sum(bin => bin.late.observed)

  @total(bin => bin.late)
}

pub fn Area.whole(self) -> Count {
  claim result.observed == @bins.sum(bin => bin.early.observed + bin.late.observed)

  @total(bin => bin.whole())
}

// Each setup's count, over all of the region's bins.
pub fn Area.setups(self) -> List<Count> {
  claim every bin in @bins.first_items(1) { result.size == bin.setups.size }
  claim every setup, count in result {
    count.observed == @bins.sum(bin => bin.setups.get(setup)?.observed else 0)
  }

  List.filled_by(@bins[0].setups.size, setup => @of_setup(setup))
}

fn Area.of_setup(self, setup: Int) -> Count {
  claim result.observed == @bins.sum(bin => bin.setups.get(setup)?.observed else 0)

  @total(bin => bin.setups[setup])
}

fn Area.total(self, part: fn(Bin) -> Count) -> Count {
  var total = Count {}
  for bin in @bins { total = total.plus(part(bin)) }
  total
}
