// Draws the pooled counts of made-up surveys and searches them, for the scripts that count
// verdicts.
import parallel
import random
import /src/counts { Area, Bin, Count }
import /src/findings { Criteria, Finding }
import /src/grid { Cell }
import /src/patches
import /src/raises
import /src/regions
import /src/squares { Side }
import ./poisson { Poisson }

// A rectangle of bins, in columns and rows from its southwest corner. It has `factors` times the
// usual tracks in the early half and in the late.
pub data Block { corner: (Int, Int) = (0, 0), size: (Int, Int), factors: (F64, F64) = (1.0, 1.0) }

pub fn Block.has(self, cell: Cell) -> Bool {
  0 <= cell.column - @corner.0 < @size.0 and 0 <= cell.row - @corner.1 < @size.1
}

// A setup expects `per_half` tracks in each bin of its view. Its blocks don't overlap, and the
// view's factors apply to them too.
pub data Setup { per_half: F64, view: Block, blocks: List<Block> = [] }

// The distribution of each half in each block, and lastly in the rest of the view.
fn Setup.sources(self) -> List<(Poisson, Poisson)> {
  (@blocks.map(block => block.factors) + [(1.0, 1.0)]).map(
    ((early, late)) => (
      Poisson.new(@per_half * @view.factors.0 * early),
      Poisson.new(@per_half * @view.factors.1 * late),
    )
  )
}

// The setups' views have to cover the grid, which has `size` columns and rows.
pub data Survey { size: (Int, Int), setups: List<Setup>, broad: Side?, false_alarm: F64 = 0.001 }

fn Survey.draw(self, sources: [List<(Poisson, Poisson)>], edit rng: random.Rng) -> List<Bin> {
  var bins = List<Bin>()
  for at in 0..@size.0 * @size.1 {
    cell = Cell { column: at % @size.0, row: at / @size.0 }
    var bin = Bin { cell, early: Count {}, late: Count {}, setups: @setups.map(_ => Count {}) }
    for place, setup in @setups {
      if not setup.view.has(cell) { continue }
      source =
        sources[place][setup.blocks.find_where(block => block.has(cell)) else setup.blocks.size]
      early = Count { ..source.0.draw(edit rng), expected: setup.per_half }
      late = Count { ..source.1.draw(edit rng), expected: setup.per_half }
      bin.early = bin.early.plus(early)
      bin.late = bin.late.plus(late)
      bin.setups[place] = early.plus(late)
    }

    bins.push(bin)
  }

  bins
}

// How many of `draws` surveys pass `is_counted`, which is given their regions and their patches.
pub fn Survey.count(self, draws: Size, is_counted: fn([Finding], [Finding]) -> Bool) -> Int {
  criteria = Criteria { false_alarm: @false_alarm, margin: 0.0, tolerance: 0.05, broad: @broad }
  sources = @setups.map(setup => setup.sources())
  outcomes = parallel.filled_by(draws, number => {
    var rng = random.stream(1, number)
    examined = Area { bins: @draw(sources, edit rng) }
    raised_by = examined.setups().map(view => raises.of_whole_view(view, 1, 1, criteria.margin))
    found = regions.ranked(examined.bins, criteria)
    is_counted(found, patches.ranked(examined.bins, found, raised_by, criteria))
  })

  outcomes.count(outcome => outcome)
}
