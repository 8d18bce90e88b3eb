# Muon Excess Survey

`muon-survey` pools months of detector runs by viewing direction, and ranks the patches where more
muons crossed a pyramid than solid stone would allow. It rejects unstable runs, joins neighboring
excesses into regions, and checks each region in the early and the late half of the data.

## Try it

    stet build -o tmp/muon-survey
    python3 example/simulate.py tmp/demo
    cd tmp/demo
    ../muon-survey --rates rates.csv --runs runs.csv --working working.csv tracks.csv

The made-up survey has a chamber, a direction that's noisy for ten days, and an unsteady run. Its
report begins like this, and goes on to the halves, each run and setup, and the fate of every track.

    1 candidate among 692 directions examined.
    False alarm rate 0.001, margin 0%, tolerance 5%.

    REGIONS, 7 of 18
    rank        east     north  bins  observed  expected  excess   p here  p anywhere  verdict
       1     8 to 14    4 to 8     6     4,562    3712.4  +22.9%  1.2e-40     7.8e-34  CANDIDATE
       2  -12 to -10  -8 to -6     1       403     213.0  +89.2%  3.4e-31     4.7e-28  unconfirmed
       3  -22 to -20   -2 to 0     1       179     145.6  +23.0%   4.1e-3           1  may be chance

| Option | Default | Meaning |
|-|-|-|
| `--false-alarm P` | 0.001 | How often a solid pyramid may give a candidate |
| `--margin PERCENT` | 0 | How far the expected rates may be too low. An excess has to clear this |
| `--tolerance PERCENT` | 5 | How much a steady rate may vary, as it does with the weather |
| `--others N` | 5 | How many regions to list that may be chance |
| `--bins` | | Print every bin as CSV for plotting, in place of the report |

It exits with 0 whether or not there's a candidate, with 1 if no direction could be examined, with 2
if an input or an option can't be used, and with 3 if output was lost. It only reads the files that
you name, and writes none.

## Inputs

All are CSV with a header, and other columns are ignored. Angles are in degrees, and times are like
`2026-03-01T12:00:00Z`.

| File | Columns | One row for each |
|-|-|-|
| `--rates` | `setup,east_from,east_to,north_from,north_to,per_hour` | bin that a setup sees |
| `--runs` | `run,setup,azimuth,tilt,roll` | run |
| `--working` | `run,start,end` | period when a run's detector was working |
| tracks, in any number of files | `run,time,x_angle,y_angle` | track |

- A **direction** is how far a line of sight leans from the vertical toward the east, and toward the
  north: atan(east / up) and atan(north / up). The bins of the rates are the common grid, so they all
  have to be one size and line up.
- A **setup** is one detector in one place, pointing one way. `per_hour` is the tracks that it would
  record in that bin in a working hour if the pyramid were solid, with its acceptance and efficiency
  included. List only bins that it sees.
- A track's **angles** point back to where the muon came from: atan(x / z) and atan(y / z), where z
  is the detector's axis.
- For its **orientation**, a detector starts with z up, x east and y north. It's rolled clockwise as
  seen from above, then tilted toward the north, and then swung clockwise to its azimuth.

## How it decides

1. **Runs.** A run is rejected if it has no working time or lacks all its tracks, if some stretch of
   it has a different rate from the rest, or if its rate differs from the median run of its setup.
   Rates differ if they're five standard deviations further apart than the tolerance.
2. **Regions.** A bin is an excess if its Poisson chance is at most 0.02275, which is two standard
   deviations. Excesses that share an edge are one region.
3. **Chance.** `p here` is the chance that solid stone gives so strong an excess in those very bins.
   `p anywhere` multiplies it by the number of directions examined, and by an allowance for the sizes
   and shapes that a region could have had. It errs on the high side, and regions are ranked by it.
4. **Halves.** Each setup's kept working time is cut in two near its middle. A region has to be an
   excess in each half alone, and the halves have to agree to within three standard deviations
   beyond the tolerance.

A region whose `p anywhere` is within the false alarm rate is a `CANDIDATE` if it passes in the
halves, and `unconfirmed` if it doesn't. The halves catch passing faults. They aren't a second
experiment, and they can't tell a chamber from wrong rates or from a fault that lasts all through the
survey. Set `--margin` to the real uncertainty of your rates, and heed the report's warnings.

It reads a few million tracks a second and keeps none of them. It needs 16 bytes for each bin of each
run, so 2,000 runs on 10,000 bins take 320 MB.

## What's proved, and what's only tested

Proved for every input:
- Each line after a track file's header that isn't empty is counted once, and after pooling the bins
  and the rejection reasons add up to that count. Choosing the right bin or reason is only tested,
  apart from this: a direction lies within the edges of its bin, and no track is put in a bin from a
  time outside its run's working periods.
- A run's working time is the sum of periods that don't overlap. Each setup is credited with just the
  working time of its kept runs, and each bin with just their tracks, with nothing lost or doubled
  between the halves. Reading the periods, and multiplying the time by the rates, are only tested.
- A region is a candidate exactly when its halves are found to agree, and its chance is within the
  false alarm rate after it's multiplied by the number of directions examined and the allowance for
  its shape. Working out that chance, that allowance and that agreement is only tested.

Only tested: the rotations (against the reverse calculation), the Poisson chances (against exact
sums), joining regions and the printed accounts (against plain models), which runs are rejected,
where the halves are cut, and the false alarm rate (on 1,000 simulated solid pyramids, at a limit of
0.2). No real detector's data has been tried. Indexes and sums are checked at run time.
