# Muon Excess Survey

`muon-survey` helps an imaging team look for hidden chambers in a pyramid. Muons are natural particles
that pass through stone, and more of them arrive from directions with hollow space. You give the command
your detectors' tracks and the rates that a solid pyramid would give. It rejects unstable runs, pools the
rest by direction, and ranks the regions that have too many tracks. It then checks whether each could be
chance or a detector's fault.

A **setup** is one detector in one place, pointing one way. A **run** is a stretch of a setup's data, and
a **track** is one muon that it recorded. Directions are divided into a grid of **bins**.

## Try it

From the top of the project, build the command, make up a survey of three months, and analyze it:

    stet build -o tmp/muon-survey
    python3 example/simulate.py tmp/demo
    cd tmp/demo
    ../muon-survey --rates rates.csv --runs runs.csv --working working.csv tracks.csv --others 1

The report begins like this, and goes on to each run, each setup and the fate of every track.

    1 candidate among 692 directions examined.
    False alarm rate 0.001, margin 0%, tolerance 5%.

    REGIONS, 3 of 18
    rank        east     north  bins  observed  expected  excess   p here  p anywhere  verdict
       1     8 to 14    4 to 8     6     4,562    3712.4  +22.9%  1.2e-40     7.8e-34  CANDIDATE
       2  -12 to -10  -8 to -6     1       403     213.0  +89.2%  3.4e-31     4.7e-28  unconfirmed
       3  -22 to -20   -2 to 0     1       179     145.6  +23.0%   4.1e-3           1  may be chance

    HALVES
    rank  early  expected  excess   late  expected   excess  excess is
       1  2,163    1773.3  +22.0%  2,399    1939.1   +23.7%  in both
       2    116     104.6  +10.9%    287     108.4  +164.7%  not in both
       3    101      71.5  +41.3%     78      74.1    +5.2%  not in both

Each row is a **region** of neighboring bins that have more tracks than expected. `p here` is the chance
that solid stone gives so strong an excess in those very bins, and `p anywhere` is the chance that it does
in any direction. There are three verdicts:

- **`CANDIDATE`** is too strong for chance, shows in both the early and the late half of the data, and
  isn't contradicted between the setups. Region 1 is the made-up chamber. A candidate is worth following
  up, but read [What it can't tell](#what-it-cant-tell) before you trust one.
- **`unconfirmed`** is too strong for chance, but fails in the halves or between the setups. In the second
  case, a warning names the setup. Region 2 is a direction that was noisy for ten days of the late half.
- **`may be chance`** has a `p anywhere` above the false alarm rate. Most surveys have some.

## Your own survey

The inputs are CSV files with a header, and other columns are ignored. Angles are in degrees, and times
are like `2026-03-01T12:00:00Z`.

| File | Columns | One row for each |
|-|-|-|
| `--rates` | `setup,east_from,east_to,north_from,north_to,per_hour` | bin that a setup sees |
| `--runs` | `run,setup,azimuth,tilt,roll` | run |
| `--working` | `run,start,end` | period when a run's detector was working |
| tracks, in any number of files | `run,time,x_angle,y_angle` | track |

- A **direction** is how far a line of sight leans from the vertical toward the east, and toward the
  north: atan(east / up) and atan(north / up). All of the bins have to be one size and line up.
- **`per_hour`** is the tracks that the setup would record in that bin in a working hour if the pyramid
  were solid, with its acceptance and efficiency included.
- A setup's **runs** share its rates, and can't work at the same time. So twin detectors need a setup
  each, and so does each roll of a detector, if rolling changes what it would record.
- For its **orientation**, a detector starts with z up, x east and y north. It's rolled clockwise as
  seen from above, then tilted toward the north, and then swung clockwise to its azimuth.
- A track's **angles** point back to where the muon came from: atan(x / z) and atan(y / z).
- Every track needs a **time**, so emulsion films can't be analyzed. It may be cut to the hour, or to any
  number of minutes that divides it, within [some limits](#coarse-times).

| Option | Default | Meaning |
|-|-|-|
| `--false-alarm P` | 0.001 | How often a solid pyramid may give a candidate |
| `--margin PERCENT` | 0 | How far the expected rates may be too low. Set it to their real uncertainty |
| `--tolerance PERCENT` | 5 | How much a steady rate may vary, as it does with the weather |
| `--broad N` | | Also search squares of up to N by N bins. N is odd, and from 3 to 51 |
| `--split TIME` | | Make the late half of the runs that began at TIME or after |
| `--others N` | 5 | How many regions, and how many patches, to list that may be chance |
| `--bins` | | Print every bin as CSV for plotting, with the rank of its region or patch, in place of the report. Warnings go to standard error |

Use `--broad` to find a broad, faint chamber, few of whose bins stand out alone. The squares that it finds
are called **patches**, and are listed after the regions. If you add `--faint` to the `simulate.py` line
above, the survey has such a chamber, which `--broad 11` finds.

Use `--split` with a time between two campaigns to ask whether the second shows what the first did.
**Choose N and TIME beforehand,** since trying several and keeping the best is a search that nothing
allows for.

The command exits with 0 whether or not there's a candidate, with 1 if no direction could be examined,
with 2 if an input or an option can't be used or an option is given twice, and with 3 if output was lost.
It only reads the files that you name, and writes none.

## How it decides

1. **Runs.** A run is rejected whole if it has no working time or lacks all its tracks, if some stretch of
   it has a different rate from the rest, or if its rate differs from its setup's other runs. Rates
   differ if they're five standard deviations further apart than the tolerance.
2. **Regions.** A count is an **excess** if its Poisson chance, with the margin, is at most 0.02275, which
   is two standard deviations. Bins that are excesses and share an edge are one region.
3. **Chance.** `p anywhere` is `p here` times the number of directions examined, times an allowance for
   the sizes and shapes that a region could have had. It errs on the high side, and sets the rank.
4. **Halves.** Each setup's kept working time is cut in two, near its middle or by `--split`. A region has
   to be an excess in each half, or it's `not in both`. If one half is two standard deviations below the
   other, with no tolerance, it also has to clear its **luck**, which is what it gains because the bins
   were picked for being high. Halves that are three standard deviations further apart than the tolerance
   are `unequal`.
5. **Setups.** Over the region's bins, each setup's ratio of observed to expected is compared with
   that of the other setups together. They contradict it if it's above theirs by three standard
   deviations or more beyond the tolerance, and they aren't an excess there themselves. Others that
   expect nothing there can't disagree.
6. **Squares.** With `--broad N`, each examined bin is the center of a square of each side 3, 5 and so on
   up to N, less the bins of regions that are `CANDIDATE` or `unconfirmed`. Over so many bins, slightly low
   rates would look like a chamber. So for squares, each setup's rates are **raised** by the margin or by
   its excess in SETUPS, whichever is greater. Printed counts are never raised.
7. **Patches.** A square's `p here` is the Poisson chance of at least its tracks. The least likely square
   that's an excess is patch 1. Those that share a bin with it are dropped, and so on with the rest. A
   patch's `p anywhere` allows for the number of squares, and is then doubled, as is each region's, since
   the two searches share the false alarm rate. A patch is checked as a region is, but with no allowance
   for luck, and no tolerance between the setups.

NOTES.md has the finer rules.

## What it can't tell

The checks aren't a second experiment, and no real detector's data has been tried. Heed the report's
warnings.

### A solid pyramid can give a candidate

- **The rates are too low** in some directions. There's a warning only if a setup's whole view is off, and
  none if that's by under 1%, which is enough with many tracks.
- **A faulty run is longer than the good ones,** so it's kept and they're rejected. If its setup is then
  warned of as off its rates, a second warning names a rejected run that fits them better.
- **A fault is in both halves.** It may span the cut between them, even briefly, or return later, or move
  to a neighboring bin. Only the other setups can catch that. They don't if there are none, if they see
  too little of the region, or if they're an excess there too. There's no warning then.
- **A broad, faint fault of one setup** has luck in the others, which get no allowance for it. A fault of
  16% in one of two setups gave a candidate in about half of [the surveys below](#measured-by-simulation).
- **A broad, faint fault of one half** can get past the allowance for luck in the other. That's likelier if
  the weather or servicing shifts a whole view between the halves, and there's no warning.
- **An oblong detector is rolled** between the runs of one setup. There's a warning if a kept run's x
  axis is more than a bin from the first's, even for a symmetric detector, but the verdicts stand.
  There's none for a half turn, or if all of the runs have another roll than the rates assume.
- **Rows are repeated.** Only whole copies of ten or more of a run's tracks are refused, and all other
  rows count. There's a warning if two files have a run's tracks from the same time, even if none repeats.
  There's none for repeats within a file, under another run's name, or only at the instant where one file
  ends and the next begins.
- **A fault lasts through many short runs,** each with too few tracks to show it. They're judged one
  at a time, and kept. Entering them as periods of one run finds the fault, and rejects them all.

### A real chamber can be unconfirmed

- **The setups are far apart,** so they see it in different directions. Survey those one at a time.
- **The other setups see only a faint part** of its region.
- **With `--split`, one half is short,** or has no setup that sees it. There's no warning unless a half is
  empty.

### Patches

- **One chamber may show as several patches,** or as a region and a patch. The first line counts each.
- **Low rates can still give a candidate, unwarned.** Raising only makes up for one factor over a setup's
  whole view in both halves, and dead bins can hide that factor.
- **A chamber raises its own setup's rates,** so one that fills much of a view is weakened or missed.
  A strong region or a noisy bin raises them too.
- **A setup that sees little but a patch** can't tell it from rates that are too low, so those can
  back up another setup's fault.

### Coarse times

- **All of a run's times have to be cut down to one step.** A steady run can still be rejected if they're
  rounded up or to the nearest, if the step doesn't divide the hour, or if even one has seconds or is
  cut more finely. The hours may be those of UTC, or of a zone that's some quarter hours off.
- **A fault that's shorter than the step** is spread over all of it, and may be missed. The hours that
  the report gives for a fault can be off by a step.
- **Begin each working period on a step.** Otherwise its first tracks have a time from before it, and
  are rejected as `detector off`. The run is still kept if any step begins while it works, but that
  working time still counts as expected, so a chamber looks fainter.
- **A step that spans the cut between the halves** has all its tracks in the early half, and just part
  of its time. If a half lasts only a few steps, that can make or break an "in both".

### Files and output

- **A stray quote, or text that isn't UTF-8,** does harm even in an ignored column. A track with one is
  rejected as unreadable, and any other file with one is refused.
- **`--bins` says nothing of rejected runs,** so read the report too.

## Time and memory

The command reads a few million tracks a second and keeps none of them. On 10,000 bins with 5 million
tracks, `--broad 21` adds about half a second, and `--broad 51` up to about two. Very many short runs with
a noisy spell take minutes, as with a run for each minute of six months.

It needs 16 bytes for each bin of each run, so 2,000 runs on 10,000 bins take 320 MB. Runs that take turns
with a detector need at most as much again for each turn. Each setup needs up to about 160 bytes a bin.

## What's proved, and what's only tested

The proofs show that the command follows the rules below for every input, and not that a candidate is a
chamber. They don't rule out that a check on an index or a sum stops the command. They all stop short of
these jobs, which are only tested:

- Reading the options and the files, and which of them are refused.
- The formulas for an excess, a chance and the standard deviations, including what each does with the
  margin or the tolerance, and adding up the expected counts of a region or a patch.
- Printing the report, the warnings and the CSV.

### Proved

- **Every track is counted once.** Each line after a track file's header that isn't empty is one
  track, and the examined bins and the rejection reasons add up to the tracks read. A track that's put
  in a bin is counted for the run that it names, came in that run's working periods, and has a
  direction within the edges of that bin.
  *Only tested:* turning angles into a direction, that a good track isn't rejected, and which reason
  a bad one gets.
- **Time off never adds to expected counts.** A run is on during its rows of the `--working` file and
  at no other time. Its working time is their sum, and they overlap neither each other nor another run
  of its setup. In each half, a bin's expected count is each setup's rate there times the hours that
  it worked, added up in floating point. It's exactly 0 if no setup that sees the bin worked then.
- **A rejected run adds nothing.** Each setup is credited with just the working time of its kept runs,
  and each bin with just their tracks, with nothing lost or doubled between the halves. The examined
  bins are those that a kept run saw while it worked, each once and with those counts.
  *Only tested:* which runs are rejected, where the halves are cut without `--split`, and that a track
  is in the same half as its time.
- **`--split` divides the working time by runs.** A kept run that began at TIME or after is all late.
  One that began before is early, except for any work after a late run of its setup began. So no time
  from before TIME is late, and within each setup, all early time comes before all late time. The split
  doesn't change which runs are kept, or a bin's total of tracks.
  *Only tested:* that a track is in the same half as its time, and that the split leaves each rejection
  reason's count the same.
- **Regions come from the examined bins.** Each bin that's an excess is in one region, and regions hold
  nothing else. Each region is ranked once, by its `p anywhere`. Its chances and halves are worked out
  from its own bins.
  *Only tested:* that excesses are joined just when they share edges.
- **A candidate allows for the directions examined.** A region's `p anywhere` is its chance times the
  number of directions examined, times an allowance. It's a candidate exactly when that's within the
  false alarm rate, its halves agree, and no setup is contradicted. The halves agree exactly when each
  is an excess, they're less than three standard deviations further apart than the tolerance, and
  neither is put down to luck.
  *Only tested:* when a half is put down to luck, that the allowance covers the region's size and
  shape and is doubled with `--broad`, and whether any other region is `unconfirmed` or `may be chance`.
- **A candidate doesn't rest on one setup against the others.** In each bin, a setup has just the
  tracks of its own kept runs, and expects its rate times their hours. A region's setups are compared
  as step 5 above says, on their tracks in its bins. No candidate is lost this way unless another setup
  expects tracks there.
  *Only tested:* that the first setup that's contradicted is named.
- **No bin is in two patches,** or in both a patch and a region that's `CANDIDATE` or `unconfirmed`.
  Patches are made of examined bins, with their counts unraised.
  *Only tested:* that a patch is a square, and which squares are picked and in what order.
- **A patch allows for the squares examined.** Its `p anywhere` is its chance times twice the number of
  squares. It's a candidate exactly when that's within the false alarm rate, its halves agree, and no
  setup is contradicted. These checks use its own bins' raised counts, with no further margin, and with
  no tolerance between the setups. Raising changes no count of tracks.
  *Only tested:* that each setup's expected counts are raised by the greater of the margin and its
  excess, in both halves, and are never lowered, and how they're raised for comparing the setups.
- **The first files that overlap are picked.** Given the spans of time of a run's files, a pair is
  picked just when some two overlap, and it's the first such pair.
  *Only tested:* working out the spans, and what it means for two to overlap.
- **`--bins` has a row for each examined bin,** with that bin's counts and its chance at the margin.
  *Only tested:* a row's edges, region and patch.

### Tested against models

The rotations are tested against the reverse calculation, the Poisson chances against exact sums, and
the periods, coarse times, regions, patches, disputes between setups, rolls, overlaps, better-fitting
runs and printed accounts against plain models. The allowance for shapes is tested against a count of
all shapes of up to 10 bins, and against a published bound for larger ones.

### Measured by simulation

The false alarm rate isn't proved. It's measured on the pooled counts of simulated solid pyramids, where
anything that's `CANDIDATE` or `unconfirmed` is an alarm. The last two rows count only patches, since
regions use the rates as given.

| Limit | `--broad` | Surveys | Result |
|-|-|-|-|
| 0.001 | | 40,000, with 2,000 bins of 200 to 590 tracks | 22 alarms, where the limit allows 40 |
| 0.001 | | 10,000 bins of 150 tracks, or of 500 with rates too low by a 3% margin | by weighted sampling, regions of each size from 1 to 8 bins keep within their share of the limit |
| 0.2 | | 1,000, with 100 bins of 1 to 67 tracks | within the limit |
| 0.001 | 7 | 30,000, with 400 bins of 200 tracks | 11 alarms, where it allows 30 |
| 0.2 | 21 | 300, with 2,000 bins of 200 tracks | 19 alarms, where it allows 60 |
| 0.001 | 7 | 20,000 on 400 bins, with two setups that get 2% and 6% more than their rates | 1 alarm, where it allows 20 |
| 0.2 | 7 | 5,000 on 400 bins of a few tracks, with two setups that get 1.5 and 3 times their rates | no alarm |

The next table shows how often a fault gets through, and how often a chamber is found. Each row is 1,000
surveys of 20 by 20 bins. Except in the last row, a bin expects 3,000 tracks in each half.

| In the survey | Surveys with a candidate |
|-|-:|
| A chamber of +6% in 8 by 8 bins, with the whole view 2% high in one half and 2% low in the other | 1,000 |
| A chamber of +4% in 3 by 3 bins | 978 |
| A marginal chamber of +2% in 8 by 8 bins | 793 |
| The same, with the whole view 0.5% high in one half and 0.5% low in the other | 730 |
| A fault of +6% in 8 by 8 bins, in one half | 29 |
| A fainter one, of +3.7% | 106 |
| A wider one, of +4% in 14 by 14 bins | 278 |
| A fault of +16% in 8 by 8 bins, in one of two setups that each expect 600 tracks in a bin | 561 |

On 2,000 bins of 200 tracks, `--broad 21` found a chamber of 10 by 10 bins at +7% in all of 100 surveys.
`--broad 11` found the example's faint chamber in 95 of 100 draws.

## Working on it

Start with src/analysis.stet, which calls each step in turn. A module's tests are beside it, and share the
helpers in src/fixtures.tests. Those that run the whole command are in src/main.tests and src/command/.
The scripts in test/ try the built program and run the larger simulations. `sh .ci/run` runs all of these
and the proofs. slow/faint.sh counts the 100 faint chambers, and is run by hand.
