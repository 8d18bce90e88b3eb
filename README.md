# Muon Excess Survey

`muon-survey` pools months of detector runs by viewing direction, and ranks the patches where more
muons crossed a pyramid than solid stone would allow. It rejects unstable runs, joins neighboring
excesses into regions, and checks each region in the early and the late half of the data and
between the setups. With `--broad`, it also searches for broad, faint chambers.

## Try it

    stet build -o tmp/muon-survey
    python3 example/simulate.py tmp/demo
    cd tmp/demo
    ../muon-survey --rates rates.csv --runs runs.csv --working working.csv tracks.csv

The made-up survey has a chamber, a direction that's noisy for ten days, and an unsteady run. Its
report begins like this, and goes on to the halves, each run and setup, and the fate of every track.

    1 candidate among 692 directions examined.
    False alarm rate 0.001, margin 0%, tolerance 5%.

    REGIONS, 7 of 18
    rank        east     north  bins  observed  expected  excess   p here  p anywhere  verdict
       1     8 to 14    4 to 8     6     4,562    3712.4  +22.9%  1.2e-40     7.8e-34  CANDIDATE
       2  -12 to -10  -8 to -6     1       403     213.0  +89.2%  3.4e-31     4.7e-28  unconfirmed
       3  -22 to -20   -2 to 0     1       179     145.6  +23.0%   4.1e-3           1  may be chance

A broad, faint chamber is missed that way, since few of its bins are excesses alone. This survey has
one, and gives no candidate without `--broad`. From the project's top:

    python3 example/simulate.py tmp/faint --faint
    cd tmp/faint
    ../muon-survey --rates rates.csv --runs runs.csv --working working.csv tracks.csv --broad 11 --others 0

The patches come after the regions.

    1 candidate among 692 directions and 3,460 squares examined.
    ...
    PATCHES, 1 of 3
    rank     east     north  bins  observed  expected  excess   p here  p anywhere  verdict
       1  0 to 18  -8 to 10    81    49,049   47023.8   +4.3%  4.5e-15     3.1e-11  CANDIDATE

    PATCH HALVES
    rank   early  expected  excess    late  expected  excess  excess is
       1  23,257   22497.5   +3.4%  25,792   24526.3   +5.2%  in both

To ask whether a second campaign shows what the first did, give `--split` a time between them. The
runs that began before it are the early half, and the rest are the late half. In tmp/demo:

    ../muon-survey --rates rates.csv --runs runs.csv --working working.csv tracks.csv --split 2026-04-01T00:00:00Z

**Choose the time beforehand,** since trying several and keeping the best weakens the check. The
report gives it as you typed it, and warns if it leaves a half empty.

    1 candidate among 692 directions examined.
    False alarm rate 0.001, margin 0%, tolerance 5%, split at 2026-04-01T00:00:00Z.
    ...
    HALVES
    rank  early  expected  excess   late  expected   excess  excess is
       1  2,163    1773.3  +22.0%  2,399    1939.1   +23.7%  in both
       2    116     104.6  +10.9%    287     108.4  +164.7%  not in both

| Option | Default | Meaning |
|-|-|-|
| `--false-alarm P` | 0.001 | How often a solid pyramid may give a candidate |
| `--margin PERCENT` | 0 | How far the expected rates may be too low. An excess has to clear this |
| `--tolerance PERCENT` | 5 | How much a steady rate may vary, as it does with the weather |
| `--broad N` | | Also search squares of up to N by N bins. N is odd, and from 3 to 51 |
| `--split TIME` | | Make the late half of the runs that began at TIME or after. Write it as in the working periods |
| `--others N` | 5 | How many regions, and how many patches, to list that may be chance |
| `--bins` | | Print every bin as CSV for plotting, in place of the report. Warnings go to standard error. With `--broad`, a last column has the rank of the bin's patch |

It exits with 0 whether or not there's a candidate, with 1 if no direction could be examined, with 2
if an input or an option can't be used or an option is given twice, and with 3 if output was lost. It
only reads the files that you name, and writes none.

## Inputs

All are CSV with a header, and other columns are ignored. Angles are in degrees, and times are like
`2026-03-01T12:00:00Z`.

| File | Columns | One row for each |
|-|-|-|
| `--rates` | `setup,east_from,east_to,north_from,north_to,per_hour` | bin that a setup sees |
| `--runs` | `run,setup,azimuth,tilt,roll` | run |
| `--working` | `run,start,end` | period when a run's detector was working |
| tracks, in any number of files | `run,time,x_angle,y_angle` | track |

- A **direction** is how far a line of sight leans from the vertical toward the east, and toward the
  north: atan(east / up) and atan(north / up). The bins of the rates are the common grid, so they all
  have to be one size and line up.
- A **setup** is one detector in one place, pointing one way. `per_hour` is the tracks that it would
  record in that bin in a working hour if the pyramid were solid, with its acceptance and efficiency
  included. List only bins that it sees. Its runs can't work at the same time. They all get the same
  rates, so if rolling the detector changes what it would record, give each roll its own setup.
- A track's **time** may be cut to the hour, or to any number of minutes that divides it. That has
  limits, which are under "What it can't tell".
- A track's **angles** point back to where the muon came from: atan(x / z) and atan(y / z), where z
  is the detector's axis.
- For its **orientation**, a detector starts with z up, x east and y north. It's rolled clockwise as
  seen from above, then tilted toward the north, and then swung clockwise to its azimuth.

## How it decides

1. **Runs.** A run is rejected if it has no working time or lacks all its tracks, if some stretch of
   it has a different rate from the rest, or if its rate differs from the median run of its setup.
   Rates differ if they're five standard deviations further apart than the tolerance. Since the
   median run may be short, each run that's left is also compared with the others together, allowing
   the tolerance twice. If a run's times are all whole minutes, they're taken to be cut to the longest
   step that fits them all and divides the hour. Each then stands for the working time until the next.
2. **Regions.** A bin is an excess if its Poisson chance is at most 0.02275, which is two standard
   deviations. Excesses that share an edge are one region.
3. **Chance.** `p here` is the chance that solid stone gives so strong an excess in those very bins.
   `p anywhere` multiplies it by the number of directions examined, and by an allowance for the sizes
   and shapes that a region could have had. It errs on the high side, and regions are ranked by it.
4. **Halves.** Each setup's kept working time is cut in two near its middle. A region has to be an
   excess in each half alone, and the halves have to agree to within three standard deviations
   beyond the tolerance. If one is two standard deviations below the other, with no tolerance, it also
   has to be an excess with its **luck** added to its expected count, or the region is `not in both`.
   Bins are picked for being high, so even a half with nothing there looks high in them. Its luck is
   that gain: in each bin, how much more than usual solid stone gives it on average, given that it had
   enough tracks to make the bin an excess with the other half's.
   With `--split`, the halves are whole runs instead. A run begins with its
   earliest working period, and is early if that's before TIME, even if it was still under way then.
   The halves may be very unequal, and a setup may be wholly in one. The exception is an early run
   that works again after a late run of its setup has begun. The rest of it is late, with a warning,
   so that all of the setup's early half still comes before its late half.
5. **Setups.** Over the region's bins, each setup's ratio of observed to expected is compared with
   that of the other setups together. They contradict it if it's above theirs by three standard
   deviations or more beyond the tolerance, and they aren't an excess there themselves. Others that
   expect nothing there can't disagree.

A region whose `p anywhere` is within the false alarm rate is a `CANDIDATE` if it passes in the
halves and no setup is contradicted, and is otherwise `unconfirmed`. If it fails only between the
setups, a warning names the setup.

With `--broad N`, a second search follows. The two share the false alarm rate, so each region's
`p anywhere` is doubled before its verdict.

6. **Squares.** Each examined bin is the center of a square of each side 3, 5 and so on up to N. A
   square holds the examined bins within it, except those of regions that are `CANDIDATE` or
   `unconfirmed`. Every square counts as examined, even if it's empty.
7. **Raised rates.** Over many bins, rates that are a few percent low would look like a chamber. So
   each setup's expected counts are raised by the margin or by its excess in SETUPS, whichever is
   greater. A square's chances and halves use them, with no further margin. The tables show the
   counts unraised.
8. **Patches.** A square's `p here` is the Poisson chance of at least its tracks, and its `p anywhere`
   is that times the number of squares, times 2. Of the squares whose `p here` is at most 0.02275, the
   least likely is patch 1. Those that hold any of its bins are dropped, and so on with the rest.

A patch gets its verdict and its warning as a region does, except that there's no allowance for luck,
and the setups are compared with no tolerance, which could hide all of so faint an excess. For that
comparison alone, each setup is raised by the margin or by its excess over the rest of its view,
whichever is greater. The rest leaves out the patch, and regions that are `CANDIDATE` or
`unconfirmed`. If a setup expects fewer tracks there than in the patch, it gets the margin alone.

It reads a few million tracks a second and keeps none of them. It needs 16 bytes for each bin of each
run, so 2,000 runs on 10,000 bins take 320 MB. Runs that take turns with a detector need more, and at
most 16 bytes a bin for each turn. Each setup needs up to about 160 bytes a bin. On 10,000 bins with
5 million tracks, `--broad 21` adds about half a second, and `--broad 51` up to about two.

## What it can't tell

The checks aren't a second experiment. Set `--margin` to the real uncertainty of your rates, and heed
the report's warnings. A solid pyramid can still give a candidate in these ways:

- **The rates are too low** in some directions. There's a warning only if a setup's whole view is off.
- **A faulty run is longer than the good ones,** so it's kept and they're rejected. If its setup is
  then warned of as above or below its rates, a second warning names the first run that was rejected
  for differing from the others, and is off its expected count by a smaller factor than the kept ones.
- **A fault spans the middle of a setup's time,** or with `--split` its last early run and first late
  one, even briefly, and so is in both halves. Only the other setups can catch that. They don't if
  there are none, if they see too little of the region, or if they're an excess there too, by a fault
  of their own or by chance. Chance often does that for a broad, faint fault, since the setups get no
  allowance for luck. There's no warning then.
- **A broad, faint fault of one half** has luck in the other. The last section says how often. It's
  likelier if the other half's whole view is a little high, as the weather can make it.
- **An oblong detector is rolled** between the runs of one setup. There's a warning if a kept run's x
  axis is more than a bin from the first's, even for a symmetric detector, but the verdicts stand.
  There's none for a half turn, or if all of the runs have another roll than the rates assume.
- **Rows are repeated,** since rows can't show whether they're one muon. Only whole copies of ten or
  more of a run's tracks are refused. There's a warning if two files have a run's tracks from the same
  time, even if none repeats, but all of them count. There's none for repeats within a file, under
  another run's name, or only at the instant where one file ends and the next begins.
- **A fault lasts through many short runs,** each with too few tracks to show it. They're judged one
  at a time, and kept. Entering them as periods of one run finds the fault, and rejects them all.

A real chamber can be `unconfirmed` if the setups are far apart, since they see it in different
directions, or if the others see only a part of its region where it's faint. With `--split`, it can
also be if one half is short, or has no setup that sees it. There's no warning unless a half is empty.

Coarse times have limits:

- **All of a run's times have to be cut down to one step.** A steady run can still be rejected if they're
  rounded up or to the nearest, if the step doesn't divide the hour, or if even one has seconds or is
  cut more finely. The hours may be those of UTC, or of a zone that's some quarter hours off.
- **A fault that's shorter than the step** is spread over all of it, and may be missed. The hours that
  the report gives for a fault can be off by a step.
- **Begin each working period on a step.** Otherwise its first tracks have a time from before it, and
  are rejected as `detector off`. The run is still kept if any step begins while it works, but that
  working time still counts as expected, so a chamber looks fainter.
- **A step that spans the cut between the halves** has all its tracks in the early half, and just part
  of its time. If a half lasts only a few steps, that can make or break an "in both".

`--broad` has limits of its own:

- **One chamber may show as several patches,** or as a region and a patch. The first line counts each.
- **Rates that are low in just part of a view** can still give a candidate. Raising them only makes up
  for one factor over a setup's whole view, and only for patches.
- **Trying several N and keeping the best** is a search that nothing allows for. Choose N beforehand.
- **A chamber raises its own setup's rates,** so one that fills much of a view is weakened or missed.
  A strong region or a noisy bin raises them too.
- **A setup that sees little but a patch** can't tell it from rates that are too low, so those can
  back up another setup's fault.

## What's proved, and what's only tested

The proofs show that the command follows the rules below, and not that a candidate is a chamber. They
all stop short of these jobs, which are only tested:

- Reading the options and the files, and which of them are refused.
- The formulas for an excess, a chance and the standard deviations, including what each does with the
  margin or the tolerance, and adding up the expected counts of a region or a patch.
- Printing the report, the warnings and the CSV.

Each rule is proved for every input, and is followed by anything else in it that's only tested.

- **Every track is counted once.** Each line after a track file's header that isn't empty is one
  track, and the examined bins and the rejection reasons add up to the tracks read. A track that's put
  in a bin is counted for the run that it names, came in that run's working periods, and has a
  direction within the edges of that bin.
  *Only tested:* turning angles into a direction, that a good track isn't rejected, and which reason
  a bad one gets.
- **Time off never adds to expected counts.** A run is on during its rows of the `--working` file and
  at no other time. Its working time is their sum, and they overlap neither each other nor another run
  of its setup. In each half, a bin's expected count is each setup's rate there times the hours that
  it worked, added up in floating point. It's exactly 0 if no setup that sees the bin worked then.
- **A rejected run adds nothing.** Each setup is credited with just the working time of its kept runs,
  and each bin with just their tracks, with nothing lost or doubled between the halves. The examined
  bins are those that a kept run saw while it worked, each once and with those counts.
  *Only tested:* which runs are rejected, where the halves are cut without `--split`, and that a track
  is in the same half as its time.
- **`--split` divides the working time by runs.** A kept run that began at TIME or after is all late.
  One that began before is early, except for any work after a late run of its setup began. So no time
  from before TIME is late, and within each setup, all early time comes before all late time. The split
  doesn't change which runs are kept, or a bin's total of tracks.
  *Only tested:* that a track is in the same half as its time, and that the split leaves each rejection
  reason's count the same.
- **Regions come from the examined bins.** Each bin that's an excess is in one region, and regions hold
  nothing else. Each region is ranked once, by its `p anywhere`. Its chances and halves are worked out
  from its own bins.
  *Only tested:* that excesses are joined just when they share edges.
- **A candidate allows for the directions examined.** A region's `p anywhere` is its chance times the
  number of directions examined, times an allowance. It's a candidate exactly when that's within the
  false alarm rate, its halves agree, and no setup is contradicted. The halves agree exactly when each
  is an excess, they're less than three standard deviations further apart than the tolerance, and
  neither is put down to luck.
  *Only tested:* when a half is put down to luck, that the allowance covers the region's size and
  shape and is doubled with `--broad`, and whether any other region is `unconfirmed` or `may be chance`.
- **A candidate doesn't rest on one setup against the others.** In each bin, a setup has just the
  tracks of its own kept runs, and expects its rate times their hours. A region's setups are compared
  as step 5 says, on their tracks in its bins. No candidate is lost this way unless another setup
  expects tracks there.
  *Only tested:* that the first setup that's contradicted is named.
- **No bin is in two patches,** or in both a patch and a region that's `CANDIDATE` or `unconfirmed`.
  Patches are made of examined bins, with their counts unraised.
  *Only tested:* that a patch is a square, and which squares are picked and in what order.
- **A patch allows for the squares examined.** Its `p anywhere` is its chance times twice the number of
  squares. It's a candidate exactly when that's within the false alarm rate, its halves agree, and no
  setup is contradicted. These checks use its own bins' raised counts, with no further margin, and with
  no tolerance between the setups. Raising changes no count of tracks.
  *Only tested:* that each setup's expected counts are raised by the greater of the margin and its
  excess, in both halves, and are never lowered, and how they're raised for comparing the setups.
- **The first files that overlap are picked.** Given the spans of time of a run's files, a pair is
  picked just when some two overlap, and it's the first such pair.
  *Only tested:* working out the spans, and what it means for two to overlap.
- **`--bins` has a row for each examined bin,** with that bin's counts and its chance at the margin.
  *Only tested:* a row's edges, region and patch.

The rotations are tested against the reverse calculation, the Poisson chances against exact sums, and
the periods, coarse times, regions, patches, disputes between setups, rolls, overlaps, better-fitting
runs and printed accounts against plain models. The allowance for shapes is tested against a count of
all shapes of up to 10 bins, and against a published bound for larger ones.

The false alarm rate isn't proved. It's measured by simulating the pooled counts of solid pyramids,
and counting `unconfirmed` regions as alarms too:

| Limit | Pyramids | Result |
|-|-|-|
| 0.001 | 40,000, with 2,000 bins of 200 to 590 tracks | 22 alarms, where the limit allows 40 |
| 0.001 | 10,000 bins of 150 tracks, or of 500 with rates too low by a 3% margin | by weighted sampling, regions of each size from 1 to 8 bins keep within their share of the limit |
| 0.2 | 1,000, with 100 bins of 1 to 67 tracks | within the limit |

With `--broad`, it's measured in the same way. For solid pyramids, an alarm is from either search. For
low rates, it's from a patch, since regions use the rates as given.

| Limit | N | Surveys | Result |
|-|-|-|-|
| 0.001 | 7 | 30,000 solid, with 400 bins of 200 tracks | 11 alarms, where the limit allows 30 |
| 0.2 | 21 | 300 solid, with 2,000 bins of 200 tracks | 19 alarms, where it allows 60 |
| 0.001 | 7 | 20,000 on 400 bins, with two setups that get 2% and 6% more than their rates | 1 alarm, where it allows 20 |
| 0.2 | 7 | 5,000 on 400 bins of a few tracks, with two setups that get 1.5 and 3 times their rates | no alarm |

On 2,000 bins of 200 tracks, `--broad 21` found a chamber of 10 by 10 bins at +7% in all of 100 surveys.

What the allowance for luck misses and costs is measured too. Each row is 1,000 simulated surveys of
20 by 20 bins that expect 3,000 tracks in each half, and counts those with a candidate.

| In the survey | With no allowance | With it |
|-|-:|-:|
| A fault of +6% in 8 by 8 bins, in one half | 684 | 29 |
| A fainter one, of +3.7% | 423 | 106 |
| A wider one, of +4% in 14 by 14 bins | 929 | 278 |
| A chamber of +6% in 8 by 8 bins, with the whole view 2% high in one half and 2% low in the other | 1,000 | 1,000 |
| A chamber of +4% in 3 by 3 bins | 992 | 978 |
| A marginal chamber of +2% in 8 by 8 bins | 814 | 793 |
| The same, with the whole view 0.5% high in one half and 0.5% low in the other | 808 | 730 |

With `--broad 11`, the made-up survey's faint chamber gave a candidate in 95 of 100 draws, with the
allowance or without. In the other five it may be chance. slow/faint.sh counts them.

No real detector's data has been tried. Indexes and sums are checked at run time, and the proofs don't
rule out that such a check stops the command.
