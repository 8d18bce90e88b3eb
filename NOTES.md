# Notes

## Rules that must always hold
1. Every track is counted once, in one direction bin or under one rejection reason.
2. Time when a detector was off never adds to expected counts.
3. A rejected run adds nothing to the map, neither its tracks nor its working time.
4. A region is called a candidate only after allowing for the number of directions examined, so a
   solid pyramid gives a candidate no more often than the false alarm rate that was asked for. With
   `--broad`, a patch allows for the squares examined, and the two searches together keep to that rate.
5. The two halves share no track and no working time, and together they are all of the kept data.
   All of a setup's early half comes before its late half.
6. Tracks from one direction land in one bin, however their detectors were turned.
7. A region or a patch is never a candidate when it rests on one setup and the others contradict it.
   One that the other setups also show, or have too little data to dispute, keeps its verdict.
8. The warnings about rolls and files change no count and no verdict.
9. Rates that are too low by one factor over a setup's whole view make a patch a candidate no more
   often than the false alarm rate.
10. No bin is in two patches, or in both a patch and a region that's `CANDIDATE` or `unconfirmed`.

## Other rules that a user would notice

### Inputs
- A mistake in the rates, the runs or the working periods stops the command, and so does a file of
  tracks that has no header or is given twice.
- A copy of tracks is all that one file has in view for one run, with just the times and angles of
  another such set, of any run.
- A row of tracks that can't be read doesn't change the exit code. Standard error names the first in
  each file. Empty lines aren't tracks, and a cell can't span lines.
- A track with several faults is counted under the first, in the order that the report lists them.
- A working period or a bin includes its start and not its end. A run's periods may come in any order
  and may touch, but can't overlap.
- Directions, bins' edges and the angles between runs are rounded to a millionth of a degree. So bins of
  a third of a degree differ in size, and are refused.
- A rate of 0 means that the setup doesn't see the bin. Any other is from 1e-100 to 1e100. A direction
  is examined if a kept run has a rate for it.

### Runs
- A run with no tracks in view is rejected if at least 15 were expected. Otherwise it's compared with
  its setup's other runs, like any run.
- A run's steadiness is judged on 2 to 1,024 equal slices of its working time, of an hour or more
  where it's long enough, and on their pairs, fours and so on.
- A setup's median run goes by working time, among the runs that are steady by themselves. In a tie
  it's the one with the lower rate.
- Each run that agrees with the median is then compared with the others together, allowing the
  tolerance twice. Those that differ are rejected one at a time, the furthest first. Within a standard
  deviation of a tie, one that's too fast goes before one that's too slow.
- A run's times are coarse if every readable track that names it, in view or not, is on a whole minute.
  Its step is the longest that divides the hour and fits them all in UTC. If the run is unsteady by that,
  a longer one in a quarter-hour zone may still keep it.
- A coarse time stands for the working time until the next step. Time whose step began while the run was
  off is left out of its rates, alone and beside other runs, but not out of its hours in RUNS.

### Halves
- Without `--split`, a setup is cut where one of its runs began or was half done: at the instant that
  divides its kept time most evenly, and the earlier in a tie.
- With `--split`, a setup is cut at the start of its first kept run that began at TIME or after, and is
  all early if it has none. A run begins with its earliest working period. So runs stay whole, even one
  that's under way at TIME, unless an early one works again after the cut. That work is late, with a
  warning. The split never changes which runs are kept, a bin's total of tracks, or the counts in TRACKS.
- TIME may have an offset or a fraction, and counts to the microsecond. The report gives it as it was
  typed, unless no direction was examined.
- A half's luck is how much more than usual solid stone gives it on average in each of a region's bins,
  given that it had enough tracks to make the bin an excess with the other half's. Every region is
  checked for it, even one that may be chance, and it's in no printed count.
- `not in both` goes before `unequal`.

### Regions and patches
- Regions that tie are ranked by their first bins, and squares by the smaller side and then by their
  centers. Both go from south to north, and then from west to east.
- A square's side is measured on the grid, across any bins that weren't examined. Its center may be a
  bin that it doesn't hold, and it counts as examined even if it's empty. Squares that meet only in bins
  that neither holds can both be patches.
- A setup is raised by the same fraction in both halves, and raised counts get no further margin.
- When a patch's setups are compared, each is raised by the margin or by its excess over the rest of its
  view, whichever is greater. The rest leaves out just that patch, and regions that are `CANDIDATE` or
  `unconfirmed`. A setup that expects fewer tracks there than in the patch gets the margin alone.
- Expected counts that agree to about ten digits are equal, both in ranking squares and in comparing a
  patch with the rest of a view.

### Warnings
They come in this order. Where several runs or setups qualify, the first in RUNS or SETUPS is named.

1. With `--split`, a half is empty: some direction was examined, and no setup has kept working time in
   that half, not even one that sees no bin.
2. For each setup in turn:
   - Its whole view is five standard deviations further from its rates than the margin plus 1%.
   - If so, a run that was rejected for differing from the others is off its expected count by a smaller
     factor than the kept ones. The factors ignore the margin, and a tie isn't smaller.
   - A kept run's axis is more than a bin's shorter side from that of the first kept run. Failing that,
     the same for their x axes, which are lines, so a half turn is no difference, and an upright
     detector's azimuth counts as a roll.
   - `--split` has left a run in both halves.
3. For each run, kept or not, two files overlap: each has a track of it in view strictly before the
   other's last. This names the first file on the command line that overlaps an earlier one, after the
   first such earlier one, both as they were given.
4. For each region by rank, and then each patch, the setups disagree, and it would otherwise be a
   candidate. It keeps its rank, its chances and its row of halves.

### Output
- If no patch is listed, the report has neither of their tables.
- An excess that rounds to nothing is `+0.0%`.
- `--bins` prints 0 and never -0. With `--broad`, it has the `patch` column even if that's empty.
