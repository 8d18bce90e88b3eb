# Notes

## Open questions about the spec
- **Should the check between setups allow for luck, as the halves do?** It doesn't, so a clean setup
  can look like an excess in the bins picked for another's fault, and fail to contradict it. Say that two
  setups each expect 600 tracks in each of 20 by 20 bins, and one gets 16% too many in 8 by 8. Of 1,000
  such surveys, 561 give a candidate, and with the allowance 82 would. But it would also dispute some
  regions that the other setups do show, as when each sees its own part of one, against rule 7.
- **With coarse times, should a step that's only partly worked be left out of the expected counts?** If
  a period begins between steps, its first tracks are `detector off`, and its time still counts. That
  can't make an excess, but can hide one. Likewise, the halves can be cut in the middle of a step.

## Rules that must always hold
1. Every track is counted once, in one direction bin or under one rejection reason.
2. Time when a detector was off never adds to expected counts.
3. A rejected run adds nothing to the map, neither its tracks nor its working time.
4. A region is called a candidate only after allowing for the number of directions examined, so a
   solid pyramid gives a candidate no more often than the false alarm rate that was asked for. With
   `--broad`, a patch allows for the squares examined, and the two searches together keep to that rate.
5. The two halves share no track and no working time, and together they are all of the kept data.
   All of a setup's early half comes before its late half.
6. Tracks from one direction land in one bin, however their detectors were turned.
7. A region or a patch is never a candidate when it rests on one setup and the others contradict it.
   One that the other setups also show, or have too little data to dispute, keeps its verdict.
8. The warnings about rolls and files change no count and no verdict.
9. Rates that are too low by one factor over a setup's whole view make a patch a candidate no more
   often than the false alarm rate.
10. No bin is in two patches, or in both a patch and a region that's `CANDIDATE` or `unconfirmed`.

## Other rules that a user would notice
- Every track needs a time, so emulsion films, which record none, can't be analyzed.
- The program assumes nothing about a detector's size or response. Its setup's rates include all that.
- Detectors in different places are pooled by direction alone. Those that are far apart should be
  surveyed one at a time.
- Two runs of one setup can't overlap in time. Twin detectors that work side by side each need a
  setup, even if their rates are the same.
- A track with several faults is counted under the first, in the order that the report lists them.
  So a rejected run's `unstable run` count has only the tracks that would have been in a bin.
- A row of tracks that can't be read is a rejected track, and doesn't change the exit code. Standard
  error names the first in each file. Empty lines aren't tracks, and a cell can't span lines.
- A mistake in the rates, the runs or the working periods stops the command, and so does a file of
  tracks that has no header or is given twice.
- Copied tracks stop the command too: ten or more tracks in view, which are all that one file has for
  one run, with just the times and angles of another such set. Other identical rows are all counted.
- A working period or a bin includes its start and not its end. Directions are rounded to a millionth
  of a degree first. A run's periods may come in any order and may touch, but can't overlap.
- Bins' edges are rounded in the same way, so bins of a third of a degree differ in size and are refused.
- A rate of 0 means that the setup doesn't see the bin. Any other is from 1e-100 to 1e100.
- Regions and all printed counts use the rates as given. Only squares use raised ones, and a setup's
  are raised by the same fraction in both halves. No rate is ever lowered to fit the data.
- When a patch's setups are compared, the rest of a view still has any other patches, and regions that
  may be chance. A rest that expects as much as the patch, to about ten digits, isn't too small.
- A direction is examined if a kept run has a rate for it.
- A run with no tracks in view is rejected if at least 15 were expected. Otherwise it's compared with
  its setup's other runs, like any run.
- A run's steadiness is judged on 2 to 1,024 equal slices of its working time, of an hour or more
  where it's long enough, and on their pairs, fours and so on. It's rejected whole.
- A run's step comes from every readable track that names it, in view or not. It's the longest that
  fits in UTC. If the run is unsteady by that, a longer one in a quarter-hour zone may still keep it.
- With coarse times, a run's rates leave out working time whose step began while it was off, both for
  its steadiness and beside other runs. Its hours in RUNS and its expected counts don't.
- A setup's median run goes by working time, among the runs that are steady by themselves. In a tie
  it's the one with the lower rate. A setup's only run has nothing to be compared with.
- Runs that differ from the others together are rejected one at a time, the furthest first. Within a
  standard deviation of a tie, one that's too fast goes before one that's too slow.
- Each run is judged alone, however short. A series of short runs is never judged together.
- A setup's halves are cut at one instant. Without `--split`, that's where one of its runs began or was
  half done: the one that divides the kept time most evenly, and the earlier in a tie.
- With `--split`, it's the start of the setup's first kept run that began at TIME or after, and a setup
  with none is all early. A run begins with its earliest working period. A run that began at TIME or after
  is all late. Any other is all early, even if it was under way then, unless it works again after the cut.
  That work is late, with a warning, as rule 5 requires.
- `--split` never changes which runs are kept, a bin's total of tracks, or the counts in TRACKS.
- TIME may have an offset or a fraction, as a working period's may, and counts to the microsecond. The
  report gives it as it was typed, unless no direction was examined.
- With `--split`, a half is warned of as empty if some direction was examined and no setup has kept
  working time in it. The time of a setup that sees no bin counts too.
- Every region's halves are checked for luck, even if it may be chance. `not in both` goes before
  `unequal`. The luck is in no printed count.
- A region that fails in the halves isn't a candidate. There are just two, and never quarters.
- Only a region or a patch that would otherwise be a candidate gets the warning that the setups
  disagree. It names the first such setup in the order of SETUPS. The region or patch keeps its rank,
  its chances and its row of halves.
- Regions that tie are ranked by their first bins, from south to north and then from west to east.
- A square's side is measured on the grid, across any bins that weren't examined. Its center may be a
  bin that it doesn't hold. Squares that meet only in bins that neither holds can both be patches.
- Of squares that tie, the smaller side goes first, and then centers go from south to north and from
  west to east. A square's raised count is rounded to about ten digits, so that equal sums tie.
- `--others` applies to the regions and to the patches separately. If no patch is listed, the report
  has neither of their tables.
- The report warns if a setup's whole view is five standard deviations further from its rates than
  the margin plus 1%, or if a kept run's axis is more than a bin from that of its setup's first. That
  angle is rounded to a millionth of a degree.
- The warning that a rejected run fits the rates better comes straight after the one about the whole
  view, and names the first in the order of RUNS. Its factors ignore the margin, and a tie isn't better.
- It warns of rolls if a kept run's x axis is more than a bin from that of its setup's first kept run,
  and names the first that is. The axes are lines, so a half turn is no difference, and an upright
  detector's azimuth turns it too. The angle is rounded to a millionth of a degree. A setup that gets
  the pointing warning doesn't get this one. For both, a bin is measured by its shorter side.
- For each run, kept or not, a file's span goes from its earliest to its latest track in view. Two
  spans overlap if each begins strictly before the other ends. A run is warned of once, with the first
  file on the command line that overlaps an earlier one, after the first such earlier one, both named
  as they were given.
- The warning of an empty half comes first. Then come each setup's, the runs' in the order of RUNS, the
  regions' by rank, and the patches' by rank. A setup's last is that `--split` has left a run in both
  halves, and names the first such run in the order of RUNS.
- An excess that rounds to nothing is `+0.0%`.
- `--bins` prints 0 and never -0. It has the `patch` column just with `--broad`, even if it's empty.
