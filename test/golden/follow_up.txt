1 candidate among 192 directions and 384 squares examined.
False alarm rate 0.001, margin 0%, tolerance 5%.

PATCHES, 1 of 1
rank    east   north  bins  observed  expected  excess   p here  p anywhere  verdict
   1  1 to 6  1 to 6    25       550     350.0  +57.1%  6.7e-10      5.2e-7  CANDIDATE

PATCH HALVES
rank  early  expected  excess  late  expected  excess  excess is
   1    275     175.0  +57.1%   275     175.0  +57.1%  in both

RUNS
run  setup  hours  tracks  status
a1   a       10.0   2,070  kept
b1   b        4.0     150  kept

SETUPS, kept runs over their whole view
setup  early hours  late hours  observed  expected  excess
a              5.0         5.0     2,070    1920.0   +7.8%
b              2.0         2.0       150     100.0  +50.0%

TRACKS
in a direction bin               2,220
rejected: unreadable row             0
rejected: impossible angle           0
rejected: unknown run                0
rejected: detector off               0
rejected: not above the horizon      0
rejected: no expected rate           0
rejected: unstable run               0
total read                       2,220
