1 candidate among 36 directions and 36 squares examined.
False alarm rate 0.01, margin 4%, tolerance 5%.

WARNINGS
setup a is above its rates as a whole. If they're too low, candidates may be false.

PATCHES, 1 of 1
rank      east   north  bins  observed  expected  excess  p here  p anywhere  verdict
   1  18 to 24  0 to 6     9       153      90.0  +70.0%  1.5e-5      1.1e-3  CANDIDATE

PATCH HALVES
rank  early  expected  excess  late  expected  excess  excess is
   1     72      45.0  +60.0%    81      45.0  +80.0%  in both

RUNS
run  setup  hours  tracks  status
a1   a        2.0     240  kept
b1   b        2.0     249  kept

SETUPS, kept runs over their whole view
setup  early hours  late hours  observed  expected  excess
a              1.0         1.0       240     150.0  +60.0%
b              1.0         1.0       249     210.0  +18.6%

TRACKS
in a direction bin               489
rejected: unreadable row           0
rejected: impossible angle         0
rejected: unknown run              0
rejected: detector off             0
rejected: not above the horizon    0
rejected: no expected rate         0
rejected: unstable run             0
total read                       489
