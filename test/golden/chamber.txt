1 candidate among 2 directions examined.
False alarm rate 0.001, margin 0%, tolerance 5%.

WARNINGS
setup a is above its rates as a whole. If they're too low, candidates may be false.

REGIONS, 1 of 1
rank      east    north  bins  observed  expected   excess   p here  p anywhere  verdict
   1  10 to 20  0 to 10     1       200      80.0  +150.0%  1.6e-29     6.3e-29  CANDIDATE

HALVES
rank  early  expected   excess  late  expected   excess  excess is
   1    100      40.0  +150.0%   100      40.0  +150.0%  in both

RUNS
run     setup  hours  tracks  status
up      a        2.0     140  kept
turned  a        2.0     140  kept
noisy   a        2.0     270  rejected: 200.0 an hour in working hours 1.0 to 2.0, and 70.0 an hour otherwise
idle    a        0.0       0  rejected: no working time

SETUPS, kept runs over their whole view
setup  early hours  late hours  observed  expected  excess
a              2.0         2.0       280     160.0  +75.0%

TRACKS
in a direction bin               280
rejected: unreadable row           0
rejected: impossible angle         0
rejected: unknown run              0
rejected: detector off             7
rejected: not above the horizon    0
rejected: no expected rate         3
rejected: unstable run           270
total read                       560
