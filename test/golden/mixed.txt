2 candidates among 4 directions examined.
False alarm rate 0.001, margin 0%, tolerance 5%.

WARNINGS
setup a is above its rates as a whole. If they're too low, candidates may be false.
setup b is above its rates as a whole. If they're too low, candidates may be false.
setup b has one set of rates, but its runs leaning and rolled are rolled differently.

REGIONS, 2 of 2
rank      east    north  bins  observed  expected   excess   p here  p anywhere  verdict
   1  30 to 40  0 to 10     2       690     360.0   +91.7%  2.9e-53     1.4e-51  CANDIDATE
   2   0 to 10   0 to 5     1       100      40.0  +150.0%  1.2e-15     9.7e-15  CANDIDATE

HALVES
rank  early  expected   excess  late  expected   excess  excess is
   1    230     120.0   +91.7%   460     240.0   +91.7%  in both
   2     50      20.0  +150.0%    50      20.0  +150.0%  in both

RUNS
run      setup  hours  tracks  status
up       a        2.0     140  kept
leaning  b        2.0     250  kept
rolled   b        4.0     500  kept
idle     c        0.0       0  rejected: no working time

SETUPS, kept runs over their whole view
setup  early hours  late hours  observed  expected  excess
a              1.0         1.0       140      80.0  +75.0%
b              2.0         4.0       750     420.0  +78.6%
c              0.0         0.0         0       0.0       -

TRACKS
in a direction bin               890
rejected: unreadable row           0
rejected: impossible angle         0
rejected: unknown run              0
rejected: detector off             0
rejected: not above the horizon    0
rejected: no expected rate         2
rejected: unstable run             0
total read                       892
