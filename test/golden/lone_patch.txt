0 candidates among 32 directions and 32 squares examined.
False alarm rate 0.01, margin 0%, tolerance 100%.

WARNINGS
patch 1 is an excess only with setup a, and the other setups disagree.

PATCHES, 1 of 1
rank    east   north  bins  observed  expected  excess  p here  p anywhere  verdict
   1  0 to 6  0 to 6     9       261     180.0  +45.0%  9.0e-6      5.8e-4  unconfirmed

PATCH HALVES
rank  early  expected  excess  late  expected  excess  excess is
   1    126      90.0  +40.0%   135      90.0  +50.0%  in both

RUNS
run  setup  hours  tracks  status
a1   a        2.0     382  kept
b1   b        2.0     293  kept

SETUPS, kept runs over their whole view
setup  early hours  late hours  observed  expected  excess
a              1.0         1.0       382     320.0  +19.4%
b              1.0         1.0       293     320.0   -8.4%

TRACKS
in a direction bin               675
rejected: unreadable row           0
rejected: impossible angle         0
rejected: unknown run              0
rejected: detector off             0
rejected: not above the horizon    0
rejected: no expected rate         0
rejected: unstable run             0
total read                       675
