0 candidates among 50 directions and 50 squares examined.
False alarm rate 0.001, margin 0%, tolerance 5%.

PATCHES, 1 of 2
rank    east   north  bins  observed  expected  excess  p here  p anywhere  verdict
   1  0 to 6  2 to 8     9       144      90.0  +60.0%  1.5e-6      1.5e-4  unconfirmed

PATCH HALVES
rank  early  expected  excess  late  expected   excess  excess is
   1     36      45.0  -20.0%   108      45.0  +140.0%  not in both

RUNS
run  setup  hours  tracks  status
a1   a        2.0     526  kept

SETUPS, kept runs over their whole view
setup  early hours  late hours  observed  expected  excess
a              1.0         1.0       526     500.0   +5.2%

TRACKS
in a direction bin               526
rejected: unreadable row           0
rejected: impossible angle         0
rejected: unknown run              0
rejected: detector off             0
rejected: not above the horizon    0
rejected: no expected rate         0
rejected: unstable run             0
total read                       526
