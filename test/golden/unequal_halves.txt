0 candidates among 8 directions examined.
False alarm rate 0.001, margin 0%, tolerance 5%.

REGIONS, 1 of 1
rank    east   north  bins  observed  expected   excess   p here  p anywhere  verdict
   1  0 to 1  0 to 1     1       120      40.0  +200.0%  1.7e-24     2.7e-23  unconfirmed

HALVES
rank  early  expected   excess  late  expected   excess  excess is
   1     40      20.0  +100.0%    80      20.0  +300.0%  unequal

RUNS
run  setup  hours  tracks  status
r1   a        1.0     180  kept
r2   a        1.0     220  kept

SETUPS, kept runs over their whole view
setup  early hours  late hours  observed  expected  excess
a              1.0         1.0       400     320.0  +25.0%

TRACKS
in a direction bin               400
rejected: unreadable row           0
rejected: impossible angle         0
rejected: unknown run              0
rejected: detector off             0
rejected: not above the horizon    0
rejected: no expected rate         0
rejected: unstable run             0
total read                       400
