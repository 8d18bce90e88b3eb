1 candidate among 12 directions examined.
False alarm rate 0.001, margin 100%, tolerance 5%.

WARNINGS
setup a is above its rates as a whole. If they're too low, candidates may be false.

REGIONS, 1 of 1
rank    east   north  bins  observed  expected   excess   p here  p anywhere  verdict
   1  0 to 3  0 to 3     9       549     180.0  +205.0%  4.4e-20     4.7e-13  CANDIDATE

HALVES
rank  early  expected   excess  late  expected   excess  excess is
   1    306      90.0  +240.0%   243      90.0  +170.0%  in both

RUNS
run  setup  hours  tracks  status
r1   a       10.0     366  kept
r2   a       10.0     303  kept

SETUPS, kept runs over their whole view
setup  early hours  late hours  observed  expected   excess
a             10.0        10.0       669     240.0  +178.8%

TRACKS
in a direction bin               669
rejected: unreadable row           0
rejected: impossible angle         0
rejected: unknown run              0
rejected: detector off             0
rejected: not above the horizon    0
rejected: no expected rate         0
rejected: unstable run             0
total read                       669
