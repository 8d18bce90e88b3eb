0 candidates among 4 directions examined.
False alarm rate 0.001, margin 0%, tolerance 5%, split at 2026-03-01T00:00:00Z.

WARNINGS
the early half is empty, so nothing can be a candidate.
setup a is above its rates as a whole. If they're too low, candidates may be false.

REGIONS, 1 of 1
rank    east   north  bins  observed  expected   excess   p here  p anywhere  verdict
   1  2 to 4  2 to 4     1        56       8.0  +600.0%  2.1e-28     1.6e-27  unconfirmed

HALVES
rank  early  expected  excess  late  expected   excess  excess is
   1      0       0.0       -    56       8.0  +600.0%  not in both

RUNS
run  setup  hours  tracks  status
r1   a        4.0      92  kept

SETUPS, kept runs over their whole view
setup  early hours  late hours  observed  expected   excess
a              0.0         4.0        92      32.0  +187.5%

TRACKS
in a direction bin               92
rejected: unreadable row          0
rejected: impossible angle        0
rejected: unknown run             0
rejected: detector off            0
rejected: not above the horizon   0
rejected: no expected rate        0
rejected: unstable run            0
total read                       92
