1 candidate among 6 directions examined.
False alarm rate 0.001, margin 0%, tolerance 5%, split at 2026-03-01T04:00:00Z.

REGIONS, 1 of 1
rank    east   north  bins  observed  expected   excess   p here  p anywhere  verdict
   1  2 to 4  2 to 4     1        64      16.0  +300.0%  1.4e-19     1.6e-18  CANDIDATE

HALVES
rank  early  expected   excess  late  expected   excess  excess is
   1     48      12.0  +300.0%    16       4.0  +300.0%  in both

RUNS
run  setup  hours  tracks  status
r1   a        2.0      36  kept
r2   a        4.0      72  kept
r3   a        2.0      36  kept

SETUPS, kept runs over their whole view
setup  early hours  late hours  observed  expected  excess
a              6.0         2.0       144      96.0  +50.0%

TRACKS
in a direction bin               144
rejected: unreadable row           0
rejected: impossible angle         0
rejected: unknown run              0
rejected: detector off             0
rejected: not above the horizon    0
rejected: no expected rate         0
rejected: unstable run             0
total read                       144
