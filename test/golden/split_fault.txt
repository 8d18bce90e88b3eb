0 candidates among 9 directions examined.
False alarm rate 0.001, margin 0%, tolerance 5%, split at 2026-03-01T06:00:00Z.

REGIONS, 1 of 1
rank    east   north  bins  observed  expected   excess   p here  p anywhere  verdict
   1  2 to 4  2 to 4     1        56      16.0  +250.0%  5.9e-15     1.1e-13  unconfirmed

HALVES
rank  early  expected   excess  late  expected  excess  excess is
   1     52      12.0  +333.3%     4       4.0   +0.0%  not in both

RUNS
run  setup  hours  tracks  status
r1   a        2.0      36  kept
r2   a        4.0     112  kept
r3   a        2.0      36  kept

SETUPS, kept runs over their whole view
setup  early hours  late hours  observed  expected  excess
a              6.0         2.0       184     144.0  +27.8%

TRACKS
in a direction bin               184
rejected: unreadable row           0
rejected: impossible angle         0
rejected: unknown run              0
rejected: detector off             0
rejected: not above the horizon    0
rejected: no expected rate         0
rejected: unstable run             0
total read                       184
