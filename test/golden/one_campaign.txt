0 candidates among 48 directions examined.
False alarm rate 0.001, margin 0%, tolerance 5%, split at 2026-03-01T10:00:00Z.

REGIONS, 1 of 1
rank    east   north  bins  observed  expected  excess   p here  p anywhere  verdict
   1  0 to 4  0 to 3     8       248     160.0  +55.0%  6.7e-14      6.3e-7  unconfirmed

HALVES
rank  early  expected  excess  late  expected  excess  excess is
   1    144      80.0  +80.0%   104      80.0  +30.0%  not in both

RUNS
run  setup  hours  tracks  status
r1   a       10.0     608  kept
r2   a       10.0     480  kept

SETUPS, kept runs over their whole view
setup  early hours  late hours  observed  expected  excess
a             10.0        10.0     1,088     960.0  +13.3%

TRACKS
in a direction bin               1,088
rejected: unreadable row             0
rejected: impossible angle           0
rejected: unknown run                0
rejected: detector off               0
rejected: not above the horizon      0
rejected: no expected rate           0
rejected: unstable run               0
total read                       1,088
