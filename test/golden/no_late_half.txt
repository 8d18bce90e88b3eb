0 candidates among 6 directions examined.
False alarm rate 0.001, margin 0%, tolerance 5%, split at 2026-03-01T05:00:00Z.

WARNINGS
the late half is empty, so nothing can be a candidate.

REGIONS, 1 of 1
rank    east   north  bins  observed  expected   excess   p here  p anywhere  verdict
   1  2 to 4  2 to 4     1        40       8.0  +400.0%  6.8e-16     8.1e-15  unconfirmed

HALVES
rank  early  expected   excess  late  expected  excess  excess is
   1     40       8.0  +400.0%     0       0.0       -  not in both

RUNS
run  setup  hours  tracks  status
r1   a        4.0      80  kept
r2   a        3.0       0  rejected: no tracks in view

SETUPS, kept runs over their whole view
setup  early hours  late hours  observed  expected  excess
a              4.0         0.0        80      48.0  +66.7%

TRACKS
in a direction bin               80
rejected: unreadable row          0
rejected: impossible angle        0
rejected: unknown run             0
rejected: detector off            0
rejected: not above the horizon   0
rejected: no expected rate        0
rejected: unstable run            0
total read                       80
