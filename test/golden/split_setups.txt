1 candidate among 4 directions examined.
False alarm rate 0.001, margin 0%, tolerance 5%, split at 2026-03-01T04:00:00Z.

REGIONS, 1 of 1
rank    east   north  bins  observed  expected   excess   p here  p anywhere  verdict
   1  2 to 4  2 to 4     1        80      20.0  +300.0%  4.6e-24     3.7e-23  CANDIDATE

HALVES
rank  early  expected   excess  late  expected   excess  excess is
   1     40      10.0  +300.0%    40      10.0  +300.0%  in both

RUNS
run  setup  hours  tracks  status
a1   a        2.0      28  kept
a2   a        3.0      42  kept
b1   b        3.0      42  kept
c1   c        2.0      28  kept

SETUPS, kept runs over their whole view
setup  early hours  late hours  observed  expected  excess
a              2.0         3.0        70      40.0  +75.0%
b              3.0         0.0        42      24.0  +75.0%
c              0.0         2.0        28      16.0  +75.0%

TRACKS
in a direction bin               140
rejected: unreadable row           0
rejected: impossible angle         0
rejected: unknown run              0
rejected: detector off             0
rejected: not above the horizon    0
rejected: no expected rate         0
rejected: unstable run             0
total read                       140
