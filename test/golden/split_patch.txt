1 candidate among 63 directions and 126 squares examined.
False alarm rate 0.001, margin 0%, tolerance 5%, split at 2026-03-01T04:00:00Z.

PATCHES, 1 of 1
rank     east    north  bins  observed  expected  excess   p here  p anywhere  verdict
   1  2 to 12  2 to 12    25       375     250.0  +50.0%  1.1e-13     2.7e-11  CANDIDATE

PATCH HALVES
rank  early  expected  excess  late  expected  excess  excess is
   1    300     200.0  +50.0%    75      50.0  +50.0%  in both

RUNS
run  setup  hours  tracks  status
r1   a        2.0     226  kept
r2   a        2.0     226  kept
r3   a        1.0     113  kept

SETUPS, kept runs over their whole view
setup  early hours  late hours  observed  expected  excess
a              4.0         1.0       565     630.0  -10.3%

TRACKS
in a direction bin               565
rejected: unreadable row           0
rejected: impossible angle         0
rejected: unknown run              0
rejected: detector off             0
rejected: not above the horizon    0
rejected: no expected rate         0
rejected: unstable run             0
total read                       565
