0 candidates among 1 direction examined.
False alarm rate 0.001, margin 0%, tolerance 5%.

WARNINGS
run r1 has tracks from the same time in old.csv and new.csv. Any repeats count twice.

REGIONS, 1 of 1
rank     east    north  bins  observed  expected  excess  p here  p anywhere  verdict
   1  0 to 10  0 to 10     1        35      24.0  +45.8%   0.021       0.041  may be chance

HALVES
rank  early  expected  excess  late  expected  excess  excess is
   1     23      12.0  +91.7%    12      12.0   +0.0%  not in both

RUNS
run  setup  hours  tracks  status
r1   a       12.0      23  kept
r2   a       12.0      12  kept

SETUPS, kept runs over their whole view
setup  early hours  late hours  observed  expected  excess
a             12.0        12.0        35      24.0  +45.8%

TRACKS
in a direction bin               35
rejected: unreadable row          0
rejected: impossible angle        0
rejected: unknown run             0
rejected: detector off            0
rejected: not above the horizon   0
rejected: no expected rate        0
rejected: unstable run            0
total read                       35
