0 candidates among 1 direction examined.
False alarm rate 0.001, margin 0%, tolerance 5%.

RUNS
run  setup  hours  tracks  status
r1   a        5.0       5  kept
r2   a        5.0       5  kept

SETUPS, kept runs over their whole view
setup  early hours  late hours  observed  expected  excess
a              5.0         5.0        10      10.0   +0.0%

TRACKS
in a direction bin               10
rejected: unreadable row          0
rejected: impossible angle        0
rejected: unknown run             0
rejected: detector off            0
rejected: not above the horizon   0
rejected: no expected rate        0
rejected: unstable run            0
total read                       10
