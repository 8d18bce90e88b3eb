0 candidates among 1 direction examined.
False alarm rate 0.001, margin 0%, tolerance 5%.

RUNS
run  setup  hours  tracks  status
a1   a        4.0       4  kept
a2   a        4.0       4  kept
a3   a        4.0       4  kept
a4   a       20.0       0  rejected: no tracks in view

SETUPS, kept runs over their whole view
setup  early hours  late hours  observed  expected  excess
a              6.0         6.0        12      12.0   +0.0%

TRACKS
in a direction bin               12
rejected: unreadable row          0
rejected: impossible angle        0
rejected: unknown run             0
rejected: detector off            0
rejected: not above the horizon   0
rejected: no expected rate        0
rejected: unstable run            0
total read                       12
