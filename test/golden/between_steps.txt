0 candidates among 1 direction examined.
False alarm rate 0.001, margin 0%, tolerance 5%.

WARNINGS
setup a is below its rates as a whole. If they're too high, a chamber may be missed.

RUNS
run  setup  hours  tracks  status
r1   a        4.0   1,200  kept
r2   a        1.9     300  kept

SETUPS, kept runs over their whole view
setup  early hours  late hours  observed  expected  excess
a              2.0         3.9     1,500    1770.0  -15.3%

TRACKS
in a direction bin               1,500
rejected: unreadable row             0
rejected: impossible angle           0
rejected: unknown run                0
rejected: detector off             270
rejected: not above the horizon      0
rejected: no expected rate           0
rejected: unstable run               0
total read                       1,770
