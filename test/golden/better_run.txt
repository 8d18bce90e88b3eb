0 candidates among 4 directions examined.
False alarm rate 0.001, margin 0%, tolerance 5%.

WARNINGS
setup a is below its rates as a whole. If they're too high, a chamber may be missed.
setup a has a rejected run, r2, that fits its rates better than the kept ones.

RUNS
run  setup  hours  tracks  status
r1   a       51.0      68  kept
r2   a       49.0     196  rejected: 4.0 an hour, and its setup usually has 1.3 an hour

SETUPS, kept runs over their whole view
setup  early hours  late hours  observed  expected  excess
a             25.5        25.5        68     204.0  -66.7%

TRACKS
in a direction bin                68
rejected: unreadable row           0
rejected: impossible angle         0
rejected: unknown run              0
rejected: detector off             0
rejected: not above the horizon    0
rejected: no expected rate         0
rejected: unstable run           196
total read                       264
