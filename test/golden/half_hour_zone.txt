0 candidates among 1 direction examined.
False alarm rate 0.001, margin 0%, tolerance 5%.

RUNS
run     setup  hours  tracks  status
steady  a        5.0     500  kept
burst   b        5.0     650  rejected: 250.0 an hour in working hours 1.3 to 2.5, and 100.0 an hour otherwise

SETUPS, kept runs over their whole view
setup  early hours  late hours  observed  expected  excess
a              2.5         2.5       500     500.0   +0.0%
b              0.0         0.0         0       0.0       -

TRACKS
in a direction bin                 500
rejected: unreadable row             0
rejected: impossible angle           0
rejected: unknown run                0
rejected: detector off               0
rejected: not above the horizon      0
rejected: no expected rate           0
rejected: unstable run             650
total read                       1,150
