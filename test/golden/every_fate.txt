0 candidates among 2 directions examined.
False alarm rate 0.001, margin 0%, tolerance 5%.

RUNS
run    setup  hours  tracks  status
r1     a        4.0      42  kept
burst  a        2.0      62  rejected: 0.0 an hour in working hours 1.0 to 2.0, and 62.0 an hour otherwise
idle   a        0.0       0  rejected: no working time
level  a        2.0       0  rejected: no tracks in view

SETUPS, kept runs over their whole view
setup  early hours  late hours  observed  expected  excess
a              2.0         2.0        42      40.0   +5.0%

TRACKS
in a direction bin                42
rejected: unreadable row           1
rejected: impossible angle         2
rejected: unknown run              3
rejected: detector off             4
rejected: not above the horizon    5
rejected: no expected rate         6
rejected: unstable run            62
total read                       125
