No direction could be examined, since no kept run has an expected rate.

RUNS
run  setup  hours  tracks  status
r1   a       15.0       0  rejected: no tracks in view

SETUPS, kept runs over their whole view
setup  early hours  late hours  observed  expected  excess
a              0.0         0.0         0       0.0       -

TRACKS
in a direction bin               0
rejected: unreadable row         0
rejected: impossible angle       0
rejected: unknown run            0
rejected: detector off           0
rejected: not above the horizon  0
rejected: no expected rate       0
rejected: unstable run           0
total read                       0
