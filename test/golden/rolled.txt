0 candidates among 1 direction examined.
False alarm rate 0.001, margin 0%, tolerance 5%.

WARNINGS
setup a has one set of rates, but its runs a1 and a3 are rolled differently.
setup b has one set of rates, but its runs b1 and b2 are rolled differently.
setup c has one set of rates, but its runs c1 and c2 point over a bin apart.

RUNS
run  setup  hours  tracks  status
a1   a        4.0       4  kept
a2   a        4.0       4  kept
a3   a        4.0       4  kept
b1   b        4.0       4  kept
b2   b        4.0       4  kept
c1   c        4.0       4  kept
c2   c        4.0       4  kept

SETUPS, kept runs over their whole view
setup  early hours  late hours  observed  expected  excess
a              6.0         6.0        12      12.0   +0.0%
b              4.0         4.0         8       8.0   +0.0%
c              4.0         4.0         8       8.0   +0.0%

TRACKS
in a direction bin               28
rejected: unreadable row          0
rejected: impossible angle        0
rejected: unknown run             0
rejected: detector off            0
rejected: not above the horizon   0
rejected: no expected rate        0
rejected: unstable run            0
total read                       28
