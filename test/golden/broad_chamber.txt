1 candidate among 100 directions and 300 squares examined.
False alarm rate 0.001, margin 0%, tolerance 5%.

PATCHES, 1 of 1
rank     east    north  bins  observed  expected   excess   p here  p anywhere  verdict
   1  -6 to 4  -4 to 6    25       200     100.0  +100.0%  4.1e-10      2.5e-7  CANDIDATE

PATCH HALVES
rank  early  expected   excess  late  expected   excess  excess is
   1    100      50.0  +100.0%   100      50.0  +100.0%  in both

RUNS
run  setup  hours  tracks  status
a1   a        2.0     500  kept

SETUPS, kept runs over their whole view
setup  early hours  late hours  observed  expected  excess
a              1.0         1.0       500     400.0  +25.0%

TRACKS
in a direction bin               500
rejected: unreadable row           0
rejected: impossible angle         0
rejected: unknown run              0
rejected: detector off             0
rejected: not above the horizon    0
rejected: no expected rate         0
rejected: unstable run             0
total read                       500
