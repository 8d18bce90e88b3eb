1 candidate among 2 directions examined.
False alarm rate 0.001, margin 0%, tolerance 5%.

REGIONS, 1 of 1
rank     east    north  bins  observed  expected   excess  p here  p anywhere  verdict
   1  0 to 10  0 to 10     1        42      14.0  +200.0%  1.2e-9      4.8e-9  CANDIDATE

HALVES
rank  early  expected   excess  late  expected   excess  excess is
   1     21       7.0  +200.0%    21       7.0  +200.0%  in both

RUNS
run  setup  hours  tracks  status
r1   long    60.0     130  kept
r2   brief   10.0      16  kept

SETUPS, kept runs over their whole view
setup  early hours  late hours  observed  expected  excess
long          30.0        30.0       130     102.0  +27.5%
brief          5.0         5.0        16      17.0   -5.9%

TRACKS
in a direction bin               146
rejected: unreadable row           0
rejected: impossible angle         0
rejected: unknown run              0
rejected: detector off             0
rejected: not above the horizon    0
rejected: no expected rate         0
rejected: unstable run             0
total read                       146
