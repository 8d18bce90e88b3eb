1 candidate among 2 directions examined.
False alarm rate 0.001, margin 0%, tolerance 5%.

REGIONS, 1 of 1
rank     east    north  bins  observed  expected   excess   p here  p anywhere  verdict
   1  0 to 10  0 to 10     1        44      14.0  +214.3%  1.2e-10     4.9e-10  CANDIDATE

HALVES
rank  early  expected   excess  late  expected   excess  excess is
   1     22       7.0  +214.3%    22       7.0  +214.3%  in both

RUNS
run  setup  hours  tracks  status
r1   long    60.0     114  kept
r2   brief   10.0      34  kept

SETUPS, kept runs over their whole view
setup  early hours  late hours  observed  expected   excess
long          30.0        30.0       114     102.0   +11.8%
brief          5.0         5.0        34      17.0  +100.0%

TRACKS
in a direction bin               148
rejected: unreadable row           0
rejected: impossible angle         0
rejected: unknown run              0
rejected: detector off             0
rejected: not above the horizon    0
rejected: no expected rate         0
rejected: unstable run             0
total read                       148
