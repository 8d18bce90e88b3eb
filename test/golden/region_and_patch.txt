1 candidate among 62 directions and 124 squares examined.
False alarm rate 0.001, margin 0%, tolerance 5%.

REGIONS, 1 of 1
rank    east   north  bins  observed  expected   excess   p here  p anywhere  verdict
   1  2 to 4  2 to 4     1        40      10.0  +300.0%  7.3e-13     1.8e-10  unconfirmed

HALVES
rank  early  expected  excess  late  expected   excess  excess is
   1      6       5.0  +20.0%    34       5.0  +580.0%  not in both

PATCHES, 1 of 1
rank    east   north  bins  observed  expected  excess  p here  p anywhere  verdict
   1  0 to 8  0 to 6    10       160     100.0  +60.0%  7.3e-7      1.8e-4  CANDIDATE

PATCH HALVES
rank  early  expected  excess  late  expected  excess  excess is
   1     80      50.0  +60.0%    80      50.0  +60.0%  in both

RUNS
run  setup  hours  tracks  status
a1   a        2.0     659  kept

SETUPS, kept runs over their whole view
setup  early hours  late hours  observed  expected  excess
a              1.0         1.0       659     620.0   +6.3%

TRACKS
in a direction bin               659
rejected: unreadable row           0
rejected: impossible angle         0
rejected: unknown run              0
rejected: detector off             0
rejected: not above the horizon    0
rejected: no expected rate         0
rejected: unstable run             0
total read                       659
