0 candidates among 16 directions and 16 squares examined.
False alarm rate 0.0003, margin 0%, tolerance 5%.

REGIONS, 1 of 1
rank    east   north  bins  observed  expected   excess  p here  p anywhere  verdict
   1  2 to 4  2 to 4     1        27      10.0  +170.0%  6.4e-6      4.1e-4  may be chance

HALVES
rank  early  expected   excess  late  expected   excess  excess is
   1     13       5.0  +160.0%    14       5.0  +180.0%  in both

PATCHES, 1 of 1
rank    east   north  bins  observed  expected  excess  p here  p anywhere  verdict
   1  0 to 4  0 to 4     4        58      40.0  +45.0%   0.015       0.485  may be chance

PATCH HALVES
rank  early  expected  excess  late  expected  excess  excess is
   1     30      20.0  +50.0%    28      20.0  +40.0%  not in both

RUNS
run  setup  hours  tracks  status
a1   a        2.0     171  kept

SETUPS, kept runs over their whole view
setup  early hours  late hours  observed  expected  excess
a              1.0         1.0       171     160.0   +6.9%

TRACKS
in a direction bin               171
rejected: unreadable row           0
rejected: impossible angle         0
rejected: unknown run              0
rejected: detector off             0
rejected: not above the horizon    0
rejected: no expected rate         0
rejected: unstable run             0
total read                       171
