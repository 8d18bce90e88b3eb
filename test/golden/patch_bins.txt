east_from,east_to,north_from,north_to,early_observed,early_expected,late_observed,late_expected,log10_p,region,patch
0,2,0,2,8,5,8,5,-1.312,,1
2,4,0,2,8,5,8,5,-1.312,,1
4,6,0,2,8,5,8,5,-1.312,,1
6,8,0,2,3,5,4,5,-0.061,,
8,10,0,2,3,5,4,5,-0.061,,
10,12,0,2,3,5,4,5,-0.061,,
12,14,0,2,9,5,9,5,-1.845,2,
0,2,2,4,8,5,8,5,-1.312,,1
2,4,2,4,20,5,20,5,-12.134,1,
4,6,2,4,8,5,8,5,-1.312,,1
6,8,2,4,3,5,4,5,-0.061,,
8,10,2,4,3,5,4,5,-0.061,,
10,12,2,4,3,5,4,5,-0.061,,
12,14,2,4,3,5,4,5,-0.061,,
0,2,4,6,8,5,8,5,-1.312,,1
2,4,4,6,8,5,8,5,-1.312,,1
4,6,4,6,8,5,8,5,-1.312,,1
6,8,4,6,3,5,4,5,-0.061,,
8,10,4,6,3,5,4,5,-0.061,,
10,12,4,6,3,5,4,5,-0.061,,
12,14,4,6,3,5,4,5,-0.061,,
