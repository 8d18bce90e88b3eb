#!/bin/sh
# Pools 5 million tracks from 2,016 hourly files, on a grid of 10,000 bins. Every four runs put one
# track in each bin, and the rates are far too low, so one region covers the whole view.
set -eu

awk 'BEGIN {
  print "setup,east_from,east_to,north_from,north_to,per_hour" > "rates.csv"
  for (east = -50; east < 50; east++)
    for (north = -50; north < 50; north++)
      print "a," east "," east + 1 "," north "," north + 1 ",0.1" > "rates.csv"

  print "run,setup,azimuth,tilt,roll" > "runs.csv"
  print "run,start,end" > "working.csv"
  for (run = 0; run < 2016; run++) {
    hour = sprintf("2026-%02d-%02dT%02d", 1 + int(run / 672), 1 + int(run / 24) % 28, run % 24)
    print run ",a,0,0,0" > "runs.csv"
    print run "," hour ":00:00Z," hour ":50:00Z" > "working.csv"

    file = "tracks-" run ".csv"
    print "run,time,x_angle,y_angle" > file
    for (track = 0; track < 2500; track++) {
      bin = 4 * track + run % 4
      printf "%d,%s:%02d:00Z,%d,%d\n", run, hour, track % 50, bin % 100 - 50, int(bin / 100) - 50 > file
    }
    close(file)
  }
}'

"$PROGRAM" --rates rates.csv --runs runs.csv --working working.csv tracks-*.csv > report

# The margin makes up for the rates, so no region is left out and every square is full.
"$PROGRAM" --rates rates.csv --runs runs.csv --working working.csv tracks-*.csv \
  --broad 51 --margin 200 > broad

# The first run of March is under way at the split, so 1,345 runs are early and 671 are late.
"$PROGRAM" --rates rates.csv --runs runs.csv --working working.csv tracks-*.csv \
  --split 2026-03-01T00:25:00Z > split
rm tracks-*.csv

grep -qE '^ +1 +-50 to 50 +-50 to 50 +10000 +5,040,000 +1680000.0 ' report
grep -q '^setup a is above its rates as a whole' report
grep -qE '^in a direction bin +5,040,000$' report
grep -qE '^total read +5,040,000$' report
grep -q '^0 candidates among 10,000 directions and 250,000 squares examined.$' broad
grep -qE '^a +1120.8 +559.2 +5,040,000 ' split
grep -qE '^ +1 +3,362,500 .* 1,677,500 .* in both$' split
