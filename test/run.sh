#!/bin/sh
# Tries the built program, $PROGRAM, on a small survey whose tracks come through a pipe.
set -eu

printf 'setup,east_from,east_to,north_from,north_to,per_hour\na,0,10,0,10,1\n' > rates.csv
printf 'run,setup,azimuth,tilt,roll\nup,a,0,0,0\n' > runs.csv
printf 'run,start,end\nup,2026-03-01T00:00:00Z,2026-03-01T02:00:00Z\n' > working.csv

printf 'run,time,x_angle,y_angle\nup,2026-03-01T00:10:00Z,5,5\nup,2026-03-01T03:00:00Z,5,5\n' |
  "$PROGRAM" --rates rates.csv --runs runs.csv --working working.csv /dev/stdin > report

grep -q '^in a direction bin  *1$' report
grep -q '^rejected: detector off  *1$' report
grep -q '^total read  *2$' report

# A report that was lost mustn't pass for one that was written.
if [ -c /dev/full ]; then
  code=0
  echo run,time,x_angle,y_angle |
    "$PROGRAM" --rates rates.csv --runs runs.csv --working working.csv /dev/stdin > /dev/full 2> errors || code=$?
  test "$code" = 3
  grep -q '^muon-survey: the output is incomplete' errors
fi
