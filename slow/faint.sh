#!/bin/sh
# Counts how many of 100 draws of README.md's faint chamber give a candidate with --broad.
# Run it as: PROGRAM=tmp/main sh slow/faint.sh
set -eu
folder=$(mktemp -d)
trap 'rm -r "$folder"' EXIT

found=0
for seed in $(seq 100); do
  python3 "$(dirname "$0")/../example/simulate.py" "$folder" --faint --seed "$seed"
  "$PROGRAM" --rates "$folder/rates.csv" --runs "$folder/runs.csv" --working "$folder/working.csv" \
    "$folder/tracks.csv" --broad 11 > "$folder/report"
  if grep -q ' CANDIDATE$' "$folder/report"; then found=$((found + 1)); fi
done

echo "$found of 100 faint chambers found, where 95 or more pass"
test "$found" -ge 95
