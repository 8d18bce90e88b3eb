#!/bin/sh
# Analyzes the made-up survey of README.md, with its chamber, without it, with a faint one,
# and with its times cut to the hour.
set -eu
simulate="$(dirname "$0")/../example/simulate.py"

analyze() {
  folder=$1
  shift
  "$PROGRAM" --rates "$folder/rates.csv" --runs "$folder/runs.csv" --working "$folder/working.csv" \
    "$folder/tracks.csv" "$@"
}

expect_line() {
  grep -qE -- "$2" "$1" || { echo "expected '$2' in:"; cat "$1"; exit 1; }
}

python3 "$simulate" hollow
analyze hollow > hollow.txt
expect_line hollow.txt '^1 candidate among 692 directions'
expect_line hollow.txt '^ +1 +8 to 14 +4 to 8 +6 .* CANDIDATE$'
analyze hollow --split 2026-04-01T00:00:00Z > split.txt
expect_line split.txt '^1 candidate among 692 directions'
expect_line split.txt '^upright +648.0 +672.0 '
expect_line split.txt '^leaning +960.0 +1080.0 '

cp -R hollow hourly
sed 's/:..:..Z/:00:00Z/' hollow/tracks.csv > hourly/tracks.csv
analyze hourly > hourly.txt
expect_line hourly.txt '^1 candidate among 692 directions'
expect_line hourly.txt '^ +1 +8 to 14 +4 to 8 +6 .* CANDIDATE$'

python3 "$simulate" solid --solid
analyze solid > solid.txt
expect_line solid.txt '^0 candidates among 692 directions'
analyze solid --broad 11 > solid-broad.txt
expect_line solid-broad.txt '^0 candidates among 692 directions and 3,460 squares'

python3 "$simulate" faint --faint
analyze faint > faint.txt
expect_line faint.txt '^0 candidates among 692 directions'
analyze faint --broad 11 > faint-broad.txt
expect_line faint-broad.txt '^1 candidate among 692 directions and 3,460 squares'
expect_line faint-broad.txt '^ +1 +0 to 18 +-8 to 10 +81 .* CANDIDATE$'

for survey in hollow hourly solid; do
  expect_line $survey.txt ' -12 to -10 +-8 to -6 +1 .* unconfirmed$'
  expect_line $survey.txt '^april .* rejected: '
  test "$(grep -c ' kept$' $survey.txt)" = 4

  # The bins and the rejections add up to the rows of the file, less its header.
  counted=$(tr -d , < $survey.txt | awk '/^(in a direction bin|rejected:)/ { n += $NF } END { print n }')
  test "$counted" = $(($(wc -l < $survey/tracks.csv) - 1))
done

# The split changes neither the runs that are kept nor the counts of tracks.
accounts() { sed -n -e '/^RUNS$/,/^$/p' -e '/^TRACKS$/,$p' "$1"; }
test "$(accounts split.txt)" = "$(accounts hollow.txt)"
