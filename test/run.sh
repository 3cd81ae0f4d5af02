#!/bin/sh
# Runs the built program, $PROGRAM, on the example day. It starts in an empty folder.
set -eu

cp "$(dirname "$0")"/../example/* .
inputs="--stems stems.csv --defects defects.csv --cuts cuts.csv --prices prices.json"

"$PROGRAM" $inputs -o day.svg
"$PROGRAM" $inputs | cmp - day.svg
[ "$(grep -c "class='card'" day.svg)" = 6 ]

"$PROGRAM" --help | grep -q usage
