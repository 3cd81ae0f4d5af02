#!/bin/sh
# Runs the built program, $PROGRAM, on the example day. It starts in an empty folder.
set -eu

cp "$(dirname "$0")"/../example/* .
inputs="--stems stems.csv --defects defects.csv --cuts cuts.csv --prices prices.json"

"$PROGRAM" $inputs -o day.svg
"$PROGRAM" $inputs | cmp - day.svg
[ "$(grep -c "class='card'" day.svg)" = 6 ]

"$PROGRAM" --help | grep -q usage

# An input isn't overwritten through a link to it, either.
ln -s stems.csv soft.svg
ln stems.csv hard.svg
for link in soft.svg hard.svg; do
  code=0
  "$PROGRAM" $inputs -o $link 2> error || code=$?
  [ $code = 2 ]
  [ "$(cat error)" = "stemcuts: --out would overwrite stems.csv" ]
  cmp stems.csv "$(dirname "$0")"/../example/stems.csv
done

# A chart that can't be written exits with 3, even if its path can't be looked up.
ln -s loop loop
code=0
"$PROGRAM" $inputs -o loop/day.svg 2> error || code=$?
[ $code = 3 ]
grep -qF "couldn't write the chart" error
