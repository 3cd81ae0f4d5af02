#!/bin/sh
# Runs the built program, $PROGRAM, on the example day. It starts in an empty folder.
set -eu

cp "$(dirname "$0")"/../example/* .
inputs="--stems stems.csv --defects defects.csv --cuts cuts.csv --prices prices.json"

"$PROGRAM" $inputs -o day.svg
"$PROGRAM" $inputs | cmp - day.svg
[ "$(grep -c "class='card'" day.svg)" = 6 ]

# README.md shows the whole table as it's printed.
"$PROGRAM" $inputs --table stems 2>&1 | sed 's/^/    /' > printed
sed -n '/^It prints:$/,/^[A-Z]/p' "$(dirname "$0")"/../README.md | grep '^    ' | cmp - printed

"$PROGRAM" --help | grep -q usage

# An input isn't overwritten through a link to it, either.
ln -s stems.csv soft.svg
ln stems.csv hard.svg
for link in soft.svg hard.svg; do
  code=0
  "$PROGRAM" $inputs -o $link 2> error || code=$?
  [ $code = 2 ]
  [ "$(cat error)" = "stemcuts: --out would overwrite stems.csv" ]
  cmp stems.csv "$(dirname "$0")"/../example/stems.csv
done

# A chart that can't be written exits with 3, even if its path can't be looked up.
ln -s loop loop
code=0
"$PROGRAM" $inputs -o loop/day.svg 2> error || code=$?
[ $code = 3 ]
grep -qF "couldn't write the chart" error

# However long a warning is, it's all there. If it can't be written, the chart is saved anyway.
grades=$(seq -f '{"species": "species %g", "name": "pulpwood", "lengths_cm": [270], "prices": [{"top_mm": 60, "eur_per_m3": [30]}]},' 1000)
{ echo "[$grades"; tail -n +2 prices.json; } > long.json
inputs="--stems stems.csv --defects defects.csv --cuts cuts.csv --prices long.json"
"$PROGRAM" $inputs -o warned.svg 2> error
named=$(seq -s ', ' -f 'species %g' 1000)
[ "$(cat error)" = "stemcuts: warning: These species in the price list have no stems: $named." ]
"$PROGRAM" $inputs -o unwarned.svg 2> /dev/full
cmp warned.svg unwarned.svg
