#!/bin/sh
# The longest and thickest stem that can be given, at the highest price, with logs of any length.
set -eu

{ echo stem,species,position_cm,diameter_mm; seq -f '1,pine,%g,15000' 0 15000; } > stems.csv
printf 'stem,length_cm,grade\n1,7500,any\n' > cuts.csv
echo '[{"species": "pine", "name": "any", "lengths_cm": [1], "overlength_cm": 15000,
        "prices": [{"top_mm": 0, "eur_per_m3": [100000]}]}]' > prices.json

"$PROGRAM" --stems stems.csv --cuts cuts.csv --prices prices.json -o day.svg

# Each centimeter holds 355/113 × 7,500² × 10 mm³, rounded down to 1,767,146,017. So the stem
# holds 26,507.190255 m³.
grep -qF 'of a possible €2,650,719,025.50 ' day.svg
grep -qF 'logs 15000 + saw 0 + waste 0 cm' day.svg

# The log that was cut is half of it, and the rest is lost as waste, but for a saw cut.
"$PROGRAM" --stems stems.csv --cuts cuts.csv --prices prices.json --table stems -o stems.out
grep -qxF '1,pine,1325359512.70,2650719025.50,1325359512.80,0.00,1325182798.10,0.00,176714.70' stems.out
"$PROGRAM" --stems stems.csv --cuts cuts.csv --prices prices.json --table logs -o logs.out
grep -qxF 'pine,any,1,1,13253.595,1325359512.70,1,26507.190,2650719025.50' logs.out

# The widest margin leaves only 7,501 cm. A second log then can't fit, in either plan.
"$PROGRAM" --stems stems.csv --cuts cuts.csv --prices prices.json --margin 15000 --table stems -o stems.out
grep -qxF '1,pine,1325359512.70,1325536227.30,176714.60,0.00,0.00,0.00,176714.60' stems.out

# Cut into 15,000 logs of 1 cm, for €176,714.60 each. The best mix is one new log of 7,501 cm and
# 7,499 of those, which lack the margin.
{ echo stem,length_cm,grade; seq 15000 | sed 's/.*/1,1,any/'; } > cuts.csv
"$PROGRAM" --stems stems.csv --cuts cuts.csv --prices prices.json --kerf 0 --margin 15000 --table stems -o stems.out
grep -qxF '1,pine,2650719000.00,2650719012.70,12.70,0.00,0.00,0.00,12.70' stems.out
