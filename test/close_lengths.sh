#!/bin/sh
# A grade whose overlength reaches past its next lengths takes about a second, and not minutes.
set -eu

printf 'stem,species,position_cm,diameter_mm\n1,pine,0,200\n1,pine,15000,200\n' > stems.csv
echo stem,length_cm,grade > cuts.csv
cat > prices.json <<END
[{"species": "pine", "name": "pulpwood", "lengths_cm": [$(seq -s, 270 560)], "overlength_cm": 940,
  "prices": [{"top_mm": 60, "eur_per_m3": [$(seq 270 560 | sed 's/.*/30/' | paste -sd,)]}]}]
END

timeout 60 "$PROGRAM" --stems stems.csv --cuts cuts.csv --prices prices.json --kerf 0 -o day.svg

grep -qF 'logs 15000 + saw 0 + waste 0 cm' day.svg
