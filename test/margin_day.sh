#!/bin/sh
# The full day's checks, on 500 stems with a margin of 3 cm. That's more than half of some grades'
# overlength, and many of the day's own cuts don't have it.
set -eu

python3 "$(dirname "$0")"/full_day.py 500 3
