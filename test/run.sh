#!/bin/sh
# Runs the built program, $PROGRAM, on the example.
set -eu

cp "$(dirname "$0")"/../example/* .
"$PROGRAM" tariff.json trays.csv changes.csv > printed.txt
diff report.txt printed.txt

"$PROGRAM" tariff.json trays.csv changes.csv --save out.csv > printed.txt
grep -qx 'new-1,mixed,L10,22201,29.5' out.csv
