#!/bin/sh
# Runs the built program, $PROGRAM, on the example.
set -eu

example=$(dirname "$0")/../example
"$PROGRAM" "$example/tariff.json" "$example/trays.csv" "$example/changes.csv" > report.txt
diff "$example/report.txt" report.txt

"$PROGRAM" "$example/tariff.json" "$example/trays.csv" "$example/changes.csv" --save out.csv > report.txt
grep -qx 'new-1,mixed,L10,22201,29.5' out.csv
