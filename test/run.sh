#!/bin/sh
# Runs the built program, $PROGRAM, on the example.
set -eu

cp "$(dirname "$0")"/../example/* .
"$PROGRAM" tariff.json trays.csv changes.csv > printed.txt
diff report.txt printed.txt

"$PROGRAM" tariff.json trays.csv changes.csv --save out.csv > printed.txt
grep -qx 'new-1,mixed,L10,22201,29.5' out.csv

# Checks the exit code for these options, and that there's no report and no new.csv.
stops_with() {
  expected=$1
  shift
  code=0
  "$PROGRAM" tariff.json trays.csv changes.csv "$@" > printed.txt || code=$?
  [ "$code" = "$expected" ] && [ ! -s printed.txt ] && [ ! -e new.csv ]
}

# A link doesn't hide that two paths are one file, even if that file doesn't exist yet.
ln trays.csv hard-link
ln -s new.csv link
ln -s link link-to-link
ln -s . here
stops_with 2 --account hard-link
stops_with 2 --save new.csv --account link-to-link
stops_with 2 --save link --account new.csv
stops_with 2 --save new.csv --account here/new.csv

ln -s circle circle
stops_with 3 --account circle
stops_with 3 --save new.csv --account trays.csv/account.csv

long_name=$(printf '%0300d' 0)
stops_with 3 --save circle
stops_with 3 --save "$long_name"
stops_with 2 --save trays.csv
