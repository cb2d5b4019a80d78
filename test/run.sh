#!/bin/sh
# Runs the built program, $PROGRAM, on the example.
set -eu

cp "$(dirname "$0")"/../example/* .
"$PROGRAM" tariff.json trays.csv changes.csv > printed.txt
diff report.txt printed.txt

"$PROGRAM" tariff.json trays.csv changes.csv --save out.csv > printed.txt
grep -qx 'new-1,mixed,L10,22201,29.5' out.csv

# Checks the exit code for these options, and that there's no report and no new.csv.
stops_with() {
  expected=$1
  shift
  code=0
  "$PROGRAM" tariff.json trays.csv changes.csv "$@" > printed.txt || code=$?
  [ "$code" = "$expected" ] && [ ! -s printed.txt ] && [ ! -e new.csv ]
}

# A link doesn't hide that two paths are one file, even if that file doesn't exist yet.
ln trays.csv hard-link
ln -s new.csv link
ln -s link link-to-link
ln -s . here
stops_with 2 --account hard-link
stops_with 2 --save new.csv --account link-to-link
stops_with 2 --save link --account new.csv
stops_with 2 --save new.csv --account here/new.csv

ln -s circle circle
stops_with 3 --account circle
stops_with 3 --save new.csv --account trays.csv/account.csv

long_name=$(printf '%0300d' 0)
stops_with 3 --save circle
stops_with 3 --save "$long_name"
stops_with 2 --save trays.csv

# Whatever is wrong with a name, it's 3 for either output and 2 for an input, alone or not.
ln -s "$long_name" link-to-long
ln -s missing/out.csv link-to-missing
ln -s circle/out.csv link-past-circle
for name in circle circle/out.csv "$long_name" "$long_name/out.csv" missing/out.csv \
    trays.csv/out.csv link-to-long link-to-missing link-past-circle here; do
  stops_with 3 --account "$name"
  stops_with 3 --account "$name" --save new.csv
  stops_with 3 --save "$name"
  stops_with 3 --save "$name" --account other.csv

  for outputs in "" "--save new.csv" "--account new.csv" "--save out.csv --account new.csv"; do
    code=0
    "$PROGRAM" tariff.json "$name" changes.csv $outputs || code=$?
    [ "$code" = 2 ]
  done
done

# If an input and an output are both bad, it's the input that counts.
code=0
"$PROGRAM" tariff.json "$long_name" changes.csv --save circle || code=$?
[ "$code" = 2 ]
