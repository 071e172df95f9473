#!/bin/sh
# Tests the output and exit codes of the built program, $PROGRAM. It runs in an empty folder.
set -eu

# Runs a command, saves what it prints in the files out and err, and checks its exit code.
expect_exit() {
  expected_code=$1
  shift
  code=0
  "$@" > out 2> err || code=$?
  if [ "$code" != "$expected_code" ]; then
    echo "$*: expected exit code $expected_code, but got $code: $(cat err)"
    exit 1
  fi
}

expect_text() {
  grep -qF -- "$2" "$1" || { echo "expected '$2' in $1, but got: $(cat "$1")"; exit 1; }
}

mkdir jan
printf 'substance,molar_mass,charge,major,holding_time\nCN,,,,24h\n' > constants.csv
printf 'sample,kind,sampled_at,duplicate_of,ph\nA,stream,2027-01-04 09:00,,\n' > jan/samples.csv
printf 'sample,substance,fraction,value,unit,detection_limit,batch\nA,CN,,3,ug/L,,B1\n' \
  > jan/results.csv

printf 'batch,analyzed_at\nB1,2027-01-05 09:00:59\n' > jan/batches.csv
expect_exit 0 "$PROGRAM" jan --constants constants.csv
expect_text out '0 of 1 result in doubt'

printf 'batch,analyzed_at\nB1,2027-01-05 09:01\n' > jan/batches.csv
expect_exit 1 "$PROGRAM" jan/ --constants constants.csv
expect_text out 'analyzed 1,441 minutes after sampling'

# A report that couldn't be written mustn't pass for a verdict.
if [ -w /dev/full ]; then
  expect_exit 3 sh -c '"$0" jan --constants constants.csv > /dev/full' "$PROGRAM"
  expect_text err 'the report is incomplete'
fi

expect_exit 2 "$PROGRAM" missing --constants constants.csv
expect_text err 'no such file or folder'

expect_exit 0 "$PROGRAM" --help
expect_text out usage
