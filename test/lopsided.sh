#!/bin/sh
# Runs months in which very many results share one thing, and every sample has a control to list.
# Each takes a second or two, and would take minutes if the work grew with the square of the results.
set -eu

samples=150000
mkdir month
cat > constants.csv <<END
substance,molar_mass,charge,major,holding_time
Ca,40,+2,yes,48h
SO4,96,-2,yes,48h
END

# Prints its argument once for each sample, with the sample's number in place of each #.
for_each_sample() {
  awk -v samples="$samples" -v row="$1" 'BEGIN {
    count = split(row, parts, "#")
    for (s = 1; s <= samples; s++) {
      for (at = 1; at < count; at++) printf "%s%d", parts[at], s
      print parts[count]
    }
  }'
}

# Each of these takes its table's rows from standard input.
write_samples() { { echo sample,kind,sampled_at,duplicate_of,ph; cat; } > month/samples.csv; }
write_batches() { { echo batch,analyzed_at; cat; } > month/batches.csv; }
write_results() {
  { echo sample,substance,fraction,value,unit,detection_limit,batch; cat; } > month/results.csv
}

# Expects the report in good time, with a line like $2 for every sample. Any further arguments
# are options.
expect_prompt() {
  name=$1 line=$2
  shift 2
  code=0
  timeout 30 "$PROGRAM" month --constants constants.csv "$@" > out || code=$?
  test "$code" = 1 || { echo "$name: exit code $code (124 is a timeout)"; exit 1; }
  found=$(grep -cF -- "$line" out || true)
  test "$found" = "$samples" || { echo "$name: $found lines have '$line'"; exit 1; }
}

for_each_sample 'S#,stream,2027-01-04 09:00,,' | write_samples
echo 'B,2027-01-05 09:00' | write_batches
for_each_sample 'S#,Ca,,40,ug/L,,B\nS#,SO4,,96,mg/L,,B' | write_results
expect_prompt 'one mislabeled batch' 'read it as 40 mg/L, and likewise all Ca'

for_each_sample 'S#,Ca,dissolved,40,mg/L,,B\nS#,Ca,total,41,ug/L,,B' | write_results
expect_prompt 'every total mislabeled' 'read it as 41 mg/L'

for_each_sample 'B#,2027-01-05 09:00' | write_batches
for_each_sample 'S#,Ca,,40,mg/L,,B#\nS#,SO4,,48,mg/L,,B#' | write_results
expect_prompt 'a batch for each sample' '33.4% apart'

echo 'B,2027-01-07 09:00' | write_batches
for_each_sample 'S#,Ca,,40,mg/L,,B' | write_results
expect_prompt 'one late batch' 'Cause: holding time not met'

echo 'B,2027-01-07' | write_batches
expect_prompt 'one late batch, with a date alone' 'sampled on 2027-01-04 and analyzed on 2027-01-07'

echo 'B,2027-01-05 09:00' | write_batches
echo 'F,blank,,,' >> month/samples.csv
echo 'F,Ca,,5,mg/L,,B' >> month/results.csv
expect_prompt 'one contaminated blank' 'Cause: contaminated blank'

{ echo 'A,stream,2027-01-04 09:00,,'; for_each_sample 'S#,duplicate,2027-01-04 09:00,A,'; } \
  | write_samples
{ echo 'A,Ca,,40,ug/L,,B'; for_each_sample 'S#,Ca,,40,mg/L,,B'; } | write_results
expect_prompt 'one original of every sample' '199.7% apart'

# Each duplicate is in balance, so only the original can be blamed for the pairs.
{ echo 'A,Ca,dissolved,40,ug/L,,B'; for_each_sample 'S#,Ca,dissolved,40,mg/L,,B\nS#,SO4,,96,mg/L,,B'; } \
  | write_results
expect_prompt 'one likely mistake in every pair' '199.7% apart'
test "$(grep -c 'Likely unit mistake: read it as 40 mg/L$' out)" = 1

# Every result may be late, and is a number under its limit. Only D's pair fails.
{ for_each_sample 'S#,stream,2027-01-04,,'; echo 'D,duplicate,2027-01-04,S1,'; } | write_samples
for_each_sample 'B#,2027-01-07' | write_batches
{ for_each_sample 'S#,Ca,,0.2,mg/L,0.5,B#'; echo 'D,Ca,,40,mg/L,,B1'; } | write_results
expect_prompt 'a number under the limit in every batch' 'has numbers for Ca that were read as below'
test "$(grep -c '^  Ca (total) in S.* may be late' out)" = "$samples"
echo 'B,2027-01-05 09:00' | write_batches

for_each_sample 'S#,stream,2027-01-04 09:00,,\nF#,blank,,,' | write_samples
{ for_each_sample 'S#,Ca,,40,mg/L,,B\nS#,SO4,,144,mg/L,,B\nF#,Ca,,<1,mg/L,,B'; echo 'F1,SO4,,<1,g/L,,B'; } \
  | write_results
expect_prompt 'a blank for each sample, and no pH' 'No pH was given'
grep -qF 'Batch B has no blank sensitive enough for SO4.' out

# Each substance's pair passes by its own allowance. Calcium has none, and fails.
for_each_sample 'M#,,,,48h' >> constants.csv
{ echo substance,duplicate,dissolved,blank_factor,allowance; for_each_sample 'M#,35,,,2'; } > own.csv
printf 'A,stream,2027-01-04 09:00,,\nD,duplicate,2027-01-04 09:00,A,\n' | write_samples
{ printf 'A,Ca,,1,ug/L,1,B\nD,Ca,,3,ug/L,1,B\n'; for_each_sample 'A,M#,,1,ug/L,1,B\nD,M#,,3,ug/L,1,B'; } \
  | write_results
expect_prompt 'tolerances for very many substances' 'apart (limit 35%)' --tolerances own.csv
grep -q '^1 of .* controls failed' out
