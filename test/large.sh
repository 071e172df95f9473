#!/bin/sh
# Runs far more results than a month would have, and the largest numbers that the tables allow.
set -eu

samples=${SAMPLES:-5000}
mkdir month
awk -v samples="$samples" 'BEGIN {
  print "substance,molar_mass,charge,major,holding_time" > "constants.csv"
  print "sample,kind,sampled_at,duplicate_of,ph" > "month/samples.csv"
  print "batch,analyzed_at" > "month/batches.csv"
  print "sample,substance,fraction,value,unit,detection_limit,batch" > "month/results.csv"
  for (ion = 0; ion < 20; ion++) print "I" ion ",40," (ion % 2 ? 2 : -2) ",yes,48h" > "constants.csv"
  for (s = 0; s < samples; s++) {
    print "S" s ",stream,2027-01-04 09:00,,7" > "month/samples.csv"
    if (s % 20 == 0) print "B" int(s / 20) ",2027-01-05 09:00" > "month/batches.csv"
    for (ion = 0; ion < 20; ion++) {
      # One sample in ten has the wrong unit on its main anion.
      unit = ion == 0 && s % 10 == 0 ? "ug/L" : "mg/L"
      print "S" s ",I" ion ",," (ion < 2 ? 500 : 2) "," unit ",,B" int(s / 20) > "month/results.csv"
    }
  }
}'

expect_failed_controls() {
  code=0
  "$PROGRAM" month --constants constants.csv "$@" > out || code=$?
  test "$code" = 1
}

expect_failed_controls
test "$(grep -c 'Possible unit mistake: read it as 500 mg/L$' out)" = $((samples / 10))
test "$(grep -c '^  Line ' out)" = $((samples * 2))

most=9223372036.854775807
cat > constants.csv <<END
substance,molar_mass,charge,major,holding_time
P,1,127,yes,9223372036854775807min
N,1,-128,yes,0min
END
cat > month/samples.csv <<END
sample,kind,sampled_at,duplicate_of,ph
A,stream,0000-01-01 00:00,,-4
D,duplicate,9999-12-31 23:59,A,15
F,blank,,,
END
printf 'batch,analyzed_at\nB,9999-12-31 23:59\n' > month/batches.csv
cat > month/results.csv <<END
sample,substance,fraction,value,unit,detection_limit,batch
A,P,dissolved,$most,g/L,,B
A,P,total,$most,g/L,,B
A,N,,1e-9,ng/L,,B
D,P,,1e-9,ng/L,,B
D,N,,$most,g/L,,B
F,P,,$most,g/L,,B
END
expect_failed_controls
grep -qF '6 of 11 controls failed' out
expect_failed_controls --balance 200 --duplicate 200 --dissolved 200 --blank-factor 4294967295
grep -qF '2 of 11 controls failed' out

# The first and last dates, with no times of day. D's day is that of its batch, so it passes.
cp month/samples.csv timed.csv
sed 's/ ..:..,/,/' timed.csv > month/samples.csv
expect_failed_controls
grep -qF '6 of 11 controls failed' out
grep -qF 'N (total) in A was sampled on 0000-01-01 and analyzed on 9999-12-31 (limit 0 minutes).' out
mv timed.csv month/samples.csv

# The largest limits, with the largest allowance. Only N's pair is too far apart for it.
cat > month/results.csv <<END
sample,substance,fraction,value,unit,detection_limit,batch
A,P,dissolved,$most,g/L,$most,B
A,P,total,1e9,g/L,1e9,B
D,P,,$most,g/L,$most,B
A,N,,1e-9,ng/L,1e-9,B
D,N,,$most,g/L,$most,B
END
printf 'substance,duplicate,dissolved,blank_factor,allowance\nP,0,200,4294967295,10\n' > own.csv
expect_failed_controls --tolerances own.csv --allowance 10
test "$(grep -c '^  Lines 2, 3: P \|^  Lines 3, 4: P ' out)" = 2
test "$(grep -c '^  F.* paired samples disagree' out)" = 1
