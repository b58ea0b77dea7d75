#!/bin/sh
# Tests the output and exit codes of the built program, $PROGRAM. It runs in an empty folder.
set -eu

# Runs a command, saves what it prints in the files out and err, and checks its exit code.
expect_exit() {
  expected_code=$1
  shift
  code=0
  "$@" > out 2> err || code=$?
  if [ "$code" != "$expected_code" ]; then
    echo "$*: expected exit code $expected_code, but got $code: $(cat err)"
    exit 1
  fi
}

expect_text() {
  grep -qF -- "$2" "$1" || { echo "expected '$2' in $1, but got: $(cat "$1")"; exit 1; }
}

cat > people <<END
subscriber,segment,value,start,days,status
ann,pro,1200,2026-01-01,10,left
bo,pro,500,2026-01-01,20,current
END
cat > risks <<END
subscriber,score,date,risk
ann,usage,2026-01-01,0.9
bo,usage,2026-01-01,0.1
END

expect_exit 0 "$PROGRAM" people risks
expect_text out 'Overall: 2 subscribers, 1 left, 1 pair'
expect_text out 'No winner'

expect_exit 1 "$PROGRAM" people people
expect_text err 'no column named score'

expect_exit 2 "$PROGRAM" people missing
expect_text err 'no such file or folder'

expect_exit 0 "$PROGRAM" --help
expect_text out usage

# A pipe can only be read once, and a mistake in it is still named.
cat risks | expect_exit 0 "$PROGRAM" people /dev/stdin
expect_text out 'Overall: 2 subscribers, 1 left, 1 pair'
sed 's/0\.1/low/' risks | expect_exit 1 "$PROGRAM" people /dev/stdin
expect_text err 'line 3: risk "low"'

# A file of many pieces gives the same report when its cells have line breaks, at which it's cut.
write_people() {
  echo subscriber,segment,value,start,days,status,notes
  awk -v note="$1" 'BEGIN { for (n = 0; n < 9000; n++) print n ",pro,1,2026-01-01," n % 90 ",left," note }'
}

write_people none > people
write_people '"one\n1,pro,1,2026-01-01,1,left,two\nthree"' > noted
awk 'BEGIN { print "subscriber,score,date,risk"; for (n = 0; n < 9000; n++) print n ",x,2026-01-01," n % 7 }' > risks
expect_exit 0 "$PROGRAM" people risks
expect_text out 'Judged 9,000 of 9,000'
mv out expected
expect_exit 0 "$PROGRAM" noted risks
cmp expected out

# A mistake that spans two pieces is named by its lines.
echo 0,x,2026-01-01,5 >> risks
expect_exit 1 "$PROGRAM" people risks
expect_text err 'line 9002: line 2 gives another risk'

# A file that isn't UTF-8 is reported as that, even if a bad row comes first.
printf '0,x,never,1\n\377\n' >> risks
expect_exit 2 "$PROGRAM" people risks

# A pilot for the demo's businesses adds one line to its report, and changes no margin or winner.
python3 "$(dirname "$0")/../demo/make_data.py" 5000 .
expect_exit 0 "$PROGRAM" subscribers.csv scores.csv
mv out expected
awk -F, '$2 == "business" { print $1 ",pilot," $4 "," NR % 7 }' subscribers.csv >> scores.csv
expect_exit 0 "$PROGRAM" subscribers.csv scores.csv
set_aside='  pilot: not judged, since only 1,353 subscribers had it and 5,000 had another score'
expect_text out "$set_aside"
grep -vxF "$set_aside" out | cmp expected -

# The real clock is read in UTC, even where it's still yesterday. The second row ends three days
# from now, so that it's refused even if midnight passes.
today=$(date -u +%Y-%m-%d)
printf 'subscriber,segment,value,start,days,status\ns0,pro,1,%s,1,current\n' "$today" > people
expect_exit 0 env TZ=Etc/GMT+12 "$PROGRAM" people scores.csv
echo "s1,pro,1,$today,3,current" >> people
expect_exit 1 "$PROGRAM" people scores.csv
expect_text err "line 3: days \"3\" from start $today ends in the future"
