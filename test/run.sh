#!/bin/sh
# Tests the output and exit codes of the built program, $PROGRAM. It runs in an empty folder.
set -eu

# Runs a command, saves what it prints in the files out and err, and checks its exit code.
expect_exit() {
  expected_code=$1
  shift
  code=0
  "$@" > out 2> err || code=$?
  if [ "$code" != "$expected_code" ]; then
    echo "$*: expected exit code $expected_code, but got $code: $(cat err)"
    exit 1
  fi
}

expect_text() {
  grep -qF -- "$2" "$1" || { echo "expected '$2' in $1, but got: $(cat "$1")"; exit 1; }
}

cat > people <<END
subscriber,segment,value,start,days,status
ann,pro,1200,2026-01-01,10,left
bo,pro,500,2026-01-01,20,current
END
cat > risks <<END
subscriber,score,date,risk
ann,usage,2026-01-01,0.9
bo,usage,2026-01-01,0.1
END

expect_exit 0 "$PROGRAM" people risks
expect_text out 'Overall: 2 subscribers, 1 left, 1 pair'
expect_text out 'No winner'

expect_exit 1 "$PROGRAM" people people
expect_text err 'no column named score'

expect_exit 2 "$PROGRAM" people missing
expect_text err 'no such file or folder'

expect_exit 0 "$PROGRAM" --help
expect_text out usage

# A pipe can only be read once, and a mistake in it is still named.
cat risks | expect_exit 0 "$PROGRAM" people /dev/stdin
expect_text out 'Overall: 2 subscribers, 1 left, 1 pair'
sed 's/0\.1/low/' risks | expect_exit 1 "$PROGRAM" people /dev/stdin
expect_text err 'line 3: risk "low"'
