#!/bin/sh
# Tests the output and exit codes of the built program, $PROGRAM. It runs in an empty folder.
set -eu

# Runs a command, saves what it prints in the files out and err, and checks its exit code.
expect_exit() {
  expected_code=$1
  shift
  code=0
  "$@" > out 2> err || code=$?
  if [ "$code" != "$expected_code" ]; then
    echo "$*: expected exit code $expected_code, but got $code: $(cat err)"
    exit 1
  fi
}

expect_text() {
  grep -qF -- "$2" "$1" || { echo "expected '$2' in $1, but got: $(cat "$1")"; exit 1; }
}

cat > in <<'END'
2027-01-04 | CV-101 | listing | 2027-02-10 | 4 | Ames
2027-01-08 | CV-101 | O-1 | adjourn | 2027-03-01
END
expect_exit 0 "$PROGRAM" in --as-of 2027-01-08
expect_text out '2027-03-01  CV-101  4     Ames   O-1'

# Output that can't be written, because it's closed or the disk is full.
expect_exit 3 sh -c '"$PROGRAM" in --as-of 2027-01-08 >&-'
expect_text err 'hearings: the output is incomplete: '
if [ -c /dev/full ]; then
  expect_exit 3 sh -c '"$PROGRAM" in --as-of 2027-01-08 > /dev/full'
  expect_text err 'hearings: the output is incomplete: "standard output": the disk is full'
fi

# A reader that leaves early, from a calendar that's too long for a pipe to hold.
awk 'BEGIN {
  for (i = 0; i < 50000; i++) print "2027-01-04 | " i " | listing | 2027-02-10 | 4 | Ames"
}' > long
{ "$PROGRAM" long --as-of 2027-01-08 2> err && echo 0 > code || echo $? > code; } | head -n 1 > out
[ "$(cat code)" = 141 ]
[ ! -s err ]

echo '2027-01-09 | CV-101 | O-2 | vacate | O-7' >> in
expect_exit 1 "$PROGRAM" in --as-of 2027-01-08
expect_text err 'line 3: '
[ ! -s out ]

expect_exit 2 "$PROGRAM" missing --as-of 2027-01-08
expect_text err 'no such file or folder'

expect_exit 0 "$PROGRAM" --help
expect_text out usage
