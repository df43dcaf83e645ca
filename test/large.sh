#!/bin/sh
# Runs the built program, $PROGRAM, on calendars with many cases, a long docket or many mistakes.
set -eu

awk 'BEGIN {
  for (i = 0; i < 100000; i++) print "2027-01-01 | C" i " | listing | 2027-03-01 | 4 | Ames"
  for (i = 0; i < 100000; i++) {
    print "2027-01-02 | C" i " | A | adjourn | 2027-04-01"
    print "2027-01-03 | C" i " | R | room | 7"
    print "2027-01-04 | C" i " | V | vacate | A"
  }
}' > wide
"$PROGRAM" wide --as-of 2027-01-04 > out
[ "$(grep -c '^2027-03-01  C[0-9]* *7  *Ames  *listing  *R  *listing$' out)" = 100000 ]

# The same cases, with an accent in each name, and every reference spelled another way.
awk 'BEGIN {
  for (i = 0; i < 100000; i++) print "2027-01-01 | Peña " i " | listing | 2027-03-01 | 4 | Ames"
  for (i = 0; i < 100000; i++) {
    print "2027-01-02 | PEÑA " i " | Á | adjourn | 2027-04-01"
    print "2027-01-03 | pen\314\203a " i " | R | room | 7"
    print "2027-01-04 | Peña " i "\342\200\216 | V | vacate | a\314\201"
  }
}' > respelled
"$PROGRAM" respelled --as-of 2027-01-04 > out
[ "$(grep -c '^2027-03-01  Peña [0-9]* *7  *Ames  *listing  *R  *listing$' out)" = 100000 ]

# Each order vacates the one before, so an even number of them leaves the adjournment in force.
awk 'BEGIN {
  print "2027-01-01 | C | listing | 2027-03-01 | 4 | Ames"
  print "2027-01-02 | C | 0 | adjourn | 2027-04-01"
  for (i = 1; i <= 200000; i++) print "2027-01-03 | C | " i " | vacate | " i - 1
}' > chain
"$PROGRAM" chain --as-of 2027-01-03 > out
grep -q '^2027-04-01  C ' out

# Every other line is bad. Each of those is reported, in order, and nothing is printed.
awk 'BEGIN {
  for (i = 0; i < 50000; i++) {
    print "2027-01-01 | C" i " | listing | 2027-03-01 | 4 | Ames"
    print "2027-01-02 | C" i " | V | vacate | A"
  }
}' > bad
awk 'BEGIN {
  for (i = 2; i <= 100000; i += 2) {
    print "hearings: line " i ": this case has no valid order \"A\" above this line"
  }
}' > expected
code=0
"$PROGRAM" bad --as-of 2027-01-04 > out 2> err || code=$?
[ "$code" = 1 ]
[ ! -s out ]
cmp err expected
