#!/bin/sh
# Runs the built program, $PROGRAM, on calendars with many cases, a long docket or many mistakes.
set -eu

awk 'BEGIN {
  for (i = 0; i < 100000; i++) print "2027-01-01 | C" i " | listing | 2027-03-01 | 4 | Ames"
  for (i = 0; i < 100000; i++) {
    print "2027-01-02 | C" i " | A | adjourn | 2027-04-01"
    print "2027-01-03 | C" i " | R | room | 7"
    print "2027-01-04 | C" i " | V | vacate | A"
  }
}' > wide
"$PROGRAM" wide --as-of 2027-01-04 > out
[ "$(grep -c '^2027-03-01  C[0-9]* *7  *Ames  *listing  *R  *listing$' out)" = 100000 ]

# On a list, they have all moved off the day that they were adjourned to.
"$PROGRAM" wide --as-of 2027-01-04 --on 2027-04-01 > out
row='^2027-04-01  C[0-9]* *7  *Ames  *2027-01-04  V  *2027-03-01  7  *Ames$'
[ "$(grep -c "$row" out)" = 100000 ]

# They moved on the day of --since, so it shows them all too.
"$PROGRAM" wide --as-of 2027-01-04 --on 2027-04-01 --since 2027-01-04 > out
[ "$(grep -c "$row" out)" = 100000 ]

# Every entry has to be looked at before a judge is called unknown.
code=0
"$PROGRAM" wide --as-of 2027-01-04 --room 7 --judge Amse > out 2> err || code=$?
[ "$code" = 2 ]
[ ! -s out ]
[ "$(cat err)" = 'hearings: --judge: no judge is named Amse' ]

# Each row has marks around its Hebrew judge.
sed 's/Ames/כהן/' wide > hebrew
"$PROGRAM" hebrew --as-of 2027-01-04 > out
mark=$(printf '\342\200\216')
[ "$(grep -cF "  7     ${mark}כהן${mark}    listing" out)" = 100000 ]

# A lookup has one of them, and none of those whose names begin with its own.
"$PROGRAM" wide --as-of 2027-01-04 --case c1 > out
cat > expected <<'END'
Hearing calendar as known on 2027-01-04
For case C1

Date        Case  Room  Judge  Date from  Room from  Judge from
2027-03-01  C1    7     Ames   listing    R          listing

Case  Order  Entered     Action                 Status
C1    A      2027-01-02  adjourn to 2027-04-01  vacated by V
C1    R      2027-01-03  room 7                 in force
C1    V      2027-01-04  vacate A               in force
END
cmp out expected

# The same cases, with an accent in each name, and every reference spelled another way.
awk 'BEGIN {
  for (i = 0; i < 100000; i++) print "2027-01-01 | Peña " i " | listing | 2027-03-01 | 4 | Ames"
  for (i = 0; i < 100000; i++) {
    print "2027-01-02 | PEÑA " i " | Á | adjourn | 2027-04-01"
    print "2027-01-03 | pen\314\203a " i " | R | room | 7"
    print "2027-01-04 | Peña " i "\342\200\216 | V | vacate | a\314\201"
  }
}' > respelled
"$PROGRAM" respelled --as-of 2027-01-04 > out
[ "$(grep -c '^2027-03-01  Peña [0-9]* *7  *Ames  *listing  *R  *listing$' out)" = 100000 ]

# Each order vacates the one before, so an even number of them leaves the adjournment in force.
awk 'BEGIN {
  print "2027-01-01 | C | listing | 2027-03-01 | 4 | Ames"
  print "2027-01-02 | C | 0 | adjourn | 2027-04-01"
  for (i = 1; i <= 200000; i++) print "2027-01-03 | C | " i " | vacate | " i - 1
}' > chain
"$PROGRAM" chain --as-of 2027-01-03 > out
grep -q '^2027-04-01  C ' out

# A lookup of the only case is the whole calendar, with one more line.
"$PROGRAM" chain --as-of 2027-01-03 --case c > lookup
sed 2d lookup | cmp - out

# Lists of one case with 200,000 orders, which are spread over centuries. A pass over the orders for
# each day would take minutes. The arguments are the i-th order's day and its action, in awk.
long_docket() {
  awk 'function date(n) {
    return sprintf("%d-%02d-%02d", 2027 + int(n / 336), int(n / 28) % 12 + 1, n % 28 + 1)
  }
  BEGIN {
    print "2027-01-01 | C | listing | 2027-03-01 | 4 | Ames"
    print "2027-01-02 | C | 0 | judge | Bell"
    print "2027-01-03 | C | 1 | room | 7"
    for (i = 2; i < 200000; i++) print date(2 + '"$1"') " | C | " i " | " ('"$2"')
  }' > docket
  "$PROGRAM" docket --as-of 9999-12-31 --on 2027-03-01 --room 4 --judge Ames > out
  grep -q '^2027-03-01  C  *4  *Ames  *2027-01-02  0 ' out
}

# A chain of cancellations, then one order that's vacated and restored again and again.
long_docket 'i' '"vacate | " i - 1'
long_docket 'i' '"vacate | " (i % 2 ? i - 1 : 1)'

# The room and the judge each fit every other day, but never together.
long_docket 'int(i / 2)' 'i % 2 ? "judge | " (i % 4 == 1 ? "Bell" : "Ames") : "room | " 4 + i % 4'

# Every other line is bad. Each of those is reported, in order, and nothing is printed.
awk 'BEGIN {
  for (i = 0; i < 50000; i++) {
    print "2027-01-01 | C" i " | listing | 2027-03-01 | 4 | Ames"
    print "2027-01-02 | C" i " | V | vacate | A"
  }
}' > bad
awk 'BEGIN {
  for (i = 2; i <= 100000; i += 2) {
    print "hearings: line " i ": this case has no valid order \"A\" above this line"
  }
}' > expected
code=0
"$PROGRAM" bad --as-of 2027-01-04 > out 2> err || code=$?
[ "$code" = 1 ]
[ ! -s out ]
cmp err expected
