#!/bin/sh
# Runs $PROGRAM on schedules far larger than any real one. It runs in an empty folder.
set -e

top='year 2027
parent M Maria
parent D David
priority holiday > regular'

# 2,000 grids of equal priority mark every night. Only the last is David's, and it still counts.
awk -v top="$top" 'BEGIN {
  print top
  for (i = 1; i <= 2000; i++) {
    print "[regular] Grid " i "\nrepeat 1 week starting 2026-12-28\nM T W T F S S"
    print (i < 2000 ? "M M M M M M M" : "D M M M M M M")
  }
}' > many.txt
code=0
"$PROGRAM" many.txt > out 2> err || code=$?
test "$code" = 1
grep -Eq '^Total +313 +0 +52 +365$' out
test "$(grep -c 'says David' out)" = 52

# None of them has begun by 2025, and each gets its warning.
code=0
"$PROGRAM" many.txt --year 2025 > out 2> err || code=$?
test "$code" = 1
test "$(grep -c 'marks no night of 2025$' err)" = 2000

# They all begin in the last of 31 years, so each gets a warning that lists the other 30.
code=0
"$PROGRAM" many.txt --year 1996 --through 2026 > out 2> err || code=$?
test "$code" = 1
test "$(grep -c 'marks no night of 1996, 1997, .*, 2025$' err)" = 2000

# One rotation alternates weeks from the year 1 until after the year 9999.
awk -v top="$top" 'BEGIN {
  print top "\n[regular] Long\nrepeat 522000 weeks starting 0001-01-01\nM T W T F S S"
  for (i = 0; i < 261000; i++) print "M M M M M M M\nD D D D D D D"
}' > long.txt
"$PROGRAM" long.txt --year 9999 > out
grep -q '^Handovers: 52$' out

# 2,000 grids come back every year, and are counted for the last 31 years there are. Each of those
# with `through` has its length checked in every year.
awk -v top="$top" 'BEGIN {
  print top
  for (i = 1; i <= 1000; i++) {
    print "[regular] Weeks " i "\nevery 1st, 2nd, 3rd, 4th, 5th, last Fri of each month"
    print "all M M M M M M M"
    print "[holiday] Winter " i "\nevery December 26 through January 4\nall D"
  }
}' > yearly.txt
"$PROGRAM" yearly.txt --year 9969 --through 9999 > out
grep -Eq '^Total +11012 +310 +0 +11322$' out

# Without the grids of the weeks, `otherwise` gives Maria the same nights.
awk -v top="$top" 'BEGIN {
  print top "\notherwise M"
  for (i = 1; i <= 2000; i++) print "[holiday] Winter " i "\nevery December 26 through January 4\nall D"
}' > otherwise.txt
"$PROGRAM" otherwise.txt --year 9969 --through 9999 > out
grep -Eq '^Total +11012 +310 +0 +11322$' out
"$PROGRAM" otherwise.txt --year 9999 > out
grep -Eq '^At all other times +5 +355 +0$' out
