#!/bin/sh
# Tests the output and exit codes of the built program, $PROGRAM. It runs in an empty folder.
set -eu

expect_exit() {
  expected=$1
  shift
  code=0
  "$@" 2> err || code=$?
  [ "$code" = "$expected" ] || { echo "$*: exited with $code, not $expected" >&2; exit 1; }
}

cat > job.txt <<'JOB'
spoilage = 5%
[stock Plain]
paper = 300 gsm
finish = matte
columns = 2
rows = 1
turn = left-right
plate price = 50
sheet price = 1
[deck Base]
stock = Plain
back = Blue
1 x Ace
[pledge Core]
backers = 200
1 x Base
JOB

expect_exit 0 "$PROGRAM" job.txt > plan
grep -qx 'LAYOUT 1: print 105 sheets of Plain' plan
cat job.txt | "$PROGRAM" | cmp - plan

echo '1 x Promo' | cat job.txt - > wrong.txt
expect_exit 1 "$PROGRAM" wrong.txt
grep -qF "line 17: there's no [deck Promo]" err

expect_exit 2 "$PROGRAM" missing.txt
if [ -w /dev/full ]; then expect_exit 3 "$PROGRAM" job.txt > /dev/full; fi
