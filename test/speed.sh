#!/bin/sh
# Levels large random projects with the built program, $PROGRAM. Their tasks keep giving way to each
# other, which those in large.sh seldom do.
set -eu

# Prints 10,000 tasks for this many people. Each task has up to two prerequisites, among this many
# tasks before it. The numbers are drawn by hand, so that every awk gives the same ones.
generate() {
  awk -v people="$1" -v reach="$2" '
    function below(n) { seed = seed * 16807 % 2147483647; return int(seed / 2147483647 * n) }
    BEGIN {
      seed = 20270104
      split("2 4 8 16 24", hours)
      print "start 2027-01-04"
      for (p = 0; p < people; p++) print "person p" p
      for (t = 0; t < 10000; t++) {
        print "task t" t "\nwho p" below(people)
        print "effort " hours[1 + below(5)] "h"
        if (below(10) < 3) print "interruptible"
        for (n = t ? below(3) : 0; n > 0; n--) print "after t" t - 1 - below(t < reach ? t : reach)
      }
    }'
}

# The limit is on processor time, so a busy machine doesn't fail it. The checksum is of the report as
# it was before giving way was made fast, since speed mustn't move a booking.
check() {
  generate "$1" "$2" > plan
  if ! (ulimit -t 4 && "$PROGRAM" plan > report); then
    echo "$1 people, reach $2: failed, or took over 4 s"
    failures=$((failures + 1))
  elif [ "$(cksum < report)" != "$3" ]; then
    echo "$1 people, reach $2: the report has changed"
    failures=$((failures + 1))
  fi
}

failures=0
check 50 300 "3058306531 4771672"
check 1 300 "4023372096 4484930"
check 5 300 "2023843281 4486241"
check 500 300 "271881893 3676267"
check 10 3 "753562982 4847399"
check 50 10000 "593416820 4569465"
[ $failures = 0 ]
