#!/bin/sh
# Runs the built program, $PROGRAM, on 10,000 tasks that each wait through many appointments or days
# off. It has to be quick, and to keep every entry in the list of delays short.
set -eu

# Runs awk statements that print a project. In them, next_day() gives each working day in turn.
generate() {
  awk '
    function below(n) { seed = seed * 16807 % 2147483647; return int(seed / 2147483647 * n) }
    function next_day() {
      do {
        last = m == 2 ? 28 + (y % 4 == 0) : 30 + (m + (m > 7)) % 2
        if (++d > last) { d = 1; if (++m > 12) { m = 1; y++ } }
      } while (weekday++ % 7 > 4)
      return sprintf("%d-%02d-%02d", y, m, d)
    }
    BEGIN { seed = 20270104; y = 2027; m = 1; d = 3; print "start 2027-01-04"; '"$1"' }' > plan
}

# The limit is on processor time, so a busy machine doesn't fail it.
check() {
  if ! (ulimit -t 4 && "$PROGRAM" plan > report); then
    echo "$1: failed, or took over 4 s"
    failures=$((failures + 1))
  elif ! awk '/^Delays/, /^$/ { if (/^    /) lines++; else { lines = 0; entries++ }
      if (lines > 24 || length > 400) is_long = 1 }
    END { exit is_long || entries < 9000 }' report; then
    echo "$1: the delays are missing, or an entry is too long"
    failures=$((failures + 1))
  fi
}

# This many people have a call at noon on this many days, and as many jobs with these lines.
check_calls() {
  generate '
    for (p = 0; p < '"$1"'; p++) print "person p" p
    for (i = 0; i < '"$2"'; i++) {
      day = next_day()
      for (p = 0; p < '"$1"'; p++) {
        print "task call" p "-" i "\nwho p" p "\neffort 1h"
        print "not-before " day " 12:00\ndeadline " day " 13:00"
        print "task job" p "-" i "\nwho p" p "\n'"$3"'"
      }
    }'
  check "$1 people with $2 calls, $3"
}

# One person has such a line for every other working day, this many times.
check_days() {
  generate '
    print "person ann"
    for (i = 0; i < '"$1"'; i++) { printf "'"$2"'\n", next_day(); next_day() }
    for (t = 0; t < 10000; t++) print "task t" t "\nwho ann\neffort " 2 ^ (1 + below(3)) "h"'
  check "$1 times $2"
}

failures=0
check_calls 5 1000 'effort 4h'
check_calls 1 5000 'effort 4h'
check_calls 1 5000 'effort 8h'
check_calls 5 1000 'effort 50h\ninterruptible'
check_days 1200 'on %s 9:00-13:00'
check_days 4000 'on %s 9:00-13:00'
check_days 1200 'off %s course'
[ $failures = 0 ]
