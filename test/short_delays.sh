#!/bin/sh
# Checks that the built program, $PROGRAM, finishes in time and keeps every entry in the list of
# delays short, when 10,000 tasks each wait through many appointments or days off.
set -eu
. "$(dirname "$0")/large_projects.sh"

check() {
  report_in_time "$1" || return 0
  awk '/^Delays/, /^$/ { if (/^    /) lines++; else { lines = 0; entries++ }
      if (lines > 24 || length > 400) is_long = 1 }
    END { exit is_long || entries < 9000 }' report ||
    fail "$1: the delays are missing, or an entry is too long"
}

# This many people have a call at noon on this many days, and as many jobs with these lines.
check_calls() {
  generate '
    for (p = 0; p < '"$1"'; p++) print "person p" p
    for (i = 0; i < '"$2"'; i++) {
      day = next_day()
      for (p = 0; p < '"$1"'; p++) {
        print "task call" p "-" i "\nwho p" p "\neffort 1h"
        print "not-before " day " 12:00\ndeadline " day " 13:00"
        print "task job" p "-" i "\nwho p" p "\n'"$3"'"
      }
    }' > plan
  check "$1 people with $2 calls, $3"
}

# One person has such a line for every other working day, this many times.
check_days() {
  generate '
    print "person ann"
    for (i = 0; i < '"$1"'; i++) { printf "'"$2"'\n", next_day(); next_day() }
    for (t = 0; t < 10000; t++) print "task t" t "\nwho ann\neffort " 2 ^ (1 + below(3)) "h"' > plan
  check "$1 times $2"
}

check_calls 5 1000 'effort 4h'
check_calls 1 5000 'effort 4h'
check_calls 1 5000 'effort 8h'
check_calls 5 1000 'effort 50h\ninterruptible'
check_days 1200 'on %s 9:00-13:00'
check_days 4000 'on %s 9:00-13:00'
check_days 1200 'off %s course'
[ $failures = 0 ]
