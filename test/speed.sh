#!/bin/sh
# Levels large random projects with the built program, $PROGRAM. Their tasks keep giving way to each
# other, which those in large.sh seldom do.
set -eu

# Prints 10,000 tasks for this many people. Each task has up to two prerequisites, among this many
# tasks before it. The numbers are drawn by hand, so that every awk gives the same ones.
generate() {
  awk -v people="$1" -v reach="$2" '
    function below(n) { seed = seed * 16807 % 2147483647; return int(seed / 2147483647 * n) }
    BEGIN {
      seed = 20270104
      split("2 4 8 16 24", hours)
      print "start 2027-01-04"
      for (p = 0; p < people; p++) print "person p" p
      for (t = 0; t < 10000; t++) {
        print "task t" t "\nwho p" below(people)
        print "effort " hours[1 + below(5)] "h"
        if (below(10) < 3) print "interruptible"
        for (n = t ? below(3) : 0; n > 0; n--) print "after t" t - 1 - below(t < reach ? t : reach)
      }
    }'
}

# The limit is on processor time, so a busy machine doesn't fail it. The checksum is of the whole
# report, since making it faster mustn't move a booking.
check() {
  generate "$1" "$2" > plan
  if ! (ulimit -t 4 && "$PROGRAM" plan > report); then
    echo "$1 people, reach $2: failed, or took over 4 s"
    failures=$((failures + 1))
  elif [ "$(cksum < report)" != "$3" ]; then
    echo "$1 people, reach $2: the report has changed"
    failures=$((failures + 1))
  fi
}

# Adds progress to such a project: the first tasks are done, this many of them, and every task that
# could then have begun has.
add_progress() {
  awk -v count="$1" '
    function close_task() {
      if (name == "") return
      if (seen++ < count) { is_done[name] = 1; print "done 2027-01-08" }
      else if (is_ready && (can_split || !carries_on[who]++)) print "left " effort
    }
    $1 == "task" { close_task(); name = $2; is_ready = 1; can_split = 0 }
    $1 == "who" { who = $2 }
    $1 == "effort" { effort = $2 }
    $1 == "interruptible" { can_split = 1 }
    $1 == "after" && !is_done[$2] { is_ready = 0 }
    { print }
    $1 == "start" { print "today 2027-01-11" }
    END { close_task() }'
}

check_replan() {
  generate "$1" "$2" | add_progress "$3" > plan
  left=$(awk -v count="$3" '$1 == "effort" && seen++ >= count { sum += $2 } END { print sum + 0 }' plan)
  if ! (ulimit -t 4 && "$PROGRAM" plan > report); then
    echo "$1 people, reach $2, $3 done: failed, or took over 4 s"
    failures=$((failures + 1))
  elif ! grep -q "^As of .* with ${left}h of work left" report; then
    echo "$1 people, reach $2, $3 done: the bookings don't add up to ${left}h"
    failures=$((failures + 1))
  fi
}

# Marks one task in this many as urgent.
check_urgent() {
  generate "$1" "$2" | awk -v step="$3" '{ print } $1 == "task" && ++seen % step == 0 { print "urgent" }' > plan
  if ! (ulimit -t 4 && "$PROGRAM" plan > report); then
    echo "$1 people, reach $2, 1 in $3 urgent: failed, or took over 4 s"
    failures=$((failures + 1))
  elif [ "$(awk '$1 == "Urgent:" { print NF - 1 }' report)" != $((10000 / $3)) ]; then
    echo "$1 people, reach $2, 1 in $3 urgent: the summary doesn't name them all"
    failures=$((failures + 1))
  fi
}

failures=0
check 50 300 "3411164759 4183727"
check 1 300 "4023372096 4484930"
check 5 300 "1680704886 4218394"
check 500 300 "3382955463 3525613"
check 10 3 "3076775230 4244123"
check 50 10000 "2898477016 4153655"
check_replan 50 300 0
check_replan 1 300 1000
check_replan 50 10000 5000
check_replan 10 3 10000
check_urgent 50 300 10
check_urgent 1 300 100
check_urgent 50 10000 1
[ $failures = 0 ]
