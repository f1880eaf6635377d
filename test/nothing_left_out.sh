#!/bin/sh
# Checks that the built program, $PROGRAM, leaves nothing out of a large project: its totals add up
# to what was stated, its chain is whole, and its summary names every urgent task.
set -eu
. "$(dirname "$0")/large_projects.sh"

# Prints 10,000 tasks for this many people, who have holidays, leaves and hours of their own. Each
# task may follow a few recent ones.
project_with_calendars() {
  generate '
    people = '"$1"'
    for (year = 2027; year < 2060; year++) print "holiday " year "-12-24.." year "-12-26"
    for (p = 0; p < people; p++) {
      print "person p" p "\nworks mon-fri 9:00-12:00 13:00-" 15 + p % 4 ":00"
      print "off 2027-0" 1 + p % 9 "-10..2027-0" 1 + p % 9 "-20"
    }
    for (t = 0; t < 10000; t++) {
      print "task t" t "\nwho p" t * 7 % people "\neffort " 1 + t * 13 % 16 "h"
      if (t % 3 == 0) print "interruptible"
      if (t > 200 && t % 5 > 0) print "after t" t - 1 - t * 17 % 200 " +2h, t" t - 1 - t * 31 % 97
    }'
}

check_views() {
  name="$1 people with calendars"
  project_with_calendars "$1" > plan
  "$PROGRAM" plan > report
  grep -q 'goes back to the start of the project' report || fail "$name: the chain isn't whole"
  "$PROGRAM" plan --why t9999 > report
  grep -q '^Why t9999 finishes' report || fail "$name: --why doesn't trace the task"

  # The daily list has to add up to the stated efforts, with no day over its hours.
  stated=$(awk '$1 == "effort" { total += $2 } END { print total }' plan)
  booked=$("$PROGRAM" plan --daily | awk '$4 == "of" { total += $3; if ($3 + 0 > $5 + 0) over = 1 }
    END { print over ? "overbooked" : total }')
  [ "$stated" = "$booked" ] || fail "$name: stated $stated hours, but booked: $booked"
}

# One task takes nearly all the calendar, and is drawn with a column for each day.
check_longest_task() {
  printf 'start 0000-01-01\nperson ann\ntask a\nwho ann\neffort 20000000h\n' > plan
  "$PROGRAM" plan --width 4000000 > report
  grep -q '^Finishes ... 9582-' report || fail "the longest task doesn't finish in 9582"
}

# Adds progress to a random project: the first tasks are done, this many of them, and every task that
# could then have begun has.
add_progress() {
  awk -v count="$1" '
    function close_task() {
      if (name == "") return
      if (seen++ < count) { is_done[name] = 1; print "done 2027-01-08" }
      else if (is_ready && (can_split || !carries_on[who]++)) print "left " effort
    }
    $1 == "task" { close_task(); name = $2; is_ready = 1; can_split = 0 }
    $1 == "who" { who = $2 }
    $1 == "effort" { effort = $2 }
    $1 == "interruptible" { can_split = 1 }
    $1 == "after" && !is_done[$2] { is_ready = 0 }
    { print }
    $1 == "start" { print "today 2027-01-11" }
    END { close_task() }'
}

# Takes the arguments of random_project, and then how many tasks are done.
check_replan() {
  name="$1 people, reach $2, $3 done"
  random_project "$1" "$2" | add_progress "$3" > plan
  left=$(awk -v count="$3" '$1 == "effort" && seen++ >= count { sum += $2 } END { print sum + 0 }' plan)
  report_in_time "$name" || return 0
  grep -q "^As of .* with ${left}h of work left" report ||
    fail "$name: the bookings don't add up to ${left}h"
}

# Takes the arguments of random_project, and marks one task in this many as urgent.
check_urgent() {
  name="$1 people, reach $2, 1 in $3 urgent"
  random_project "$1" "$2" |
    awk -v step="$3" '{ print } $1 == "task" && ++seen % step == 0 { print "urgent" }' > plan
  report_in_time "$name" || return 0
  [ "$(awk '$1 == "Urgent:" { print NF - 1 }' report)" = $((10000 / $3)) ] ||
    fail "$name: the summary doesn't name them all"
}

check_views 1
check_views 100
check_longest_task
check_replan 50 300 0
check_replan 1 300 1000
check_replan 50 10000 5000
check_replan 10 3 10000
check_urgent 50 300 10
check_urgent 1 300 100
check_urgent 50 10000 1
[ $failures = 0 ]
