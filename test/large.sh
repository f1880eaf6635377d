#!/bin/sh
# Runs large projects through each view of the built program, $PROGRAM.
set -eu

# Prints a project with this many tasks and people. Each task may follow a few recent ones.
generate() {
  awk -v tasks="$1" -v people="$2" 'BEGIN {
    print "start 2027-01-04"
    for (year = 2027; year < 2060; year++) print "holiday " year "-12-24.." year "-12-26"
    for (p = 0; p < people; p++) {
      print "person p" p "\nworks mon-fri 9:00-12:00 13:00-" 15 + p % 4 ":00"
      print "off 2027-0" 1 + p % 9 "-10..2027-0" 1 + p % 9 "-20"
    }
    for (t = 0; t < tasks; t++) {
      print "task t" t "\nwho p" t * 7 % people "\neffort " 1 + t * 13 % 16 "h"
      if (t % 3 == 0) print "interruptible"
      if (t > 200 && t % 5 > 0) print "after t" t - 1 - t * 17 % 200 " +2h, t" t - 1 - t * 31 % 97
    }
  }'
}

for people in 1 100; do
  generate 10000 $people > plan
  "$PROGRAM" plan > report
  grep -q 'goes back to the start of the project' report
  "$PROGRAM" plan --why t9999 | grep -c '^Why t9999 finishes' > /dev/null

  # The daily list has to add up to the stated efforts, with no day over its hours.
  stated=$(awk '$1 == "effort" { total += $2 } END { print total }' plan)
  booked=$("$PROGRAM" plan --daily | awk '$4 == "of" { total += $3; if ($3 + 0 > $5 + 0) over = 1 }
    END { print over ? "overbooked" : total }')
  [ "$stated" = "$booked" ] || { echo "stated $stated hours, but booked: $booked"; exit 1; }
done

# One task that takes nearly all the calendar, drawn with a column for each day.
printf 'start 0000-01-01\nperson ann\ntask a\nwho ann\neffort 20000000h\n' > plan
"$PROGRAM" plan --width 4000000 > report
grep -q '^Finishes ... 9582-' report
