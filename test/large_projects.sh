# What the scripts that run large projects share. It has no #! line, so it isn't run by itself.

# Runs awk statements that print a project, after its `start` line. In them, below(n) draws a number
# by hand, so that every awk gives the same ones, and next_day() gives each working day in turn.
generate() {
  awk '
    function below(n) { seed = seed * 16807 % 2147483647; return int(seed / 2147483647 * n) }
    function next_day() {
      do {
        last = m == 2 ? 28 + (y % 4 == 0) : 30 + (m + (m > 7)) % 2
        if (++d > last) { d = 1; if (++m > 12) { m = 1; y++ } }
      } while (weekday++ % 7 > 4)
      return sprintf("%d-%02d-%02d", y, m, d)
    }
    BEGIN { seed = 20270104; y = 2027; m = 1; d = 3; print "start 2027-01-04"; '"$1"' }'
}

# Prints 10,000 tasks for this many people. Each task has up to two prerequisites, among this many
# tasks before it. Such tasks keep giving way to each other.
random_project() {
  generate '
    people = '"$1"'; reach = '"$2"'
    split("2 4 8 16 24", hours)
    for (p = 0; p < people; p++) print "person p" p
    for (t = 0; t < 10000; t++) {
      print "task t" t "\nwho p" below(people)
      print "effort " hours[1 + below(5)] "h"
      if (below(10) < 3) print "interruptible"
      for (n = t ? below(3) : 0; n > 0; n--) print "after t" t - 1 - below(t < reach ? t : reach)
    }'
}

# A script goes on after a failure, and ends with `[ $failures = 0 ]`.
failures=0
fail() {
  echo "$1"
  failures=$((failures + 1))
}

# Levels the file `plan` into the file `report`, or else fails the case with this name. The limit is
# on processor time, so waiting for a busy machine doesn't count. It's meant for the optimized build
# that `stet test --thorough --scripts` makes, and a development build may miss it.
report_in_time() {
  (ulimit -t 4 && "$PROGRAM" plan > report) && return
  fail "$1: failed, or took over 4 s"
  return 1
}
