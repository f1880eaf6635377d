#!/bin/sh
# Checks that the built program, $PROGRAM, levels large random projects in time, and that their
# reports are exactly as they were.
#
# Renew a checksum only when a change is meant to alter these reports, as a new rule or new wording
# is. Tidying the code or making it faster never is. First compare the report with the old build's,
# and see that the change explains every line that differs. This prints the first case's project:
#
#   (. test/large_projects.sh && random_project 50 300)
#
# Then copy the new checksum from this script's message, and say why in the commit.
set -eu
. "$(dirname "$0")/large_projects.sh"

# Takes the arguments of random_project, and then the report's checksum.
check() {
  name="$1 people, reach $2"
  random_project "$1" "$2" > plan
  report_in_time "$name" || return 0
  checksum=$(cksum < report)
  [ "$checksum" = "$3" ] || fail "$name: the report has changed, and its checksum is now $checksum"
}

check 50 300 "3411164759 4183727"
check 1 300 "4023372096 4484930"
check 5 300 "1680704886 4218394"
check 500 300 "3382955463 3525613"
check 10 3 "3076775230 4244123"
check 50 10000 "2898477016 4153655"
[ $failures = 0 ]
