// What an `urgent` line does to the schedule and to the report.
import server/scenarios { CommandResult }
import ../main { run_on, short_output, with_tool }

test "an urgent task goes first, even if a deadline is missed for it" with scenarios {
  with_tool(() => {
    lines = """
      start 2027-01-04;person ann
      task report;who ann;effort 16h;deadline 2027-01-05
      task hotfix;who ann;effort 4h;urgent
      """
    stdout = """
      Finishes Wed 2027-01-06 13:00.
      If people could be overbooked, it would finish Tue 2027-01-05 17:00.
      Urgent: hotfix.
      Misses 1 deadline: report.

                   |2027-01-04
                   Mo Tu We
      hotfix  ann  ###
      report  ann  ######### LATE

              ann  @@@@@@ooo

      Tasks   # work that fixes the finish  = other work  . held up  - day off  * milestone
      People  @ fully booked  o partly booked  _ free  - day off

      Task    Who  Effort  Start                 Finish                Deadline
      hotfix  ann      4h  Mon 2027-01-04 09:00  Mon 2027-01-04 13:00
      report  ann     16h  Mon 2027-01-04 13:00  Wed 2027-01-06 13:00  Tue 2027-01-05 24:00 MISSED by 13h

      Delays
        report (ann)
          Mon 2027-01-04 09:00 to Mon 2027-01-04 13:00  waits for ann, who is busy with hotfix
          Mon 2027-01-04 13:00 to Wed 2027-01-06 13:00  gets 16h of work

      What fixes the finish date, latest first
        report (ann)
          Mon 2027-01-04 13:00 to Wed 2027-01-06 13:00  gets 16h of work
          waited for ann to finish hotfix
        hotfix (ann)
          Mon 2027-01-04 09:00 to Mon 2027-01-04 13:00  gets 4h of work
          Mon 2027-01-04 00:00 to Mon 2027-01-04 09:00  waits for ann's calendar: outside working hours
          goes back to the start of the project

      """
    expect run_on("", lines) == CommandResult { exit_code: 1, stdout }
  })
}

test "all that an urgent milestone depends on is urgent" with scenarios {
  with_tool(() => {
    lines = """
      start 2027-01-04;person ann;person bob
      task layout;who ann;effort 24h
      task drivers;who bob;effort 24h;interruptible
      task diagnose;who ann;effort 3h
      task patch;who bob;effort 4h;after diagnose
      milestone shipped;after patch;urgent
      """
    stdout = """
      Finishes Thu 2027-01-07 13:00.
      If people could be overbooked, it would finish Wed 2027-01-06 17:00.
      Urgent: shipped.

                     |2027-01-04
                     Mo Tu We Th
      diagnose  ann  ===
      drivers   bob  ############
      patch     bob  ###
      layout    ann  ============
      shipped        *

                ann  @@@@@@@@@ooo
                bob  @@@@@@@@@ooo

      Tasks   # work that fixes the finish  = other work  . held up  - day off  * milestone
      People  @ fully booked  o partly booked  _ free  - day off

      Task      Who  Effort  Start                 Finish                Deadline
      diagnose  ann      3h  Mon 2027-01-04 09:00  Mon 2027-01-04 12:00
      drivers   bob     24h  Mon 2027-01-04 09:00  Thu 2027-01-07 13:00
      patch     bob      4h  Mon 2027-01-04 12:00  Mon 2027-01-04 16:00
      layout    ann     24h  Mon 2027-01-04 12:00  Thu 2027-01-07 12:00
      shipped                                      Mon 2027-01-04 16:00

      Delays
        drivers (bob)
          Mon 2027-01-04 09:00 to Mon 2027-01-04 12:00  gets 3h of work
          Mon 2027-01-04 12:00 to Mon 2027-01-04 16:00  waits for bob, who is busy with patch
          Mon 2027-01-04 16:00 to Thu 2027-01-07 13:00  gets 21h of work
        patch (bob)
          Mon 2027-01-04 00:00 to Mon 2027-01-04 12:00  waits for diagnose (ann) to finish
          Mon 2027-01-04 12:00 to Mon 2027-01-04 16:00  gets 4h of work
        layout (ann)
          Mon 2027-01-04 09:00 to Mon 2027-01-04 12:00  waits for ann, who is busy with diagnose
          Mon 2027-01-04 12:00 to Thu 2027-01-07 12:00  gets 24h of work
        shipped (milestone)
          Mon 2027-01-04 00:00 to Mon 2027-01-04 16:00  waits for patch (bob) to finish

      What fixes the finish date, latest first
        drivers (bob)
          Mon 2027-01-04 16:00 to Thu 2027-01-07 13:00  gets 21h of work
          Mon 2027-01-04 12:00 to Mon 2027-01-04 16:00  waits for bob, who is busy with patch
          Mon 2027-01-04 09:00 to Mon 2027-01-04 12:00  gets 3h of work
          Mon 2027-01-04 00:00 to Mon 2027-01-04 09:00  waits for bob's calendar: outside working hours
          goes back to the start of the project

      """
    expect run_on("", lines) == CommandResult { stdout }
  })
}

test "among urgent tasks, the one with the least room goes first" with scenarios {
  with_tool(() => {
    lines = """
      start 2027-01-04;person ann
      task manual;who ann;effort 16h
      task quote;who ann;effort 2h;urgent
      task hotfix;who ann;effort 4h;urgent;deadline 2027-01-04
      """
    stdout = """
      ann
        Mon 2027-01-04  8h of 8h  09:00-13:00 hotfix, 13:00-15:00 quote, 15:00-17:00 manual
        Tue 2027-01-05  8h of 8h  09:00-17:00 manual
        Wed 2027-01-06  6h of 8h  09:00-15:00 manual

      """
    expect run_on("--daily", lines) == CommandResult { stdout }
  })
}

test "a task that can't be split waits for an urgent one that isn't ready yet" with scenarios {
  with_tool(() => {
    lines = """
      start 2027-01-04;person ann
      task manual;who ann;effort 16h
      task audit;who ann;effort 4h;urgent;not-before 2027-01-05
      """
    stdout = """
      Why manual finishes Thu 2027-01-07 13:00, latest first
        manual (ann)
          Tue 2027-01-05 13:00 to Thu 2027-01-07 13:00  gets 16h of work
          waited for ann to finish audit
        audit (ann)
          Tue 2027-01-05 09:00 to Tue 2027-01-05 13:00  gets 4h of work
          Tue 2027-01-05 00:00 to Tue 2027-01-05 09:00  waits for ann's calendar: outside working hours
          Mon 2027-01-04 00:00 to Mon 2027-01-04 24:00  waits for its not-before date
          goes back to the start of the project

      """
    expect run_on("--why manual", lines) == CommandResult { stdout }
  })
}

test "urgent has no effect on a task that's done" with scenarios {
  with_tool(() => {
    lines = """
      start 2027-01-04;today 2027-01-11;person ann
      task hotfix;who ann;effort 4h;urgent;done 2027-01-05 12:00
      task manual;who ann;effort 16h
      task recall;who ann;effort 6h;after hotfix;urgent
      """
    stdout = """
      As of Mon 2027-01-11 00:00, with 22h of work left.
      Finishes Wed 2027-01-13 15:00.
      If people could be overbooked, it would finish Tue 2027-01-12 17:00.
      Urgent: recall.

                   |2027-01-11
                   Mo Tu We
      recall  ann  ###
      manual  ann  #########

              ann  @@@@@@ooo

      Tasks   # work that fixes the finish  = other work  . held up  - day off  * milestone
      People  @ fully booked  o partly booked  _ free  - day off

      Task    Who  Effort  Start                 Finish                Deadline
      hotfix  ann    done                        Tue 2027-01-05 12:00
      recall  ann      6h  Mon 2027-01-11 09:00  Mon 2027-01-11 15:00
      manual  ann     16h  Mon 2027-01-11 15:00  Wed 2027-01-13 15:00

      Delays
        manual (ann)
          Mon 2027-01-11 09:00 to Mon 2027-01-11 15:00  waits for ann, who is busy with recall
          Mon 2027-01-11 15:00 to Wed 2027-01-13 15:00  gets 16h of work

      What fixes the finish date, latest first
        manual (ann)
          Mon 2027-01-11 15:00 to Wed 2027-01-13 15:00  gets 16h of work
          waited for ann to finish recall
        recall (ann)
          Mon 2027-01-11 09:00 to Mon 2027-01-11 15:00  gets 6h of work
          Mon 2027-01-11 00:00 to Mon 2027-01-11 09:00  waits for ann's calendar: outside working hours
          goes back to today

      """
    expect run_on("", lines) == CommandResult { stdout }
  })
}

test "an urgent task waits for begun work only if that can't be split" with scenarios {
  with_tool(() => {
    lines = """
      start 2027-01-04;today 2027-01-06;person ann
      task hotfix;who ann;effort 2h;urgent
      task port;who ann;effort 24h;left 6h
      """
    expect short_output("--daily", lines)
      == "ann\n  Wed 06  8h of 8h  09:00-15:00 port, 15:00-17:00 hotfix\n"
    expect short_output("--why hotfix", lines).contains("waited for ann to finish port\n")
    expect short_output("--daily", "{lines};interruptible")
      == "ann\n  Wed 06  8h of 8h  09:00-11:00 hotfix, 11:00-17:00 port\n"
  })
}

test "an urgent task's chain goes through the begun work that it waited for" with scenarios {
  with_tool(() => {
    lines = """
      start 2027-01-04
      today 2027-01-06;person ann
      task hotfix;who ann;effort 2h;urgent
      task port;who ann;effort 24h;left 6h
      """
    stdout = """
      Why hotfix finishes Wed 2027-01-06 17:00, latest first
        hotfix (ann)
          Wed 2027-01-06 15:00 to Wed 2027-01-06 17:00  gets 2h of work
          waited for ann to finish port
        port (ann)
          Wed 2027-01-06 09:00 to Wed 2027-01-06 15:00  gets 6h of work
          Wed 2027-01-06 00:00 to Wed 2027-01-06 09:00  waits for ann's calendar: outside working hours
          goes back to today

      """
    expect run_on("--why hotfix", lines) == CommandResult { stdout }
  })
}
