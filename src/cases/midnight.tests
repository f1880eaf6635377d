// Which day a midnight is shown on, and which deadlines it meets.
import server/scenarios { CommandResult }
import ../main { run_on, short_output, with_tool }

test "the overbooked finish isn't shown on the day before a not-before date" with scenarios {
  with_tool(() => {
    lines = """
      start 2027-01-04
      person ann
      task a;who ann;effort 24h
      task b;who ann;effort 24h
      milestone launch;after a, b;not-before 2027-01-08
      """
    stdout = """
      Finishes Mon 2027-01-11 17:00.
      If people could be overbooked, it would finish Fri 2027-01-08 00:00.

                   |2027-01-04          |2027-01-11
                   Mo Tu We Th Fr Sa Su Mo
      a       ann  #########
      b       ann  .........######------###
      launch                            *

              ann  @@@@@@@@@@@@@@@------@@@

      Tasks   # work that fixes the finish  = other work  . held up  - day off  * milestone
      People  @ fully booked  o partly booked  _ free  - day off

      Task    Who  Effort  Start                 Finish                Deadline
      a       ann     24h  Mon 2027-01-04 09:00  Wed 2027-01-06 17:00
      b       ann     24h  Thu 2027-01-07 09:00  Mon 2027-01-11 17:00
      launch                                     Mon 2027-01-11 17:00

      Delays
        b (ann)
          Mon 2027-01-04 09:00 to Wed 2027-01-06 17:00  waits for ann, who is busy with a
          Thu 2027-01-07 09:00 to Mon 2027-01-11 17:00  gets 24h of work
        launch (milestone)
          Mon 2027-01-04 00:00 to Mon 2027-01-11 17:00  waits for b (ann) to finish

      What fixes the finish date, latest first
        launch (milestone)
          waited for its prerequisite b
        b (ann)
          Thu 2027-01-07 09:00 to Mon 2027-01-11 17:00  gets 24h of work
          Wed 2027-01-06 17:00 to Thu 2027-01-07 09:00  waits for ann's calendar: outside working hours
          waited for ann to finish a
        a (ann)
          Mon 2027-01-04 09:00 to Wed 2027-01-06 17:00  gets 24h of work
          Mon 2027-01-04 00:00 to Mon 2027-01-04 09:00  waits for ann's calendar: outside working hours
          goes back to the start of the project

      """
    expect run_on("", lines) == CommandResult { stdout }
  })
}

test "work that ends at midnight is shown at 24:00, and meets that day's deadline" with scenarios {
  with_tool(() => {
    lines = """
      start 2027-01-04;person ann;works sun-tue 0:00-3:00 22:00-24:00
      task backup;who ann;effort 5h
      milestone safe;after backup;deadline 2027-01-04
      """
    stdout = """
      Finishes Mon 2027-01-04 24:00.

                   |2027-01-04
                   Mo
      backup  ann  ###
      safe         *

              ann  @@@

      Tasks   # work that fixes the finish  = other work  . held up  - day off  * milestone
      People  @ fully booked  o partly booked  _ free  - day off

      Task    Who  Effort  Start                 Finish                Deadline
      backup  ann      5h  Mon 2027-01-04 00:00  Mon 2027-01-04 24:00
      safe                                       Mon 2027-01-04 24:00  Mon 2027-01-04 24:00 met

      Delays
        safe (milestone)
          Mon 2027-01-04 00:00 to Mon 2027-01-04 24:00  waits for backup (ann) to finish

      What fixes the finish date, latest first
        safe (milestone)
          waited for its prerequisite backup
        backup (ann)
          Mon 2027-01-04 00:00 to Mon 2027-01-04 24:00  gets 5h of work
          goes back to the start of the project

      """
    expect run_on("", lines) == CommandResult { stdout }
  })
}

test "a milestone at 00:00 meets a deadline of the day before" with scenarios {
  with_tool(() => {
    lines = "start 2027-01-04;milestone go;not-before 2027-01-07;deadline 2027-01-06"
    expect short_output("", lines).contains("Thu 07 00:00  Wed 06 24:00 met\n")
  })
}

test "done with no time of day means 24:00, and misses a deadline of 17:00" with scenarios {
  with_tool(() => {
    lines = """
      start 2027-01-04;today 2027-01-06;person ann
      task a;who ann;effort 8h;done 2027-01-05;deadline 2027-01-05 17:00
      """
    result = run_on("", lines)
    expect result.exit_code == 1
    expect result.stdout.contains("Tue 2027-01-05 24:00  Tue 2027-01-05 17:00 MISSED by 7h\n")
  })
}
