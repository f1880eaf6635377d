// Which day a midnight is shown on, and which deadlines it meets.
import server/scenarios { CommandResult }
import ../main { run_on, with_tool }

test "the overbooked finish isn't shown on the day before a not-before date" with scenarios {
  with_tool(() => {
    lines = """
      start 2027-01-04
      person ann
      task a;who ann;effort 24h
      task b;who ann;effort 24h
      milestone launch;after a, b;not-before 2027-01-08
      """
    stdout = """
      Finishes Mon 2027-01-11 17:00.
      If people could be overbooked, it would finish Fri 2027-01-08 00:00.

                   |2027-01-04          |2027-01-11
                   Mo Tu We Th Fr Sa Su Mo
      a       ann  #########
      b       ann  .........######------###
      launch                            *

              ann  @@@@@@@@@@@@@@@------@@@

      Tasks   # work that fixes the finish  = other work  . held up  - day off  * milestone
      People  @ fully booked  o partly booked  _ free  - day off

      Task    Who  Effort  Start                 Finish                Deadline
      a       ann     24h  Mon 2027-01-04 09:00  Wed 2027-01-06 17:00
      b       ann     24h  Thu 2027-01-07 09:00  Mon 2027-01-11 17:00
      launch                                     Mon 2027-01-11 17:00

      Delays
        b (ann)
          Mon 2027-01-04 09:00 to Wed 2027-01-06 17:00  waits for ann, who is busy with a
          Thu 2027-01-07 09:00 to Mon 2027-01-11 17:00  gets 24h of work
        launch (milestone)
          Mon 2027-01-04 00:00 to Mon 2027-01-11 17:00  waits for b (ann) to finish

      What fixes the finish date, latest first
        launch (milestone)
          waited for its prerequisite b
        b (ann)
          Thu 2027-01-07 09:00 to Mon 2027-01-11 17:00  gets 24h of work
          Wed 2027-01-06 17:00 to Thu 2027-01-07 09:00  waits for ann's calendar: outside working hours
          waited for ann to finish a
        a (ann)
          Mon 2027-01-04 09:00 to Wed 2027-01-06 17:00  gets 24h of work
          Mon 2027-01-04 00:00 to Mon 2027-01-04 09:00  waits for ann's calendar: outside working hours
          goes back to the start of the project

      """
    expect run_on("", lines) == CommandResult { stdout }
  })
}
