// Which task is delayed, and what the summary says of the order that won.
import server/scenarios { CommandResult }
import ../main { run_on, with_tool }

test "a task with room is split around a tighter one that's ready later" with scenarios {
  with_tool(() => {
    lines = """
      start 2027-01-04;person ann;person bob;person cy
      task long;who bob;effort 16h
      task other;who bob;effort 24h;after long
      task key;who cy;effort 1h
      task loose;who ann;effort 18h;interruptible;deadline 2027-01-07
      task tight;who ann;effort 4h;deadline 2027-01-06;after long, key
      """
    stdout = """
      ann
        Mon 2027-01-04  8h of 8h  09:00-17:00 loose
        Tue 2027-01-05  8h of 8h  09:00-17:00 loose
        Wed 2027-01-06  6h of 8h  09:00-13:00 tight, 13:00-15:00 loose
      bob
        Mon 2027-01-04  8h of 8h  09:00-17:00 long
        Tue 2027-01-05  8h of 8h  09:00-17:00 long
        Wed 2027-01-06  8h of 8h  09:00-17:00 other
        Thu 2027-01-07  8h of 8h  09:00-17:00 other
        Fri 2027-01-08  8h of 8h  09:00-17:00 other
      cy
        Mon 2027-01-04  1h of 8h  09:00-10:00 key

      """
    expect run_on("--daily", lines) == CommandResult { stdout }
  })
}

test "the summary says when tasks that are due soonest went first" with scenarios {
  with_tool(() => {
    lines = """
      start 2027-01-04;person ann;person bob
      task long;who ann;effort 40h
      task brief;who ann;effort 1h
      task follow-up;who bob;effort 32h;after brief
      """
    stdout = """
      Finishes Mon 2027-01-11 10:00.
      If people could be overbooked, it would finish Fri 2027-01-08 17:00.
      Tasks that are due soonest went first, which did better than least room first.

                      |2027-01-04          |2027-01-11
                      Mo Tu We Th Fr Sa Su Mo
      brief      ann  ###
      follow-up  bob  ===============
      long       ann  ###############------###

                 ann  @@@@@@@@@@@@@@@------ooo
                 bob  ooo@@@@@@@@@ooo------___

      Tasks   # work that fixes the finish  = other work  . held up  - day off  * milestone
      People  @ fully booked  o partly booked  _ free  - day off

      Task       Who  Effort  Start                 Finish                Deadline
      brief      ann      1h  Mon 2027-01-04 09:00  Mon 2027-01-04 10:00
      follow-up  bob     32h  Mon 2027-01-04 10:00  Fri 2027-01-08 10:00
      long       ann     40h  Mon 2027-01-04 10:00  Mon 2027-01-11 10:00

      Delays
        follow-up (bob)
          Mon 2027-01-04 00:00 to Mon 2027-01-04 10:00  waits for brief (ann) to finish
          Mon 2027-01-04 10:00 to Fri 2027-01-08 10:00  gets 32h of work
        long (ann)
          Mon 2027-01-04 09:00 to Mon 2027-01-04 10:00  waits for ann, who is busy with brief
          Mon 2027-01-04 10:00 to Mon 2027-01-11 10:00  gets 40h of work

      What fixes the finish date, latest first
        long (ann)
          Mon 2027-01-04 10:00 to Mon 2027-01-11 10:00  gets 40h of work
          waited for ann to finish brief
        brief (ann)
          Mon 2027-01-04 09:00 to Mon 2027-01-04 10:00  gets 1h of work
          Mon 2027-01-04 00:00 to Mon 2027-01-04 09:00  waits for ann's calendar: outside working hours
          goes back to the start of the project

      """
    expect run_on("", lines) == CommandResult { stdout }
  })
}
