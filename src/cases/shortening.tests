// How the list of delays is kept short, while the chain stays whole.
import server/scenarios { CommandResult }
import ../main { run_on, with_tool }

// Gives ann an hour's call at noon on each of these days in January, named call1, call2 and so on.
fn noon_calls(days: [Int]) -> Text {
  List
    .filled_by(days.size, position => {
      date = "2027-01-{days[position].zero_pad(2)}"
      "task call{position + 1};who ann;effort 1h;not-before {date} 12:00;deadline {date} 13:00"
    })
    .join(";")
}

test "six waits for a person become one line, and five don't" with scenarios {
  with_tool(() => {
    lines = """
      start 2027-01-04
      person ann
      {noon_calls([4, 5, 6, 7, 8, 11])}
      task audit;who ann;effort 8h;deadline 2027-01-12
      task budget;who ann;effort 8h;not-before 2027-01-05
      """
    stdout = """
      Finishes Wed 2027-01-13 13:00.
      If people could be overbooked, it would finish Mon 2027-01-11 13:00.
      Work toward deadlines went first, which did better than least room first.

                   |2027-01-04          |2027-01-11
                   Mo Tu We Th Fr Sa Su Mo Tu We
      call1   ann  ===
      call2   ann     ===
      call3   ann        ===
      call4   ann           ===
      call5   ann              ===
      call6   ann                       ###
      audit   ann  ...............------######
      budget  ann     ............------...######

              ann  ooooooooooooooo------ooo@@@ooo

      Tasks   # work that fixes the finish  = other work  . held up  - day off  * milestone
      People  @ fully booked  o partly booked  _ free  - day off

      Task    Who  Effort  Start                 Finish                Deadline
      call1   ann      1h  Mon 2027-01-04 12:00  Mon 2027-01-04 13:00  Mon 2027-01-04 13:00 met
      call2   ann      1h  Tue 2027-01-05 12:00  Tue 2027-01-05 13:00  Tue 2027-01-05 13:00 met
      call3   ann      1h  Wed 2027-01-06 12:00  Wed 2027-01-06 13:00  Wed 2027-01-06 13:00 met
      call4   ann      1h  Thu 2027-01-07 12:00  Thu 2027-01-07 13:00  Thu 2027-01-07 13:00 met
      call5   ann      1h  Fri 2027-01-08 12:00  Fri 2027-01-08 13:00  Fri 2027-01-08 13:00 met
      call6   ann      1h  Mon 2027-01-11 12:00  Mon 2027-01-11 13:00  Mon 2027-01-11 13:00 met
      audit   ann      8h  Mon 2027-01-11 13:00  Tue 2027-01-12 13:00  Tue 2027-01-12 24:00 met
      budget  ann      8h  Tue 2027-01-12 13:00  Wed 2027-01-13 13:00

      Delays
        call1 (ann)
          Mon 2027-01-04 00:00 to Mon 2027-01-04 12:00  waits for its not-before date
          Mon 2027-01-04 12:00 to Mon 2027-01-04 13:00  gets 1h of work
        call2 (ann)
          Mon 2027-01-04 00:00 to Tue 2027-01-05 12:00  waits for its not-before date
          Tue 2027-01-05 12:00 to Tue 2027-01-05 13:00  gets 1h of work
        call3 (ann)
          Mon 2027-01-04 00:00 to Wed 2027-01-06 12:00  waits for its not-before date
          Wed 2027-01-06 12:00 to Wed 2027-01-06 13:00  gets 1h of work
        call4 (ann)
          Mon 2027-01-04 00:00 to Thu 2027-01-07 12:00  waits for its not-before date
          Thu 2027-01-07 12:00 to Thu 2027-01-07 13:00  gets 1h of work
        call5 (ann)
          Mon 2027-01-04 00:00 to Fri 2027-01-08 12:00  waits for its not-before date
          Fri 2027-01-08 12:00 to Fri 2027-01-08 13:00  gets 1h of work
        call6 (ann)
          Mon 2027-01-04 00:00 to Mon 2027-01-11 12:00  waits for its not-before date
          Mon 2027-01-11 12:00 to Mon 2027-01-11 13:00  gets 1h of work
        audit (ann)
          Mon 2027-01-04 09:00 to Mon 2027-01-11 13:00  waits for ann, who is busy with call1, call2, call3, 2 others and call6; can't be split, and no gap is long enough
          Mon 2027-01-11 13:00 to Tue 2027-01-12 13:00  gets 8h of work
        budget (ann)
          Mon 2027-01-04 00:00 to Mon 2027-01-04 24:00  waits for its not-before date
          Tue 2027-01-05 09:00 to Tue 2027-01-05 12:00  can't be split, and ann has only 3h before call2
          Tue 2027-01-05 12:00 to Tue 2027-01-05 13:00  waits for ann, who is busy with call2
          Tue 2027-01-05 13:00 to Wed 2027-01-06 12:00  can't be split, and ann has only 7h before call3
          Wed 2027-01-06 12:00 to Wed 2027-01-06 13:00  waits for ann, who is busy with call3
          Wed 2027-01-06 13:00 to Thu 2027-01-07 12:00  can't be split, and ann has only 7h before call4
          Thu 2027-01-07 12:00 to Thu 2027-01-07 13:00  waits for ann, who is busy with call4
          Thu 2027-01-07 13:00 to Fri 2027-01-08 12:00  can't be split, and ann has only 7h before call5
          Fri 2027-01-08 12:00 to Fri 2027-01-08 13:00  waits for ann, who is busy with call5
          Fri 2027-01-08 13:00 to Mon 2027-01-11 12:00  can't be split, and ann has only 7h before call6
          Mon 2027-01-11 12:00 to Tue 2027-01-12 13:00  waits for ann, who is busy with call6 and audit
          Tue 2027-01-12 13:00 to Wed 2027-01-13 13:00  gets 8h of work

      What fixes the finish date, latest first
        budget (ann)
          Tue 2027-01-12 13:00 to Wed 2027-01-13 13:00  gets 8h of work
          waited for ann to finish audit
        audit (ann)
          Mon 2027-01-11 13:00 to Tue 2027-01-12 13:00  gets 8h of work
          waited for ann to finish call6
        call6 (ann)
          Mon 2027-01-11 12:00 to Mon 2027-01-11 13:00  gets 1h of work
          Mon 2027-01-04 00:00 to Mon 2027-01-11 12:00  waits for its not-before date
          goes back to the start of the project

      """
    expect run_on("", lines) == CommandResult { stdout }
  })
}

test "joined waits give a split task's work and days off, but not in the chain" with scenarios {
  with_tool(() => {
    lines = """
      start 2027-01-04
      holiday 2027-01-06 Epiphany
      person ann
      {noon_calls([4, 5, 7, 8, 11, 12])}
      task manual;who ann;effort 40h;interruptible
      """
    stdout = """
      Finishes Tue 2027-01-12 15:00.
      If people could be overbooked, it would finish Tue 2027-01-12 13:00.

                   |2027-01-04          |2027-01-11
                   Mo Tu We Th Fr Sa Su Mo Tu
      manual  ann  ######---######------######
      call1   ann  ###
      call2   ann     ###
      call3   ann           ###
      call4   ann              ###
      call5   ann                       ###
      call6   ann                          ###

              ann  @@@@@@---@@@@@@------@@@ooo

      Tasks   # work that fixes the finish  = other work  . held up  - day off  * milestone
      People  @ fully booked  o partly booked  _ free  - day off

      Task    Who  Effort  Start                 Finish                Deadline
      manual  ann     40h  Mon 2027-01-04 09:00  Tue 2027-01-12 15:00
      call1   ann      1h  Mon 2027-01-04 12:00  Mon 2027-01-04 13:00  Mon 2027-01-04 13:00 met
      call2   ann      1h  Tue 2027-01-05 12:00  Tue 2027-01-05 13:00  Tue 2027-01-05 13:00 met
      call3   ann      1h  Thu 2027-01-07 12:00  Thu 2027-01-07 13:00  Thu 2027-01-07 13:00 met
      call4   ann      1h  Fri 2027-01-08 12:00  Fri 2027-01-08 13:00  Fri 2027-01-08 13:00 met
      call5   ann      1h  Mon 2027-01-11 12:00  Mon 2027-01-11 13:00  Mon 2027-01-11 13:00 met
      call6   ann      1h  Tue 2027-01-12 12:00  Tue 2027-01-12 13:00  Tue 2027-01-12 13:00 met

      Delays
        manual (ann)
          Mon 2027-01-04 09:00 to Mon 2027-01-04 12:00  gets 3h of work
          Mon 2027-01-04 12:00 to Tue 2027-01-12 13:00  waits for ann, who is busy with call1, call2, call3, 2 others and call6; gets 35h of work in between; stretched by ann's calendar: Epiphany 2027-01-06
          Tue 2027-01-12 13:00 to Tue 2027-01-12 15:00  gets 2h of work
        call1 (ann)
          Mon 2027-01-04 00:00 to Mon 2027-01-04 12:00  waits for its not-before date
          Mon 2027-01-04 12:00 to Mon 2027-01-04 13:00  gets 1h of work
        call2 (ann)
          Mon 2027-01-04 00:00 to Tue 2027-01-05 12:00  waits for its not-before date
          Tue 2027-01-05 12:00 to Tue 2027-01-05 13:00  gets 1h of work
        call3 (ann)
          Mon 2027-01-04 00:00 to Thu 2027-01-07 12:00  waits for its not-before date
          Thu 2027-01-07 12:00 to Thu 2027-01-07 13:00  gets 1h of work
        call4 (ann)
          Mon 2027-01-04 00:00 to Fri 2027-01-08 12:00  waits for its not-before date
          Fri 2027-01-08 12:00 to Fri 2027-01-08 13:00  gets 1h of work
        call5 (ann)
          Mon 2027-01-04 00:00 to Mon 2027-01-11 12:00  waits for its not-before date
          Mon 2027-01-11 12:00 to Mon 2027-01-11 13:00  gets 1h of work
        call6 (ann)
          Mon 2027-01-04 00:00 to Tue 2027-01-12 12:00  waits for its not-before date
          Tue 2027-01-12 12:00 to Tue 2027-01-12 13:00  gets 1h of work

      What fixes the finish date, latest first
        manual (ann)
          Tue 2027-01-12 13:00 to Tue 2027-01-12 15:00  gets 2h of work
          Tue 2027-01-12 12:00 to Tue 2027-01-12 13:00  waits for ann, who is busy with call6
          Mon 2027-01-11 13:00 to Tue 2027-01-12 12:00  gets 7h of work
          Mon 2027-01-11 12:00 to Mon 2027-01-11 13:00  waits for ann, who is busy with call5
          Fri 2027-01-08 13:00 to Mon 2027-01-11 12:00  gets 7h of work
          Fri 2027-01-08 12:00 to Fri 2027-01-08 13:00  waits for ann, who is busy with call4
          Thu 2027-01-07 13:00 to Fri 2027-01-08 12:00  gets 7h of work
          Thu 2027-01-07 12:00 to Thu 2027-01-07 13:00  waits for ann, who is busy with call3
          Tue 2027-01-05 13:00 to Thu 2027-01-07 12:00  gets 7h of work; stretched by ann's calendar: Epiphany 2027-01-06
          Tue 2027-01-05 12:00 to Tue 2027-01-05 13:00  waits for ann, who is busy with call2
          Mon 2027-01-04 13:00 to Tue 2027-01-05 12:00  gets 7h of work
          Mon 2027-01-04 12:00 to Mon 2027-01-04 13:00  waits for ann, who is busy with call1
          Mon 2027-01-04 09:00 to Mon 2027-01-04 12:00  gets 3h of work
          Mon 2027-01-04 00:00 to Mon 2027-01-04 09:00  waits for ann's calendar: outside working hours
          goes back to the start of the project

      """
    expect run_on("", lines) == CommandResult { stdout }
  })
}

test "six days off on a line are shortened, but not five, nor in the chain" with scenarios {
  with_tool(() => {
    lines = """
      start 2027-01-04
      person ann;on 2027-01-04 9:00-13:00;on 2027-01-05 9:00-13:00;on 2027-01-06 9:00-13:00
      on 2027-01-07 9:00-13:00;on 2027-01-08 9:00-13:00;on 2027-01-11 9:00-13:00
      person bob;off 2027-01-05;off 2027-01-06;off 2027-01-07;off 2027-01-08;off 2027-01-11
      task survey;who ann;effort 32h
      task permit;who bob;effort 12h
      """
    stdout = """
      Finishes Tue 2027-01-12 17:00.

                   |2027-01-04          |2027-01-11
                   Mo Tu We Th Fr Sa Su Mo Tu
      permit  bob  ===---------------------===
      survey  ann  ###############------######

              ann  @@@@@@@@@@@@@@@------@@@@@@
              bob  @@@---------------------ooo

      Tasks   # work that fixes the finish  = other work  . held up  - day off  * milestone
      People  @ fully booked  o partly booked  _ free  - day off

      Task    Who  Effort  Start                 Finish                Deadline
      permit  bob     12h  Mon 2027-01-04 09:00  Tue 2027-01-12 13:00
      survey  ann     32h  Mon 2027-01-04 09:00  Tue 2027-01-12 17:00

      Delays
        permit (bob)
          Mon 2027-01-04 09:00 to Tue 2027-01-12 13:00  gets 12h of work; stretched by bob's calendar: off 2027-01-05; off 2027-01-06; off 2027-01-07; off 2027-01-08; off 2027-01-11
        survey (ann)
          Mon 2027-01-04 09:00 to Tue 2027-01-12 17:00  gets 32h of work; stretched by ann's calendar: special hours 2027-01-04; special hours 2027-01-05; special hours 2027-01-06; 2 others; special hours 2027-01-11

      What fixes the finish date, latest first
        survey (ann)
          Mon 2027-01-04 09:00 to Tue 2027-01-12 17:00  gets 32h of work; stretched by ann's calendar: special hours 2027-01-04; special hours 2027-01-05; special hours 2027-01-06; special hours 2027-01-07; special hours 2027-01-08; special hours 2027-01-11
          Mon 2027-01-04 00:00 to Mon 2027-01-04 09:00  waits for ann's calendar: outside working hours
          goes back to the start of the project

      """
    expect run_on("", lines) == CommandResult { stdout }
  })
}
