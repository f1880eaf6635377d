// What a leave takes, and which holiday, leave or `on` day a delay names.
import server/scenarios { CommandResult }
import ../main { refusal, run_on, short_output, with_tool }

test "time that's lost on a short day in a holiday is put down to the holiday" with scenarios {
  with_tool(() => {
    expect short_output(
      "--why build",
      """
        start 2027-01-04;holiday 2027-01-06 Epiphany
        person ann;on 2027-01-06 9:00-11:00
        task build;who ann;effort 24h
        """,
    ) == """
      Why build finishes Thu 07 15:00, latest first
        build (ann)
          Mon 04 09:00 to Thu 07 15:00  gets 24h of work; stretched by ann's calendar: Epiphany 06
          Mon 04 00:00 to Mon 04 09:00  waits for ann's calendar: outside working hours
          goes back to the start of the project

      """
  })
}

test "a leave is named once, and a short day outside it is still special hours" with scenarios {
  with_tool(() => {
    expect short_output(
      "",
      """
        start 2027-01-04
        person ann;off 2027-01-05..2027-01-07 skiing;on 2027-01-06 9:00-10:00;on 2027-01-08 9:00-13:00
        task build;who ann;effort 16h
        """,
    ) == """
      Finishes Mon 11 12:00.

                  |04          |11
                  Mo Tu We Th Fr Sa Su Mo
      build  ann  ###---###---###------###

             ann  @@@---@@@---@@@------ooo

      Tasks   # work that fixes the finish  = other work  . held up  - day off  * milestone
      People  @ fully booked  o partly booked  _ free  - day off

      Task   Who  Effort  Start                 Finish                Deadline
      build  ann     16h  Mon 04 09:00  Mon 11 12:00

      Delays
        build (ann)
          Mon 04 09:00 to Mon 11 12:00  gets 16h of work; stretched by ann's calendar: skiing 05..07; special hours 08

      What fixes the finish date, latest first
        build (ann)
          Mon 04 09:00 to Mon 11 12:00  gets 16h of work; stretched by ann's calendar: skiing 05..07; special hours 08
          Mon 04 00:00 to Mon 04 09:00  waits for ann's calendar: outside working hours
          goes back to the start of the project

      """
  })
}

test "a short day in two absences is put down to the one that began first" with scenarios {
  with_tool(() => {
    expect short_output(
      "--why fix",
      """
        start 2027-01-06;holiday 2027-01-06 Epiphany
        person ann;off 2027-01-04..2027-01-06 skiing;on 2027-01-06 9:00-11:00
        task fix;who ann;effort 4h
        """,
    ) == """
      Why fix finishes Thu 07 11:00, latest first
        fix (ann)
          Wed 06 09:00 to Thu 07 11:00  gets 4h of work; stretched by ann's calendar: skiing 04..06
          Wed 06 00:00 to Wed 06 09:00  waits for ann's calendar: outside working hours
          goes back to the start of the project

      """
  })
}

test "a holiday that's worked is named only where time was lost" with scenarios {
  with_tool(() => {
    expect short_output(
      "--why fix",
      """
        start 2027-01-06;holiday 2027-01-06 Epiphany
        person ann;on 2027-01-06 13:00-21:00
        task fix;who ann;effort 8h
        """,
    ) == """
      Why fix finishes Wed 06 21:00, latest first
        fix (ann)
          Wed 06 13:00 to Wed 06 21:00  gets 8h of work
          Wed 06 00:00 to Wed 06 13:00  waits for ann's calendar: Epiphany 06
          goes back to the start of the project

      """
    expect short_output(
      "--why build",
      """
        start 2027-01-04;holiday 2027-01-05 fair
        person ann;on 2027-01-05 9:00-17:00
        task build;who ann;effort 24h
        """,
    ) == """
      Why build finishes Wed 06 17:00, latest first
        build (ann)
          Mon 04 09:00 to Wed 06 17:00  gets 24h of work
          Mon 04 00:00 to Mon 04 09:00  waits for ann's calendar: outside working hours
          goes back to the start of the project

      """
  })
}

test "moved hours are named on the day that work ends, but not on an earlier one" with scenarios {
  with_tool(() => {
    lines = """
      start 2027-01-04
      person ann;on 2027-01-05 13:00-21:00
      person bob;on 2027-01-05 13:00-21:00
      person cy;off 2027-01-05 course;on 2027-01-05 13:00-21:00
      task report;who ann;effort 16h;deadline 2027-01-05 17:00
      task slides;who bob;effort 24h
      task notes;who cy;effort 16h
      """
    stdout = """
      Finishes Wed 2027-01-06 17:00.
      Misses 1 deadline: report.

                   |2027-01-04
                   Mo Tu We
      report  ann  ====== LATE
      notes   cy   ======
      slides  bob  #########

              ann  @@@@@@___
              bob  @@@@@@@@@
              cy   @@@@@@___

      Tasks   # work that fixes the finish  = other work  . held up  - day off  * milestone
      People  @ fully booked  o partly booked  _ free  - day off

      Task    Who  Effort  Start                 Finish                Deadline
      report  ann     16h  Mon 2027-01-04 09:00  Tue 2027-01-05 21:00  Tue 2027-01-05 17:00 MISSED by 4h
      notes   cy      16h  Mon 2027-01-04 09:00  Tue 2027-01-05 21:00
      slides  bob     24h  Mon 2027-01-04 09:00  Wed 2027-01-06 17:00

      Delays
        report (ann)
          Mon 2027-01-04 09:00 to Tue 2027-01-05 21:00  gets 16h of work; stretched by ann's calendar: special hours 2027-01-05
        notes (cy)
          Mon 2027-01-04 09:00 to Tue 2027-01-05 21:00  gets 16h of work; stretched by cy's calendar: course 2027-01-05

      What fixes the finish date, latest first
        slides (bob)
          Mon 2027-01-04 09:00 to Wed 2027-01-06 17:00  gets 24h of work
          Mon 2027-01-04 00:00 to Mon 2027-01-04 09:00  waits for bob's calendar: outside working hours
          goes back to the start of the project

      """
    expect run_on("", lines) == CommandResult { exit_code: 1, stdout }
  })
}

test "words after a leave's date are only its reason" with scenarios {
  with_tool(() => {
    lines = """
      start 2027-01-04;person ann;off 2027-01-04 2pm-4pm;off 2027-01-05 until Friday
      task report;who ann;effort 4h
      """
    stdout = """
      Why report finishes Wed 2027-01-06 13:00, latest first
        report (ann)
          Wed 2027-01-06 09:00 to Wed 2027-01-06 13:00  gets 4h of work
          Mon 2027-01-04 00:00 to Wed 2027-01-06 09:00  waits for ann's calendar: 2pm-4pm 2027-01-04; until Friday 2027-01-05
          goes back to the start of the project

      """
    expect run_on("--why report", lines) == CommandResult { stdout }
  })
}

test "hours after a leave's date are refused" with scenarios {
  with_tool(() => {
    lines = """
      start 2027-01-04;person ann;off 2027-01-04 14:00-16:00
      task report;who ann;effort 4h
      """
    expect run_on("", lines) == refusal(
      "line 3: 'off' takes one date or one FIRST..LAST range, but found '14:00-16:00' too"
    )
  })
}
