// Projects with a `today` line, and with work that's done or begun.
import server/scenarios { CommandResult }
import ../main { refusal, run_on, short_output, with_tool }

const sensor_board = """
  project Sensor board;start 2027-01-04;today 2027-01-11;person ann;person bob
  task design;who ann;effort 16h;done 2027-01-06 12:00
  milestone order;after design;deadline 2027-01-06
  task firmware;who bob;effort 16h;after design;left 20h
  task jig;who ann;effort 6h
  task bringup;who ann;effort 8h;after order +7d
  task demo;who bob;effort 4h;after bringup, firmware
  """

test "a replan lists what's done, and levels and explains the rest" with scenarios {
  with_tool(() => {
    stdout = """
      Sensor board
      As of Mon 2027-01-11 00:00, with 38h of work left.
      Finishes Thu 2027-01-14 16:00.

                     |2027-01-11
                     Mo Tu We Th
      jig       ann  ===
      firmware  bob  =========
      bringup   ann        ######
      demo      bob           ###

                ann  ooo___oooooo
                bob  @@@@@@oooooo

      Tasks   # work that fixes the finish  = other work  . held up  - day off  * milestone
      People  @ fully booked  o partly booked  _ free  - day off

      Task      Who    Effort  Start                 Finish                Deadline
      design    ann      done                        Wed 2027-01-06 12:00
      order              done                        Wed 2027-01-06 12:00  Wed 2027-01-06 24:00 met
      jig       ann        6h  Mon 2027-01-11 09:00  Mon 2027-01-11 15:00
      firmware  bob  20h left  Mon 2027-01-11 09:00  Wed 2027-01-13 13:00
      bringup   ann        8h  Wed 2027-01-13 12:00  Thu 2027-01-14 12:00
      demo      bob        4h  Thu 2027-01-14 12:00  Thu 2027-01-14 16:00

      Delays
        bringup (ann)
          Mon 2027-01-11 00:00 to Wed 2027-01-13 12:00  waits out the 7d lag after order
          Wed 2027-01-13 12:00 to Thu 2027-01-14 12:00  gets 8h of work
        demo (bob)
          Mon 2027-01-11 00:00 to Thu 2027-01-14 12:00  waits for bringup (ann) to finish
          Thu 2027-01-14 12:00 to Thu 2027-01-14 16:00  gets 4h of work

      What fixes the finish date, latest first
        demo (bob)
          Thu 2027-01-14 12:00 to Thu 2027-01-14 16:00  gets 4h of work
          waited for its prerequisite bringup
        bringup (ann)
          Wed 2027-01-13 12:00 to Thu 2027-01-14 12:00  gets 8h of work
          Mon 2027-01-11 00:00 to Wed 2027-01-13 12:00  waits out the 7d lag after order
          goes back to today

      """
    expect run_on("", sensor_board) == CommandResult { stdout }
    expect short_output("--why order", sensor_board) == "order was done Wed 06 12:00.\n"
  })
}

test "a replan books from today, though a milestone may fall before it" with scenarios {
  with_tool(() => {
    lines = """
      start 2027-01-04;today 2027-01-06 13:00;person ann
      milestone order;not-before 2027-01-05 12:00
      milestone call;after order +25h
      milestone arrives;after order +25h1m
      task jig;who ann;effort 1h;after order
      """
    expect short_output("--daily", lines) == "ann\n  Wed 06  1h of 8h  13:00-14:00 jig\n"
    expect short_output("--why order", lines) == "order was done Tue 05 12:00.\n"
    expect short_output("--why call", lines) == "call was done Wed 06 13:00.\n"
    expect short_output("--why arrives", lines) == """
      Why arrives finishes Wed 06 13:01, latest first
        arrives (milestone)
          Wed 06 13:00 to Wed 06 13:01  waits out the 1d1h1m lag after order
          goes back to today

      """
  })
}

test "a project that's all done has only a summary and a table, and may be late" with scenarios {
  with_tool(() => {
    lines = """
      start 2027-01-04;today 2027-01-11;person ann
      task paint;who ann;effort 4h;after build;deadline 2027-01-06;done 2027-01-07
      task build;who ann;effort 40h;done 2027-01-05 15:00
      milestone dry;after paint +12h;deadline 2027-01-08
      """
    stdout = """
      As of Mon 2027-01-11 00:00, with 0h of work left.
      Finishes Fri 2027-01-08 12:00.
      Misses 1 deadline: paint.

      Task   Who  Effort  Start  Finish                Deadline
      build  ann    done         Tue 2027-01-05 15:00
      paint  ann    done         Thu 2027-01-07 24:00  Wed 2027-01-06 24:00 MISSED by 1d
      dry           done         Fri 2027-01-08 12:00  Fri 2027-01-08 24:00 met

      """
    expect run_on("", lines) == CommandResult { exit_code: 1, stdout }
    expect run_on("--why paint", lines)
      == CommandResult { exit_code: 1, stdout: "paint was done Thu 2027-01-07 24:00.\n" }
  })
}

test "the work that's left may add up to more than the calendar holds" with scenarios {
  with_tool(() => {
    lines = """
      start 2027-01-04;today 2027-01-05
      person ann;works mon-sun 0:00-24:00;person bob;works mon-sun 0:00-24:00
      task a;who ann;effort 60000000h;task b;who bob;effort 60000000h
      """
    expect short_output("", lines)
      .starts_with("As of Tue 05 00:00, with 120000000h of work left.\n")
  })
}

fn port_and_hotfix(port: Str) -> Text {
  """
    start 2027-01-04;today 2027-01-06 13:00;person ann;off 2027-01-07 dentist
    task port;who ann;effort 24h;{port}
    task hotfix;who ann;effort 2h;deadline 2027-01-06
    """
}

test "begun work that can't be split carries on, even if a deadline is missed" with scenarios {
  with_tool(() => {
    stdout = """
      Why hotfix finishes Fri 2027-01-08 13:00, latest first
        hotfix (ann)
          Fri 2027-01-08 11:00 to Fri 2027-01-08 13:00  gets 2h of work
          waited for ann to finish port
        port (ann)
          Wed 2027-01-06 13:00 to Fri 2027-01-08 11:00  gets 6h of work; stretched by ann's calendar: dentist 2027-01-07
          goes back to today

      """
    expect run_on("--why hotfix", port_and_hotfix("left 6h"))
      == CommandResult { exit_code: 1, stdout }
  })
}

test "begun work that's interruptible competes like any other" with scenarios {
  with_tool(() => {
    expect short_output("--daily", port_and_hotfix("left 6h;interruptible")) == """
      ann
        Wed 06  4h of 8h  13:00-15:00 hotfix, 15:00-17:00 port
        Fri 08  4h of 8h  09:00-13:00 port

      """
  })
}

test "progress that couldn't have been made is bad input" with scenarios {
  with_tool(() => {
    early = """
      start 2027-01-04;today 2027-01-06;person ann
      task build;who ann;effort 8h;done 2027-01-05 12:00
      task paint;who ann;effort 4h;after build +2d;left 2h
      """
    expect run_on("", early) == refusal(
      "line 12: 'paint' can't have begun: the 2d lag after 'build' holds it until Thu 2027-01-07 12:00"
    )

    two = """
      start 2027-01-04;today 2027-01-06;person ann
      task port;who ann;effort 8h;left 2h
      task docs;who ann;effort 8h;left 3h
      """
    expect run_on("", two)
      == refusal("line 11: ann has begun both 'port' and 'docs', but neither is interruptible")

    skipped = """
      start 2027-01-04;today 2027-01-11;person ann
      task build;who ann;effort 8h
      task paint;who ann;effort 4h;after build;done 2027-01-07
      """
    expect run_on("", skipped) == refusal(
      "line 11: 'paint' can't have been done by then: its prerequisite 'build' isn't done"
    )
  })
}
