// These tests run the real main on a simulated machine, and cover its options, streams and exit
// codes. Those in cases/ run it by the same helpers, and have a file for each subject.
import server/scenarios { CommandResult, run_command, start_command }
import ./samples { file_of, short }

const relaunch: [u8] = embed "../examples/relaunch.plan"
const relaunch_report: [u8] = embed "../examples/relaunch.out"

pub fn with_tool(scene: fn()) {
  scenarios.run(main, autostart: false, files: [("relaunch.plan", relaunch.utf8_lossy())], scene)
}

// Runs the command on lines that have a ; between them.
pub fn run_on(options: Str, lines: Str) -> CommandResult {
  run_command(options, input: file_of(lines))
}

// Returns what a run that has to exit with 0 prints, with its dates shortened.
pub fn short_output(options: Str, lines: Str) -> Text {
  result = run_on(options, lines)
  expect result.exit_code == 0 and result.stderr == ""
  short(result.stdout)
}

const one_task = "start 2027-01-04;person ann;task a;who ann;effort 9h"

pub fn refusal(message: Str) -> CommandResult {
  CommandResult { exit_code: 2, stderr: "level: {message}\n" }
}

test "a project comes from a file or from standard input" with scenarios {
  with_tool(() => {
    from_file = run_command("relaunch.plan")
    expect from_file == CommandResult { stdout: relaunch_report.utf8_lossy() }
    expect run_command(each("", "-"), input: relaunch.utf8_lossy()) == from_file
  })
}

test "a missed deadline is reported, with the schedule and exit code 1" with scenarios {
  with_tool(() => {
    result = run_on("", "{one_task};deadline 2027-01-04")
    expect result.exit_code == 1 and result.stderr == ""
    expect result.stdout.contains("Misses 1 deadline: a.\n")
    expect result.stdout.contains("Tue 2027-01-05 10:00  Mon 2027-01-04 24:00 MISSED by 10h\n")
  })
}

test "bad input gets a message and exit code 2" with scenarios {
  with_tool(() => {
    expect run_command("relaunch.plan --width 0").exit_code == 2
    expect run_command("x") == refusal("\"x\": no such file or folder")
    expect run_on("", "{one_task};after b") == refusal("line 6: there's no task named 'b'")
    expect run_on("", "{one_task};urgent 1") == refusal("line 6: 'urgent' takes nothing after it")
    expect run_on("", "start 2027-01-04") == refusal("the file needs at least one task")
    expect run_on("", "{one_task};not-before 9999-12-31")
      == refusal("'a' can't be finished by the end of the year 9999")
  })
}

test "--why traces any task" with scenarios {
  with_tool(() => {
    expect short(run_command("relaunch.plan --why review").stdout) == """
      Why review finishes Thu 14 11:00, latest first
        review (bob)
          Wed 13 13:00 to Thu 14 11:00  gets 6h of work
          waited for bob to finish pages
        pages (bob)
          Tue 05 13:00 to Wed 13 13:00  gets 24h of work; stretched by bob's calendar: skiing 11..12
          waited for its prerequisite design
        design (bob)
          Mon 04 09:00 to Tue 05 13:00  gets 12h of work
          Mon 04 00:00 to Mon 04 09:00  waits for bob's calendar: outside working hours
          goes back to the start of the project

      """
    expect run_command("relaunch.plan --why x") == refusal("--why: there's no task named 'x'")
    expect run_command("relaunch.plan --why review --daily").exit_code == 2
  })
}

test "--daily lists the bookings in place of the report" with scenarios {
  with_tool(() => {
    expect run_on("--daily", one_task).stdout == """
      ann
        Mon 2027-01-04  8h of 8h  09:00-17:00 a
        Tue 2027-01-05  1h of 8h  09:00-10:00 a

      """
  })
}

test "afternoon hours on a 12-hour clock are refused, on a works or an on line" with scenarios {
  with_tool(() => {
    top = "start 2027-01-04;person ann;works mon-fri"
    task = "task report;who ann;effort 8h"
    reminder = "shifts go earliest first, but 1:00-5:00 follows 9:00-12:00. "
      + "The clock has 24 hours, so 1 pm is 13:00"
    expect run_on("", "{top} 9:00-12:00 1:00-5:00;{task}") == refusal("line 3: {reminder}")
    expect run_on("", "{top} 1:00-5:00 9:00-12:00;on 2027-01-05 9:00-12:00 1:00-5:00;{task}")
      == refusal("line 4: {reminder}")
    expect run_on("--daily", "{top} 1:00-5:00 9:00-12:00;{task}").stdout
      .starts_with("ann\n  Mon 2027-01-04  7h of 7h  01:00-05:00 report, 09:00-12:00 report\n")
  })
}

test "1.500h is refused, since it may mean fifteen hundred" with scenarios {
  with_tool(() => {
    lines = """
      start 2027-01-04;person ann
      task a;who ann;effort 1.50h
      task b;who ann;effort 1.500h
      """
    expect run_on("", lines)
      == refusal("line 8: expected a length with at most two decimal places, but found '1.500h'")
  })
}

test "the overbooked finish isn't shown on the day before a not-before date" with scenarios {
  with_tool(() => {
    lines = """
      start 2027-01-04
      person ann
      task a;who ann;effort 24h
      task b;who ann;effort 24h
      milestone launch;after a, b;not-before 2027-01-08
      """
    stdout = """
      Finishes Mon 2027-01-11 17:00.
      If people could be overbooked, it would finish Fri 2027-01-08 00:00.

                   |2027-01-04          |2027-01-11
                   Mo Tu We Th Fr Sa Su Mo
      a       ann  #########
      b       ann  .........######------###
      launch                            *

              ann  @@@@@@@@@@@@@@@------@@@

      Tasks   # work that fixes the finish  = other work  . held up  - day off  * milestone
      People  @ fully booked  o partly booked  _ free  - day off

      Task    Who  Effort  Start                 Finish                Deadline
      a       ann     24h  Mon 2027-01-04 09:00  Wed 2027-01-06 17:00
      b       ann     24h  Thu 2027-01-07 09:00  Mon 2027-01-11 17:00
      launch                                     Mon 2027-01-11 17:00

      Delays
        b (ann)
          Mon 2027-01-04 09:00 to Wed 2027-01-06 17:00  waits for ann, who is busy with a
          Thu 2027-01-07 09:00 to Mon 2027-01-11 17:00  gets 24h of work
        launch (milestone)
          Mon 2027-01-04 00:00 to Mon 2027-01-11 17:00  waits for b (ann) to finish

      What fixes the finish date, latest first
        launch (milestone)
          waited for its prerequisite b
        b (ann)
          Thu 2027-01-07 09:00 to Mon 2027-01-11 17:00  gets 24h of work
          Wed 2027-01-06 17:00 to Thu 2027-01-07 09:00  waits for ann's calendar: outside working hours
          waited for ann to finish a
        a (ann)
          Mon 2027-01-04 09:00 to Wed 2027-01-06 17:00  gets 24h of work
          Mon 2027-01-04 00:00 to Mon 2027-01-04 09:00  waits for ann's calendar: outside working hours
          goes back to the start of the project

      """
    expect run_on("", lines) == CommandResult { stdout }
  })
}

// Gives ann an hour's call at noon on each of these days in January, named call1, call2 and so on.
fn noon_calls(days: [Int]) -> Text {
  List
    .filled_by(days.size, position => {
      date = "2027-01-{days[position].zero_pad(2)}"
      "task call{position + 1};who ann;effort 1h;not-before {date} 12:00;deadline {date} 13:00"
    })
    .join(";")
}

test "six waits for a person become one line, and five don't" with scenarios {
  with_tool(() => {
    lines = """
      start 2027-01-04
      person ann
      {noon_calls([4, 5, 6, 7, 8, 11])}
      task audit;who ann;effort 8h;deadline 2027-01-12
      task budget;who ann;effort 8h;not-before 2027-01-05
      """
    stdout = """
      Finishes Wed 2027-01-13 13:00.
      If people could be overbooked, it would finish Mon 2027-01-11 13:00.
      Work toward deadlines went first, which did better than least room first.

                   |2027-01-04          |2027-01-11
                   Mo Tu We Th Fr Sa Su Mo Tu We
      call1   ann  ===
      call2   ann     ===
      call3   ann        ===
      call4   ann           ===
      call5   ann              ===
      call6   ann                       ###
      audit   ann  ...............------######
      budget  ann     ............------...######

              ann  ooooooooooooooo------ooo@@@ooo

      Tasks   # work that fixes the finish  = other work  . held up  - day off  * milestone
      People  @ fully booked  o partly booked  _ free  - day off

      Task    Who  Effort  Start                 Finish                Deadline
      call1   ann      1h  Mon 2027-01-04 12:00  Mon 2027-01-04 13:00  Mon 2027-01-04 13:00 met
      call2   ann      1h  Tue 2027-01-05 12:00  Tue 2027-01-05 13:00  Tue 2027-01-05 13:00 met
      call3   ann      1h  Wed 2027-01-06 12:00  Wed 2027-01-06 13:00  Wed 2027-01-06 13:00 met
      call4   ann      1h  Thu 2027-01-07 12:00  Thu 2027-01-07 13:00  Thu 2027-01-07 13:00 met
      call5   ann      1h  Fri 2027-01-08 12:00  Fri 2027-01-08 13:00  Fri 2027-01-08 13:00 met
      call6   ann      1h  Mon 2027-01-11 12:00  Mon 2027-01-11 13:00  Mon 2027-01-11 13:00 met
      audit   ann      8h  Mon 2027-01-11 13:00  Tue 2027-01-12 13:00  Tue 2027-01-12 24:00 met
      budget  ann      8h  Tue 2027-01-12 13:00  Wed 2027-01-13 13:00

      Delays
        call1 (ann)
          Mon 2027-01-04 00:00 to Mon 2027-01-04 12:00  waits for its not-before date
          Mon 2027-01-04 12:00 to Mon 2027-01-04 13:00  gets 1h of work
        call2 (ann)
          Mon 2027-01-04 00:00 to Tue 2027-01-05 12:00  waits for its not-before date
          Tue 2027-01-05 12:00 to Tue 2027-01-05 13:00  gets 1h of work
        call3 (ann)
          Mon 2027-01-04 00:00 to Wed 2027-01-06 12:00  waits for its not-before date
          Wed 2027-01-06 12:00 to Wed 2027-01-06 13:00  gets 1h of work
        call4 (ann)
          Mon 2027-01-04 00:00 to Thu 2027-01-07 12:00  waits for its not-before date
          Thu 2027-01-07 12:00 to Thu 2027-01-07 13:00  gets 1h of work
        call5 (ann)
          Mon 2027-01-04 00:00 to Fri 2027-01-08 12:00  waits for its not-before date
          Fri 2027-01-08 12:00 to Fri 2027-01-08 13:00  gets 1h of work
        call6 (ann)
          Mon 2027-01-04 00:00 to Mon 2027-01-11 12:00  waits for its not-before date
          Mon 2027-01-11 12:00 to Mon 2027-01-11 13:00  gets 1h of work
        audit (ann)
          Mon 2027-01-04 09:00 to Mon 2027-01-11 13:00  waits for ann, who is busy with call1, call2, call3, 2 others and call6; can't be split, and no gap is long enough
          Mon 2027-01-11 13:00 to Tue 2027-01-12 13:00  gets 8h of work
        budget (ann)
          Mon 2027-01-04 00:00 to Mon 2027-01-04 24:00  waits for its not-before date
          Tue 2027-01-05 09:00 to Tue 2027-01-05 12:00  can't be split, and ann has only 3h before call2
          Tue 2027-01-05 12:00 to Tue 2027-01-05 13:00  waits for ann, who is busy with call2
          Tue 2027-01-05 13:00 to Wed 2027-01-06 12:00  can't be split, and ann has only 7h before call3
          Wed 2027-01-06 12:00 to Wed 2027-01-06 13:00  waits for ann, who is busy with call3
          Wed 2027-01-06 13:00 to Thu 2027-01-07 12:00  can't be split, and ann has only 7h before call4
          Thu 2027-01-07 12:00 to Thu 2027-01-07 13:00  waits for ann, who is busy with call4
          Thu 2027-01-07 13:00 to Fri 2027-01-08 12:00  can't be split, and ann has only 7h before call5
          Fri 2027-01-08 12:00 to Fri 2027-01-08 13:00  waits for ann, who is busy with call5
          Fri 2027-01-08 13:00 to Mon 2027-01-11 12:00  can't be split, and ann has only 7h before call6
          Mon 2027-01-11 12:00 to Tue 2027-01-12 13:00  waits for ann, who is busy with call6 and audit
          Tue 2027-01-12 13:00 to Wed 2027-01-13 13:00  gets 8h of work

      What fixes the finish date, latest first
        budget (ann)
          Tue 2027-01-12 13:00 to Wed 2027-01-13 13:00  gets 8h of work
          waited for ann to finish audit
        audit (ann)
          Mon 2027-01-11 13:00 to Tue 2027-01-12 13:00  gets 8h of work
          waited for ann to finish call6
        call6 (ann)
          Mon 2027-01-11 12:00 to Mon 2027-01-11 13:00  gets 1h of work
          Mon 2027-01-04 00:00 to Mon 2027-01-11 12:00  waits for its not-before date
          goes back to the start of the project

      """
    expect run_on("", lines) == CommandResult { stdout }
  })
}

test "joined waits give a split task's work and days off, but not in the chain" with scenarios {
  with_tool(() => {
    lines = """
      start 2027-01-04
      holiday 2027-01-06 Epiphany
      person ann
      {noon_calls([4, 5, 7, 8, 11, 12])}
      task manual;who ann;effort 40h;interruptible
      """
    stdout = """
      Finishes Tue 2027-01-12 15:00.
      If people could be overbooked, it would finish Tue 2027-01-12 13:00.

                   |2027-01-04          |2027-01-11
                   Mo Tu We Th Fr Sa Su Mo Tu
      manual  ann  ######---######------######
      call1   ann  ###
      call2   ann     ###
      call3   ann           ###
      call4   ann              ###
      call5   ann                       ###
      call6   ann                          ###

              ann  @@@@@@---@@@@@@------@@@ooo

      Tasks   # work that fixes the finish  = other work  . held up  - day off  * milestone
      People  @ fully booked  o partly booked  _ free  - day off

      Task    Who  Effort  Start                 Finish                Deadline
      manual  ann     40h  Mon 2027-01-04 09:00  Tue 2027-01-12 15:00
      call1   ann      1h  Mon 2027-01-04 12:00  Mon 2027-01-04 13:00  Mon 2027-01-04 13:00 met
      call2   ann      1h  Tue 2027-01-05 12:00  Tue 2027-01-05 13:00  Tue 2027-01-05 13:00 met
      call3   ann      1h  Thu 2027-01-07 12:00  Thu 2027-01-07 13:00  Thu 2027-01-07 13:00 met
      call4   ann      1h  Fri 2027-01-08 12:00  Fri 2027-01-08 13:00  Fri 2027-01-08 13:00 met
      call5   ann      1h  Mon 2027-01-11 12:00  Mon 2027-01-11 13:00  Mon 2027-01-11 13:00 met
      call6   ann      1h  Tue 2027-01-12 12:00  Tue 2027-01-12 13:00  Tue 2027-01-12 13:00 met

      Delays
        manual (ann)
          Mon 2027-01-04 09:00 to Mon 2027-01-04 12:00  gets 3h of work
          Mon 2027-01-04 12:00 to Tue 2027-01-12 13:00  waits for ann, who is busy with call1, call2, call3, 2 others and call6; gets 35h of work in between; stretched by ann's calendar: Epiphany 2027-01-06
          Tue 2027-01-12 13:00 to Tue 2027-01-12 15:00  gets 2h of work
        call1 (ann)
          Mon 2027-01-04 00:00 to Mon 2027-01-04 12:00  waits for its not-before date
          Mon 2027-01-04 12:00 to Mon 2027-01-04 13:00  gets 1h of work
        call2 (ann)
          Mon 2027-01-04 00:00 to Tue 2027-01-05 12:00  waits for its not-before date
          Tue 2027-01-05 12:00 to Tue 2027-01-05 13:00  gets 1h of work
        call3 (ann)
          Mon 2027-01-04 00:00 to Thu 2027-01-07 12:00  waits for its not-before date
          Thu 2027-01-07 12:00 to Thu 2027-01-07 13:00  gets 1h of work
        call4 (ann)
          Mon 2027-01-04 00:00 to Fri 2027-01-08 12:00  waits for its not-before date
          Fri 2027-01-08 12:00 to Fri 2027-01-08 13:00  gets 1h of work
        call5 (ann)
          Mon 2027-01-04 00:00 to Mon 2027-01-11 12:00  waits for its not-before date
          Mon 2027-01-11 12:00 to Mon 2027-01-11 13:00  gets 1h of work
        call6 (ann)
          Mon 2027-01-04 00:00 to Tue 2027-01-12 12:00  waits for its not-before date
          Tue 2027-01-12 12:00 to Tue 2027-01-12 13:00  gets 1h of work

      What fixes the finish date, latest first
        manual (ann)
          Tue 2027-01-12 13:00 to Tue 2027-01-12 15:00  gets 2h of work
          Tue 2027-01-12 12:00 to Tue 2027-01-12 13:00  waits for ann, who is busy with call6
          Mon 2027-01-11 13:00 to Tue 2027-01-12 12:00  gets 7h of work
          Mon 2027-01-11 12:00 to Mon 2027-01-11 13:00  waits for ann, who is busy with call5
          Fri 2027-01-08 13:00 to Mon 2027-01-11 12:00  gets 7h of work
          Fri 2027-01-08 12:00 to Fri 2027-01-08 13:00  waits for ann, who is busy with call4
          Thu 2027-01-07 13:00 to Fri 2027-01-08 12:00  gets 7h of work
          Thu 2027-01-07 12:00 to Thu 2027-01-07 13:00  waits for ann, who is busy with call3
          Tue 2027-01-05 13:00 to Thu 2027-01-07 12:00  gets 7h of work; stretched by ann's calendar: Epiphany 2027-01-06
          Tue 2027-01-05 12:00 to Tue 2027-01-05 13:00  waits for ann, who is busy with call2
          Mon 2027-01-04 13:00 to Tue 2027-01-05 12:00  gets 7h of work
          Mon 2027-01-04 12:00 to Mon 2027-01-04 13:00  waits for ann, who is busy with call1
          Mon 2027-01-04 09:00 to Mon 2027-01-04 12:00  gets 3h of work
          Mon 2027-01-04 00:00 to Mon 2027-01-04 09:00  waits for ann's calendar: outside working hours
          goes back to the start of the project

      """
    expect run_on("", lines) == CommandResult { stdout }
  })
}

test "six days off on a line are shortened, but not five, nor in the chain" with scenarios {
  with_tool(() => {
    lines = """
      start 2027-01-04
      person ann;on 2027-01-04 9:00-13:00;on 2027-01-05 9:00-13:00;on 2027-01-06 9:00-13:00
      on 2027-01-07 9:00-13:00;on 2027-01-08 9:00-13:00;on 2027-01-11 9:00-13:00
      person bob;off 2027-01-05;off 2027-01-06;off 2027-01-07;off 2027-01-08;off 2027-01-11
      task survey;who ann;effort 32h
      task permit;who bob;effort 12h
      """
    stdout = """
      Finishes Tue 2027-01-12 17:00.

                   |2027-01-04          |2027-01-11
                   Mo Tu We Th Fr Sa Su Mo Tu
      permit  bob  ===---------------------===
      survey  ann  ###############------######

              ann  @@@@@@@@@@@@@@@------@@@@@@
              bob  @@@---------------------ooo

      Tasks   # work that fixes the finish  = other work  . held up  - day off  * milestone
      People  @ fully booked  o partly booked  _ free  - day off

      Task    Who  Effort  Start                 Finish                Deadline
      permit  bob     12h  Mon 2027-01-04 09:00  Tue 2027-01-12 13:00
      survey  ann     32h  Mon 2027-01-04 09:00  Tue 2027-01-12 17:00

      Delays
        permit (bob)
          Mon 2027-01-04 09:00 to Tue 2027-01-12 13:00  gets 12h of work; stretched by bob's calendar: off 2027-01-05; off 2027-01-06; off 2027-01-07; off 2027-01-08; off 2027-01-11
        survey (ann)
          Mon 2027-01-04 09:00 to Tue 2027-01-12 17:00  gets 32h of work; stretched by ann's calendar: special hours 2027-01-04; special hours 2027-01-05; special hours 2027-01-06; 2 others; special hours 2027-01-11

      What fixes the finish date, latest first
        survey (ann)
          Mon 2027-01-04 09:00 to Tue 2027-01-12 17:00  gets 32h of work; stretched by ann's calendar: special hours 2027-01-04; special hours 2027-01-05; special hours 2027-01-06; special hours 2027-01-07; special hours 2027-01-08; special hours 2027-01-11
          Mon 2027-01-04 00:00 to Mon 2027-01-04 09:00  waits for ann's calendar: outside working hours
          goes back to the start of the project

      """
    expect run_on("", lines) == CommandResult { stdout }
  })
}

test "a reader that goes away ends the tool with 141" with scenarios {
  with_tool(() => {
    process = start_command("relaunch.plan")
    process.close_output()
    expect process.wait_for_exit(1m) == 141
  })
}
