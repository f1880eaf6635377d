// These tests run the real main on a simulated machine, and cover its options, streams and exit
// codes. Those in cases/ run it by the same helpers, and have a file for each subject.
import server/scenarios { CommandResult, run_command, start_command }
import ./samples { file_of, short }

const readme: [u8] = embed "../README.md"
const first_plan: [u8] = embed "../examples/first.plan"
const relaunch: [u8] = embed "../examples/relaunch.plan"
const relaunch_report: [u8] = embed "../examples/relaunch.out"

pub fn with_tool(scene: fn()) {
  scenarios.run(main, autostart: false, files: [("relaunch.plan", relaunch.utf8_lossy())], scene)
}

// Runs the command on lines that have a ; between them.
pub fn run_on(options: Str, lines: Str) -> CommandResult {
  run_command(options, input: file_of(lines))
}

// Returns what a run that has to exit with 0 prints, with its dates shortened.
pub fn short_output(options: Str, lines: Str) -> Text {
  result = run_on(options, lines)
  expect result.exit_code == 0 and result.stderr == ""
  short(result.stdout)
}

const one_task = "start 2027-01-04;person ann;task a;who ann;effort 9h"

pub fn refusal(message: Str) -> CommandResult {
  CommandResult { exit_code: 2, stderr: "level: {message}\n" }
}

// Returns text as README.md shows it: indented, and between blank lines.
fn as_block(text: Str) -> Text {
  lines = text.lines().map(line => if line.is_empty() { "" } else { "    {line}" })
  "\n\n{lines.join("\n")}\n\n"
}

test "the README shows its first project, and the whole report, just as they are" with scenarios {
  with_tool(() => {
    result = run_command("", input: first_plan)
    expect result.exit_code == 0
    expect readme.contains(as_block(first_plan.utf8_lossy()))
    expect readme.contains(as_block(result.stdout))
  })
}

test "a project comes from a file or from standard input" with scenarios {
  with_tool(() => {
    from_file = run_command("relaunch.plan")
    expect from_file == CommandResult { stdout: relaunch_report.utf8_lossy() }
    expect run_command(each("", "-"), input: relaunch.utf8_lossy()) == from_file
  })
}

test "a missed deadline is reported, with the schedule and exit code 1" with scenarios {
  with_tool(() => {
    result = run_on("", "{one_task};deadline 2027-01-04")
    expect result.exit_code == 1 and result.stderr == ""
    expect result.stdout.contains("Misses 1 deadline: a.\n")
    expect result.stdout.contains("Tue 2027-01-05 10:00  Mon 2027-01-04 24:00 MISSED by 10h\n")
  })
}

test "bad input gets a message and exit code 2" with scenarios {
  with_tool(() => {
    expect run_command("relaunch.plan --width 0").exit_code == 2
    expect run_command("x") == refusal("\"x\": no such file or folder")
    expect run_on("", "{one_task};after b") == refusal("line 6: there's no task named 'b'")
    expect run_on("", "{one_task};urgent 1") == refusal("line 6: 'urgent' takes nothing after it")
    expect run_on("", "start 2027-01-04") == refusal("the file needs at least one task")
    expect run_on("", "{one_task};not-before 9999-12-31")
      == refusal("'a' can't be finished by the end of the year 9999")
  })
}

test "--why traces any task" with scenarios {
  with_tool(() => {
    expect short(run_command("relaunch.plan --why review").stdout) == """
      Why review finishes Thu 14 11:00, latest first
        review (bob)
          Wed 13 13:00 to Thu 14 11:00  gets 6h of work
          waited for bob to finish pages
        pages (bob)
          Tue 05 13:00 to Wed 13 13:00  gets 24h of work; stretched by bob's calendar: skiing 11..12
          waited for its prerequisite design
        design (bob)
          Mon 04 09:00 to Tue 05 13:00  gets 12h of work
          Mon 04 00:00 to Mon 04 09:00  waits for bob's calendar: outside working hours
          goes back to the start of the project

      """
    expect run_command("relaunch.plan --why x") == refusal("--why: there's no task named 'x'")
    expect run_command("relaunch.plan --why review --daily").exit_code == 2
  })
}

test "--daily lists the bookings in place of the report" with scenarios {
  with_tool(() => {
    expect run_on("--daily", one_task).stdout == """
      ann
        Mon 2027-01-04  8h of 8h  09:00-17:00 a
        Tue 2027-01-05  1h of 8h  09:00-10:00 a

      """
  })
}

test "a reader that goes away ends the tool with 141" with scenarios {
  with_tool(() => {
    process = start_command("relaunch.plan")
    process.close_output()
    expect process.wait_for_exit(1m) == 141
  })
}

test "--width fits the chart's bars in that many characters" with scenarios {
  with_tool(() => {
    lines = """
      start 2027-01-04;person ann
      task build;who ann;effort 120h;deadline 2027-01-20
      milestone ship;after build +3d
      """
    stdout = """
      Finishes Mon 2027-01-25 17:00.
      Misses 1 deadline: build.

                  |2027-01-04
                  2 days to a column
      build  ann  ######-### LATE
      ship                  *

             ann  @@@@@@-@@@_

      Tasks   # work that fixes the finish  = other work  . held up  - day off  * milestone
      People  @ fully booked  o partly booked  _ free  - day off

      Task   Who  Effort  Start                 Finish                Deadline
      build  ann    120h  Mon 2027-01-04 09:00  Fri 2027-01-22 17:00  Wed 2027-01-20 24:00 MISSED by 1d17h
      ship                                      Mon 2027-01-25 17:00

      Delays
        ship (milestone)
          Mon 2027-01-04 00:00 to Fri 2027-01-22 17:00  waits for build (ann) to finish
          Fri 2027-01-22 17:00 to Mon 2027-01-25 17:00  waits out the 3d lag after build

      What fixes the finish date, latest first
        ship (milestone)
          Fri 2027-01-22 17:00 to Mon 2027-01-25 17:00  waits out the 3d lag after build
          waited for its prerequisite build
        build (ann)
          Mon 2027-01-04 09:00 to Fri 2027-01-22 17:00  gets 120h of work
          Mon 2027-01-04 00:00 to Mon 2027-01-04 09:00  waits for ann's calendar: outside working hours
          goes back to the start of the project

      """
    expect run_on("--width 12", lines) == CommandResult { exit_code: 1, stdout }
  })
}
