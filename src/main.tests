// These tests run the real main on a simulated machine.
import server/scenarios { CommandResult, run_command, start_command }

const relaunch: [u8] = embed "../examples/relaunch.plan"
const relaunch_report: [u8] = embed "../examples/relaunch.out"

fn with_tool(scene: fn()) {
  scenarios.run(main, autostart: false, files: [("relaunch.plan", relaunch.utf8_lossy())], scene)
}

const one_task = "start 2027-01-04\nperson ann\ntask a\nwho ann\neffort 9h\n"

fn refusal(message: Str) -> CommandResult {
  CommandResult { exit_code: 2, stderr: "level: {message}\n" }
}

test "a project comes from a file or from standard input" with scenarios {
  with_tool(() => {
    from_file = run_command("relaunch.plan")
    expect from_file == CommandResult { stdout: relaunch_report.utf8_lossy() }
    expect run_command(each("", "-"), input: relaunch.utf8_lossy()) == from_file
  })
}

test "a missed deadline is reported, with the schedule and exit code 1" with scenarios {
  with_tool(() => {
    result = run_command("", input: "{one_task}deadline 2027-01-04")
    expect result.exit_code == 1 and result.stderr == ""
    expect result.stdout.contains("Misses 1 deadline: a.\n")
    expect result.stdout.contains("Tue 2027-01-05 10:00  Mon 2027-01-04 24:00 MISSED by 10h\n")
  })
}

test "bad input gets a message and exit code 2" with scenarios {
  with_tool(() => {
    expect run_command("relaunch.plan --width 0").exit_code == 2
    expect run_command("x") == refusal("\"x\": no such file or folder")
    expect run_command("", input: "{one_task}after b")
      == refusal("line 6: there's no task named 'b'")
    expect run_command("", input: "start 2027-01-04") == refusal("the file needs at least one task")
    expect run_command("", input: "{one_task}not-before 9999-12-31")
      == refusal("'a' can't be finished by the end of the year 9999")
  })
}

test "--why traces any task" with scenarios {
  with_tool(() => {
    expect run_command("relaunch.plan --why review").stdout.replace("2027-01-", "") == """
      Why review finishes Thu 14 11:00, latest first
        review (bob)
          Wed 13 13:00 to Thu 14 11:00  gets 6h of work
          waited for bob to finish pages
        pages (bob)
          Tue 05 13:00 to Wed 13 13:00  gets 24h of work; stretched by bob's calendar: skiing 11..12
          waited for its prerequisite design
        design (bob)
          Mon 04 09:00 to Tue 05 13:00  gets 12h of work
          Mon 04 00:00 to Mon 04 09:00  waits for bob's calendar: outside working hours
          goes back to the start of the project

      """
    expect run_command("relaunch.plan --why x") == refusal("--why: there's no task named 'x'")
    expect run_command("relaunch.plan --why review --daily").exit_code == 2
  })
}

test "--daily lists the bookings in place of the report" with scenarios {
  with_tool(() => {
    expect run_command("--daily", input: one_task).stdout == """
      ann
        Mon 2027-01-04  8h of 8h  09:00-17:00 a
        Tue 2027-01-05  1h of 8h  09:00-10:00 a

      """
  })
}

test "a reader that goes away ends the tool with 141" with scenarios {
  with_tool(() => {
    process = start_command("relaunch.plan")
    process.close_output()
    expect process.wait_for_exit(1m) == 141
  })
}
