// Project files that are refused. project_file.tests and line.tests have many more.
import server/scenarios
import ../main { refusal, run_on, with_tool }

test "afternoon hours on a 12-hour clock are refused, on a works or an on line" with scenarios {
  with_tool(() => {
    top = "start 2027-01-04;person ann;works mon-fri"
    task = "task report;who ann;effort 8h"
    reminder = "shifts go earliest first, but 1:00-5:00 follows 9:00-12:00. "
      + "The clock has 24 hours, so 1 pm is 13:00"
    expect run_on("", "{top} 9:00-12:00 1:00-5:00;{task}") == refusal("line 3: {reminder}")
    expect run_on("", "{top} 1:00-5:00 9:00-12:00;on 2027-01-05 9:00-12:00 1:00-5:00;{task}")
      == refusal("line 4: {reminder}")
    expect run_on("--daily", "{top} 1:00-5:00 9:00-12:00;{task}").stdout
      .starts_with("ann\n  Mon 2027-01-04  7h of 7h  01:00-05:00 report, 09:00-12:00 report\n")
  })
}

test "1.500h is refused, since it may mean fifteen hundred" with scenarios {
  with_tool(() => {
    lines = """
      start 2027-01-04;person ann
      task a;who ann;effort 1.50h
      task b;who ann;effort 1.500h
      """
    expect run_on("", lines)
      == refusal("line 8: expected a length with at most two decimal places, but found '1.500h'")
  })
}

test "tasks that wait for each other are refused" with scenarios {
  with_tool(() => {
    lines = """
      start 2027-01-04;person ann
      task build;who ann;effort 4h;after test
      task test;who ann;effort 4h;after build
      """
    expect run_on("", lines)
      == refusal("line 3: these tasks wait for each other: build after test after build")
  })
}
