// level [OPTIONS] [FILE]
//
// Reads a project, shifts its tasks until nobody is overbooked, and prints the schedule.
import cli
import io
import system
import ./chart
import ./daily
import ./leveling { NoneFound }
import ./line { Mistake }
import ./project { OutOfTime }
import ./project_file
import ./report

// Shifts and splits a project's tasks until nobody is overbooked, and shows what fixes the finish
// date. With no FILE, it reads standard input. Exits with 1 if a deadline is missed.
data Options {
  file: cli.FileOrDash?,
  width: chart.Width = 72,  // fit the chart's bars in N characters
  daily: Bool,              // list each person's bookings day by day, in place of the report
  why: Text?,               // trace this task's finish back, in place of the report
} where not (daily and why is not none), "give only one of --daily and --why"

Options is cli.Cli { file as "FILE", why as "--why TASK" }

table Outcome     | exit_code: u8 {
  on_time         | 0
  missed_deadline | 1
  bad_input       | 2
  lost_output     | 3
}

data Failure { outcome: Outcome, message: Text }

fn bad_input(message: Str) -> Failure { Failure { outcome: :bad_input, message } }

fn view(options: Options, leveled: leveling.Leveled) -> Text {
  if options.daily { return daily.bookings(leveled.schedule) }
  name = options.why else return report.full(leveled, options.width)
  task = leveled.schedule.project.tasks.find_where(task => task.name == name)
    else fail bad_input("--why: there's no task named '{name}'")

  report.why(leveled.schedule, task)
}

fn run(options: Options) -> Outcome {
  contents = io.reader_or_stdin(options.file?.path()).read_all() catch e { fail bad_input("{e}") }
  project = project_file.parse(contents) catch Mistake { line_number, message } {
    fail bad_input(if line_number is some(number) { "line {number}: {message}" } else { message })
  }

  leveled = leveling.level(project) catch failure {
    fail bad_input(match failure {
      OutOfTime { task } =>
        "'{project.tasks[task].name}' can't be finished by the end of the year 9999"
      NoneFound { task } =>
        "found no schedule with time for {project.label(task)}, though one may exist"
    })
  }

  output = view(options, leveled)
  io.with_stdout(print => print(output)) catch e {
    fail Failure { outcome: :lost_output, message: "the output is incomplete: {e.text()}" }
  }

  if leveled.schedule.late_tasks().is_empty() { :on_time } else { :missed_deadline }
}

fn main() -> u8 {
  options = cli.read<Options>("level") catch e { return cli.report(e) }
  outcome = run(options) catch failure {
    return io.report(failure.outcome.exit_code, "level: {system.unquoted_line(failure.message)}")
  }

  outcome.exit_code
}
