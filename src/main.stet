// The command line and the files. No other module uses a port.
import cli
import io
import time { Date }
import ./conversion
import ./levels { LevelLimit }
import ./plan { Terms, VisitMinutes }
import ./plan_file
import ./report
import ./task_list

// Converts individually timed maintenance tasks into nested service levels.
data Options {
  // a CSV file with the columns transmitter, task, interval, last_done, minutes, condition
  tasks: cli.File,
  start: Date,                      // the first day of the new system, such as 2027-02-01
  levels: LevelLimit = 4,           // the most levels that a transmitter may have
  visit_minutes: VisitMinutes = 0,  // the travel and setup for each visit
  days_only: Bool,                  // never plan in calendar months
  out: cli.File?,                   // also write the plans to this file, as CSV
}

Options is cli.Cli { tasks as "TASKS", start as "--start DATE" }

type Failure =
  | refused(task_list.Refused)
  | read_failed(io.Error)
  | out_is_input
  | write_failed(io.Error)

fn run(options: Options) {
  // A list that's refused never replaces an earlier plan.
  claim before io.save(_, _, _) { task_list.parse returned _ }

  text = io.read_text(options.tasks.path()) catch e { fail Failure.read_failed(e) }
  transmitters = task_list.parse(text, options.start) catch e { fail Failure.refused(e) }
  terms = Terms {
    start: options.start,
    max_levels: options.levels,
    has_months: not options.days_only,
    visit_minutes: options.visit_minutes,
  }

  conversions = transmitters.map(each => conversion.convert(each, terms))
  if options.out is some(out) { save_plans(conversions, out.path(), options.tasks.path()) }
  io.with_stdout(add => add(report.text(conversions, terms))) catch e {
    fail Failure.write_failed(e)
  }
}

fn save_plans(conversions: [conversion.Conversion], out: Path, input: Path) {
  {
    if io.is_same_file(out, input) { fail Failure.out_is_input }
    io.save(out, plan_file.text(conversions))
  } catch io.Error(e) {
    fail Failure.write_failed(e)
  }
}

fn report_problems(file: cli.File, problems: [task_list.Problem]) -> u8 {
  for problem in problems {
    io.print_error("service-levels: {file.text()}:{problem.line}: {problem.message}")
  }

  1
}

fn main() -> u8 {
  options = cli.read<Options>("service-levels") catch e { return cli.report(e) }
  run(options) catch failure {
    return match failure {
      :refused(refused) => report_problems(options.tasks, refused.problems)
      :read_failed(e) => io.report(2, "service-levels: {e}")
      :out_is_input => io.report(2, "service-levels: --out would overwrite the task list")
      :write_failed(e) => io.report(3, "service-levels: the output is incomplete: {e}")
    }
  }

  0
}
