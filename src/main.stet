// The command line and the files. No other module uses a port.
import cli
import io
import system
import time { Date }
import ./conversion { Conversion, StartsTooLate }
import ./given { GivenLevels }
import ./levels { LevelLimit }
import ./plan { Terms, VisitMinutes }
import ./plan_file
import ./report
import ./slots { VisitDay }
import ./task { Transmitter }
import ./task_list

// Converts individually timed maintenance tasks into nested service levels.
data Options {
  // a CSV file with the columns transmitter, task, interval, last_done, minutes, condition
  tasks: cli.File,
  start: Date,                      // the first day of the new system, such as 2027-02-01
  levels: LevelLimit = 4,           // the most levels that a transmitter may have
  intervals: Text?,                 // the levels for every transmitter, such as 1m,3m,1y,3y
  visit_minutes: VisitMinutes = 0,  // the travel and setup for each visit
  visit_day: VisitDay?,             // the day on which plans in months have their visits
  days_only: Bool,                  // never plan in calendar months
  out: cli.File?,                   // also write the plans to this file, as CSV
}

Options is cli.Cli {
  tasks as "TASKS", start as "--start DATE", intervals as "--intervals LIST"
}

type Failure =
  | bad_intervals(given.BadList)
  | visit_day_with_days_only
  | visit_day_with_levels_in_days
  | refused(task_list.Refused)
  | starts_too_late(StartsTooLate)
  | read_failed(io.Error)
  | out_is_input
  | write_failed(io.Error)

// So the claims on `run` cover all that happens to a file.
claim never uses files except [run]

spec fn are_as_asked(terms: Terms, options: Options) -> Bool {
  terms.start == options.start
    and terms.max_levels == options.levels
    and terms.has_months == not options.days_only
    and terms.visit_minutes == options.visit_minutes
    and terms.visit_day == options.visit_day
    and if options.intervals is some(list) {
      terms.given is some(given_levels) and given_levels.are_read_from(list)
    } else {
      terms.given is none
    }
}

// There's a conversion for each transmitter in the text, which keeps every promise.
spec fn are_right_for(conversions: [Conversion], text: Str, terms: Terms) -> Bool {
  any transmitters: List<Transmitter> {
    task_list.is_read_from(transmitters, text)
      and conversions.size == transmitters.size
      and every i, converted in conversions { converted.is_right_for(transmitters[i], terms) }
  }
}

fn run(options: Options) {
  claim never uses files except [files.read, save_plans]

  // A list that's refused never replaces an earlier plan.
  claim before io.save(_, _, _) { task_list.parse returned _ }

  // The plan file and the report are both made from the list and the options that were given.
  claim before io.read_text(path, _) { path == options.tasks.path() }
  claim before save_plans(_, out, input) {
    options.out is some(named) and out == named.path() and input == options.tasks.path()
  }

  claim before save_plans(conversions, _, _) {
    any io.read_text(_, _) returned text {
      any terms: Terms {
        are_as_asked(terms, options) and are_right_for(conversions, text, terms)
      }
    }
  }

  claim before report.text(conversions, terms) {
    are_as_asked(terms, options)
      and any io.read_text(_, _) returned text { are_right_for(conversions, text, terms) }
  }

  claim if succeeds and options.out is not none { io.save returned _ }
  claim if succeeds {
    any report.text(_, _) returned shown { io.printed() == shown.bytes }
  }

  terms = terms_of(options)
  text = io.read_text(options.tasks.path()) catch e { fail Failure.read_failed(e) }
  transmitters = task_list.parse(text, options.start) catch e { fail Failure.refused(e) }
  conversions = transmitters.map(each => conversion.convert(each, terms)) catch e {
    fail Failure.starts_too_late(e)
  }

  if options.out is some(out) { save_plans(conversions, out.path(), options.tasks.path()) }
  io.with_stdout(add => add(report.text(conversions, terms))) catch e {
    fail Failure.write_failed(e)
  }
}

fn terms_of(options: Options) -> Terms {
  claim if succeeds { are_as_asked(result, options) }

  has_months = not options.days_only
  has_visit_day = options.visit_day is not none
  if has_visit_day and not has_months { fail Failure.visit_day_with_days_only }
  given_levels: GivenLevels? = if options.intervals is some(list) {
    given.parse(list, options.levels, has_months) catch e { fail Failure.bad_intervals(e) }
  } else {
    none
  }

  if has_visit_day and given_levels?.unit == :days { fail Failure.visit_day_with_levels_in_days }
  Terms {
    start: options.start,
    max_levels: options.levels,
    has_months,
    visit_minutes: options.visit_minutes,
    given: given_levels,
    visit_day: options.visit_day,
  }
}

fn save_plans(conversions: [Conversion], out: Path, input: Path) {
  claim never uses files except [files.read, io.save]
  claim before io.save(path, contents, _) {
    path == out and plan_file.holds_the_plans(contents, conversions)
  }

  claim before io.save(_, _, _) { io.is_same_file(out, input) returned false }

  {
    if io.is_same_file(out, input) { fail Failure.out_is_input }
    io.save(out, plan_file.text(conversions))
  } catch io.Error(e) {
    fail Failure.write_failed(e)
  }
}

fn report_problems(file: cli.File, problems: [task_list.Problem]) -> u8 {
  for problem in problems {
    io.print_error("service-levels: {file.text()}:{problem.line}: {problem.message}")
  }

  1
}

fn refuse_intervals(reason: Str) -> u8 {
  io.report(2, "service-levels: --intervals: {system.unquoted_line(reason)}")
}

fn refuse_visit_day(other: Str) -> u8 {
  io.report(
    2,
    "service-levels: --visit-day: no plan is in months with {system.unquoted_line(other)}",
  )
}

fn main() -> u8 {
  options = cli.read<Options>("service-levels") catch e { return cli.report(e) }
  run(options) catch failure {
    return match failure {
      :bad_intervals(bad) => refuse_intervals(bad.reason())
      :visit_day_with_days_only => refuse_visit_day("--days-only")
      :visit_day_with_levels_in_days => refuse_visit_day("--intervals in days or weeks")
      :refused(refused) => report_problems(options.tasks, refused.problems)
      :starts_too_late(late) => refuse_intervals(report.on_one_line(late.reason()))
      :read_failed(e) => io.report(2, "service-levels: {e}")
      :out_is_input => io.report(2, "service-levels: --out would overwrite the task list")
      :write_failed(e) => io.report(3, "service-levels: the output is incomplete: {e}")
    }
  }

  0
}
