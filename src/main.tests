// Runs the real main on a simulated machine. The tests here are of the command as a whole. Those in
// scenes/ share these helpers, and have a file for each subject.
import server/scenarios { CommandResult, read_file, run_command, write_file }
import ./helpers { date, header }

pub const example: Str = embed "../examples/tasks.csv"
pub const example_report: Str = embed "../examples/report.txt"
const reports = embed "scenes/reports/"

pub fn with_tool(scene: fn()) {
  scenarios.run(main, autostart: false, files: [("tasks.csv", example)], scene)
}

pub fn run_on(rows: Str, options: Str = "", start: Str = "2027-02-01") -> CommandResult {
  run_on_list("{header}{rows}", options, start)
}

// The list has its own header.
pub fn run_on_list(list: Str, options: Str = "", start: Str = "2027-02-01") -> CommandResult {
  write_file("in.csv", list)
  run_command("in.csv --start {start} {options}")
}

// Returns the result of a run that succeeds, and prints just this file of scenes/reports/.
pub fn prints(file: Str) -> CommandResult {
  (_, contents) = reports.first_where(((name, _)) => name == file) else panic("no such report")
  CommandResult { stdout: contents.utf8() else panic("a report is text") }
}

pub fn saved_plan() -> Text { read_file("plan.csv") else panic("the plan was saved") }

// The list is refused for just these problems, with or without --out, and nothing is saved.
pub fn expect_refused(list: Str, problems: [Str]) {
  stderr = problems.map(problem => "service-levels: in.csv:{problem}\n").join("")
  for options in ["", "--out plan.csv"] {
    expect run_on_list(list, options) == CommandResult { exit_code: 1, stderr }
  }

  expect read_file("plan.csv") is none
}

test "the example's report" with scenarios {
  with_tool(() => {
    expect run_command("tasks.csv --start 2027-02-01") == CommandResult { stdout: example_report }
  })
}

test "a list with nothing to plan still gets a report" with scenarios {
  with_tool(() => {
    expect run_on("").stdout.starts_with("Total for 0 transmitters\n")
    printed = run_on("N,Tube,,,,worn\n").stdout
    expect printed.starts_with("N\n  No plan,") and printed.contains("Tube                worn")
  })
}

test "a bad list exits with 1, and a bad command line or a missing file with 2" with scenarios {
  with_tool(() => {
    expect_refused("{header}N,Fan,7d,,5,\nN,,7d,,5,\n", ["3: the task has no name"])
    expect run_command("x --start 2027-02-01")
      == CommandResult { exit_code: 2, stderr: "service-levels: \"x\": no such file or folder\n" }
    expect run_command("tasks.csv").exit_code == 2
    expect run_on("", "--levels 0").exit_code == 2
  })
}

test "a damaged list is planned or refused, and never panics" (position: u16, new_byte: u8?) {
  var input = copy example.bytes
  index = Int(position) % input.size
  if new_byte is some(byte) { input[index] = byte } else { input.truncate(index) }

  start = date("2027-02-01")
  transmitters = task_list.parse(input.utf8_lossy(), start) catch e {
    expect not e.problems.is_empty()
    return
  }

  terms = Terms { start, max_levels: 4 }
  conversions = transmitters.map(each => conversion.convert(each, terms))
  expect report.text(conversions, terms).contains("Total for")
  expect plan_file.text(conversions).starts_with("transmitter,")
}
