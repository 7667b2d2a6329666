// These tests run the real main on a simulated machine.
import server/scenarios {
  CommandResult, check_all_or_nothing, check_concurrent, read_file, run_command, write_file,
}
import ./helpers { date, header }

const example: Str = embed "../examples/tasks.csv"
const example_report: Str = embed "../examples/report.txt"
const example_plan: Str = embed "../examples/plan.csv"
const fleet: Str = embed "../examples/fleet.csv"
const fleet_report: Str = embed "../examples/fleet_report.txt"
const reports = embed "scenes/reports/"
const save_example = "tasks.csv --start 2027-02-01 --out plan.csv"

fn with_tool(scene: fn()) {
  scenarios.run(main, autostart: false, files: [("tasks.csv", example)], scene)
}

fn run_on(rows: Str, options: Str = "", start: Str = "2027-02-01") -> CommandResult {
  run_on_list("{header}{rows}", options, start)
}

// The list has its own header.
fn run_on_list(list: Str, options: Str = "", start: Str = "2027-02-01") -> CommandResult {
  write_file("in.csv", list)
  run_command("in.csv --start {start} {options}")
}

// Returns the result of a run that succeeds, and prints just this file of scenes/reports/.
fn prints(file: Str) -> CommandResult {
  (_, contents) = reports.first_where(((name, _)) => name == file) else panic("no such report")
  CommandResult { stdout: contents.utf8() else panic("a report is text") }
}

fn saved_plan() -> Text { read_file("plan.csv") else panic("the plan was saved") }

// The list is refused for just these problems, with or without --out, and nothing is saved.
fn expect_refused(list: Str, problems: [Str]) {
  stderr = problems.map(problem => "service-levels: in.csv:{problem}\n").join("")
  for options in ["", "--out plan.csv"] {
    expect run_on_list(list, options) == CommandResult { exit_code: 1, stderr }
  }

  expect read_file("plan.csv") is none
}

fn intervals_refused(reason: Str) -> CommandResult {
  CommandResult { exit_code: 2, stderr: "service-levels: --intervals: {reason}\n" }
}

test "the example's report" with scenarios {
  with_tool(() => {
    expect run_command("tasks.csv --start 2027-02-01") == CommandResult { stdout: example_report }
  })
}

test "--out writes the plans as well" with scenarios {
  with_tool(() => {
    expect run_command(save_example) == CommandResult { stdout: example_report }
    expect read_file("plan.csv") == example_plan
  })
}

test "neither the task list nor an earlier plan is lost by mistake" with scenarios {
  with_tool(() => {
    expect run_command("tasks.csv --start 2027-02-01 --out ./tasks.csv") == CommandResult {
      exit_code: 2,
      stderr: "service-levels: --out would overwrite the task list\n",
    }

    expect read_file("tasks.csv") == example

    write_file("plan.csv", "earlier")
    expect run_on("N,Fan,soon,,5,\n", "--out plan.csv").exit_code == 1
    expect read_file("plan.csv") == "earlier"
  })
}

test "a plan that can't be saved exits with 3" with scenarios {
  with_tool(() => { expect run_on("", "--out missing/plan.csv").exit_code == 3 })
}

test "whatever fails, the plan file is the old one or the new one" with scenarios {
  with_tool(() => {
    write_file("plan.csv", "earlier")
    check_all_or_nothing(save_example)
  })
}

test "two runs at once leave one whole plan file" with scenarios {
  with_tool(() => check_concurrent(save_example, "{save_example} --levels 1"))
}

test "fewer levels cost more labor" with scenarios {
  rows = "N,Fan,10d,2027-02-01,60,\nN,Pump,20d,2027-02-01,120,\n"
  with_tool(() => {
    expect run_on(rows).stdout.ends_with(
      "Extra labor: 0.00 hours a year (from 73.05 to 73.05)\n  Work brought forward: 0.00 hours, once\n"
    )

    // The pump is now done twice as often, and its first visit is a whole new interval early.
    expect run_on(rows, "--levels 1").stdout.ends_with(
      "Extra labor: 36.52 hours a year (from 73.05 to 109.57)\n  Work brought forward: 2.00 hours, once\n"
    )
  })
}

test "there are four levels unless the user says otherwise" with scenarios {
  rows = "N,A,1d,,5,\nN,B,2d,,5,\nN,C,4d,,5,\nN,D,8d,,5,\nN,E,16d,,5,\n"
  with_tool(() => {
    expect run_on(rows).stdout.contains(" 1-4 ")
    expect run_on(rows, "--levels 5").stdout.contains(" 1-5 ")
  })
}

test "travel counts against more frequent visits, and is in the extra labor" with scenarios {
  rows = "N,Fan,30d,,6,\nN,Mast,50d,,600,\n"
  with_tool(() => {
    // There are 2.435 more visits a year, which each take 6 minutes and the travel.
    near = run_on(rows, "--visit-minutes 54").stdout
    expect near.contains("1      25 days") and near.contains("Extra labor: 2.43 hours")
    expect run_on(rows, "--visit-minutes 1440").stdout.contains("1      30 days")
  })
}

test "travel counts against an earlier start, and is in the work brought forward" with scenarios {
  fan = "N,Fan,30d,2027-02-01,5,\n"
  with_tool(() => {
    // Starting 29 days sooner would keep the mast from being one day early.
    printed = run_on("{fan}N,Mast,90d,2027-01-03,600,\n", "--visit-minutes 600").stdout
    expect printed.lines()[1] == "  Start on 2027-03-03 with visit 2 of 3 in the cycle."

    // For a nearer site it's worth having the fan and the trip half an interval early.
    near = run_on("{fan}N,Mast,90d,2027-01-17,600,\n", "--visit-minutes 60").stdout
    expect near.ends_with("Work brought forward: 0.54 hours, once\n")

    // An overdue mast called for a trip anyway, so only the fan is early.
    forced = run_on("{fan}N,Mast,90d,,600,\n", "--visit-minutes 600").stdout
    expect forced.ends_with("Work brought forward: 0.08 hours, once\n")
  })
}

test "months are kept unless the new system or the start date rules them out" with scenarios {
  with_tool(() => {
    expect run_on("N,Fan,3m,,5,\n").stdout.contains("1      3 months")
    in_days = run_on("N,Fan,3m,,5,\n", "--days-only").stdout
    expect in_days.contains("1      89 days") and not in_days.contains("To keep months")
    late = run_on("N,Fan,3m,,5,\n", start: "2027-01-29").stdout
    expect late.contains("1      89 days") and late.contains("To keep months")
  })
}

test "a list with nothing to plan still gets a report" with scenarios {
  with_tool(() => {
    expect run_on("").stdout.starts_with("Total for 0 transmitters\n")
    printed = run_on("N,Tube,,,,worn\n").stdout
    expect printed.starts_with("N\n  No plan,") and printed.contains("Tube                worn")
  })
}

test "names can't send codes to the terminal" with scenarios {
  with_tool(() => {
    printed = run_on("N\u{1b},Fan\u{1b},7d,,5,hot\u{1b}\n").stdout
    expect printed.contains("Fan") and not printed.contains("\u{1b}")
  })
}

test "a bad list exits with 1, and a bad command line or a missing file with 2" with scenarios {
  with_tool(() => {
    expect_refused("{header}N,Fan,7d,,5,\nN,,7d,,5,\n", ["3: the task has no name"])
    expect run_command("x --start 2027-02-01")
      == CommandResult { exit_code: 2, stderr: "service-levels: \"x\": no such file or folder\n" }
    expect run_command("tasks.csv").exit_code == 2
    expect run_on("", "--levels 0").exit_code == 2
  })
}

test "a damaged list is planned or refused, and never panics" (position: u16, new_byte: u8?) {
  var input = copy example.bytes
  index = Int(position) % input.size
  if new_byte is some(byte) { input[index] = byte } else { input.truncate(index) }

  start = date("2027-02-01")
  transmitters = task_list.parse(input.utf8_lossy(), start) catch e {
    expect not e.problems.is_empty()
    return
  }

  terms = Terms { start, max_levels: 4 }
  conversions = transmitters.map(each => conversion.convert(each, terms))
  expect report.text(conversions, terms).contains("Total for")
  expect plan_file.text(conversions).starts_with("transmitter,")
}

test "names that only look alike share one plan" with scenarios {
  rows = "TX 1,Change filter,1 month,2027-01-10,30,\n"
    + "TX  1,Check belt,3 months,2026-12-10,30,\n"
    + "tx\u{a0}1,Clean cavity,1 year,2026-06-10,240,\n"
    + "\u{feff}T\u{ad}X \u{200b} 1\u{200e},Replace tube,,,,emission below 80%\n"
  with_tool(() => { expect run_on(rows) == prints("look_alike_names.txt") })
}

test "an invisible character doesn't count as a space" with scenarios {
  rows = "TX 1,Change filter,1 month,2027-01-10,30,\n"
    + "TX1,Change filter,1 month,2027-01-12,30,\n"
    + "TX\u{200b}1,Check belt,3 months,2026-12-12,30,\n"
  with_tool(() => { expect run_on(rows) == prints("invisible_characters.txt") })
}

const filter_row = "TX 1,Change filter,1 month,2027-01-10,30,\n"

test "a task that looks like another, or a name that can't be seen, is refused" with scenarios {
  with_tool(() => {
    expect_refused("{header}{filter_row}TX 1,change\u{a0} filter,3 months,2026-12-10,30,\n", [
      "3: this transmitter already has a task of that name",
    ])
    expect_refused("{header}{filter_row}\u{200b} \u{2060},Check belt,3 months,2026-12-10,30,\n", [
      "3: the transmitter has no name",
    ])
  })
}

test "a line that looks empty is skipped" with scenarios {
  rows = "{filter_row}   \n,,\nTX 1,Check belt,3 months,2026-12-10,30,\n, ,,,,,,,\n\t"
  with_tool(() => { expect run_on(rows) == prints("blank_rows.txt") })
}

test "a row of the wrong length is refused, and later rows are still checked" with scenarios {
  wrong_length = "a row has a different number of cells than the header"
  rows = "TX 1,Change filter,1 month,2027-01-10,30\n"
    + "TX 1,Check belt,3 months,2026-12-10,30,worn,cracked\n"
    + "TX 1,Clean cavity,1 year,2026-13-10,240,\n"
  with_tool(() => {
    expect_refused("{header}{filter_row}   \nTX 1,Check belt,3 months,2026-12-10,30\n", [
      "4: {wrong_length}",
    ])
    expect_refused("{header}{rows}", [
      "2: {wrong_length}",
      "3: {wrong_length}",
      "4: last_done should be a date like 2027-01-31, or empty if it isn't known",
    ])
  })
}

test "a row with only a zero-width character isn't skipped" with scenarios {
  with_tool(() => {
    expect_refused("{header}{filter_row}\u{200b},,,,,\n", ["3: the transmitter has no name"])
  })
}

test "a wrapped cell is shown on one line, and saved as it was typed" with scenarios {
  list = "{header.trim()}\r\n"
    + "\"Ridge\nFM\",\"Inspect\nfeeder\",1 year,2026-06-10,120,\"VSWR over 1.3\r\nor arcing\"\r\n"
    + "Ridge FM,Change filter,5 months,2027-01-10,30,\"pressure drop\tover 120 Pa\"\r\n"
  with_tool(() => {
    expect run_on_list(list, "--out plan.csv") == prints("wrapped_cells.txt")
    expect saved_plan()
      .ends_with("\n\"Ridge\nFM\",2027-06-10,3,3,2,12,months,2027-06-10,\"Inspect\nfeeder\",120\n")
  })
}

test "the whole fleet is planned on the levels that are given" with scenarios {
  with_tool(() => {
    expect run_on_list(fleet, "--out plan.csv --intervals 1m,3m,1y,3y")
      == CommandResult { stdout: fleet_report }
    saved = saved_plan()
    expect saved.lines().size == 14 and not saved.contains("Log meter readings")
    expect saved.lines()[11..] == [
      "Harbor TV,2027-03-15,6,12,2,3,months,2027-03-15,Test interlocks,60",
      "Harbor TV,2027-03-15,6,12,2,3,months,2027-03-15,Clean heat exchanger,90",
      "Harbor TV,2027-03-15,6,12,4,36,months,2028-09-15,Repaint tower,600",
    ]
  })
}

test "a level's months count as long as they can be against a task in days" with scenarios {
  rows = "Ridge FM,Change air filters,30 days,2027-01-20,30,\n"
    + "Ridge FM,Check coolant,31 days,2027-01-28,20,\n"
    + "Ridge FM,Inspect belts,13 weeks,2027-01-05,45,\n"
    + "Ridge FM,Test interlocks,92 days,2026-12-29,60,\n"
    + "Ridge FM,Clean PA cavity,365 days,2026-08-15,240,\n"
    + "Ridge FM,Sweep antenna feeder,366 days,2026-09-29,180,\n"
  with_tool(() => {
    expect run_on(rows, "--intervals '1 month, 3 months ,1 year'")
      == prints("months_against_days.txt")
  })
}

test "a task that's too frequent is left out of the start, the travel and the plan" with scenarios {
  rows = "Ridge FM,Log meter readings,2 weeks,2027-01-04,15,after any trip\n"
    + "Ridge FM,Check coolant,1 month,2026-12-30,20,\n"
    + "Ridge FM,Test interlocks,3 months,2026-12-15,60,\n"
    + "Ridge FM,Clean PA cavity,1 year,2026-08-15,240,arcing\n"
  with_tool(() => {
    expect run_on(rows, "--intervals 4w,12w,48w --visit-minutes 90", start: "2027-01-30")
      == prints("too_frequent.txt")
  })
}

test "a transmitter has no plan if no task fits a level" with scenarios {
  rows = "Relay 1,Check air pressure,1 month,,10,\n"
    + "Relay 1,Log meter readings,1 week,2027-01-24,15,\n"
    + "Relay 2,Replace final tube,,,,emission below 80%\n"
    + "Relay 3,Check dehydrator,2 months,2026-11-01,20,\n"
    + "Relay 3,Tighten connections,18 months,2026-01-31,180,\n"
  with_tool(() => {
    expect run_on(rows, "--intervals 3m,1y", start: "2027-01-30") == prints("no_task_fits.txt")
  })
}

const cavity_row = "Ridge FM,Clean PA cavity,1 year,2026-08-15,240,\n"

test "levels that can't be used are refused with the reason, and nothing is saved" with scenarios {
  cases: List<(Str, Str)> = [
    ("''", "item 1 is empty"),
    ("1m,,1y", "item 2 is empty"),
    ("1m,often", "item 2 should be an interval like 30 days, 2 weeks, 6 months or 1 year"),
    ("3d,12m", "days or weeks can't be mixed with months or years"),
    ("1m,4m,6m", "level 3 should be longer than level 2, and a whole multiple of it"),
    ("1m,3m,1y --levels 2", "there are more items than the 2 that --levels allows"),
    ("1d,2d,4d,8d,16d", "there are more items than the 4 that --levels allows"),
    ("1m,1y --days-only", "months or years can't be used with --days-only"),
  ]

  with_tool(() => {
    for (options, reason) in cases {
      expect run_on(cavity_row, "--out plan.csv --intervals {options}") == intervals_refused(reason)
      expect read_file("plan.csv") is none
    }
  })
}

test "a start that's too late for the given months names the first transmitter" with scenarios {
  rows = "{cavity_row}Harbor,Check coolant,1 month,2026-12-31,20,\n"
  refused = intervals_refused(
    "a plan in months has no visit after the 28th, but Harbor has work that's overdue or due by that month's end, so start by the 28th or give days or weeks"
  )

  with_tool(() => {
    expect run_on(rows, "--intervals 1m,1y", start: "2027-01-29") == refused

    write_file("plan.csv", "earlier")
    expect run_on(
      "{rows}Alder,Fan,1y,,5,\n",
      "--intervals 1m,1y --out plan.csv",
      start: "2027-01-29",
    ) == refused
    expect read_file("plan.csv") == "earlier"

    wrapped = run_on("\"Ridge\nFM\",Fan,1y,,5,\n", "--intervals 1y", start: "2027-01-29")
    expect wrapped.stderr.contains(" but Ridge FM has ")
    escaped = run_on("N\u{1b}[31m,Fan,1y,,5,\n", "--intervals 1y", start: "2027-01-29")
    expect escaped.exit_code == 2 and not escaped.stderr.contains("\u{1b}")
  })
}

test "the totals count too frequent tasks even if there are none" with scenarios {
  with_tool(() => {
    printed = run_on(each("", cavity_row), "--intervals 52w --days-only").stdout
    expect printed.contains(" shortened)\n  Too frequent for any level: 0\n")
  })
}

test "given levels have their visits on the visit day" with scenarios {
  rows = "Ridge FM,Change air filters,1 month,2027-01-18,30,\n"
    + "Ridge FM,Check dehydrator,3 months,2026-12-22,20,\n"
    + "Ridge FM,Clean PA cavity,1 year,2026-09-25,240,\n"
    + "Ridge TV,Log meter readings,1 week,2027-01-29,15,\n"
    + "Ridge TV,Check coolant level,3 months,2027-01-06,40,\n"
    + "Ridge TV,Tighten connections,1 year,2026-10-14,180,\n"
  with_tool(() => {
    expect run_on(rows, "--intervals 1m,3m,1y --visit-day 10 --out plan.csv")
      == prints("visit_day_given_levels.txt")
    expect saved_plan().lines()[1..] == [
      "Ridge FM,2027-02-10,5,12,1,1,months,2027-02-10,Change air filters,30",
      "Ridge FM,2027-02-10,5,12,2,3,months,2027-03-10,Check dehydrator,20",
      "Ridge FM,2027-02-10,5,12,3,12,months,2027-09-10,Clean PA cavity,240",
      "Ridge TV,2027-03-10,2,4,2,3,months,2027-03-10,Check coolant level,40",
      "Ridge TV,2027-03-10,2,4,3,12,months,2027-09-10,Tighten connections,180",
    ]
  })
}

test "the visit day can change which visit the plan starts with" with scenarios {
  rows = "Valley AM,Change air filters,1 month,2027-01-24,30,\n"
    + "Valley AM,Grease blower bearings,3 months,2027-01-09,90,\n"
  with_tool(() => {
    expect run_on(rows, "--visit-day 15") == prints("visit_day_other_visit.txt")
  })
}

test "a start after the 28th waits for the visit day, with travel counted" with scenarios {
  rows = "Harbor TV,Check dehydrator,3 months,2026-12-05,20,\n"
    + "Harbor TV,Clean PA cavity,1 year,2026-08-31,240,\n"
  with_tool(() => {
    expect run_on(rows, "--visit-minutes 120 --visit-day 5", start: "2027-01-30")
      == prints("visit_day_late_start.txt")
  })
}

test "the visit day can be the start date and a due date" with scenarios {
  rows = "Mesa FM,Exercise generator,1 month,2027-02-28,45,\n"
    + "Mesa FM,Inspect tower lights,6 months,2026-12-31,60,lamp alarm\n"
  with_tool(() => {
    expect run_on(rows, "--visit-day 28", start: "2027-03-28") == prints("visit_day_on_start.txt")
  })
}

test "the visit day leaves a plan in days as it is" with scenarios {
  rows = "Butte AM,Check dehydrator,3 months,2026-12-19,20,\n"
    + "Canyon FM,Change air filters,4 weeks,2027-01-20,30,\n"
    + "Canyon FM,Grease blower bearings,12 weeks,2026-12-30,60,\n"
  with_tool(() => {
    expect run_on(rows, "--visit-day 1") == prints("visit_day_plan_in_days.txt")
  })
}

test "a visit day that can't be used is refused, and nothing is saved" with scenarios {
  rows = "Valley AM,Change air filters,1 month,2027-01-24,30,\n"
    + "Valley AM,Grease blower bearings,3 months,2027-01-09,90,\n"
  days_only = "service-levels: --visit-day: no plan is in months with --days-only\n"
  in_days = "service-levels: --visit-day: no plan is in months with --intervals in days or weeks\n"
  with_tool(() => {
    for day in ["29", "0", "-3", "1.5", "tenth", "''", "99999999999999999999"] {
      refused = run_on(rows, "--out plan.csv --visit-day {day}")
      expect refused.exit_code == 2 and refused.stdout == ""
      expect refused.stderr.lines()[0].contains("--visit-day")
    }

    cases: List<(Str, Str)> = [
      ("--days-only", days_only),
      ("--days-only --intervals 1m,3m", days_only),
      ("--intervals 4w,12w", in_days),
      ("--intervals 30d", in_days),
    ]

    for (options, stderr) in cases {
      expect run_on(rows, "--out plan.csv {options} --visit-day 10")
        == CommandResult { exit_code: 2, stderr }
    }

    expect read_file("plan.csv") is none
  })
}

test "only the transmitters whose work can't wait are off the visit day" with scenarios {
  rows = "Soon,Fan,3m,2026-11-09,5,\nLate,Fan,3m,2026-10-20,5,\nEasy,Fan,3m,2026-11-12,5,\n"
  why = "\n  These visits aren't on day 10 of the month, since work is overdue or due before the first such day.\n"
  with_tool(() => {
    ran = run_on(rows, "--visit-day 10 --out plan.csv {each("", "--intervals 3m")}")
    expect ran.exit_code == 0 and ran.stdout.count(why) == 2
    expect saved_plan().lines()[1..] == [
      "Soon,2027-02-09,1,1,1,3,months,2027-02-09,Fan,5",
      "Late,2027-02-01,1,1,1,3,months,2027-02-01,Fan,5",
      "Easy,2027-02-10,1,1,1,3,months,2027-02-10,Fan,5",
    ]
  })
}

test "a visit day doesn't change what a start after the 28th does to work that's due"
    with scenarios {
  with_tool(() => {
    options = each("", "--intervals 3m")
    expect run_on("N,Fan,3m,,5,\n", "{options} --visit-day 10", start: "2027-01-29")
      == run_on("N,Fan,3m,,5,\n", options, start: "2027-01-29")
  })
}

const stray_quote =
  "a quoted cell seems to hold other rows, so remove the stray quote or the cell's line breaks"

test "ditto marks don't lose a transmitter" with scenarios {
  list = "{header.trim()},notes,crew\n"
    + "Ridge FM,Change intake filter,3m,2027-01-15,30,if clogged,see manual,north\n"
    + "Ridge FM,Change exhaust filter,3m,2027-01-15,30,\",\",\"\n"
    + "Harbor TV,Check coolant,1m,2026-11-01,20,,see manual,south\n"
    + "Harbor TV,Test interlocks,3m,2026-12-15,60,,\",east\n"
  with_tool(() => expect_refused(list, ["3: {stray_quote}"]))
}

test "a stray quote on a short row doesn't hide the rows below it" with scenarios {
  list = "{header}Ridge FM,\"Change air filter,1w,2027-01-15,30\n"
    + "Harbor TV,Check coolant,1m,2026-11-01,20,\n"
    + "Harbor TV,Test interlocks,3m,2026-12-15,60,\n"
    + "Ridge FM,Inspect duct 6\",1y,2027-01-15,30,\n"
  with_tool(() => expect_refused(list, ["2: {stray_quote}"]))
}

test "a wrapped row with one full-width line, or none, is planned" with scenarios {
  rows = "Ridge FM,Change filter,1m,2027-01-15,30,\"Any of:\nVSWR, arc, heat, smoke, flow\"\n"
    + "Ridge FM,\"Inspect\n6\"\" duct\",3m,2026-12-15,45,\n"
  with_tool(() => {
    expect run_on(rows, "--intervals 1m,3m,1y") == prints("wrapped_rows.txt")
  })
}

test "a properly quoted ditto mark isn't a transmitter" with scenarios {
  list = "{header}Ridge FM,Change filter,1m,2027-01-15,30,\n"
    + "\"\"\"\",Check belts,3m,2026-10-15,30,\n"
    + "Harbor TV,Check coolant,1m,2027-01-15,30,\n"
    + "\"\"\"\",Sweep feeder,1y,2026-10-15,30,\n"
  why = "the transmitter's name needs a letter or a digit"
  with_tool(() => expect_refused(list, ["3: {why}", "5: {why}"]))
}

test "one letter or digit, in any script, is enough for a name or a condition" with scenarios {
  rows = "7,-48V,1m,2027-01-15,30,-\n東京,#2,3m,2026-12-20,60,\n東京,Replace tube,,,,<80%\n"
  with_tool(() => {
    expect run_on(rows, "--intervals 1m,3m,1y") == prints("short_names.txt")
  })
}

test "a dash under condition doesn't let a forgotten interval through" with scenarios {
  list = "{header}Ridge FM,Change filter,1m,2027-01-15,30,-\n"
    + "Ridge FM,Check coolant,,2026-01-15,30,-\n"
  with_tool(() => expect_refused(list, ["3: the task needs an interval or a condition"]))
}

test "columns that are ignored may share a heading" with scenarios {
  list = "Notes,{header.trim()},Notes,Checked by,checked_by\n"
    + "see manual,Ridge FM,Change filter,1m,2027-01-15,30,,spares on site,day shift,night shift\n"
  with_tool(() => {
    expect run_on_list(list, "--intervals 1m,3m,1y") == prints("ignored_columns.txt")
  })
}

test "one of the six columns that appears twice is named" with scenarios {
  list = "{header.trim()},Last Done\nRidge FM,Change filter,1m,2027-01-15,30,,2026-12-15\n"
  with_tool(() => expect_refused(list, ["1: the header repeats last_done"]))
}
