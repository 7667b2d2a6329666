// Plans on the levels that are given with --intervals.
import server/scenarios { CommandResult, read_file, write_file }
import ../main { prints, run_on, run_on_list, saved_plan, with_tool }

const fleet: Str = embed "../../examples/fleet.csv"
const fleet_report: Str = embed "../../examples/fleet_report.txt"
const cavity_row = "Ridge FM,Clean PA cavity,1 year,2026-08-15,240,\n"

fn intervals_refused(reason: Str) -> CommandResult {
  CommandResult { exit_code: 2, stderr: "service-levels: --intervals: {reason}\n" }
}

test "the whole fleet is planned on the levels that are given" with scenarios {
  with_tool(() => {
    expect run_on_list(fleet, "--out plan.csv --intervals 1m,3m,1y,3y")
      == CommandResult { stdout: fleet_report }
    saved = saved_plan()
    expect saved.lines().size == 14 and not saved.contains("Log meter readings")
    expect saved.lines()[11..] == [
      "Harbor TV,2027-03-15,6,12,2,3,months,2027-03-15,Test interlocks,60",
      "Harbor TV,2027-03-15,6,12,2,3,months,2027-03-15,Clean heat exchanger,90",
      "Harbor TV,2027-03-15,6,12,4,36,months,2028-09-15,Repaint tower,600",
    ]
  })
}

test "a level's months count as long as they can be against a task in days" with scenarios {
  rows = "Ridge FM,Change air filters,30 days,2027-01-20,30,\n"
    + "Ridge FM,Check coolant,31 days,2027-01-28,20,\n"
    + "Ridge FM,Inspect belts,13 weeks,2027-01-05,45,\n"
    + "Ridge FM,Test interlocks,92 days,2026-12-29,60,\n"
    + "Ridge FM,Clean PA cavity,365 days,2026-08-15,240,\n"
    + "Ridge FM,Sweep antenna feeder,366 days,2026-09-29,180,\n"
  with_tool(() => {
    expect run_on(rows, "--intervals '1 month, 3 months ,1 year'")
      == prints("months_against_days.txt")
  })
}

test "a task that's too frequent is left out of the start, the travel and the plan" with scenarios {
  rows = "Ridge FM,Log meter readings,2 weeks,2027-01-04,15,after any trip\n"
    + "Ridge FM,Check coolant,1 month,2026-12-30,20,\n"
    + "Ridge FM,Test interlocks,3 months,2026-12-15,60,\n"
    + "Ridge FM,Clean PA cavity,1 year,2026-08-15,240,arcing\n"
  with_tool(() => {
    expect run_on(rows, "--intervals 4w,12w,48w --visit-minutes 90", start: "2027-01-30")
      == prints("too_frequent.txt")
  })
}

test "a transmitter has no plan if no task fits a level" with scenarios {
  rows = "Relay 1,Check air pressure,1 month,,10,\n"
    + "Relay 1,Log meter readings,1 week,2027-01-24,15,\n"
    + "Relay 2,Replace final tube,,,,emission below 80%\n"
    + "Relay 3,Check dehydrator,2 months,2026-11-01,20,\n"
    + "Relay 3,Tighten connections,18 months,2026-01-31,180,\n"
  with_tool(() => {
    expect run_on(rows, "--intervals 3m,1y", start: "2027-01-30") == prints("no_task_fits.txt")
  })
}

test "the totals count too frequent tasks even if there are none" with scenarios {
  with_tool(() => {
    printed = run_on(each("", cavity_row), "--intervals 52w --days-only").stdout
    expect printed.contains(" shortened)\n  Too frequent for any level: 0\n")
  })
}

test "levels that can't be used are refused with the reason, and nothing is saved" with scenarios {
  cases: List<(Str, Str)> = [
    ("''", "item 1 is empty"),
    ("1m,,1y", "item 2 is empty"),
    ("1m,often", "item 2 should be an interval like 30 days, 2 weeks, 6 months or 1 year"),
    ("3d,12m", "days or weeks can't be mixed with months or years"),
    ("1m,4m,6m", "level 3 should be longer than level 2, and a whole multiple of it"),
    ("1m,3m,1y --levels 2", "there are more items than the 2 that --levels allows"),
    ("1d,2d,4d,8d,16d", "there are more items than the 4 that --levels allows"),
    ("1m,1y --days-only", "months or years can't be used with --days-only"),
  ]

  with_tool(() => {
    for (options, reason) in cases {
      expect run_on(cavity_row, "--out plan.csv --intervals {options}") == intervals_refused(reason)
      expect read_file("plan.csv") is none
    }
  })
}

test "a start that's too late for the given months names the first transmitter" with scenarios {
  rows = "{cavity_row}Harbor,Check coolant,1 month,2026-12-31,20,\n"
  refused = intervals_refused(
    "a plan in months has no visit after the 28th, but Harbor has work that's overdue or due by that month's end, so start by the 28th or give days or weeks"
  )

  with_tool(() => {
    expect run_on(rows, "--intervals 1m,1y", start: "2027-01-29") == refused

    write_file("plan.csv", "earlier")
    expect run_on(
      "{rows}Alder,Fan,1y,,5,\n",
      "--intervals 1m,1y --out plan.csv",
      start: "2027-01-29",
    ) == refused
    expect read_file("plan.csv") == "earlier"

    wrapped = run_on("\"Ridge\nFM\",Fan,1y,,5,\n", "--intervals 1y", start: "2027-01-29")
    expect wrapped.stderr.contains(" but Ridge FM has ")
    escaped = run_on("N\u{1b}[31m,Fan,1y,,5,\n", "--intervals 1y", start: "2027-01-29")
    expect escaped.exit_code == 2 and not escaped.stderr.contains("\u{1b}")
  })
}
