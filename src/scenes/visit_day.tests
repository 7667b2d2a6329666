// Plans that keep to one day of the month, with --visit-day.
import server/scenarios { CommandResult, read_file }
import ../main { prints, run_on, saved_plan, with_tool }

test "given levels have their visits on the visit day" with scenarios {
  rows = "Ridge FM,Change air filters,1 month,2027-01-18,30,\n"
    + "Ridge FM,Check dehydrator,3 months,2026-12-22,20,\n"
    + "Ridge FM,Clean PA cavity,1 year,2026-09-25,240,\n"
    + "Ridge TV,Log meter readings,1 week,2027-01-29,15,\n"
    + "Ridge TV,Check coolant level,3 months,2027-01-06,40,\n"
    + "Ridge TV,Tighten connections,1 year,2026-10-14,180,\n"
  with_tool(() => {
    expect run_on(rows, "--intervals 1m,3m,1y --visit-day 10 --out plan.csv")
      == prints("visit_day_given_levels.txt")
    expect saved_plan().lines()[1..] == [
      "Ridge FM,2027-02-10,5,12,1,1,months,2027-02-10,Change air filters,30",
      "Ridge FM,2027-02-10,5,12,2,3,months,2027-03-10,Check dehydrator,20",
      "Ridge FM,2027-02-10,5,12,3,12,months,2027-09-10,Clean PA cavity,240",
      "Ridge TV,2027-03-10,2,4,2,3,months,2027-03-10,Check coolant level,40",
      "Ridge TV,2027-03-10,2,4,3,12,months,2027-09-10,Tighten connections,180",
    ]
  })
}

test "the visit day can change which visit the plan starts with" with scenarios {
  rows = "Valley AM,Change air filters,1 month,2027-01-24,30,\n"
    + "Valley AM,Grease blower bearings,3 months,2027-01-09,90,\n"
  with_tool(() => {
    expect run_on(rows, "--visit-day 15") == prints("visit_day_other_visit.txt")
  })
}

test "the visit day can be the start date and a due date" with scenarios {
  rows = "Mesa FM,Exercise generator,1 month,2027-02-28,45,\n"
    + "Mesa FM,Inspect tower lights,6 months,2026-12-31,60,lamp alarm\n"
  with_tool(() => {
    expect run_on(rows, "--visit-day 28", start: "2027-03-28") == prints("visit_day_on_start.txt")
  })
}

test "the visit day leaves a plan in days as it is" with scenarios {
  rows = "Butte AM,Check dehydrator,3 months,2026-12-19,20,\n"
    + "Canyon FM,Change air filters,4 weeks,2027-01-20,30,\n"
    + "Canyon FM,Grease blower bearings,12 weeks,2026-12-30,60,\n"
  with_tool(() => {
    expect run_on(rows, "--visit-day 1") == prints("visit_day_plan_in_days.txt")
  })
}

test "only the transmitters whose work can't wait are off the visit day" with scenarios {
  rows = "Soon,Fan,3m,2026-11-09,5,\nLate,Fan,3m,2026-10-20,5,\nEasy,Fan,3m,2026-11-12,5,\n"
  why = "\n  These visits aren't on day 10 of the month, since work is overdue or due before the first such day.\n"
  with_tool(() => {
    ran = run_on(rows, "--visit-day 10 --out plan.csv {each("", "--intervals 3m")}")
    expect ran.exit_code == 0 and ran.stdout.count(why) == 2
    expect saved_plan().lines()[1..] == [
      "Soon,2027-02-09,1,1,1,3,months,2027-02-09,Fan,5",
      "Late,2027-02-01,1,1,1,3,months,2027-02-01,Fan,5",
      "Easy,2027-02-10,1,1,1,3,months,2027-02-10,Fan,5",
    ]
  })
}

test "a plan that's off the visit day says why, under its tasks" with scenarios {
  rows = "Valley AM,Check dehydrator,3 months,2026-11-09,20,\n"
    + "Canyon FM,Check dehydrator,3 months,2026-10-20,20,\n"
    + "Butte AM,Check dehydrator,3 months,2026-11-12,20,\n"
  with_tool(() => {
    expect run_on(rows, "--intervals 1m,3m --visit-day 10") == prints("visit_day_missed.txt")
  })
}

test "a start after the 28th waits for the visit day, with travel counted" with scenarios {
  rows = "Harbor TV,Check dehydrator,3 months,2026-12-05,20,\n"
    + "Harbor TV,Clean PA cavity,1 year,2026-08-31,240,\n"
  with_tool(() => {
    expect run_on(rows, "--visit-minutes 120 --visit-day 5", start: "2027-01-30")
      == prints("visit_day_late_start.txt")
  })
}

test "a visit day doesn't change what a start after the 28th does to work that's due"
    with scenarios {
  with_tool(() => {
    options = each("", "--intervals 3m")
    expect run_on("N,Fan,3m,,5,\n", "{options} --visit-day 10", start: "2027-01-29")
      == run_on("N,Fan,3m,,5,\n", options, start: "2027-01-29")
  })
}

test "a visit day that can't be used is refused, and nothing is saved" with scenarios {
  rows = "Valley AM,Change air filters,1 month,2027-01-24,30,\n"
    + "Valley AM,Grease blower bearings,3 months,2027-01-09,90,\n"
  days_only = "service-levels: --visit-day: no plan is in months with --days-only\n"
  in_days = "service-levels: --visit-day: no plan is in months with --intervals in days or weeks\n"
  with_tool(() => {
    for day in ["29", "0", "-3", "1.5", "tenth", "''", "99999999999999999999"] {
      refused = run_on(rows, "--out plan.csv --visit-day {day}")
      expect refused.exit_code == 2 and refused.stdout == ""
      expect refused.stderr.lines()[0].contains("--visit-day")
    }

    cases: List<(Str, Str)> = [
      ("--days-only", days_only),
      ("--days-only --intervals 1m,3m", days_only),
      ("--intervals 4w,12w", in_days),
      ("--intervals 30d", in_days),
    ]

    for (options, stderr) in cases {
      expect run_on(rows, "--out plan.csv {options} --visit-day 10")
        == CommandResult { exit_code: 2, stderr }
    }

    expect read_file("plan.csv") is none
  })
}
