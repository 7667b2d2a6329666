// The levels and the starting point that the program chooses, and the options that steer it.
import server/scenarios
import ../main { prints, run_on, with_tool }

test "there are four levels unless the user says otherwise" with scenarios {
  rows = "N,A,1d,,5,\nN,B,2d,,5,\nN,C,4d,,5,\nN,D,8d,,5,\nN,E,16d,,5,\n"
  with_tool(() => {
    expect run_on(rows).stdout.contains(" 1-4 ")
    expect run_on(rows, "--levels 5").stdout.contains(" 1-5 ")
  })
}

test "fewer levels cost more labor" with scenarios {
  rows = "N,Fan,10d,2027-02-01,60,\nN,Pump,20d,2027-02-01,120,\n"
  with_tool(() => {
    expect run_on(rows).stdout.ends_with(
      "Extra labor: 0.00 hours a year (from 73.05 to 73.05)\n  Work brought forward: 0.00 hours, once\n"
    )

    // The pump is now done twice as often, and its first visit is a whole new interval early.
    expect run_on(rows, "--levels 1").stdout.ends_with(
      "Extra labor: 36.52 hours a year (from 73.05 to 109.57)\n  Work brought forward: 2.00 hours, once\n"
    )
  })
}

test "months are kept unless the new system or the start date rules them out" with scenarios {
  with_tool(() => {
    expect run_on("N,Fan,3m,,5,\n").stdout.contains("1      3 months")
    in_days = run_on("N,Fan,3m,,5,\n", "--days-only").stdout
    expect in_days.contains("1      89 days") and not in_days.contains("To keep months")
    late = run_on("N,Fan,3m,,5,\n", start: "2027-01-29").stdout
    expect late.contains("1      89 days") and late.contains("To keep months")
  })
}

test "an overdue task brings its whole service into the first visit" with scenarios {
  rows = "Ridge FM,Change air filters,1 month,2027-01-20,30,\n"
    + "Ridge FM,Test interlocks,3 months,,20,\n"
    + "Ridge FM,Clean PA cavity,1 year,2026-01-15,240,\n"
  with_tool(() => {
    expect run_on(rows, "--levels 2") == prints("overdue_tasks.txt")
  })
}

test "travel counts against more frequent visits, and is in the extra labor" with scenarios {
  rows = "N,Fan,30d,,6,\nN,Mast,50d,,600,\n"
  with_tool(() => {
    // There are 2.435 more visits a year, which each take 6 minutes and the travel.
    near = run_on(rows, "--visit-minutes 54").stdout
    expect near.contains("1      25 days") and near.contains("Extra labor: 2.43 hours")
    expect run_on(rows, "--visit-minutes 1440").stdout.contains("1      30 days")
  })
}

test "travel counts against an earlier start, and is in the work brought forward" with scenarios {
  fan = "N,Fan,30d,2027-02-01,5,\n"
  with_tool(() => {
    // Starting 29 days sooner would keep the mast from being one day early.
    printed = run_on("{fan}N,Mast,90d,2027-01-03,600,\n", "--visit-minutes 600").stdout
    expect printed.lines()[1] == "  Start on 2027-03-03 with visit 2 of 3 in the cycle."

    // For a nearer site it's worth having the fan and the trip half an interval early.
    near = run_on("{fan}N,Mast,90d,2027-01-17,600,\n", "--visit-minutes 60").stdout
    expect near.ends_with("Work brought forward: 0.54 hours, once\n")

    // An overdue mast called for a trip anyway, so only the fan is early.
    forced = run_on("{fan}N,Mast,90d,,600,\n", "--visit-minutes 600").stdout
    expect forced.ends_with("Work brought forward: 0.08 hours, once\n")
  })
}

test "with --days-only, months count as short as they can be" with scenarios {
  rows = "Harbor TV,Check coolant,1 month,2027-01-10,20,\n"
    + "Harbor TV,Clean heat exchanger,3 months,2026-12-15,90,\n"
  with_tool(() => {
    expect run_on(rows, "--days-only") == prints("days_only.txt")
  })
}

test "after the 28th, only a transmitter with work due that month counts days" with scenarios {
  rows = "Mesa FM,Check dehydrator,3 months,2026-10-31,20,\n"
    + "Butte AM,Check dehydrator,3 months,2026-11-30,20,\n"
  with_tool(() => {
    expect run_on(rows, start: "2027-01-29") == prints("late_start_in_days.txt")
  })
}
