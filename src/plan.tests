import ./helpers { date, given_levels, span }

fn due_on(interval: Str, due: Str) -> Task {
  Task { name: interval, interval: span(interval), due: Date.parse(due), minutes: 60 }
}

fn outline(tasks: [Task], start: Str = "2027-02-01", visit_day: VisitDay? = none) -> Text {
  plan = make(tasks, Terms { start: date(start), max_levels: 4, visit_day })
  services = plan.services.map(service => "{service.interval} from {service.first_date}")
  "visit {plan.services[0].first_visit}/{plan.cycle_length}: {services.join(", ")}"
}

test "due dates carry over" {
  expect outline([due_on("30d", "2027-02-11"), due_on("90d", "2027-03-13")])
    == "visit 2/3: 30 days from 2027-02-11, 90 days from 2027-03-13"
}

test "a task that's overdue, due on the start date or never done is in the very first visit" {
  expect outline([due_on("30d", "2027-02-11"), due_on("90d", each("1999-01-01", "2027-02-01", ""))])
    == "visit 3/3: 30 days from 2027-02-01, 90 days from 2027-02-01"
}

test "a plan can start at either end of the calendar" {
  expect outline([due_on("1d", "9999-12-31"), due_on("9d", "9999-12-31")], "9999-12-31")
    == "visit 9/9: 1 day from 9999-12-31, 9 days from 9999-12-31"
  expect outline([due_on("1d", ""), due_on("9d", "0000-01-03")], "0000-01-01")
    == "visit 7/9: 1 day from 0000-01-01, 9 days from 0000-01-03"
}

test "tasks that are all in months are planned in months" {
  expect outline([due_on("1m", "2027-02-11"), due_on("1y", "2027-08-11")])
    == "visit 6/12: 1 month from 2027-02-11, 12 months from 2027-08-11"
  expect outline([due_on("7d", "2027-02-04"), due_on("1m", "2027-02-11")])
    == "visit 3/4: 7 days from 2027-02-04, 28 days from 2027-02-11"
}

test "a plan in months has no visit after the 28th" {
  expect outline([due_on("3m", "2027-03-31")]) == "visit 1/1: 3 months from 2027-03-28"
  expect outline([due_on("3m", "2027-02-01")], "2027-01-29")
    == "visit 1/1: 3 months from 2027-02-01"
  expect outline([due_on("3m", "2027-01-31")], "2027-01-29") == "visit 1/1: 89 days from 2027-01-31"
  expect outline([due_on("1m", "")], "9999-12-31") == "visit 1/1: 28 days from 9999-12-31"
}

test "a plan in months starts on the last visit day that's in time" {
  expect outline([due_on("3m", "2027-03-19")], visit_day: 19)
    == "visit 1/1: 3 months from 2027-03-19"
  expect outline([due_on("3m", "2027-03-19")], visit_day: 20)
    == "visit 1/1: 3 months from 2027-02-20"
  expect outline([due_on("3m", "2027-03-31")], visit_day: 28)
    == "visit 1/1: 3 months from 2027-03-28"
  expect outline([due_on("3m", "2028-01-01")], "2027-12-31", 1)
    == "visit 1/1: 3 months from 2028-01-01"
}

test "a task that's due before the first visit day keeps its date" {
  tasks = [due_on("1m", "2027-02-20"), due_on("3m", "2027-02-09")]
  expect outline(tasks, visit_day: 10)
    == "visit 3/3: 1 month from 2027-02-09, 3 months from 2027-02-09"
  expect outline(tasks, "2027-02-06", 5) == outline(tasks, "2027-02-06")
  expect outline(tasks, "2027-02-05", 5)
    == "visit 3/3: 1 month from 2027-02-05, 3 months from 2027-02-05"
}

test "an overdue task is done on the start date, whether or not that's the visit day" {
  expect outline([due_on("3m", each("", "2027-01-31"))], visit_day: each(1, 2, 28))
    == "visit 1/1: 3 months from 2027-02-01"
}

test "a visit day may be outside the calendar" {
  expect outline([due_on("1m", "9999-12-31")], "9999-12-20", 10)
    == "visit 1/1: 1 month from 9999-12-28"
  expect outline([due_on("1m", "0000-01-05")], "0000-01-01", 10)
    == "visit 1/1: 1 month from 0000-01-05"
}

fn outline_on(list: Str, tasks: [Task]) -> Text {
  plan = make(tasks, Terms { start: date("2027-02-01"), max_levels: 4, given: given_levels(list) })
  services = plan.services.map(service => "{service.number} is {service.interval}")
  "visit {plan.services[0].first_visit}/{plan.cycle_length}: {services.join(", ")}"
}

test "given levels keep their numbers, and the cycle has only those that hold a task" {
  expect outline_on("1m,3m,1y,3y", [due_on("4m", "2027-03-20"), due_on("4y", "2028-09-30")])
    == "visit 6/12: 2 is 3 months, 4 is 36 months"
  expect outline_on("1m,3m,1y,3y", [due_on("18m", "")]) == "visit 1/1: 3 is 12 months"
}

test "given levels keep their unit, whatever the tasks are in" {
  expect outline_on("1m,3m", [due_on("91d", ""), due_on("92d", "")])
    == "visit 3/3: 1 is 1 month, 2 is 3 months"
  expect outline_on("30d,90d", [due_on("3m", "")]) == "visit 1/1: 1 is 30 days"
}

// The rest of this file is a model of the new system, which knows only the intervals and the
// starting point, and walks through the visits one by one.
data Visit { on: Date, level: Int }

fn later(from: Date, interval: Interval, times: Int = 1) -> Date {
  found = match interval.unit {
    :days => from.plus_days(interval.count * times)
    :months => from.plus_months(interval.count * times)
  }

  found else panic("the model stays near the present")
}

fn model_visits(intervals: [Interval], first: Date, number: Int, count: Size) -> List<Visit> {
  List.filled_by(count, i => {
    elapsed = (number + i) * intervals[0].count
    level = intervals.find_last_where(interval => elapsed % interval.count == 0)
      else panic("level 0 fits")
    Visit { on: later(first, intervals[0], i), level }
  })
}

fn dates_of(placed: Placement, visits: [Visit]) -> List<Date> {
  visits.filter(visit => visit.level >= placed.level).map(visit => visit.on)
}

type Few = Int where 1 <= it <= 12
type Offset = Int where 0 <= it <= 500
type Step = days(Few) | weeks(Few) | months(Few)
data Sample { step: Step, percent_elapsed: u8?, minutes: Few }
type Samples = List<Sample> where 1 <= it.size <= 6

fn Sample.task(self, start: Date, is_monthly: Bool) -> Task {
  interval = span(match @step {
    :days(n) | :weeks(n) if is_monthly => "{n} months"
    :days(n) => "{n * 5} days"
    :weeks(n) => "{n} weeks"
    :months(n) => "{n} months"
  })

  // About one task in ten is overdue.
  length = time.days_between(start, later(start, interval))
  done = if @percent_elapsed is some(n) { start.plus_days(-length * (n % 110) / 100) } else { none }
  Task { name: "", interval, due: done.map(on => later(on, interval)), minutes: @minutes.pow(2) }
}

fn tasks_of(samples: [Sample], start: Date, are_monthly: Bool) -> List<Task> {
  samples.map(sample => sample.task(start, are_monthly))
}

fn start_at(offset: Offset) -> Date { date("2027-01-01").plus_days(offset) else panic("in range") }

test "two whole cycles leave no task waiting longer than before" (
  samples: Samples,
  offset: Offset,
) {
  start = start_at(offset)
  tasks = tasks_of(samples, start, each(false, true))
  expect_no_task_waits(make(tasks, Terms { start, max_levels: each(1..=4) }), tasks, start)
}

test "two whole cycles of given levels leave no task waiting longer" (
  samples: Samples,
  offset: Offset,
) {
  start = start_at(offset)
  terms = Terms { start, max_levels: 4, given: given_levels(each("1m,2m,6m,1y", "1w,4w,12w,48w")) }
  tasks = tasks_of(samples, start, false).filter(task => terms.can_plan(task))
  if not tasks.is_empty() { expect_no_task_waits(make(tasks, terms), tasks, start) }
}

fn expect_no_task_waits(plan: Plan, tasks: [Task], start: Date) {
  expect plan.placements.map(placed => placed.task) == tasks

  intervals = plan.services.map(service => service.interval)
  first = plan.services[0].first_date
  visits = model_visits(intervals, first, plan.services[0].first_visit, 2 * plan.cycle_length)
  expect first >= start
  for placed in plan.placements {
    dates = dates_of(placed, visits)
    expect dates.size >= 2 and dates[0] == plan.services[placed.level].first_date
    if placed.task.due is some(due) and due >= start {
      expect dates[0] <= due
    } else {
      expect dates[0] == first and first == start
    }

    for i in 1..dates.size { expect dates[i] <= later(dates[i - 1], placed.task.interval) }
  }
}

// Returns the labor that this starting point brings forward, or none if it makes a task late.
fn model_early_labor(plan: Plan, terms: Terms, first: Date, number: Int) -> F64? {
  start = terms.start
  intervals = plan.services.map(service => service.interval)
  visits = model_visits(intervals, first, number, plan.cycle_length)
  var labor = 0.0, trip_early = Int.max_value()
  for placed in plan.placements {
    due = placed.task.due else start
    early = time.days_between(dates_of(placed, visits)[0], if due < start { start } else { due })
    if early < 0 { return none }
    labor += F64(placed.task.minutes * early) / F64(intervals[placed.level].count)
    trip_early = min(trip_early, time.days_between(first, if due < start { start } else { due }))
  }

  labor + F64(terms.visit_minutes * trip_early) / F64(intervals[0].count)
}

test "no other starting point brings less labor forward" (samples: Samples, offset: Offset) {
  start = start_at(offset)
  terms = Terms { start, max_levels: 3, visit_minutes: each(0, 240) }
  expect_least_early_labor(make(tasks_of(samples, start, each(false, true)), terms), terms)
}

test "no other starting point on given levels brings less forward" (
  samples: Samples,
  offset: Offset,
) {
  start = start_at(offset)
  given = given_levels(each("1m,2m,6m", "1w,4w,12w"))
  terms = Terms { start, max_levels: 3, visit_minutes: each(0, 240), given }
  tasks = tasks_of(samples, start, false).filter(task => terms.can_plan(task))
  if not tasks.is_empty() { expect_least_early_labor(make(tasks, terms), terms) }
}

fn expect_least_early_labor(plan: Plan, terms: Terms) {
  start = terms.start
  least = model_early_labor(plan, terms, plan.services[0].first_date, plan.services[0].first_visit)
    else panic("the plan makes a task late")
  for first in start.through(plan.placements[0].task.due else start) + [start] {
    // Some month would then be too long, as from February 28 to March 29.
    if plan.services[0].interval.unit is :months and first.day > 28 { continue }
    for number in 1..=plan.cycle_length {
      if model_early_labor(plan, terms, first, number) is some(labor) {
        expect labor > least - 1e-8
      }
    }
  }
}

// Tries every visit of the cycle on every such day, and returns the best that makes no task late.
fn model_start_on(day: VisitDay, plan: Plan, terms: Terms) -> (Int, Date)? {
  start = terms.start
  dates =
    (start.through(plan.placements[0].task.due else start) + [start]).filter(on => on.day == day)
  var best: (Int, Date)? = none, least = F64.infinity()
  for number in 1..=plan.cycle_length {
    for first in dates {
      labor = model_early_labor(plan, terms, first, number) else continue
      if labor < least - 1e-8 {
        best = (number, first)
        least = labor
      }
    }
  }

  best
}

test "a visit day changes only the starting point, to the best on that day" (
  samples: Samples,
  offset: Offset,
  day: VisitDay,
) {
  // Every task can wait for a visit day that's the start date.
  drawn = start_at(offset)
  start = each(drawn, Date { ..drawn, day })
  given = each(none, some(given_levels("1m,2m,6m")))
  without = Terms { start, max_levels: 3, visit_minutes: each(0, 240), given }
  terms = Terms { ..without, visit_day: day }
  tasks = tasks_of(samples, start, each(false, true)).filter(task => terms.can_plan(task))
  if tasks.is_empty() { return }

  (plan, usual) = (make(tasks, terms), make(tasks, without))
  expect_no_task_waits(plan, tasks, start)
  if usual.services[0].interval.unit is :months
      and model_start_on(day, usual, terms) is some(best) {
    expect (plan.services[0].first_visit, plan.services[0].first_date) == best
    expect plan.placements == usual.placements
    expect plan.services.map(service => (service.number, service.interval))
      == usual.services.map(service => (service.number, service.interval))
  } else {
    expect plan == usual
  }
}
