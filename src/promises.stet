// What every plan promises, in the terms of the spec. `plan.make` claims each of these.
import time { Date }
import ./calendar
import ./fitting
import ./given { GivenLevels }
import ./plan { Placement, Plan, Service, Terms }
import ./task { Task }

// Levels that are chosen fit every task, but given ones may not.
pub spec fn fits_a_level(task: Task, terms: Terms) -> Bool {
  terms.given is not some(given)
    or any count in given.nested.intervals { fitting.fits(count, given.unit, task.interval) }
}

// The given levels are months, the start is after the 28th, and the task is overdue or due by the
// end of that month.
pub spec fn is_due_before_any_visit(task: Task, terms: Terms) -> Bool {
  start = terms.start
  terms.given is some(given)
    and given.unit is :months
    and start.day > 28
    and (task.due is not some(due) or due.year * 12 + due.month <= start.year * 12 + start.month)
}

// The task has to be done before the first date, from the start on, that's on this day of a month.
pub spec fn is_due_before_the_visit_day(task: Task, day: Int, start: Date) -> Bool {
  first_month = start.year * 12 + start.month + if start.day > day { 1 } else { 0 }
  due = task.due else return start.day != day
  if due < start { return start.day != day }
  month = due.year * 12 + due.month
  month < first_month or (month == first_month and due.day < day)
}

// This is what a plan carries with it, as far as the plan file.
pub spec fn are_all_kept(plan: Plan, tasks: [Task], terms: Terms) -> Bool {
  opaque
  places_every_task(plan, tasks)
    and lengthens_no_interval(plan)
    and meets_due_dates(plan, terms.start)
    and does_overdue_tasks_first(plan, terms.start)
    and has_nested_levels(plan, terms.max_levels)
    and starts_within_the_cycle(plan)
    and dates_follow_the_cycle(plan, terms.start)
    and skips_no_service(plan)
    and (terms.has_months or counts_only_days(plan))
    and keeps_months_to_the_28th(plan)
    and keeps_to_the_visit_day(plan, tasks, terms)
    and never_leaves_a_task_waiting(plan)
    and numbers_its_levels(plan, terms)
    and uses_the_largest_levels_that_fit(plan, terms)
    and has_no_empty_level(plan)
}

pub spec fn places_every_task(plan: Plan, tasks: [Task]) -> Bool {
  plan.placements.size == tasks.size and every i, placed in plan.placements {
    placed.task == tasks[i] and placed.level < plan.services.size
  }
}

pub spec fn lengthens_no_interval(plan: Plan) -> Bool {
  every placed in plan.placements {
    plan.services.get(placed.level) is some(service)
      and service.interval.is_no_longer_than(placed.task.interval)
  }
}

pub spec fn meets_due_dates(plan: Plan, start: Date) -> Bool {
  every placed in plan.placements {
    if placed.task.due is some(due) and due >= start {
      plan.services.get(placed.level) is some(service) and service.first_date <= due
    }
  }
}

// No visit comes before the start date, so one on that date is the very first.
pub spec fn does_overdue_tasks_first(plan: Plan, start: Date) -> Bool {
  every placed in plan.placements {
    if placed.task.due is not some(due) or due < start {
      plan.services.get(placed.level) is some(service)
        and service.first_date == start
        and service.first_visit == plan.services[0].first_visit
    }
  }
}

pub spec fn has_nested_levels(plan: Plan, max_levels: Int) -> Bool {
  1 <= plan.services.size <= max_levels and every i in 1..plan.services.size {
    (below, above) = (plan.services[i - 1].interval, plan.services[i].interval)
    above.unit == below.unit and above.count > below.count and above.count % below.count == 0
  }
}

// Given levels are numbered by their place in the user's list, and chosen ones by their place in
// the plan.
pub spec fn numbers_its_levels(plan: Plan, terms: Terms) -> Bool {
  every i, service in plan.services {
    if terms.given is some(given) {
      service.interval.unit == given.unit
        and given.nested.intervals.get(service.number - 1) == service.interval.count
    } else {
      service.number == i + 1
    }
  }
}

// This goes by all the given levels, and not just those that the plan has.
pub spec fn uses_the_largest_levels_that_fit(plan: Plan, terms: Terms) -> Bool {
  terms.given is not some(given) or every placed in plan.placements {
    plan.services.get(placed.level) is some(service)
      and is_largest_that_fits(service.interval.count, given, placed.task)
  }
}

pub spec fn is_largest_that_fits(count: Int, given: GivenLevels, task: Task) -> Bool {
  fitting.fits(count, given.unit, task.interval) and every other in given.nested.intervals {
    if fitting.fits(other, given.unit, task.interval) { other <= count }
  }
}

pub spec fn has_no_empty_level(plan: Plan) -> Bool {
  every level in 0..plan.services.size {
    any placed in plan.placements { placed.level == level }
  }
}

// The cycle lasts one interval of the largest service, and the plan starts with one of its visits.
pub spec fn starts_within_the_cycle(plan: Plan) -> Bool {
  plan.services.first() is some(smallest)
    and plan.services.last() is some(largest)
    and plan.cycle_length * smallest.interval.count == largest.interval.count
    and 1 <= smallest.first_visit <= plan.cycle_length
}

// Counting visits from the starting point, each service does come round on the date that's given.
pub spec fn dates_follow_the_cycle(plan: Plan, start: Date) -> Bool {
  every service in plan.services {
    smallest = plan.services[0]
    service.first_date >= start
      and 1 <= smallest.first_visit <= service.first_visit
      and is_part_of_visit(service, smallest, service.first_visit)
      and date_of_visit(smallest, service.first_visit) == service.first_date
  }
}

// The visit that's given for a service is its very first, so the new system never calls for one
// sooner than the engineers were told.
pub spec fn skips_no_service(plan: Plan) -> Bool {
  every service in plan.services {
    every sooner in plan.services[0].first_visit..service.first_visit {
      not is_part_of_visit(service, plan.services[0], sooner)
    }
  }
}

pub spec fn counts_only_days(plan: Plan) -> Bool {
  every service in plan.services { service.interval.unit is :days }
}

// Every month has these days, so no visit slides to the end of a short month and back.
pub spec fn keeps_months_to_the_28th(plan: Plan) -> Bool {
  every service in plan.services {
    if service.interval.unit is :months { service.first_date.day <= 28 }
  }
}

// A plan in months has every visit on the day that was named, unless a task can't wait for it.
pub spec fn keeps_to_the_visit_day(plan: Plan, tasks: [Task], terms: Terms) -> Bool {
  day = terms.visit_day else return true
  smallest = plan.services.first() else return false
  not takes_the_visit_day(plan, tasks, terms) or is_always_on(smallest, day)
}

pub spec fn takes_the_visit_day(plan: Plan, tasks: [Task], terms: Terms) -> Bool {
  terms.visit_day is some(day)
    and plan.services.first() is some(smallest)
    and smallest.interval.unit is :months
    and every task in tasks { not is_due_before_the_visit_day(task, day, terms.start) }
}

pub spec fn is_always_on(smallest: Service, day: Int) -> Bool {
  opaque
  smallest.first_date.day == day and every visit: Int {
    if date_of_visit(smallest, visit) is some(date) { date.day == day }
  }
}

// The plans may differ in their dates and visit numbers, but in nothing else.
pub spec fn have_the_same_levels(plan: Plan, other: Plan) -> Bool {
  plan.placements == other.placements
    and plan.cycle_length == other.cycle_length
    and plan.services.size == other.services.size
    and every i, service in plan.services {
      service.number == other.services[i].number and service.interval == other.services[i].interval
    }
}

// However long the plan runs, each time that a task is done there's a later visit that does it
// again, by the day on which the old system would have had it due.
pub spec fn never_leaves_a_task_waiting(plan: Plan) -> Bool {
  every placed in plan.placements {
    every visit: Int { is_done_again_in_time(plan, placed, visit) }
  }
}

pub spec fn is_done_again_in_time(plan: Plan, placed: Placement, visit: Int) -> Bool {
  opaque
  smallest = plan.services.first() else return false
  service = plan.services.get(placed.level) else return false
  if not is_part_of_visit(service, smallest, visit) { return true }
  done = date_of_visit(smallest, visit) else return true
  due = calendar.later(done, placed.task.interval.count, placed.task.interval.unit) else return true

  next = visit + service.interval.count / smallest.interval.count
  is_part_of_visit(service, smallest, next)
    and date_of_visit(smallest, next) is some(again)
    and done < again <= due
}

// These two say how the new system runs a plan. It knows only the intervals and the starting
// point, and here its visits go on being numbered past the end of the cycle.
pub spec fn is_part_of_visit(service: Service, smallest: Service, visit: Int) -> Bool {
  visit * smallest.interval.count % service.interval.count == 0
}

pub spec fn date_of_visit(smallest: Service, visit: Int) -> Date? {
  wait = (visit - smallest.first_visit) * smallest.interval.count
  calendar.later(smallest.first_date, wait, smallest.interval.unit)
}
