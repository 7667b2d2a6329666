// What every plan promises, in the terms of the spec. `plan.make` claims each of these.
import time { Date }
import ./calendar
import ./plan { Plan }
import ./task { Task }

pub spec fn places_every_task(plan: Plan, tasks: [Task]) -> Bool {
  plan.placements.size == tasks.size and every i, placed in plan.placements {
    placed.task == tasks[i] and placed.level < plan.services.size
  }
}

pub spec fn lengthens_no_interval(plan: Plan) -> Bool {
  every placed in plan.placements {
    plan.services.get(placed.level) is some(service)
      and service.interval.is_no_longer_than(placed.task.interval)
  }
}

pub spec fn meets_due_dates(plan: Plan, start: Date) -> Bool {
  every placed in plan.placements {
    if placed.task.due is some(due) and due >= start {
      plan.services.get(placed.level) is some(service) and service.first_date <= due
    }
  }
}

// No visit comes before the start date, so one on that date is the very first.
pub spec fn does_overdue_tasks_first(plan: Plan, start: Date) -> Bool {
  every placed in plan.placements {
    if placed.task.due is not some(due) or due < start {
      plan.services.get(placed.level) is some(service)
        and service.first_date == start
        and service.first_visit == plan.services[0].first_visit
    }
  }
}

pub spec fn has_nested_levels(plan: Plan, max_levels: Int) -> Bool {
  1 <= plan.services.size <= max_levels and every i in 1..plan.services.size {
    (below, own) = (plan.services[i - 1].interval, plan.services[i].interval)
    own.unit == below.unit and own.count > below.count and own.count % below.count == 0
  }
}

// The cycle lasts one interval of the largest service, and the plan starts with one of its visits.
pub spec fn starts_within_the_cycle(plan: Plan) -> Bool {
  plan.services.first() is some(smallest)
    and plan.services.last() is some(largest)
    and plan.cycle_length * smallest.interval.count == largest.interval.count
    and 1 <= smallest.first_visit <= plan.cycle_length
}

// Counting visits from the starting point, each service does come round on the date that's given.
pub spec fn dates_follow_the_cycle(plan: Plan, start: Date) -> Bool {
  every service in plan.services {
    smallest = plan.services[0]
    step = smallest.interval.count
    wait = (service.first_visit - smallest.first_visit) * step
    service.first_date >= start
      and 1 <= smallest.first_visit <= service.first_visit
      and service.first_visit * step % service.interval.count == 0
      and calendar.later(smallest.first_date, wait, smallest.interval.unit) == service.first_date
  }
}
