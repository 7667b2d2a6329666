// What a plan costs in hours of work, for the report.
import time { Date }
import ./interval { Interval }
import ./plan { Plan, Service, Terms }
import ./task { Task }

// These are hours. `before` and `extra` recur each year, and `early` is spent just once.
pub data Labor { before: F64 = 0.0, extra: F64 = 0.0, early: F64 = 0.0 }

pub fn Labor.add(edit self, other: Labor) {
  @before += other.before
  @extra += other.extra
  @early += other.early
}

pub fn task_labor(task: Task, service: Service, start: Date) -> Labor {
  moved_labor(task.minutes, task.interval, task.deadline(start), service)
}

pub fn hours_a_year(minutes: Int, interval: Interval) -> F64 {
  F64(minutes) / 60.0 * interval.times_a_year()
}

// Returns the labor of work that gives up its own interval and deadline for the service's.
fn moved_labor(minutes: Int, old_interval: Interval, deadline: Date, service: Service) -> Labor {
  before = hours_a_year(minutes, old_interval)
  after = hours_a_year(minutes, service.interval)
  days_early = time.days_between(service.first_date, deadline)
  Labor { before, extra: after - before, early: after * F64(days_early) / interval.days_per_year }
}

// The list doesn't say how often the site was visited, so this takes the least that's possible: as
// often as its most frequent task, and next when its soonest task was due.
fn visit_labor(made: Plan, terms: Terms) -> Labor {
  busiest = made.placements.max_by(placed => placed.task.interval.times_a_year())
    else panic("a plan has a task")
  soonest = made.placements.map(placed => placed.task.deadline(terms.start)).min()
    else panic("a plan has a task")
  moved_labor(terms.visit_minutes, busiest.task.interval, soonest, made.services[0])
}

pub fn plan_labor(made: Plan, terms: Terms) -> Labor {
  var total = visit_labor(made, terms)
  for placed in made.placements {
    total.add(task_labor(placed.task, made.services[placed.level], terms.start))
  }

  total
}
