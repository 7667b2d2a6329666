// What becomes of a transmitter's tasks, and what that costs.
import time { Date }
import ./interval { Interval }
import ./plan { Plan, Service, Terms }
import ./promises
import ./task { Condition, Task, Transmitter }

// There's no plan if none of the transmitter's tasks has an interval that a level fits.
pub data Conversion {
  name: Text,
  plan: Plan?,
  too_frequent: List<Task>,
  conditions: List<Condition>,
}

// The given levels are months, and a task can't wait for the first day that they allow.
pub data StartsTooLate { transmitter: Text }

pub fn StartsTooLate.reason(self) -> Text {
  "a plan in months has no visit after the 28th, but {@transmitter} has work that's overdue or due "
    + "by that month's end, so start by the 28th or give days or weeks"
}

// Each task is in the plan if a level fits it, and is listed as too frequent if none does. The plan
// keeps its promises.
pub spec fn Conversion.is_right_for(self, transmitter: Transmitter, terms: Terms) -> Bool {
  opaque
  planned = transmitter.tasks.filter(task => promises.fits_a_level(task, terms))
  @name == transmitter.name
    and @too_frequent == transmitter.tasks.filter(task => not promises.fits_a_level(task, terms))
    and @conditions == transmitter.conditions
    and if @plan is some(made) {
      promises.are_all_kept(made, planned, terms)
    } else {
      planned.is_empty()
    }
}

pub fn convert(transmitter: Transmitter, terms: Terms) -> Conversion {
  claim never panics
  claim terminates
  claim if succeeds { result.is_right_for(transmitter, terms) }
  claim fails == any task in transmitter.tasks {
    promises.fits_a_level(task, terms) and promises.is_due_before_any_visit(task, terms)
  }

  planned = transmitter.tasks.filter(task => terms.has_level_for(task))
  if not planned.all(task => terms.starts_in_time_for(task)) {
    fail StartsTooLate { transmitter: transmitter.name }
  }

  Conversion {
    name: transmitter.name,
    plan: if planned.is_empty() { none } else { plan.make(planned, terms) },
    too_frequent: transmitter.tasks.filter(task => not terms.has_level_for(task)),
    conditions: transmitter.conditions,
  }
}

// These are hours. `before` and `extra` recur each year, and `early` is spent just once.
pub data Labor { before: F64 = 0.0, extra: F64 = 0.0, early: F64 = 0.0 }

pub fn Labor.add(edit self, other: Labor) {
  @before += other.before
  @extra += other.extra
  @early += other.early
}

pub fn task_labor(task: Task, service: Service, start: Date) -> Labor {
  moved_labor(task.minutes, task.interval, task.deadline(start), service)
}

pub fn hours_a_year(minutes: Int, interval: Interval) -> F64 {
  F64(minutes) / 60.0 * interval.times_a_year()
}

// Returns the labor of work that gives up its own interval and deadline for the service's.
fn moved_labor(minutes: Int, old_interval: Interval, deadline: Date, service: Service) -> Labor {
  before = hours_a_year(minutes, old_interval)
  after = hours_a_year(minutes, service.interval)
  days_early = time.days_between(service.first_date, deadline)
  Labor { before, extra: after - before, early: after * F64(days_early) / interval.days_per_year }
}

// The list doesn't say how often the site was visited, so this takes the least that's possible: as
// often as its most frequent task, and next when its soonest task was due.
fn visit_labor(made: Plan, terms: Terms) -> Labor {
  busiest = made.placements.max_by(placed => placed.task.interval.times_a_year())
    else panic("a plan has a task")
  soonest = made.placements.map(placed => placed.task.deadline(terms.start)).min()
    else panic("a plan has a task")
  moved_labor(terms.visit_minutes, busiest.task.interval, soonest, made.services[0])
}

pub fn plan_labor(made: Plan, terms: Terms) -> Labor {
  var total = visit_labor(made, terms)
  for placed in made.placements {
    total.add(task_labor(placed.task, made.services[placed.level], terms.start))
  }

  total
}
