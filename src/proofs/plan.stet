part of plan

// These two compare a plan with the one that's made without a visit day, on the same terms
// otherwise.
pub proof fn visit_day_changes_no_level(tasks: [Task], terms: Terms) {
  spec without = Terms { ..terms, visit_day: none }

  require tasks.size >= 1
  require every task in tasks { terms.can_plan(task) }

  claim if make(tasks, terms) returns made and make(tasks, without) returns usual {
    promises.have_the_same_levels(made, usual)
  }

  levels_ignore_the_visit_day(tasks, terms)
}

pub proof fn visit_day_leaves_other_plans_alone(tasks: [Task], terms: Terms) {
  spec without = Terms { ..terms, visit_day: none }

  require tasks.size >= 1
  require every task in tasks { terms.can_plan(task) }

  claim if make(tasks, terms) returns made and make(tasks, without) returns usual {
    promises.takes_the_visit_day(usual, tasks, terms) or made == usual
  }

  levels_ignore_the_visit_day(tasks, terms)
  visit_day_changes_no_level(tasks, terms)
  spec unit = unit_for(tasks, terms)
  if visit_day_for(tasks, unit, terms) is none {
    prove if make(tasks, terms) returns made and make(tasks, without) returns usual {
      made.services == usual.services
    }
  }
}

proof fn levels_ignore_the_visit_day(tasks: [Task], terms: Terms) {
  spec without = Terms { ..terms, visit_day: none }
  spec unit = unit_for(tasks, terms)

  require tasks.size >= 1
  require every task in tasks { terms.can_plan(task) }

  claim unit_for(tasks, without) == unit
  claim if levels_for(tasks, unit, terms) returns nested
      and levels_for(tasks, unit, without) returns other {
    identical(nested, other)
  }
}

proof fn every_task_comes_round_in_time(plan: Plan) {
  require promises.lengthens_no_interval(plan), promises.keeps_months_to_the_28th(plan)
  require every service in plan.services {
    service.interval.unit == plan.services[0].interval.unit
      and service.interval.count % plan.services[0].interval.count == 0
  }

  claim promises.never_leaves_a_task_waiting(plan)

  prove every placed in plan.placements {
    every visit: Int { promises.is_done_again_in_time(plan, placed, visit) }
  } by {
    task_comes_round_in_time(plan, placed, visit)
  }
}

proof fn task_comes_round_in_time(plan: Plan, placed: Placement, visit: Int) {
  require placed.level < plan.services.size
  require plan.services[placed.level].interval.is_no_longer_than(placed.task.interval)
  require plan.services[placed.level].interval.unit == plan.services[0].interval.unit
  require plan.services[placed.level].interval.count % plan.services[0].interval.count == 0
  require plan.services[0].interval.unit is :days or plan.services[0].first_date.day <= 28
  claim promises.is_done_again_in_time(plan, placed, visit)

  (smallest, service) = (plan.services[0], plan.services[placed.level])
  done = promises.date_of_visit(smallest, visit) else return
  wait = (visit - smallest.first_visit) * smallest.interval.count
  next = visit + service.interval.count / smallest.interval.count
  prove next * smallest.interval.count == visit * smallest.interval.count + service.interval.count
  calendar.waits_add_up(
    smallest.first_date, done, wait, service.interval.count, service.interval.unit,
  )
  prove promises.date_of_visit(smallest, next)
    == calendar.later(done, service.interval.count, service.interval.unit)
}

proof fn all_keep_their_given_levels(terms: Terms, used: Levels, placements: [Placement]) {
  require terms.given is not some(given) or every placed in placements {
    limit = placed.task.interval.limit_in(given.unit)
    given.nested.intervals[0] <= limit
      and used.is_level_for(placed.level, limit)
      and used.intervals.has(given.nested.intervals[given.nested.level_for(limit)])
  }

  claim every placed in placements {
    terms.given is not some(given)
      or promises.is_largest_that_fits(used.intervals[placed.level], given, placed.task)
  } by {
    if terms.given is some(given) { keeps_its_given_level(given, used, placed) }
  }
}

// Dropping the empty levels moves no task.
proof fn keeps_its_given_level(given: GivenLevels, used: Levels, placed: Placement) {
  spec limit = placed.task.interval.limit_in(given.unit)

  require given.nested.intervals[0] <= limit, used.is_level_for(placed.level, limit)
  require used.intervals.has(given.nested.intervals[given.nested.level_for(limit)])

  claim promises.is_largest_that_fits(used.intervals[placed.level], given, placed.task)

  levels.is_the_largest(used, placed.level, limit)
}

// The starting point is chosen by slots, and what's in time by its slot is in time by its date.
proof fn first_dates_are_in_time(
  services: [Service],
  placements: [Placement],
  unit: Unit,
  start: Date,
) {
  require every service in services {
    slot = slots.on_or_before(service.first_date, unit)
    slots.is_date_of(service.first_date, slot, unit) and slot >= slots.on_or_after(start, unit)
  }

  require every placed in placements {
    placed.level < services.size
      and slots.on_or_before(services[placed.level].first_date, unit)
        <= slots.on_or_before(placed.task.deadline(start), unit)
  }

  claim every placed in placements {
    services[placed.level].first_date <= placed.task.deadline(start)
  } by {
    // A slot that's no later than the deadline's has a date that's no later.
    slots.keep_the_order_of_dates(
      services[placed.level].first_date,
      placed.task.deadline(start),
      unit,
    )
  }

  claim every service in services { service.first_date >= start } by {
    // In the same way, no slot is before the start's.
    slots.keep_the_order_of_dates(service.first_date, start, unit)
  }
}
