// Turns one transmitter's tasks into its plan.
part proofs/plan

import time { Date }
import ./calendar
import ./cycle
import ./entry { Entry, Need }
import ./given { GivenLevels }
import ./interval { Interval, Unit }
import ./levels { LevelLimit, Levels, Work }
import ./promises
import ./slots { VisitDay }
import ./task { Task }

// `number` is what the crews call this level. `first_visit` is the number, in the cycle, of the
// visit on `first_date`.
pub data Service { number: Size, interval: Interval, first_visit: Size, first_date: Date }

// The task is part of the service at `level`, and of every larger one.
pub data Placement { task: Task, level: Size }

// The services run from smallest to largest. The smallest is part of every visit, so its first
// visit is the starting point.
pub data Plan { services: List<Service>, placements: List<Placement>, cycle_length: Int }

pub type VisitMinutes = Int where it >= 0

pub data Terms {
  start: Date,  // The new system takes over on this day.
  max_levels: LevelLimit,
  has_months: Bool = true,
  visit_minutes: VisitMinutes = 0,  // Each visit takes this long, on top of its tasks.
  given: GivenLevels? = none,       // Without these, each transmitter's levels are chosen for it.
  visit_day: VisitDay? = none,      // Plans in months keep to this day, if their tasks can wait.
}
  where given is not some(given_levels)
    or (given_levels.nested.intervals.size <= max_levels
      and (has_months or given_levels.unit is :days))

pub fn Terms.has_level_for(self, task: Task) -> Bool {
  claim result == promises.fits_a_level(task, self)

  @given is not some(given) or given.nested.intervals[0] <= task.interval.limit_in(given.unit)
}

// Chosen levels can fall back on days, but given ones can't.
pub fn Terms.starts_in_time_for(self, task: Task) -> Bool {
  claim result == not promises.is_due_before_any_visit(task, self)

  @given is not some(given) or given.unit is :days or can_start_in_months(task, @start)
}

pub fn Terms.can_plan(self, task: Task) -> Bool {
  @has_level_for(task) and @starts_in_time_for(task)
}

pub fn make(tasks: [Task], terms: Terms) -> Plan {
  require tasks.size >= 1
  require every task in tasks { terms.can_plan(task) }

  // There is a plan for any such tasks, so the promises below are never kept by giving up.
  claim never panics
  claim terminates
  claim promises.places_every_task(result, tasks)
  claim promises.lengthens_no_interval(result)
  claim promises.meets_due_dates(result, terms.start)
  claim promises.does_overdue_tasks_first(result, terms.start)
  claim promises.has_nested_levels(result, terms.max_levels)
  claim promises.starts_within_the_cycle(result)
  claim promises.dates_follow_the_cycle(result, terms.start)
  claim promises.skips_no_service(result)
  claim terms.has_months or promises.counts_only_days(result)
  claim promises.keeps_months_to_the_28th(result)
  claim promises.keeps_to_the_visit_day(result, tasks, terms)
  claim promises.never_leaves_a_task_waiting(result) by { every_task_comes_round_in_time(result) }
  claim promises.numbers_its_levels(result, terms)
  claim promises.uses_the_largest_levels_that_fit(result, terms)
  claim promises.has_no_empty_level(result)

  // The levels are settled before the visit day is looked at, so it can't change them.
  spec settled_unit = unit_for(tasks, terms)
  claim if levels_for(tasks, settled_unit, terms) returns settled {
    result.cycle_length == cycle.length(settled)
      and result.services.size == settled.intervals.size
      and every level, service in result.services {
        service.interval.count == settled.intervals[level]
          and service.interval.unit == settled_unit
          and service.number == number_of(settled, level, terms)
      }
  }

  unit = unit_for(tasks, terms)
  nested = levels_for(tasks, unit, terms)
  placements = tasks.map(task => place(task, nested, unit))

  // Every level has a task, so it has a deadline, and its first date is in the calendar.
  prove every level in 0..nested.intervals.size {
    any placed in placements { placed.level == level }
  }

  carried = needs(placements, nested.intervals.size, unit, terms.start, terms.visit_minutes)
  day = visit_day_for(tasks, unit, terms)
  first = entry.choose(nested, unit, carried, slots.on_or_after(terms.start, unit), day)
  services = List.filled_by(nested.intervals.size, level => {
    service_at(nested, unit, level, number_of(nested, level, terms), first)
  })

  proof all_keep_their_given_levels(terms, nested, placements)
  proof first_dates_are_in_time(services, placements, unit, terms.start)

  Plan { services, placements, cycle_length: cycle.length(nested) }
}

// `report.days_note` relies on these being the only reasons to count days.
fn unit_for(tasks: [Task], terms: Terms) -> Unit {
  require every task in tasks { terms.can_plan(task) }
  claim never panics
  claim if terms.given is some(given) { result == given.unit }
  claim terms.has_months or result is :days
  claim every task in tasks { task.interval.limit_in(result) >= 1 }
  claim every task in tasks { result is :days or can_start_in_months(task, terms.start) }

  if terms.given is some(given) { return given.unit }
  if terms.has_months and tasks.all(task => suits_months(task, terms.start)) {
    :months
  } else {
    :days
  }
}

fn suits_months(task: Task, start: Date) -> Bool {
  task.interval.unit is :months and can_start_in_months(task, start)
}

// A plan in months has no visit after the 28th, so it may have no slot for a task that's due at
// once.
fn can_start_in_months(task: Task, start: Date) -> Bool {
  slots.on_or_after(start, :months) <= slots.on_or_before(task.deadline(start), :months)
}

// Due dates come before the visit day. A transmitter with a task that can't wait for it is planned
// as if none had been named.
fn visit_day_for(tasks: [Task], unit: Unit, terms: Terms) -> VisitDay? {
  claim never panics
  claim result is none or (result == terms.visit_day and unit is :months)
  claim if terms.visit_day is some(day) and unit is :months {
    (result is none)
      == any task in tasks { promises.is_due_before_the_visit_day(task, day, terms.start) }
  }

  day = try terms.visit_day
  if unit is :months and tasks.all(task => can_wait_for(task, day, terms.start)) {
    day
  } else {
    none
  }
}

fn can_wait_for(task: Task, day: VisitDay, start: Date) -> Bool {
  claim result == not promises.is_due_before_the_visit_day(task, day, start)

  slots.on_or_after(start, :months)
    <= slots.back_to_day(slots.on_or_before(task.deadline(start), :months), day)
}

fn levels_for(tasks: [Task], unit: Unit, terms: Terms) -> Levels {
  require tasks.size >= 1, terms.given is not some(given) or unit == given.unit
  require every task in tasks {
    terms.has_level_for(task) and task.interval.limit_in(unit) >= 1
  }

  claim never panics
  claim result.intervals.size <= terms.max_levels
  claim every count in result.intervals { unit is :days or count <= interval.max_months }
  claim every task in tasks { result.intervals[0] <= task.interval.limit_in(unit) }
  claim every level in 0..result.intervals.size {
    any task in tasks { result.is_level_for(level, task.interval.limit_in(unit)) }
  }

  claim if terms.given is some(given) {
    every count in result.intervals { given.nested.intervals.has(count) }
  }

  claim if terms.given is some(given) {
    every task in tasks {
      result.intervals.has(
        given.nested.intervals[given.nested.level_for(task.interval.limit_in(unit))]
      )
    }
  }

  work = work_of(tasks, unit, terms.visit_minutes)
  if terms.given is some(given) {
    given.nested.used_by(work)
  } else {
    levels.choose(work, terms.max_levels)
  }
}

// A given level keeps its number, even on a transmitter that has no use for the ones below it.
fn number_of(nested: Levels, level: Size, terms: Terms) -> Size {
  require level < nested.intervals.size
  require terms.given is not some(given) or given.nested.intervals.has(nested.intervals[level])
  claim never panics
  claim if terms.given is some(given) {
    given.nested.intervals.get(result - 1) == nested.intervals[level]
  } else {
    result == level + 1
  }

  1
    + if terms.given is some(given) {
      given.nested.level_for(nested.intervals[level])
    } else {
      level
    }
}

// Making the visit is one more piece of work in the smallest service.
fn work_of(tasks: [Task], unit: Unit, visit_minutes: VisitMinutes) -> List<Work> {
  require tasks.size >= 1, every task in tasks { task.interval.limit_in(unit) >= 1 }
  claim never panics
  claim result.size >= tasks.size
    and every i, task in tasks { result[i].interval == task.interval.limit_in(unit) }
  claim every item in result {
    any task in tasks { item.interval == task.interval.limit_in(unit) }
  }

  work = tasks.map(task => Work { interval: task.interval.limit_in(unit), minutes: task.minutes })
  if visit_minutes == 0 { return work }
  shortest = work.min_by(item => item.interval) else panic("there is a task")
  work + [Work { interval: shortest.interval, minutes: visit_minutes }]
}

fn place(task: Task, nested: Levels, unit: Unit) -> Placement {
  claim every level in 0..nested.intervals.size {
    if nested.is_level_for(level, task.interval.limit_in(unit)) { result.level == level }
  }

  claim nested.is_level_for(result.level, task.interval.limit_in(unit))
  claim result.task == task and result.level < nested.intervals.size
  claim Interval { count: nested.intervals[result.level], unit }.is_no_longer_than(task.interval)

  level = nested.level_for(task.interval.limit_in(unit))
  proof interval.limit_is_no_longer(task.interval, Interval {
    count: nested.intervals[level],
    unit,
  })

  Placement { task, level }
}

fn service_at(nested: Levels, unit: Unit, level: Size, number: Size, first: Entry) -> Service {
  require level < nested.intervals.size
  claim result.number == number
  claim result.interval.count == nested.intervals[level] and result.interval.unit == unit
  claim result.first_visit >= first.visit and cycle.comes_round(nested, level, result.first_visit)
  claim every sooner in first.visit..result.first_visit {
    not cycle.comes_round(nested, level, sooner)
  }

  claim if level == 0 { result.first_visit == first.visit }
  claim slots.is_date_of(
    result.first_date,
    first.slot + entry.delay(nested, unit, level, first.visit),
    unit,
  )
  claim (result.first_visit == first.visit) == slots.is_date_of(result.first_date, first.slot, unit)
  claim every from: Date {
    if slots.is_date_of(from, first.slot, unit) {
      calendar.later(from, (result.first_visit - first.visit) * nested.intervals[0], unit)
        == result.first_date
    }
  } by {
    slots.follow_the_calendar(
      from,
      result.first_date,
      first.slot,
      cycle.visits_until(nested, level, first.visit) * nested.intervals[0],
      unit,
    )
  }

  Service {
    number,
    interval: Interval { count: nested.intervals[level], unit },
    first_visit: first.visit + cycle.visits_until(nested, level, first.visit),
    first_date: slots.date_of(first.slot + entry.delay(nested, unit, level, first.visit), unit),
  }
}

// A level has to come round by the earliest deadline of its own tasks. The smallest also carries
// the labor of making the visit.
fn needs(
  placements: [Placement],
  level_count: Size,
  unit: Unit,
  start: Date,
  visit_minutes: VisitMinutes,
) -> List<Need> {
  require level_count >= 1, every placed in placements { placed.level < level_count }
  claim every need in result {
    need.deadline == slots.last or any placed in placements {
      need.deadline == slots.on_or_before(placed.task.deadline(start), unit)
    }
  }

  claim result.size == level_count
  claim every placed in placements {
    placed.level < level_count
      and result[placed.level].deadline <= slots.on_or_before(placed.task.deadline(start), unit)
  }

  var found = List.filled(level_count, Need { deadline: slots.last, minutes: 0.0 })
  found[0].minutes = F64(visit_minutes)
  for placed in placements {
    edit need = found[placed.level]
    need.deadline = min(need.deadline, slots.on_or_before(placed.task.deadline(start), unit))
    need.minutes += F64(placed.task.minutes)
  }

  found
}
