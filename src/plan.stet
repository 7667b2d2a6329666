// Turns one transmitter's tasks into its plan.
import time { Date }
import ./cycle
import ./entry { Entry, Need }
import ./interval { Interval }
import ./levels { LevelLimit, Levels, Work }
import ./promises
import ./task { Task }

// `first_visit` is the number, in the cycle, of the visit on `first_date`.
pub data Service { interval: Interval, first_visit: Size, first_date: Date }

// The task is part of the service at `level`, and of every larger one.
pub data Placement { task: Task, level: Size }

// The services run from smallest to largest. The smallest is part of every visit, so its first
// visit is the starting point.
pub data Plan { services: List<Service>, placements: List<Placement>, cycle_length: Int }

pub fn make(tasks: [Task], start: Date, max_levels: LevelLimit) -> Plan {
  require tasks.size >= 1
  claim promises.places_every_task(result, tasks)
  claim promises.lengthens_no_interval(result)
  claim promises.meets_due_dates(result, start)
  claim promises.does_overdue_tasks_first(result, start)
  claim promises.has_nested_levels(result, max_levels)
  claim promises.dates_follow_the_cycle(result, start)

  work = tasks.map(task => Work { interval: task.interval.safe_days(), minutes: task.minutes })
  nested = levels.choose(work, max_levels)
  placements = tasks.map(task => place(task, nested))
  first = entry.choose(nested, needs(placements, nested.intervals.size, start), start.day_number())
  services = List.filled_by(nested.intervals.size, level => service_at(nested, level, first))

  prove every placed in placements {
    services[placed.level].first_date <= placed.task.deadline(start)
  } by {
    time.epoch_day_is_monotonic(placed.task.deadline(start), services[placed.level].first_date)
  }

  prove every service in services { service.first_date >= start } by {
    time.epoch_day_is_monotonic(service.first_date, start)
  }

  Plan { services, placements, cycle_length: cycle.length(nested) }
}

fn place(task: Task, nested: Levels) -> Placement {
  claim result.task == task and result.level < nested.intervals.size
  claim Interval { count: nested.intervals[result.level], unit: :days }.is_no_longer_than(
    task.interval
  )

  level = nested.level_for(task.interval.safe_days())
  proof interval.safe_days_are_no_longer(task.interval, nested.intervals[level])
  Placement { task, level }
}

fn service_at(nested: Levels, level: Size, first: Entry) -> Service {
  require level < nested.intervals.size
  claim result.interval == Interval { count: nested.intervals[level], unit: :days }
  claim result.first_visit >= first.visit and cycle.comes_round(nested, level, result.first_visit)
  claim if level == 0 { result.first_visit == first.visit }
  claim result.first_date.day_number() == first.day + entry.delay(nested, level, first.visit)
  claim (result.first_visit == first.visit) == (result.first_date.day_number() == first.day)
  claim if level == 0 { result.first_date == Date.from_day_number(first.day) }
  claim Date.from_day_number(first.day)
      .plus_days((result.first_visit - first.visit) * nested.intervals[0])
    == result.first_date

  day = first.day + entry.delay(nested, level, first.visit)
  proof time.date_round_trip_from_day(first.day)
  proof time.date_round_trip_from_day(day)
  Service {
    interval: Interval { count: nested.intervals[level], unit: :days },
    first_visit: first.visit + cycle.visits_until(nested, level, first.visit),
    first_date: Date.from_day_number(day),
  }
}

const last_day = Date { year: 9999, month: 12, day: 31 }.day_number()

// A level has to come round by the earliest deadline of its own tasks.
fn needs(placements: [Placement], level_count: Size, start: Date) -> List<Need> {
  claim result.size == level_count
  claim every placed in placements {
    placed.level < level_count
      and result[placed.level].deadline <= placed.task.deadline(start).day_number()
  }

  var found = List.filled(level_count, Need { deadline: last_day, minutes: 0.0 })
  for placed in placements {
    edit need = found[placed.level]
    need.deadline = min(need.deadline, placed.task.deadline(start).day_number())
    need.minutes += F64(placed.task.minutes)
  }

  found
}
