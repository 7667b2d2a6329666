// Maintenance tasks as the engineers track them today.
import time { Date }
import ./interval { Interval }
import ./levels { Minutes }
import ./names { has_letter_or_digit }

// `due` is none if the task has no last completion date.
pub data Task { name: Text, interval: Interval, due: Date?, minutes: Minutes }

pub fn Task.is_overdue(self, start: Date) -> Bool { @due is not some(due) or due < start }

// Returns the last date for the task's first visit under the new system.
pub fn Task.deadline(self, start: Date) -> Date {
  if @due is some(due) and due > start { due } else { start }
}

// A trigger other than the calendar, which no service level can express. A task that has an
// interval as well is planned by that, if a level fits it.
pub data Condition { task: Text, trigger: Text, has_interval: Bool }

pub data Transmitter { name: Text, tasks: List<Task> = [], conditions: List<Condition> = [] }

// None of its work goes under a name that's only a mark.
pub spec fn Transmitter.has_real_names(self) -> Bool {
  has_letter_or_digit(@name)
    and (every task in @tasks { has_letter_or_digit(task.name) })
    and every condition in @conditions { has_letter_or_digit(condition.task) }
}

// None of its work is left to a condition that's only a mark.
pub spec fn Transmitter.has_real_triggers(self) -> Bool {
  every condition in @conditions {
    condition.has_interval or has_letter_or_digit(condition.trigger)
  }
}
