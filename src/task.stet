// Maintenance tasks as the engineers track them today.
import time { Date }
import ./interval { Interval }
import ./levels { Minutes }

// `due` is none if the task has no last completion date.
pub data Task { name: Text, interval: Interval, due: Date?, minutes: Minutes }

pub fn Task.is_overdue(self, start: Date) -> Bool { @due is not some(due) or due < start }

// Returns the last date for the task's first visit under the new system.
pub fn Task.deadline(self, start: Date) -> Date {
  if @due is some(due) and due > start { due } else { start }
}
