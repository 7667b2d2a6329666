// One row of the task list, and all that it takes to be a good one.
import time { Date }
import ./calendar
import ./columns { Header }
import ./interval { Interval }
import ./levels { Minutes }
import ./names { has_letter_or_digit }
import ./quotes
import ./sheet { Line }
import ./task { Condition, Task }

// The cells have no spaces around them, so a blank one is empty.
pub data Row {
  transmitter: Text,
  task: Text,
  interval: Text,
  last_done: Text,
  minutes: Text,
  condition: Text,
}

pub table BadRow   | message: Str {
  wrong_length     | "a row has a different number of cells than the header"
  stray_quote      | "a quoted cell seems to hold other rows, so remove the stray quote or the cell's line breaks"
  no_transmitter   | "the transmitter has no name"
  no_task          | "the task has no name"
  transmitter_mark | "the transmitter's name needs a letter or a digit"
  task_mark        | "the task's name needs a letter or a digit"
  repeated         | "this transmitter already has a task of that name"
  no_trigger       | "the task needs an interval or a condition"
  interval         | "the interval should be like 30 days, 2 weeks, 6 months or 1 year, and other triggers go under condition"
  minutes          | "minutes should be a whole number above 0"
  last_done        | "last_done should be a date like 2027-01-31, or empty if it isn't known"
  done_after_start | "last_done is after the start date"
  due_too_late     | "the task is next due after the year 9999"
}

pub spec fn Row.describes_task(self, task: Task) -> Bool {
  task.name == @task
    and Interval.parse(@interval) == task.interval
    and parsed_int(@minutes) == task.minutes
    // It's due one interval after it was last done.
    and if @last_done == "" {
      task.due is none
    } else {
      time.parsed_date(@last_done) is some(done)
        and task.due is some(due)
        and calendar.later(done, task.interval.count, task.interval.unit) == due
    }
}

pub spec fn Row.describes_condition(self, condition: Condition) -> Bool {
  condition.task == @task
    and condition.trigger == @condition
    and condition.has_interval == (@interval != "")
}

// It gives a task, a condition or both, so it leaves a trace in its transmitter.
pub spec fn Row.describes_some_work(self) -> Bool { @interval != "" or @condition != "" }

// A row that has passed every check. It has a task if it has an interval.
pub type GoodRow {
  pub readonly row: Row,
  pub readonly transmitter_key: Text,
  pub readonly task: Task?,
}
  claim @transmitter_key == names.key(@row.transmitter)
  claim has_letter_or_digit(@row.transmitter) and has_letter_or_digit(@row.task)
  claim @row.has_trigger() and @row.describes_some_work()
  claim if @task is some(timed) {
    @row.has_interval() and @row.describes_task(timed)
  } else {
    not @row.has_interval()
  }

pub fn GoodRow.into_task(take self) -> Task? { @task }

// The keys of each transmitter and task that has been named, even in a row that was refused.
pub type SeenNames = Set<(Text, Text)>

// Fails if the cells aren't one whole row.
pub fn Row.under(header: Header, cells: [Text]) -> Row {
  claim if succeeds {
    cells.size == header.typed.cells.size and result == Line { cells }.row_under(header.typed)
  }

  if cells.size != header.width() { fail BadRow.wrong_length }
  if quotes.hides_rows(cells, header.separator) { fail BadRow.stray_quote }
  Row {
    transmitter: header.cell_of(cells, :transmitter),
    task: header.cell_of(cells, :task),
    interval: header.cell_of(cells, :interval),
    last_done: header.cell_of(cells, :last_done),
    minutes: header.cell_of(cells, :minutes),
    condition: header.cell_of(cells, :condition),
  }
}

// Fails with the first mistake in what the row says.
pub fn Row.checked(take self, edit seen: SeenNames, start: Date) -> GoodRow {
  claim if succeeds { result.row == old self }

  (transmitter_key, task_key) = (names.key(@transmitter), names.key(@task))
  if transmitter_key.is_empty() { fail BadRow.no_transmitter }
  if not has_letter_or_digit(@transmitter) { fail BadRow.transmitter_mark }
  if task_key.is_empty() { fail BadRow.no_task }
  if not has_letter_or_digit(@task) { fail BadRow.task_mark }
  if not seen.add((transmitter_key, task_key)) { fail BadRow.repeated }
  if not @has_trigger() { fail BadRow.no_trigger }

  task: Task? = if @has_interval() { @to_task(start) } else { none }
  GoodRow { row: self, transmitter_key, task }
}

pub fn Row.has_interval(self) -> Bool { not @interval.is_empty() }

pub fn Row.has_condition(self) -> Bool { not @condition.is_empty() }

// Something says when to do the task. A condition that's only a mark, such as a dash, doesn't.
pub fn Row.has_trigger(self) -> Bool { @has_interval() or has_letter_or_digit(@condition) }

pub fn Row.to_condition(self) -> Condition {
  Condition { task: @task, trigger: @condition, has_interval: @has_interval() }
}

fn Row.to_task(self, start: Date) -> Task {
  claim if succeeds { @describes_task(result) }

  // No date in the list puts a task off for more than one interval from the start.
  claim if succeeds and result.due is some(due) {
    calendar.later(start, result.interval.count, result.interval.unit) is not some(limit)
      or due <= limit
  }

  interval = Interval.parse(@interval) else fail BadRow.interval
  minutes = @read_minutes() else fail BadRow.minutes
  Task { name: @task, interval, due: @due_date(interval, start), minutes }
}

fn Row.read_minutes(self) -> Minutes? { Minutes.of(try @minutes.to_int()) }

fn Row.due_date(self, interval: Interval, start: Date) -> Date? {
  if @last_done.is_empty() { return none }
  done = Date.parse(@last_done) else fail BadRow.last_done

  // A mistyped year would otherwise put the task off without anyone noticing.
  if done > start { fail BadRow.done_after_start }
  due = interval.after(done) else fail BadRow.due_too_late
  due
}
