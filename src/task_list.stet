// Reads the engineers' list of tasks, a CSV file with a row for each.
import csv
import time { Date }
import unicode
import ./interval { Interval }
import ./levels { Minutes }
import ./task { Condition, Task, Transmitter }

pub data Problem { line: Size, message: Text }

// A plan for part of a list would leave work out, so any problem refuses the whole list.
pub data Refused { problems: List<Problem> }

type Column = transmitter | task | interval | last_done | minutes | condition

table BadRow       | message: Str {
  no_transmitter   | "the transmitter has no name"
  no_task          | "the task has no name"
  repeated         | "this transmitter already has a task of that name"
  no_trigger       | "the task needs an interval or a condition"
  interval         | "the interval should be like 30 days, 2 weeks, 6 months or 1 year, and other triggers go under condition"
  minutes          | "minutes should be a whole number above 0"
  last_done        | "last_done should be a date like 2027-01-31, or empty if it isn't known"
  done_after_start | "last_done is after the start date"
  due_too_late     | "the task is next due after the year 9999"
}

// Returns the transmitters, and the tasks of each, in the order that they first appear.
pub fn parse(text: Str, start: Date) -> List<Transmitter> {
  var transmitters = Map<Text, Transmitter>(), seen = Set<(Text, Text)>()
  problems = each_row(text, row => {
    name = cell(row, :transmitter) else fail BadRow.no_transmitter
    task_name = cell(row, :task) else fail BadRow.no_task
    key = unicode.name_key(name)
    if not seen.add((key, unicode.name_key(task_name))) { fail BadRow.repeated }
    edit transmitter = transmitters.get_or_insert(key, Transmitter { name })
    add_task(edit transmitter, task_name, row, start)
  })

  if not problems.is_empty() { fail Refused { problems } }
  transmitters.values()
}

// Goes on past a bad row, so that they can all be corrected at once, but stops at broken CSV.
fn each_row(text: Str, handle: fn(csv.Reader) fails BadRow) -> List<Problem> {
  var problems = List<Problem>()
  {
    var reader = csv.named_reader(text, csv.guess_separator(text))
    reader.rename_columns(name => name.trim().lower_ascii().replace(" ", "_"))
    missing = Column.all.filter(column => not reader.names.has(column.name))
    if not missing.is_empty() {
      names = missing.map(column => column.name).join(", ")
      return [Problem { line: reader.line, message: "the header lacks {names}" }]
    }

    while reader.next() {
      if reader.row.all(value => value.is_blank()) { continue }
      handle(reader) catch bad {
        problems.push(Problem { line: reader.line, message: bad.message })
      }
    }
  } catch e {
    problems.push(Problem { line: e.line, message: "{e.kind.message()}" })
  }

  problems
}

fn add_task(edit transmitter: Transmitter, name: Str, row: csv.Reader, start: Date) {
  (interval_text, condition) = (cell(row, :interval), cell(row, :condition))
  if interval_text is none and condition is none { fail BadRow.no_trigger }

  if interval_text is some(written) {
    interval = Interval.parse(written) else fail BadRow.interval
    minutes = read_minutes(row) else fail BadRow.minutes
    transmitter.tasks.push(Task { name, interval, due: due_date(row, interval, start), minutes })
  }

  if condition is some(trigger) {
    has_interval = interval_text is not none
    transmitter.conditions.push(Condition { task: name, trigger, has_interval })
  }
}

fn read_minutes(row: csv.Reader) -> Minutes? {
  written = try cell(row, :minutes)
  Minutes.of(try written.to_int())
}

fn due_date(row: csv.Reader, interval: Interval, start: Date) -> Date? {
  written = try cell(row, :last_done)
  done = Date.parse(written) else fail BadRow.last_done

  // A mistyped year would otherwise put the task off without anyone noticing.
  if done > start { fail BadRow.done_after_start }
  due = interval.after(done) else fail BadRow.due_too_late
  due
}

// Returns none for a blank cell.
fn cell(row: csv.Reader, column: Column) -> Str? {
  value = unicode.trim(row.get(column.name) else panic("the header has every column"))
  if value.is_empty() { none } else { value }
}
