// Reads the engineers' list of tasks, a CSV file with a row for each.
import csv
import time { Date }
import unicode
import ./row { BadRow, Row }
import ./task { Condition, Transmitter }

pub data Problem { line: Size, message: Text }

// A plan for part of a list would leave work out, so any problem refuses the whole list.
pub data Refused { problems: List<Problem> }

type Column = transmitter | task | interval | last_done | minutes | condition

// Returns the transmitters, and the tasks of each, in the order that they first appear.
pub fn parse(text: Str, start: Date) -> List<Transmitter> {
  var transmitters = Map<Text, Transmitter>(), seen = Set<(Text, Text)>()
  problems = each_row(text, row => {
    if row.transmitter.is_empty() { fail BadRow.no_transmitter }
    if row.task.is_empty() { fail BadRow.no_task }
    key = unicode.name_key(row.transmitter)
    if not seen.add((key, unicode.name_key(row.task))) { fail BadRow.repeated }
    edit transmitter = transmitters.get_or_insert(key, Transmitter { name: row.transmitter })
    add_task(edit transmitter, row, start)
  })

  if not problems.is_empty() { fail Refused { problems } }
  transmitters.values()
}

// Goes on past a bad row, so that they can all be corrected at once, but stops at broken CSV.
fn each_row(text: Str, handle: fn(Row) fails BadRow) -> List<Problem> {
  var problems = List<Problem>()
  {
    var reader = csv.named_reader(text, csv.guess_separator(text))
    reader.rename_columns(name => name.trim().lower_ascii().replace(" ", "_"))
    missing = Column.all.filter(column => not reader.names.has(column.name))
    if not missing.is_empty() {
      names = missing.map(column => column.name).join(", ")
      return [Problem { line: reader.line, message: "the header lacks {names}" }]
    }

    while reader.next() {
      if reader.row.all(value => value.is_blank()) { continue }
      handle(current_row(reader)) catch bad {
        problems.push(Problem { line: reader.line, message: bad.message })
      }
    }
  } catch e {
    problems.push(Problem { line: e.line, message: "{e.kind.message()}" })
  }

  problems
}

fn add_task(edit transmitter: Transmitter, row: Row, start: Date) {
  if not row.has_interval() and not row.has_condition() { fail BadRow.no_trigger }
  if row.has_interval() { transmitter.tasks.push(row.to_task(start)) }
  if row.has_condition() {
    transmitter.conditions.push(Condition {
      task: row.task,
      trigger: row.condition,
      has_interval: row.has_interval(),
    })
  }
}

fn current_row(reader: csv.Reader) -> Row {
  Row {
    transmitter: cell(reader, :transmitter),
    task: cell(reader, :task),
    interval: cell(reader, :interval),
    last_done: cell(reader, :last_done),
    minutes: cell(reader, :minutes),
    condition: cell(reader, :condition),
  }
}

fn cell(reader: csv.Reader, column: Column) -> Str {
  unicode.trim(reader.get(column.name) else panic("the header has every column"))
}
