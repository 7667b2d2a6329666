// Reads the engineers' list of tasks, a CSV file with a row for each.
import csv
import time { Date }
import unicode
import ./fleet { Fleet }
import ./row { BadRow, Row }
import ./task { Transmitter }

pub data Problem { line: Size, message: Text }

// A plan for part of a list would leave work out, so any problem refuses the whole list.
pub data Refused { problems: List<Problem> }

type Column = transmitter | task | interval | last_done | minutes | condition

// Returns the transmitters, and the tasks of each, in the order that they first appear.
pub fn parse(text: Str, start: Date) -> List<Transmitter> {
  var found = Fleet.new()
  problems = each_row(text, row => found.add(row, start))
  if not problems.is_empty() { fail Refused { problems } }
  found.transmitters()
}

// Goes on past a bad row, so that they can all be corrected at once, but stops at broken CSV.
fn each_row(text: Str, handle: fn(Row) fails BadRow) -> List<Problem> {
  var problems = List<Problem>()
  {
    var reader = csv.named_reader(text, csv.guess_separator(text))
    reader.rename_columns(name => name.trim().lower_ascii().replace(" ", "_"))
    missing = Column.all.filter(column => not reader.names.has(column.name))
    if not missing.is_empty() {
      names = missing.map(column => column.name).join(", ")
      return [Problem { line: reader.line, message: "the header lacks {names}" }]
    }

    while reader.next() {
      if reader.row.all(value => value.is_blank()) { continue }
      handle(current_row(reader)) catch bad {
        problems.push(Problem { line: reader.line, message: bad.message })
      }
    }
  } catch e {
    problems.push(Problem { line: e.line, message: "{e.kind.message()}" })
  }

  problems
}

fn current_row(reader: csv.Reader) -> Row {
  Row {
    transmitter: cell(reader, :transmitter),
    task: cell(reader, :task),
    interval: cell(reader, :interval),
    last_done: cell(reader, :last_done),
    minutes: cell(reader, :minutes),
    condition: cell(reader, :condition),
  }
}

fn cell(reader: csv.Reader, column: Column) -> Str {
  unicode.trim(reader.get(column.name) else panic("the header has every column"))
}
