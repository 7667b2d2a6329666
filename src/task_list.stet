// Reads the engineers' list of tasks, a CSV file with a row for each.
import csv
import time { Date }
import unicode
import ./fleet { Fleet }
import ./row { BadRow, Row, SeenNames }
import ./sheet { Line, Sheet }
import ./task { Transmitter }

pub data Problem { line: Size, message: Text }

// A plan for part of a list would leave work out, so any problem refuses the whole list.
pub data Refused { problems: List<Problem> }

type Column = transmitter | task | interval | last_done | minutes | condition

// Every row of the text is accounted for, and nothing else is.
pub spec fn is_read_from(transmitters: [Transmitter], text: Str) -> Bool {
  any found: Sheet {
    found.is_all_of(text) and fleet.accounts_for(transmitters, found.rows())
  }
}

// Returns the transmitters, and the tasks of each, in the order that they first appear. It goes on
// past a bad row, so that they can all be corrected at once, but stops at broken CSV.
pub fn parse(text: Str, start: Date) -> List<Transmitter> {
  claim if succeeds { is_read_from(result, text) }

  separator = separator_of(text)
  var found = Fleet.new(), seen: SeenNames = Set(), problems = List<Problem>()
  spec whole = csv.table_of(csv.without_bom(text, true), separator)
  spec var so_far = Sheet { separator, header: Line { cells: [] }, lines: [] }
  {
    // A named reader won't do. It refuses any repeated heading, and stops at a row of the wrong
    // length.
    var reader = csv.reader(text, separator)
    _ = reader.next()
    (headings, header_line) = (reader.row, reader.line)
    spec so_far = Sheet { separator, header: Line { cells: headings }, lines: [] }
    if hides_rows(headings, separator) { problems.push(problem_at(header_line, :stray_quote)) }
    columns = name_columns(headings, header_line)

    while reader.next() {
      invariant not reader.is_exact() and reader.separator_byte() == separator
      invariant so_far.separator == separator and so_far.header.names_every_column()
      invariant whole == so_far.table() + csv.table_of(reader.remaining(), separator)
      invariant so_far.lines.size + reader.remaining().size <= text.size
      invariant if problems.is_empty() { found.rows == so_far.rows() and so_far.has_whole_rows() }

      spec so_far = Sheet { ..so_far, lines: so_far.lines + [Line { cells: reader.row }] }
      if reader.row.all(value => is_white_space(value)) { continue }
      if reader.row.size != columns.size {
        problems.push(problem_at(reader.line, :wrong_length))
        continue
      }

      if hides_rows(reader.row, separator) {
        problems.push(problem_at(reader.line, :stray_quote))
        continue
      }

      found.add(
        row_of(reader.row, columns, proof_only(so_far.header)).checked(edit seen, start)
      ) catch bad {
        problems.push(problem_at(reader.line, bad))
      }
    }

    // If a heading has taken in every row, the header has no true width for `hides_rows` to go by.
    if is_wrapped(headings) and found.is_empty() and problems.is_empty() {
      problems.push(problem_at(header_line, :stray_quote))
    }
  } catch csv.ParseError(e) {
    problems.push(Problem { line: e.line, message: "{e.kind.message()}" })
  }

  if not problems.is_empty() { fail Refused { problems } }
  prove so_far.is_all_of(text)
  found.transmitters()
}

fn problem_at(line: Size, bad: BadRow) -> Problem { Problem { line, message: bad.message } }

// `is_blank` won't do, since it lets zero-width characters through.
fn is_white_space(value: Str) -> Bool { value.chars.all(c => c.is_space()) }

// Two stray quotes, such as ditto or inch marks, are valid CSV, and make one cell of all the rows
// between them. So no two of a row's lines may each have enough separators to be the whole row.
fn hides_rows(cells: [Text], separator: csv.Separator) -> Bool {
  if not is_wrapped(cells) { return false }

  // This differs from what's in the file only by its quotes.
  unquoted = cells.join("{Char(separator)}")
  unquoted.lines().count(line => line.split(separator).count() >= cells.size) >= 2
}

fn is_wrapped(cells: [Text]) -> Bool { cells.any(value => value.has('\n')) }

const separators: [csv.Separator; 4] = [',', ';', '\t', '|']

// The headings are known, so they settle this. The rows' free text could mislead a guess.
fn separator_of(text: Str) -> csv.Separator {
  separators.min_by(separator => {
    var reader = csv.reader(text, separator)
    _ = reader.next() catch _ { return Column.all.size }
    missing_columns(reader.row.map(heading => column_name(heading))).size
  }) else panic("there are separators")
}

fn column_name(heading: Str) -> Text { heading.trim().lower_ascii().replace(" ", "_") }

fn missing_columns(names: [Text]) -> List<Column> {
  Column.all.filter(column => not names.has(column.name))
}

fn repeated_columns(names: [Text]) -> List<Column> {
  Column.all.filter(column => names.count(name => name == column.name) > 1)
}

// Refuses the list if a column is missing or repeated, since no row could then be read.
fn name_columns(headings: [Text], line: Size) -> List<Text> {
  claim if succeeds {
    result == Line { cells: headings }.column_names()
      and Line { cells: headings }.names_every_column()
  }

  names = headings.map(heading => column_name(heading))
  (repeated, missing) = (repeated_columns(names), missing_columns(names))
  var problems = List<Problem>()
  if not repeated.is_empty() { problems.push(header_problem(line, "repeats", repeated)) }
  if not missing.is_empty() { problems.push(header_problem(line, "lacks", missing)) }
  if not problems.is_empty() { fail Refused { problems } }
  names
}

fn header_problem(line: Size, verb: Str, columns: [Column]) -> Problem {
  Problem { line, message: "the header {verb} {columns.map(column => column.name).join(", ")}" }
}

fn row_of(cells: [Text], columns: [Text], header: ProofOnly<Line>) -> Row {
  proved require columns == header.column_names() and cells.size == columns.size
  claim result == Line { cells }.row_under(header)

  Row {
    transmitter: cell(cells, columns, :transmitter),
    task: cell(cells, columns, :task),
    interval: cell(cells, columns, :interval),
    last_done: cell(cells, columns, :last_done),
    minutes: cell(cells, columns, :minutes),
    condition: cell(cells, columns, :condition),
  }
}

fn cell(cells: [Text], columns: [Text], column: Column) -> Str {
  at = columns.find_where(name => name == column.name) else panic("the header has every column")
  unicode.trim(cells[at])
}
