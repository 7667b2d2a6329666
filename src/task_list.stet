// Reads the engineers' list of tasks, a CSV file with a row for each.
import csv
import time { Date }
import ./columns { Header }
import ./fleet { Fleet }
import ./quotes
import ./row { BadRow, Row, SeenNames }
import ./sheet { Sheet }
import ./sheet_reader { SheetReader }
import ./task { Transmitter }

pub data Problem { line: Size, message: Text }

// A plan for part of a list would leave work out, so any problem refuses the whole list.
pub data Refused { problems: List<Problem> }

// Every row of the text is accounted for, and nothing else is.
pub spec fn is_read_from(transmitters: [Transmitter], text: Str) -> Bool {
  any found: Sheet {
    found.is_all_of(text) and fleet.accounts_for(transmitters, found.rows())
  }
}

// Returns the transmitters, and the tasks of each, in the order that they first appear. It goes on
// past a bad row, so that they can all be corrected at once, but stops at broken CSV.
pub fn parse(text: Str, start: Date) -> List<Transmitter> {
  claim if succeeds { is_read_from(result, text) }

  separator = columns.separator_of(text)
  var problems = List<Problem>()
  {
    var reader = SheetReader.at_header(text, separator)
    header = read_header(reader, separator, edit problems)
    found = read_rows(edit reader, header, start, edit problems)
    if problems.is_empty() { return found.transmitters() }
  } catch csv.ParseError(e) {
    problems.push(Problem { line: e.line, message: "{e.kind.message()}" })
  }

  fail Refused { problems }
}

// Refuses the list at once if a column is missing or repeated, since no row could then be read.
fn read_header(
  reader: SheetReader,
  separator: csv.Separator,
  edit problems: List<Problem>,
) -> Header {
  claim if succeeds { result.typed.cells == reader.cells() }

  cells = reader.cells()
  header = Header.new(cells, separator) catch bad {
    fail Refused { problems: bad.messages().map(message => problem_at(reader, message)) }
  }

  // If a heading has taken in every row, the header has no true width for `hides_rows` to go by.
  may_hide_every_row = quotes.is_wrapped(cells) and not reader.has_more_rows()
  if may_hide_every_row or quotes.hides_rows(cells, separator) {
    problems.push(problem_at(reader, BadRow.stray_quote.message))
  }

  header
}

// Gathers the good rows, and adds a problem for each bad one.
fn read_rows(
  edit reader: SheetReader,
  header: Header,
  start: Date,
  edit problems: List<Problem>,
) -> Fleet {
  proved require reader.so_far.header == header.typed and reader.so_far.lines.size == 0
  claim if succeeds and problems.is_empty() {
    reader.so_far.is_all_of(old reader.text) and result.rows == reader.so_far.rows()
  }

  var found = Fleet.new(), seen: SeenNames = Set()
  while reader.next() {
    invariant reader.text == old reader.text and reader.so_far.header == header.typed
    invariant if problems.is_empty() {
      found.rows == reader.so_far.rows() and reader.so_far.has_whole_rows()
    }

    if reader.is_at_blank_row() { continue }
    good = Row.under(header, reader.cells()).checked(edit seen, start) catch bad {
      problems.push(problem_at(reader, bad.message))
      continue
    }

    found.add(good)
  }

  found
}

fn problem_at(reader: SheetReader, message: Str) -> Problem {
  Problem { line: reader.line(), message }
}
