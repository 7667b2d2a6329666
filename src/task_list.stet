// Reads the engineers' list of tasks, a CSV file with a row for each.
import csv
import time { Date }
import ./columns { Header }
import ./fleet { Fleet }
import ./quotes { hides_rows, is_wrapped }
import ./row { BadRow, Row, SeenNames }
import ./sheet { Line, Sheet }
import ./task { Transmitter }

pub data Problem { line: Size, message: Text }

// A plan for part of a list would leave work out, so any problem refuses the whole list.
pub data Refused { problems: List<Problem> }

// Every row of the text is accounted for, and nothing else is.
pub spec fn is_read_from(transmitters: [Transmitter], text: Str) -> Bool {
  any found: Sheet {
    found.is_all_of(text) and fleet.accounts_for(transmitters, found.rows())
  }
}

// Returns the transmitters, and the tasks of each, in the order that they first appear. It goes on
// past a bad row, so that they can all be corrected at once, but stops at broken CSV.
pub fn parse(text: Str, start: Date) -> List<Transmitter> {
  claim if succeeds { is_read_from(result, text) }

  separator = columns.separator_of(text)
  var found = Fleet.new(), seen: SeenNames = Set(), problems = List<Problem>()
  spec whole = csv.table_of(csv.without_bom(text, true), separator)
  spec var so_far = Sheet { separator, header: Line { cells: [] }, lines: [] }
  {
    // A named reader won't do. It refuses any repeated heading, and stops at a row of the wrong
    // length.
    var reader = csv.reader(text, separator)
    _ = reader.next()
    (headings, header_line) = (reader.row, reader.line)
    spec so_far = Sheet { separator, header: Line { cells: headings }, lines: [] }
    if hides_rows(headings, separator) { problems.push(problem_at(header_line, :stray_quote)) }
    header = Header.new(headings, separator) catch bad {
      fail Refused {
        problems: bad.messages().map(message => Problem { line: header_line, message }),
      }
    }

    while reader.next() {
      invariant not reader.is_exact() and reader.separator_byte() == separator
      invariant so_far.separator == separator and so_far.header.names_every_column()
      invariant whole == so_far.table() + csv.table_of(reader.remaining(), separator)
      invariant so_far.lines.size + reader.remaining().size <= text.size
      invariant if problems.is_empty() { found.rows == so_far.rows() and so_far.has_whole_rows() }

      spec so_far = Sheet { ..so_far, lines: so_far.lines + [Line { cells: reader.row }] }
      if reader.row.all(value => is_white_space(value)) { continue }
      found.add(Row.under(header, reader.row).checked(edit seen, start)) catch bad {
        problems.push(problem_at(reader.line, bad))
      }
    }

    // If a heading has taken in every row, the header has no true width for `hides_rows` to go by.
    if is_wrapped(headings) and found.is_empty() and problems.is_empty() {
      problems.push(problem_at(header_line, :stray_quote))
    }
  } catch csv.ParseError(e) {
    problems.push(Problem { line: e.line, message: "{e.kind.message()}" })
  }

  if not problems.is_empty() { fail Refused { problems } }
  prove so_far.is_all_of(text)
  found.transmitters()
}

fn problem_at(line: Size, bad: BadRow) -> Problem { Problem { line, message: bad.message } }

// `is_blank` won't do, since it lets zero-width characters through.
fn is_white_space(value: Str) -> Bool { value.chars.all(c => c.is_space()) }
