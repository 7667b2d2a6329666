// Goes through the task list's CSV rows, and keeps track for the proofs of all that it has read.
import csv
import ./sheet { Line, Sheet }

pub type SheetReader {
  reader: csv.Reader,
  pub readonly text: ProofOnly<Text>,
  pub readonly so_far: ProofOnly<Sheet>,
}
  claim not @reader.is_exact() and @reader.separator_byte() == @so_far.separator
  // What's been read and what's left make up the text, unless it's broken or has no header.
  claim if not @reader.has_failed() and @so_far.header.cells.size > 0 {
    csv.table_of(csv.without_bom(@text, true), @so_far.separator)
      == @so_far.table() + csv.table_of(@reader.remaining(), @so_far.separator)
  }
  // Each row takes a byte of the text at least, so they all fit in a list.
  claim @reader.has_failed() or @so_far.lines.size + @reader.remaining().size <= Size.max_items()

pub fn SheetReader.at_header(text: Str, separator: csv.Separator) -> SheetReader {
  claim if succeeds {
    result.text == text
      and result.so_far.lines.size == 0
      and result.so_far.header.cells == result.cells()
  }

  // A named reader won't do. It refuses any repeated heading, and stops at a row of the wrong
  // length.
  var reader = csv.reader(text, separator)
  _ = reader.next()
  spec so_far = Sheet { separator, header: Line { cells: reader.row }, lines: [] }
  SheetReader { reader, text: proof_only(text), so_far: proof_only(so_far) }
}

pub fn SheetReader.cells(self) -> [Text] { @reader.row }

// Returns the number of the line on which the current row starts.
pub fn SheetReader.line(self) -> Size { @reader.line }

// `Str.is_blank` won't do, since it lets zero-width characters through.
pub fn SheetReader.is_at_blank_row(self) -> Bool {
  claim result == Line { cells: @cells() }.is_blank()

  @cells().all(cell => cell.chars.all(c => c.is_space()))
}

// Moves on to the next row, or returns false if there's none.
pub fn SheetReader.next(edit self) -> Bool {
  claim @text == old @text and @so_far.header == old @so_far.header
  claim if succeeds and result {
    @so_far.lines == old @so_far.lines + [Line { cells: @cells() }]
  }

  claim if succeeds and not result {
    @so_far.lines == old @so_far.lines
      and if @so_far.header.names_every_column() and @so_far.has_whole_rows() {
        @so_far.is_all_of(@text)
      }
  }

  if not @reader.next() { return false }
  @so_far = proof_only(Sheet { ..@so_far, lines: @so_far.lines + [Line { cells: @reader.row }] })
  true
}

// Looks ahead for anything but blank rows. Broken CSV counts as a row.
pub fn SheetReader.has_more_rows(self) -> Bool {
  var ahead = copy self
  while (ahead.next() catch _ { return true }) {
    if not ahead.is_at_blank_row() { return true }
  }

  false
}
