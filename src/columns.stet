// The task list's six columns, and where its header puts them.
import csv
import unicode
import ./sheet { Line }

pub type Column = transmitter | task | interval | last_done | minutes | condition

pub type Header {
  pub readonly separator: csv.Separator,
  headings: List<Text>,  // These include the ones that are ignored.
  pub readonly typed: ProofOnly<Line>,
}
  claim @headings == @typed.headings() and @typed.names_every_column()

pub data BadColumns { repeated: List<Column>, missing: List<Column> }

pub fn BadColumns.messages(self) -> List<Text> {
  var found = List<Text>()
  if not @repeated.is_empty() { found.push("the header repeats {listed(@repeated)}") }
  if not @missing.is_empty() { found.push("the header lacks {listed(@missing)}") }
  found
}

fn listed(columns: [Column]) -> Text { columns.map(column => column.name).join(", ") }

pub fn Header.new(cells: [Text], separator: csv.Separator) -> Header {
  claim if succeeds { result.typed == Line { cells } }

  headings = cells.map(cell => heading_of(cell))
  (repeated, missing) = (repeated_columns(headings), missing_columns(headings))
  if not repeated.is_empty() or not missing.is_empty() { fail BadColumns { repeated, missing } }
  Header { separator, headings, typed: proof_only(Line { cells }) }
}

pub fn Header.width(self) -> Size { @headings.size }

// Returns the row's cell in this column, without the spaces around it.
pub fn Header.cell_of(self, cells: [Text], column: Column) -> Str {
  at = @headings.find_where(heading => heading == column.name)
    else panic("the header has every column")
  unicode.trim(cells[at])
}

const separators: [csv.Separator; 4] = [',', ';', '\t', '|']

// The headings are known, so they settle this. The rows' free text could mislead a guess.
pub fn separator_of(text: Str) -> csv.Separator {
  separators.min_by(separator => {
    var reader = csv.reader(text, separator)
    _ = reader.next() catch _ { return Column.all.size }
    missing_columns(reader.row.map(cell => heading_of(cell))).size
  }) else panic("there are separators")
}

fn heading_of(cell: Str) -> Text { cell.trim().lower_ascii().replace(" ", "_") }

fn missing_columns(headings: [Text]) -> List<Column> {
  Column.all.filter(column => not headings.has(column.name))
}

fn repeated_columns(headings: [Text]) -> List<Column> {
  Column.all.filter(column => headings.count(heading => heading == column.name) > 1)
}
