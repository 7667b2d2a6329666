// What the claims take a task list to say. It starts from the csv library's definition of a table,
// and shares no code with task_list.stet, which is proved to agree with it.
import csv
import unicode
import ./row { Row }

pub data Line { cells: List<Text> }
pub data Sheet { separator: csv.Separator, header: Line, lines: List<Line> }

// The sheet has every cell of the text, and no others. It's split by the separator that gives the
// header all its columns.
pub spec fn Sheet.is_all_of(self, text: Str) -> Bool {
  csv.table_of(csv.without_bom(text, true), @separator) == @table()
    and @header.names_every_column()
    and @has_whole_rows()
}

// No row has to be padded or cut to fit the header.
pub spec fn Sheet.has_whole_rows(self) -> Bool {
  every line in @lines { line.is_blank() or line.cells.size == @header.cells.size }
}

// Each is there just once, so there's no doubt which cell is meant.
pub spec fn Line.names_every_column(self) -> Bool {
  every name in ["transmitter", "task", "interval", "last_done", "minutes", "condition"] {
    @headings().count(each => each == name) == 1
  }
}

pub spec fn Sheet.table(self) -> [[[u8]]] { [@header.bytes()] + @lines.map(line => line.bytes()) }

pub spec fn Line.bytes(self) -> [[u8]] { @cells.map(cell => cell.bytes) }

// Only a line of nothing but white space is left out.
pub spec fn Sheet.rows(self) -> [Row] {
  @lines.filter(line => not line.is_blank()).map(line => line.row_under(@header))
}

pub spec fn Line.is_blank(self) -> Bool {
  every cell in @cells {
    every c in cell.chars.remaining() { c.is_space() }
  }
}

pub spec fn Line.row_under(self, header: Line) -> Row {
  Row {
    transmitter: @cell_under(header, "transmitter"),
    task: @cell_under(header, "task"),
    interval: @cell_under(header, "interval"),
    last_done: @cell_under(header, "last_done"),
    minutes: @cell_under(header, "minutes"),
    condition: @cell_under(header, "condition"),
  }
}

pub spec fn Line.cell_under(self, header: Line, name: Str) -> Text {
  at = header.headings().find_where(each => each == name) else return ""
  if at < @cells.size { unicode.trim(@cells[at]) } else { "" }
}

pub spec fn Line.headings(self) -> [Text] {
  @cells.map(heading => heading.trim().lower_ascii().replace(" ", "_"))
}
