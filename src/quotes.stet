// Tells a cell that has several lines from one that stray quotes have made of several rows.
import csv

pub fn is_wrapped(cells: [Text]) -> Bool { cells.any(cell => cell.has('\n')) }

// Two stray quotes, such as ditto or inch marks, are valid CSV, and make one cell of all the rows
// between them. So no two of a row's lines may each have enough separators to be the whole row.
pub fn hides_rows(cells: [Text], separator: csv.Separator) -> Bool {
  if not is_wrapped(cells) { return false }

  // This differs from what's in the file only by its quotes.
  unquoted = cells.join("{Char(separator)}")
  unquoted.lines().count(line => line.split(separator).count() >= cells.size) >= 2
}
