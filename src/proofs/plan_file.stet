part of plan_file

spec fn has_written(writer: csv.Writer, rows: [List<Text>]) -> Bool {
  opaque
  not writer.escapes_formulas()
    and writer.separator_byte() == ','
    and csv.has_valid_row_sizes(rows)
    and csv.is_written_table(writer.pending_text(), rows, ',', false)
}

proof fn reads_back(file: [u8], rows: [List<Text>]) {
  require csv.has_valid_row_sizes(rows), csv.is_written_table(file, rows, ',', false)
  claim csv.is_table(file, ',', system.no_limit) and csv.table_of(file, ',') == rows.map(bytes_of)

  csv.written_table_reads_back(file, rows, ',', false)
}

proof fn in_level_order(converted: Conversion, made: Plan, placements: [Placement]) {
  require converted.plan == made
  require placements.sorted((a, b) => a.level < b.level),
    keeps_ties(placements, made.placements, (a, b) => a.level < b.level)
  claim rows_for(converted) == placements.map(each => cells_for(converted.name, made, each))

  stable_sorts_agree(
    placements,
    made.placements.sorted_by(placed => placed.level),
    made.placements,
    (a, b) => a.level < b.level,
  )
}
