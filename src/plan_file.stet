// Writes the plans as CSV for the new system to import, with a row for each planned task.
part proofs/plan_file

import csv
import system
import time
import ./conversion { Conversion }
import ./plan { Placement, Plan }

const header: List<Text> = [
  "transmitter", "start_date", "start_visit", "cycle_length", "level", "interval", "unit",
  "first_date", "task", "minutes",
]

// Read as CSV, the file has the header, then the rows of each transmitter, and nothing else.
pub spec fn holds_the_plans(file: [u8], conversions: [Conversion]) -> Bool {
  csv.is_table(file, ',', system.no_limit)
    and csv.table_of(file, ',')
      == [headings()] + conversions.flat_map(converted => rows_for(converted))
}

// The claim has its own copy of the header, so that it notices a column that's mislabeled.
pub spec fn headings() -> [[u8]] {
  bytes_of([
    "transmitter", "start_date", "start_visit", "cycle_length", "level", "interval", "unit",
    "first_date", "task", "minutes",
  ])
}

// Each task has one row, and the smaller services come first.
pub spec fn rows_for(converted: Conversion) -> [[[u8]]] {
  made = converted.plan else return []
  made.placements
    .sorted_by(placed => placed.level)
    .map(placed => cells_for(converted.name, made, placed))
}

pub spec fn cells_for(transmitter: Str, made: Plan, placed: Placement) -> [[u8]] {
  smallest = made.services.first() else return []
  service = made.services.get(placed.level) else return []
  [
    transmitter.bytes,
    time.date_text(smallest.first_date),
    signed_decimal(smallest.first_visit),
    signed_decimal(made.cycle_length),
    signed_decimal(service.number),
    signed_decimal(service.interval.count),
    if service.interval.unit is :days { "days".bytes } else { "months".bytes },
    time.date_text(service.first_date),
    placed.task.name.bytes,
    signed_decimal(placed.task.minutes),
  ]
}

pub spec fn bytes_of(cells: [Text]) -> [[u8]] { cells.map(cell => cell.bytes) }

pub fn text(conversions: [Conversion]) -> Text {
  claim holds_the_plans(result, conversions)

  var writer = csv.Writer.for_programs(',', line_ending: :lf)
  spec var written: [List<Text>] = []
  write(edit writer, header, proof_only(written))
  spec written = [header]
  for at, converted in conversions {
    invariant written.map(bytes_of)
      == [headings()] + conversions[..at].flat_map(each => rows_for(each))

    made = converted.plan else continue
    placements = made.placements.sorted_by(placed => placed.level)
    spec earlier = written.map(bytes_of)
    for i, placed in placements {
      invariant written.map(bytes_of)
        == earlier + placements[..i].map(each => cells_for(converted.name, made, each))

      cells = row(converted.name, made, placed)
      write(edit writer, cells, proof_only(written))
      spec written = written + [cells]
    }

    proof in_level_order(converted, made, placements)
  }

  proof reads_back(writer.pending_text(), written)
  writer.take_text()
}

fn write(edit writer: csv.Writer, cells: [Text], written: ProofOnly<List<List<Text>>>) {
  proved require has_written(writer, written) and cells.size == header.size
  claim has_written(writer, written + [cells])

  spec before = writer.pending_text()
  writer.write_row(cells)
  proof csv.written_table_grows(
    writer.pending_text(),
    before,
    written + [cells],
    written.size,
    writer,
  )
}

fn row(transmitter: Str, made: Plan, placed: Placement) -> List<Text> {
  claim bytes_of(result) == cells_for(transmitter, made, placed) and result.size == header.size

  (start, service) = (made.services[0], made.services[placed.level])
  [
    transmitter,
    "{start.first_date}",
    "{start.first_visit}",
    "{made.cycle_length}",
    "{service.number}",
    "{service.interval.count}",
    service.interval.unit.name,
    "{service.first_date}",
    placed.task.name,
    "{placed.task.minutes}",
  ]
}
