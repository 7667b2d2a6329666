// Writes the plans as CSV for the new system to import, with a row for each planned task.
import csv
import time { Date }
import ./conversion { Conversion }
import ./interval { Unit }
import ./plan { Placement, Plan }

data Row {
  transmitter: Text,
  start_date: Date,
  start_visit: Int,
  cycle_length: Int,
  level: Int,
  interval: Int,
  unit: Unit,
  first_date: Date,
  task: Text,
  minutes: Int,
}

Row is csv.Csv

pub fn text(conversions: [Conversion]) -> Text {
  var writer = csv.Writer.for_programs(',', line_ending: :lf)
  writer.write_header<Row>()
  for converted in conversions {
    made = converted.plan else continue
    for placed in made.placements.sorted_by(placed => placed.level) {
      writer.write_record(row(converted.name, made, placed)) catch _ {
        panic("every field of a row fits in a cell")
      }
    }
  }

  writer.take_text()
}

fn row(transmitter: Str, made: Plan, placed: Placement) -> Row {
  service = made.services[placed.level]
  Row {
    transmitter,
    start_date: made.services[0].first_date,
    start_visit: made.services[0].first_visit,
    cycle_length: made.cycle_length,
    level: placed.level + 1,
    interval: service.interval.count,
    unit: service.interval.unit,
    first_date: service.first_date,
    task: placed.task.name,
    minutes: placed.task.minutes,
  }
}
