// Gathers the rows of the task list by transmitter.
import time { Date }
import ./names
import ./row { BadRow, Row }
import ./task { Task, Transmitter }

// Each row belongs to exactly one of the transmitters, which has just what its own rows describe.
pub spec fn accounts_for(transmitters: [Transmitter], rows: [Row]) -> Bool {
  have_different_names(transmitters)
    and (every row in rows {
      row.describes_some_work() and has_transmitter_named(transmitters, row.transmitter)
    })
    and every transmitter in transmitters {
      is_made_of(transmitter, rows_of(rows, key_of(transmitter.name)))
        and transmitter.has_real_names()
        and transmitter.has_real_triggers()
    }
}

pub spec fn have_different_names(transmitters: [Transmitter]) -> Bool {
  every j in 0..transmitters.size {
    every i in 0..j { key_of(transmitters[i].name) != key_of(transmitters[j].name) }
  }
}

pub spec fn has_transmitter_named(transmitters: [Transmitter], name: Str) -> Bool {
  any transmitter in transmitters { key_of(transmitter.name) == key_of(name) }
}

pub spec fn key_of(name: Str) -> [u8] { names.key(name).bytes }

pub spec fn rows_of(rows: [Row], key: [u8]) -> [Row] {
  rows.filter(row => key_of(row.transmitter) == key)
}

// There's a task for each row that has an interval, and a condition for each row that has one.
pub spec fn is_made_of(transmitter: Transmitter, rows: [Row]) -> Bool {
  opaque
  timed = rows.filter(row => row.interval != "")
  conditional = rows.filter(row => row.condition != "")
  transmitter.tasks.size == timed.size
    and (every i, task in transmitter.tasks { timed[i].describes_task(task) })
    and transmitter.conditions.size == conditional.size
    and every i, condition in transmitter.conditions {
      conditional[i].describes_condition(condition)
    }
}

pub type Fleet {
  by_key: Map<Text, Transmitter> = Map(),
  // The keys of each transmitter and task that has been named, even in a row that was refused.
  seen: Set<(Text, Text)> = Set(),
  pub readonly rows: ProofOnly<List<Row>> = proof_only([]),
}
  claim every row in @rows {
    row.describes_some_work() and @by_key.has(names.key(row.transmitter))
  }
  claim every key, transmitter in @by_key {
    key_of(transmitter.name) == key.bytes and is_made_of(transmitter, rows_of(@rows, key.bytes))
  }
  claim every _, transmitter in @by_key {
    transmitter.has_real_names() and transmitter.has_real_triggers()
  }

pub fn Fleet.new() -> Fleet {
  claim result.rows.size == 0

  Fleet {}
}

pub fn Fleet.is_empty(self) -> Bool { @by_key.is_empty() }

pub fn Fleet.add(edit self, row: Row, start: Date) {
  claim if succeeds { @rows == old @rows + [row] }

  (key, task_key) = (names.key(row.transmitter), names.key(row.task))
  if key.is_empty() { fail BadRow.no_transmitter }
  if not names.has_letter_or_digit(row.transmitter) { fail BadRow.transmitter_mark }
  if task_key.is_empty() { fail BadRow.no_task }
  if not names.has_letter_or_digit(row.task) { fail BadRow.task_mark }
  if not @seen.add((key, task_key)) { fail BadRow.repeated }
  if not row.has_trigger() { fail BadRow.no_trigger }

  task: Task? = if row.has_interval() { row.to_task(start) } else { none }

  spec earlier = rows_of(@rows, key.bytes)
  edit transmitter = @by_key.get_or_insert(key, Transmitter { name: row.transmitter })
  add_work(edit transmitter, row, task, proof_only(earlier))
  @rows = proof_only(@rows + [row])
}

fn add_work(
  edit transmitter: Transmitter,
  row: Row,
  take task: Task?,
  earlier: ProofOnly<List<Row>>,
) {
  proved require is_made_of(transmitter, earlier)
  proved require if task is some(timed) {
    row.has_interval() and row.describes_task(timed)
  } else {
    not row.has_interval()
  }

  claim is_made_of(transmitter, earlier + [row]) and transmitter.name == old transmitter.name

  if take task is some(timed) { transmitter.tasks.push(timed) }
  if row.has_condition() { transmitter.conditions.push(row.to_condition()) }
}

// Returns the transmitters, and the tasks of each, in the order that they first appear.
pub fn Fleet.transmitters(self) -> List<Transmitter> {
  claim accounts_for(result, @rows)

  @by_key.values()
}
