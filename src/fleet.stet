// Gathers the rows of the task list by transmitter.
import ./names
import ./row { GoodRow, Row }
import ./task { Transmitter }

// Each row belongs to exactly one of the transmitters, which has just what its own rows describe.
pub spec fn accounts_for(transmitters: [Transmitter], rows: [Row]) -> Bool {
  have_different_names(transmitters)
    and (every row in rows {
      row.describes_some_work() and has_transmitter_named(transmitters, row.transmitter)
    })
    and every transmitter in transmitters {
      is_made_of(transmitter, rows_of(rows, key_of(transmitter.name)))
        and transmitter.has_real_names()
        and transmitter.has_real_triggers()
    }
}

pub spec fn have_different_names(transmitters: [Transmitter]) -> Bool {
  every j in 0..transmitters.size {
    every i in 0..j { key_of(transmitters[i].name) != key_of(transmitters[j].name) }
  }
}

pub spec fn has_transmitter_named(transmitters: [Transmitter], name: Str) -> Bool {
  any transmitter in transmitters { key_of(transmitter.name) == key_of(name) }
}

pub spec fn key_of(name: Str) -> [u8] { names.key(name).bytes }

pub spec fn rows_of(rows: [Row], key: [u8]) -> [Row] {
  rows.filter(row => key_of(row.transmitter) == key)
}

// There's a task for each row that has an interval, and a condition for each row that has one.
pub spec fn is_made_of(transmitter: Transmitter, rows: [Row]) -> Bool {
  opaque
  timed = rows.filter(row => row.interval != "")
  conditional = rows.filter(row => row.condition != "")
  transmitter.tasks.size == timed.size
    and (every i, task in transmitter.tasks { timed[i].describes_task(task) })
    and transmitter.conditions.size == conditional.size
    and every i, condition in transmitter.conditions {
      conditional[i].describes_condition(condition)
    }
}

pub type Fleet {
  by_key: Map<Text, Transmitter> = Map(),
  pub readonly rows: ProofOnly<List<Row>> = proof_only([]),
}
  claim every row in @rows {
    row.describes_some_work() and @by_key.has(names.key(row.transmitter))
  }
  claim every key, transmitter in @by_key {
    key_of(transmitter.name) == key.bytes and is_made_of(transmitter, rows_of(@rows, key.bytes))
  }
  claim every _, transmitter in @by_key {
    transmitter.has_real_names() and transmitter.has_real_triggers()
  }

pub fn Fleet.new() -> Fleet {
  claim result.rows.size == 0

  Fleet {}
}

pub fn Fleet.add(edit self, take good: GoodRow) {
  claim @rows == old @rows + [old good.row]

  key = good.transmitter_key
  spec added = good.row
  spec earlier = rows_of(@rows, key.bytes)
  edit transmitter = @by_key.get_or_insert(key, Transmitter { name: good.row.transmitter })
  add_work(edit transmitter, good, proof_only(earlier))
  @rows = proof_only(@rows + [added])
}

fn add_work(edit transmitter: Transmitter, take good: GoodRow, earlier: ProofOnly<List<Row>>) {
  proved require is_made_of(transmitter, earlier)
  claim is_made_of(transmitter, earlier + [old good.row])
    and transmitter.name == old transmitter.name

  if good.row.has_condition() { transmitter.conditions.push(good.row.to_condition()) }
  if good.into_task() is some(timed) { transmitter.tasks.push(timed) }
}

// Returns the transmitters, and the tasks of each, in the order that they first appear.
pub fn Fleet.transmitters(self) -> List<Transmitter> {
  claim accounts_for(result, @rows)

  @by_key.values()
}
