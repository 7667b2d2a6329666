// Finds where and when to enter the cycle, so that nothing is late and little is done early.
import time
import ./cycle
import ./interval { Unit }
import ./levels { Levels, is_cheaper }
import ./slots { Slot, VisitDay }

// What one level's own tasks carry over: the last slot for its first service, and their labor.
pub data Need { deadline: Slot, minutes: F64 }

// The very first visit: its number in the cycle, and when it is.
pub data Entry { visit: Size, slot: Slot }

// Returns the slots from this visit until the level first comes round.
pub fn delay(levels: Levels, unit: Unit, level: Size, visit: Size) -> Int {
  require level < levels.intervals.size
  claim 0 <= result < levels.intervals[level] * slots.per(unit)

  cycle.visits_until(levels, level, visit) * levels.intervals[0] * slots.per(unit)
}

// There's a need for each level. Of equally good entries, this returns the lowest visit number.
// If there's a `day`, it only considers entries on that day of a month.
pub fn choose(
  levels: Levels,
  unit: Unit,
  needs: [Need],
  start: Slot,
  day: VisitDay? = none,
) -> Entry {
  require needs.size == levels.intervals.size
  require day is none or unit is :months
  require every need in needs { last_allowed(need.deadline, day) >= start }
  require slots.is_in_calendar(start, unit),
    every need in needs { slots.is_in_calendar(need.deadline, unit) }
  claim never panics
  claim 1 <= result.visit <= cycle.length(levels)
  claim result.slot >= start and is_in_time(levels, unit, needs, result.visit, result.slot)
  claim if day is some(named) { result.slot % slots.per(:months) + 1 == named }

  // The last visit of the cycle does every level at once, so some entry is always in time.
  prove every level in 0..needs.size { delay(levels, unit, level, cycle.length(levels)) == 0 } by {
    cycle.ends_with_every_level(levels, level)
  }

  var best: (Entry, F64)? = none
  for visit in 1..cycle.length(levels) + 1 {
    invariant visit <= cycle.length(levels) or best is not none

    slot = last_allowed(latest_slot(levels, unit, needs, visit), day)
    if slot < start { continue }
    entry = Entry { visit, slot }
    cost = early_labor(levels, unit, needs, entry)
    if best is some((_, least)) and not is_cheaper(cost, least) { continue }
    best = (entry, cost)
  }

  (entry, _) = best else panic("the largest service does everything at once, so it's in time")
  entry
}

pub spec fn is_in_time(levels: Levels, unit: Unit, needs: [Need], visit: Size, slot: Int) -> Bool {
  needs.size == levels.intervals.size
    and every level, need in needs { slot + delay(levels, unit, level, visit) <= need.deadline }
}

// Returns the last slot in which the cycle could begin with this visit.
fn latest_slot(levels: Levels, unit: Unit, needs: [Need], visit: Size) -> Int {
  require needs.size == levels.intervals.size
  claim is_in_time(levels, unit, needs, visit, result)
  claim any level in 0..needs.size {
    result + delay(levels, unit, level, visit) == needs[level].deadline
  }

  var slot: Int = needs[0].deadline
  for level, need in needs {
    slot = min(slot, need.deadline - delay(levels, unit, level, visit))
  }

  slot
}

fn last_allowed(slot: Int, day: VisitDay?) -> Int {
  if day is some(named) { slots.back_to_day(slot, named) } else { slot }
}

// Work that's done early by a part of its interval costs that part of its labor again. The result
// is only for comparing entries, since its scale depends on the unit.
fn early_labor(levels: Levels, unit: Unit, needs: [Need], entry: Entry) -> F64 {
  proved require is_in_time(levels, unit, needs, entry.visit, entry.slot)
  proved require slots.is_in_calendar(entry.slot, unit)
    and every need in needs { slots.is_in_calendar(need.deadline, unit) }
  claim never panics

  var labor = 0.0
  for level, need in needs {
    first = slots.date_of(entry.slot + delay(levels, unit, level, entry.visit), unit)
    days_early = time.days_between(first, slots.date_of(need.deadline, unit))
    labor += need.minutes * F64(days_early) / F64(levels.intervals[level])
  }

  labor
}
