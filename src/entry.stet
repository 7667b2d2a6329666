// Finds where and when to enter the cycle, so that nothing is late and little is done early.
import time { DayNumber }
import ./cycle
import ./levels { Levels, is_cheaper }

// What one level's own tasks carry over: the last day for its first service, and their labor.
pub data Need { deadline: DayNumber, minutes: F64 }

// The very first visit: its number in the cycle, and its day.
pub data Entry { visit: Size, day: DayNumber }

// Returns the days from this visit until the level first comes round.
pub fn delay(levels: Levels, level: Size, visit: Size) -> Int {
  require level < levels.intervals.size
  claim 0 <= result < levels.intervals[level]

  cycle.visits_until(levels, level, visit) * levels.intervals[0]
}

// There's a need for each level. Of equally good entries, this returns the lowest visit number.
pub fn choose(levels: Levels, needs: [Need], start: DayNumber) -> Entry {
  require needs.size == levels.intervals.size
  require every need in needs { need.deadline >= start }
  claim 1 <= result.visit <= cycle.length(levels)
  claim result.day >= start and is_in_time(levels, needs, result.visit, result.day)

  var best: (Entry, F64)? = none
  for visit in 1..=cycle.length(levels) {
    day = latest_day(levels, needs, visit)
    if day < start { continue }
    entry = Entry { visit, day }
    cost = early_labor(levels, needs, entry)
    if best is some((_, least)) and not is_cheaper(cost, least) { continue }
    best = (entry, cost)
  }

  (entry, _) = best else panic("the largest service does everything at once, so it's in time")
  entry
}

pub spec fn is_in_time(levels: Levels, needs: [Need], visit: Size, day: Int) -> Bool {
  needs.size == levels.intervals.size
    and every level, need in needs { day + delay(levels, level, visit) <= need.deadline }
}

// Returns the last day on which the cycle could begin with this visit.
fn latest_day(levels: Levels, needs: [Need], visit: Size) -> Int {
  require needs.size == levels.intervals.size
  claim is_in_time(levels, needs, visit, result)

  var day: Int = needs[0].deadline
  for level, need in needs { day = min(day, need.deadline - delay(levels, level, visit)) }
  day
}

// Work that's done early by a part of its interval costs that part of its labor again.
fn early_labor(levels: Levels, needs: [Need], entry: Entry) -> F64 {
  var minutes = 0.0
  for level, need in needs {
    days_early = need.deadline - entry.day - delay(levels, level, entry.visit)
    minutes += need.minutes * F64(days_early) / F64(levels.intervals[level])
  }

  minutes
}
