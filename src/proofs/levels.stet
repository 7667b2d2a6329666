part of levels

spec fn is_longest(work: [Work], interval: Int) -> Bool {
  (any item in work { item.interval == interval })
    and every item in work { item.interval <= interval }
}

spec fn has_work_between(work: [Work], from: Int, to: Int) -> Bool {
  any item in work { from <= item.interval < to }
}

// The counts differ if some work falls between an interval and its multiple.
spec fn leave_no_level_empty(factors: [Factor?], totals: [Total]) -> Bool {
  factors.size == totals.size and every interval, entry in factors {
    if entry is some(factor) {
      interval * factor < totals.size and totals[interval * factor].count != totals[interval].count
    }
  }
}

// Each factor leads to an interval that the search has, and leaves some work for the level below.
spec fn are_sound(factors: [Factor?], work: [Work]) -> Bool {
  every interval, entry in factors {
    if entry is some(factor) {
      interval * factor < factors.size and has_work_between(work, interval, interval * factor)
    }
  }
}

pub proof fn nests_all_the_way(levels: Levels, smaller: Size, larger: Size) {
  require smaller <= larger < levels.intervals.size
  claim levels.intervals[larger] % levels.intervals[smaller] == 0
  claim smaller == larger or levels.intervals[smaller] < levels.intervals[larger]

  if smaller == larger { return }
  nests_all_the_way(levels, smaller, larger - 1)
}

pub proof fn is_the_largest(levels: Levels, level: Size, interval: Int) {
  require levels.is_level_for(level, interval)
  claim every other in levels.intervals { other <= levels.intervals[level] or other > interval }

  prove every lower in 0..level { levels.intervals[lower] < levels.intervals[level] }
}
