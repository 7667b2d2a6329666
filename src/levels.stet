// Chooses the intervals of one transmitter's levels. Every count here is in the same unit.
part proofs/levels

import ./interval { Count, max_days }

pub type Minutes = Int where it >= 1
pub type LevelLimit = Int where it >= 1

// Work that has to be done at least once in every `interval`.
pub data Work { interval: Count, minutes: Minutes }

// Level 0 is the smallest service, which is part of every visit.
pub type Levels { pub readonly intervals: List<Count> }
  claim @intervals.size >= 1
  // Each level's interval is an exact whole multiple of the level below.
  claim every i in 1..@intervals.size {
    @intervals[i] > @intervals[i - 1] and @intervals[i] % @intervals[i - 1] == 0
  }

pub fn Levels.new(smallest: Count) -> Levels { Levels { intervals: [smallest] } }

// Adds a largest level, or returns false if it isn't a longer, whole multiple of the one below.
pub fn Levels.add(edit self, interval: Count) -> Bool {
  below = @intervals[@intervals.size - 1]
  if interval <= below or interval % below != 0 { return false }
  @intervals.push(interval)
  true
}

// Returns the largest service that comes round at least once in every `interval`.
pub fn Levels.level_for(self, interval: Count) -> Size {
  require @intervals[0] <= interval
  claim result < @intervals.size and @intervals[result] <= interval
  claim every higher in result + 1..@intervals.size { @intervals[higher] > interval }

  @intervals.find_last_where(count => count <= interval) else panic("level 0 is often enough")
}

pub spec fn Levels.is_level_for(self, level: Int, interval: Int) -> Bool {
  0 <= level < @intervals.size
    and @intervals[level] <= interval
    and (level == @intervals.size - 1 or interval < @intervals[level + 1])
}

// Returns just the levels that have some work of their own, so that no visit is empty.
pub fn Levels.used_by(self, work: [Work]) -> Levels {
  require work.size >= 1, every item in work { @intervals[0] <= item.interval }
  claim never panics
  claim result.intervals.size <= @intervals.size
  claim every interval in result.intervals { @intervals.has(interval) }

  // Each item keeps the level that it had.
  claim every item in work { result.intervals.has(@intervals[@level_for(item.interval)]) }
  claim every item in work { result.intervals[0] <= item.interval }

  // No level is empty.
  claim every level in 0..result.intervals.size {
    any item in work { result.is_level_for(level, item.interval) }
  }

  var intervals = List<Count>()
  for level, interval in @intervals {
    invariant every kept in intervals {
      any below in 0..level {
        kept == @intervals[below] and any item in work { @level_for(item.interval) == below }
      }
    }

    invariant every item in work {
      if @level_for(item.interval) < level { intervals.has(@intervals[@level_for(item.interval)]) }
    }

    prove every below in 0..level {
      @intervals[below] < interval and interval % @intervals[below] == 0
    } by {
      nests_all_the_way(self, below, level)
    }

    if work.any(item => @level_for(item.interval) == level) { intervals.push(interval) }
  }

  Levels { intervals }
}

// Returns the levels that take the least labor in the long run. Of equally good ones, it returns
// those with the fewest visits.
pub fn choose(work: [Work], max_levels: LevelLimit) -> Levels {
  require work.size >= 1
  claim never panics
  claim result.intervals.size <= max_levels
  claim every item in work { result.intervals[0] <= item.interval }

  // No level is empty.
  claim every level in 0..result.intervals.size {
    any item in work { result.is_level_for(level, item.interval) }
  }

  shortest = work.min_by(item => item.interval) else panic("there is some work")
  search = Search.run(work, max_levels)

  var base = shortest.interval
  for shorter in reverse 1..shortest.interval {
    if is_cheaper(search.costs[shorter], search.costs[base]) { base = shorter }
  }

  var intervals: List<Count> = [base]
  for factors in reverse search.factors {
    top = intervals[intervals.size - 1]
    factor = factors[top] else break
    intervals.push(top * factor)
  }

  Levels { intervals }
}

// Compares two amounts of labor, and treats a difference that's only rounding as a tie.
pub fn is_cheaper(cost: F64, other: F64) -> Bool { cost < other * (1.0 - 1e-12) }

type Factor = u32 where it >= 2

// Once a level's interval is fixed, the best levels above it don't depend on those below. So the
// search finds them for every possible interval, which is the index of these lists, and allows one
// more level in each round.
type Search {
  // The least minutes per unit of time for the work of a level and of those above it.
  costs: List<F64>,
  // For each round, what to multiply the interval by for the next level, if there should be one.
  factors: List<List<Factor?>>,
}

fn Search.run(work: [Work], max_levels: LevelLimit) -> Search {
  require work.size >= 1
  claim never panics
  claim result.factors.size < max_levels
  claim is_longest(work, result.costs.size - 1)
  claim every factors in result.factors {
    are_sound(factors, work) and factors.size == result.costs.size
  }

  totals = totals_by_interval(work)
  var costs = List.filled_by(totals.size, interval => totals[interval].minutes / F64(interval))
  var rounds = List<List<Factor?>>()
  while rounds.size + 1 < max_levels {
    factors = allow_another_level(edit costs, totals) else break
    rounds.push(factors)
  }

  Search { costs, factors: rounds }
}

// Lowers the costs, and returns the factors that achieve them, or none if nothing got cheaper.
fn allow_another_level(edit costs: List<F64>, totals: [Total]) -> List<Factor?>? {
  require 1 <= totals.size <= max_days + 1 and costs.size == totals.size
  claim never panics
  claim costs.size == totals.size
  claim if result is some(found) { leave_no_level_empty(found, totals) }

  longest = totals.size - 1
  var factors = List<Factor?>.filled(totals.size, none), has_improved = false

  // This goes upward, so that the costs of the multiples are still those of the round before.
  for interval in 1..=longest / 2 {
    here = totals[interval]
    var best = here.minutes / F64(interval)
    for factor in 2..=longest / interval {
      above = totals[interval * factor]
      if above.count == here.count { continue }  // This level would have no task of its own.
      cost = (here.minutes - above.minutes) / F64(interval) + costs[interval * factor]
      if is_cheaper(cost, best) {
        best = cost
        factors[interval] = u32(factor)
      }
    }

    if is_cheaper(best, costs[interval]) { has_improved = true }
    costs[interval] = best
  }

  if has_improved { factors } else { none }
}

data Total { count: Int = 0, minutes: F64 = 0.0 }

// For each interval up to the longest, adds up the work that can wait that long.
fn totals_by_interval(work: [Work]) -> List<Total> {
  require work.size >= 1
  claim never panics
  claim is_longest(work, result.size - 1)
  claim every interval, total in result {
    total.count == work.count(item => item.interval >= interval)
  }

  longest = work.max_by(item => item.interval) else panic("there is some work")
  var totals = List.filled(longest.interval + 1, Total {})
  for at, item in work {
    invariant totals.size == longest.interval + 1
    invariant every i, total in totals {
      total.count == work[..at].count(each => each.interval == i)
    }

    totals[item.interval].count += 1
    totals[item.interval].minutes += F64(item.minutes)
  }

  for interval in reverse 0..longest.interval {
    invariant totals.size == longest.interval + 1
    invariant every i, total in totals {
      total.count
        == if i < interval {
          work.count(item => item.interval == i)
        } else {
          work.count(item => item.interval >= i)
        }
    }

    totals[interval].count += totals[interval + 1].count
    totals[interval].minutes += totals[interval + 1].minutes
  }

  totals
}
