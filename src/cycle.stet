// The cycle of visits that a set of levels makes. Its visits are numbered from 1, and the last is
// the largest service. Levels of 30, 90 and 180 days give the services 0, 0, 1, 0, 0, 2.
import ./levels { Levels, nests_all_the_way }

// Returns how many visits there are from one service of this level to the next.
pub fn period(levels: Levels, level: Size) -> Int {
  require level < levels.intervals.size
  claim result >= 1 and result * levels.intervals[0] == levels.intervals[level]

  proof nests_all_the_way(levels, 0, level)
  levels.intervals[level] / levels.intervals[0]
}

pub fn length(levels: Levels) -> Int { period(levels, levels.intervals.size - 1) }

// A level comes round whenever a whole number of its intervals has passed since the cycle began.
pub spec fn comes_round(levels: Levels, level: Int, visit: Int) -> Bool {
  0 <= level < levels.intervals.size and visit * levels.intervals[0] % levels.intervals[level] == 0
}

// Returns how many visits after this one the level next comes round, or 0 if it does so now.
pub fn visits_until(levels: Levels, level: Size, visit: Size) -> Size {
  require level < levels.intervals.size
  claim result < period(levels, level)
  claim comes_round(levels, level, visit + result)
  claim every sooner in visit..visit + result { not comes_round(levels, level, sooner) }

  (-visit).floor_mod(period(levels, level))
}

// A larger service never falls on a visit that a smaller one would skip, so it can include it.
pub proof fn larger_services_include_smaller(
  levels: Levels,
  smaller: Size,
  larger: Size,
  visit: Size,
) {
  require smaller <= larger, comes_round(levels, larger, visit)
  claim comes_round(levels, smaller, visit)

  nests_all_the_way(levels, smaller, larger)
}

pub proof fn ends_with_every_level(levels: Levels, level: Size) {
  require level < levels.intervals.size
  claim visits_until(levels, level, length(levels)) == 0

  larger_services_include_smaller(levels, level, levels.intervals.size - 1, length(levels))
}
