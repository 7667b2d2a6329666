fn chosen(work: [(Count, Minutes)], max_levels: LevelLimit) -> List<Count> {
  choose(work.map(((interval, minutes)) => Work { interval, minutes }), max_levels).intervals
}

test "intervals that already nest are kept" {
  expect chosen([(360, 5), (30, 5), (90, 5), (30, 5)], 4) == [30, 90, 360]
}

test "a single level has the shortest interval" { expect chosen([(30, 5), (90, 500)], 1) == [30] }

test "a quick task is shortened to spare a slow one" {
  expect chosen([(30, 5), (50, 600)], 2) == [25, 50]
  expect chosen([(30, 600), (50, 5)], 2) == [30]
}

test "quick tasks of one interval add up" {
  expect chosen([(30, 100), (50, 20)], 2) == [30]
  expect chosen([(30, 100), (50, 20), (50, 20), (50, 20)], 2) == [25, 50]
}

test "a tie goes to the levels with fewer visits" {
  // With levels of 1 and 3, this would also take two minutes a day.
  expect chosen([(2, 1), (3, 3)], 2) == [2]
}

test "huge labor and a huge limit do no harm" {
  expect chosen([(1, 1), (365, Int.max_value())], Int.max_value()) == [1, 365]
}

// Minutes per unit of time, if each item is done at the longest interval that it allows.
fn model_cost(work: [Work], intervals: [Int]) -> F64 {
  work.sum(item => {
    longest = intervals.filter(own => own <= item.interval).max() else return F64.infinity()
    F64(item.minutes) / F64(longest)
  })
}

// Tries every way to add up to `more` levels above `intervals`.
fn model_least_cost(work: [Work], intervals: List<Int>, more: Int) -> F64 {
  var least = model_cost(work, intervals)
  if more == 0 { return least }
  for next in 1..=60 {
    if intervals.all(below => next > below and next % below == 0) {
      least = min(least, model_least_cost(work, intervals + [next], more - 1))
    }
  }

  least
}

type SmallCount = Int where 1 <= it <= 60
type SmallMinutes = Int where 1 <= it <= 600
type SmallWork = List<(SmallCount, SmallMinutes)> where 1 <= it.size <= 8

test "no other levels take less labor, and none is empty" (items: SmallWork) {
  max_levels = each(1..=4)
  work = items.map(((interval, minutes)) => Work { interval, minutes })
  found = choose(work, max_levels)
  cost = model_cost(work, found.intervals.map(own => Int(own)))
  expect (cost - model_least_cost(work, [], max_levels)).abs() < 1e-8
  for level in 0..found.intervals.size {
    expect work.any(item => found.level_for(item.interval) == level)
  }
}
