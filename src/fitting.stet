// What the claims mean by a level that fits a task. The program has its own arithmetic, in
// `Interval.limit_in`, and is proved to agree with this. Keep them separate, or one slip would
// change both the program and what it promises.
import ./interval { Interval, Unit }

// A level of so many days or months is no longer than the task's interval, at their worst.
pub spec fn fits(count: Int, unit: Unit, interval: Interval) -> Bool {
  match (unit, interval.unit) {
    (:days, :months) => count <= fewest_days(interval.count)
    (:months, :days) => most_days(count) <= interval.count
    else => count <= interval.count
  }
}

pub spec fn fewest_days(months: Int) -> Int {
  runs = [0, 28, 59, 89, 120, 150, 181, 212, 242, 273, 303, 334]
  months.floor_div(12) * 365 + runs[months.floor_mod(12)]
}

pub spec fn most_days(months: Int) -> Int {
  runs = [0, 31, 62, 92, 123, 153, 184, 215, 245, 276, 306, 337]
  months.floor_div(12) * 366 + runs[months.floor_mod(12)]
}
