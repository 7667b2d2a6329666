// What the claims mean by "so many days or months later". The program has its own arithmetic, in
// `Interval.after` and in slots.stet, and is proved to agree with this. Keep them separate, or one
// slip would change both the program and what it promises.
import time { Date }
import ./interval { Unit }

// Returns none if the date would be outside the years 0 to 9999. If a month is too short to have
// the same day, its last day counts.
pub spec fn later(from: Date, count: Int, unit: Unit) -> Date? {
  match unit {
    :days => {
      day = time.epoch_day(from) + count
      date = time.date_of_epoch_day(day)
      if time.epoch_day(date) == day { date } else { none }
    }
    :months => {
      months = from.year * 12 + from.month - 1 + count
      (year, month) = (months.floor_div(12), months.floor_mod(12) + 1)
      if year < 0 or year > 9999 { return none }
      Date { year, month, day: min(from.day, time.month_length(year, month)) }
    }
  }
}

// Counting on from each visit gives the same dates as counting from the first. That isn't so after
// the 28th: January 31 leads to February 28, and that to March 28.
pub proof fn waits_add_up(first: Date, second: Date, wait: Int, more: Int, unit: Unit) {
  require unit is :days or first.day <= 28
  require later(first, wait, unit) == second, more >= 1
  claim later(second, more, unit) == later(first, wait + more, unit)
  claim if later(second, more, unit) is some(third) { second < third }
}
