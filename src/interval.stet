// How often something is done, in days or in calendar months.
part proofs/interval

import time { Date }
import ./calendar
import ./fitting

// The calendar runs from the year 0 to 9999, so nothing can recur less often than this.
pub const max_days = 3_652_424
pub const max_months = 119_999

pub const days_per_year = 365.2425

pub type Unit = days | months
pub type Count = Int where 1 <= it <= max_days

pub data Interval { count: Count, unit: Unit } where unit is :days or count <= max_months

pub Interval is Shown {
  fn text(self) -> Text {
    match @unit {
      :days => @count.with_noun("day", "days")
      :months => @count.with_noun("month", "months")
    }
  }
}

table unit_of_word(word: Str) -> (Unit, Int)? {
  "d" or "day" or "days"     => (:days, 1)
  "w" or "week" or "weeks"   => (:days, 7)
  "m" or "month" or "months" => (:months, 1)
  "y" or "year" or "years"   => (:months, 12)
  else                       => none
}

// Reads a whole number and a unit, such as "90 days" or "2y".
pub fn Interval.parse(text: Str) -> Interval? {
  digits_end = try text.bytes.find_where(byte => not byte.is_digit())
  number = try text[..digits_end].to_int()
  (unit, size) = try unit_of_word(text[digits_end..].trim().lower_ascii())
  count = try Count.of(try number.checked_mul(size))
  if unit is :months and count > max_months { return none }
  Interval { count, unit }
}

// Returns when work that was done on `date` is next due, or none if that's after the year 9999.
pub fn Interval.after(self, date: Date) -> Date? {
  claim result == calendar.later(date, @count, @unit)

  match @unit {
    :days => date.plus_days(@count)
    :months => date.plus_months(@count)
  }
}

// The days in the shortest run of 0 to 11 calendar months.
const shortest_months = [0, 28, 59, 89, 120, 150, 181, 212, 242, 273, 303, 334]

// Returns a number of days that's never longer than this interval, whichever date it begins on.
pub fn Interval.safe_days(self) -> Count {
  match @unit {
    :days => @count
    :months => @count / 12 * 365 + shortest_months[@count % 12]
  }
}

// The days in the longest run of 0 to 11 calendar months.
const longest_months = [0, 31, 62, 92, 123, 153, 184, 215, 245, 276, 306, 337]

// Returns a number of months that's never longer than this interval, whichever date it begins on.
fn Interval.safe_months(self) -> Size {
  if @unit is :months { return @count }
  months =
    longest_months.find_last_where(days => days <= @count % 366) else panic("0 months always fit")
  @count / 366 * 12 + months
}

// Returns the longest that a level can be, in its own unit, to stand in for this interval. That's 0
// months for 30 days or fewer.
pub fn Interval.limit_in(self, unit: Unit) -> Size {
  claim never panics
  claim result <= if unit is :days { max_days } else { max_months }
  claim every count in 1..max_days + 1 { (count <= result) == fitting.fits(count, unit, self) }

  if unit is :days { @safe_days() } else { @safe_months() }
}

pub fn Interval.times_a_year(self) -> F64 {
  match @unit {
    :days => days_per_year / F64(@count)
    :months => 12.0 / F64(@count)
  }
}

// Whenever the work was last done, it's due no later by this interval than by the other.
pub spec fn Interval.is_no_longer_than(self, other: Interval) -> Bool {
  opaque
  every done: Date {
    if calendar.later(done, other.count, other.unit) is some(limit) {
      calendar.later(done, @count, @unit) is some(due) and due <= limit
    }
  }
}
