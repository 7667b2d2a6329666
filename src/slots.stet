// Numbers the dates on which a plan can have a visit, so that an interval is a fixed count of
// slots.
//
// In a plan that counts days, every date is a slot. In one that counts months, only the 1st to the
// 28th are: a visit on the 31st would move to February 28, and the next would come over a month
// later.
import time { Date }
import ./calendar
import ./interval { Unit }

const per_month = 28

// This covers the calendar in either unit.
pub type Slot = Int where -719_528 <= it <= last
pub const last = 120_000 * per_month

// A day that every month has.
pub type VisitDay = Int where 1 <= it <= per_month

pub table per(unit: Unit) -> Int {
  :days   => 1
  :months => per_month
}

pub fn on_or_before(date: Date, unit: Unit) -> Slot {
  match unit {
    :days => date.day_number()
    :months => (date.year * 12 + date.month - 1) * per_month + min(date.day, per_month) - 1
  }
}

pub fn on_or_after(date: Date, unit: Unit) -> Slot {
  on_or_before(date, unit) + if unit is :months and date.day > per_month { 1 } else { 0 }
}

// In a plan in months, returns the last slot up to this one that's on that day of its month.
pub fn back_to_day(slot: Int, day: VisitDay) -> Int {
  slot - (slot - (day - 1)).floor_mod(per_month)
}

pub fn date_of(slot: Slot, unit: Unit) -> Date {
  claim is_date_of(result, slot, unit)

  match unit {
    :days => Date.from_day_number(slot)
    :months => {
      months = slot / per_month
      Date { year: months / 12, month: months % 12 + 1, day: slot % per_month + 1 }
    }
  }
}

pub fn is_in_calendar(slot: Int, unit: Unit) -> Bool {
  match unit {
    :days => -719_528 <= slot <= 2_932_896
    :months => 0 <= slot < last
  }
}

pub spec fn is_date_of(date: Date, slot: Int, unit: Unit) -> Bool {
  on_or_before(date, unit) == slot and on_or_after(date, unit) == slot
}

pub proof fn keep_the_order_of_dates(visit: Date, other: Date, unit: Unit) {
  require on_or_before(visit, unit) == on_or_after(visit, unit)
  claim if on_or_before(visit, unit) <= on_or_before(other, unit) { visit <= other }
  claim if on_or_before(visit, unit) >= on_or_after(other, unit) { visit >= other }
}

pub proof fn follow_the_calendar(from: Date, to: Date, slot: Int, count: Size, unit: Unit) {
  require is_date_of(from, slot, unit), is_date_of(to, slot + count * per(unit), unit)
  claim calendar.later(from, count, unit) == to
}
