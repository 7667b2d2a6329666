part of interval

pub proof fn limit_is_no_longer(interval: Interval, level: Interval) {
  require level.count <= interval.limit_in(level.unit)
  claim level.is_no_longer_than(interval)

  if level.unit is :days {
    safe_days_are_no_longer(interval, level.count)
  } else if interval.unit is :days {
    safe_months_are_no_longer(interval, level)
  }
}

proof fn safe_days_are_no_longer(interval: Interval, days: Count) {
  require days <= interval.safe_days()
  claim Interval { count: days, unit: :days }.is_no_longer_than(interval)
  prove every done: Date {
    if calendar.later(done, interval.count, interval.unit) is some(limit) {
      calendar.later(done, days, :days) is some(due) and due <= limit
    }
  } by {
    safe_days_end_first(interval, days, done)
  }
}

proof fn safe_days_end_first(interval: Interval, days: Count, done: Date) {
  require days <= interval.safe_days()
  claim if calendar.later(done, interval.count, interval.unit) is some(limit) {
    calendar.later(done, days, :days) is some(due) and due <= limit
  }

  limit = calendar.later(done, interval.count, interval.unit) else return
  if interval.unit is :months {
    months_last_their_safe_days(done, limit, interval.count / 12, interval.count % 12)
  }
}

proof fn months_last_their_safe_days(from: Date, to: Date, years: Int, months: Int) {
  require years >= 0, 0 <= months < 12
  require to.year * 12 + to.month == (from.year + years) * 12 + from.month + months
  require to.day == min(from.day, time.month_length(to.year, to.month))
  claim time.epoch_day(to) - time.epoch_day(from) >= years * 365 + shortest_months[months] by {
    cases months
  }
}

proof fn safe_months_are_no_longer(interval: Interval, level: Interval) {
  require interval.unit is :days, level.unit is :months
  require fitting.most_days(level.count) <= interval.count
  claim level.is_no_longer_than(interval)
  prove every done: Date {
    if calendar.later(done, interval.count, :days) is some(limit) {
      calendar.later(done, level.count, :months) is some(due) and due <= limit
    }
  } by {
    safe_months_end_first(interval.count, level.count, done)
  }
}

proof fn safe_months_end_first(days: Count, months: Count, done: Date) {
  require fitting.most_days(months) <= days
  claim if calendar.later(done, days, :days) is some(limit) {
    calendar.later(done, months, :months) is some(due) and due <= limit
  }

  limit = calendar.later(done, days, :days) else return
  spec passed = (limit.year - done.year) * 12 + limit.month - done.month
  months_last_at_most(Date { ..done, day: 1 }, limit, passed / 12, passed % 12)

  // Fewer months than the level's would be over too soon to reach the limit.
  prove if passed < months { fitting.most_days(passed + 1) <= fitting.most_days(months) }

  // So the limit is in a later month than the level's next date, or no earlier in the same one.
  prove passed > months or (passed == months and limit.day >= done.day)
}

// `to` is any day of the month that's so many years and months after that of `from`.
proof fn months_last_at_most(from: Date, to: Date, years: Int, months: Int) {
  require years >= 0, 0 <= months < 12, from.day == 1
  require to.year * 12 + to.month == (from.year + years) * 12 + from.month + months

  spec days = time.epoch_day(to) - time.epoch_day(from)
  claim days < fitting.most_days(years * 12 + months) + to.day
  claim days < fitting.most_days(years * 12 + months + 1)

  if years == 0 {
    time.year_length(from.year)
    prove days < fitting.most_days(months) + to.day by { cases months }
    prove days < fitting.most_days(months + 1) by { cases months }
  } else {
    time.year_length(from.year)
    spec next = Date { ..from, year: from.year + 1 }
    prove time.epoch_day(next) - time.epoch_day(from) <= 366
    months_last_at_most(next, to, years - 1, months)
  }
}
