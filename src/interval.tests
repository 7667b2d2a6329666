import ./helpers { date, span }

test "weeks are read as days, and years as months" {
  expect "{span("1 day")}" == "1 day"
  expect "{span("2W")}" == "14 days"
  expect "{span("6 Months")}" == "6 months"
  expect "{span("2y")}" == "24 months"
}

test "each spelling of a unit is read as that unit" (number: u8) {
  (count, gap) = (Int(number) + 1, each("", " "))
  expect span("{count}{gap}{each("d", "day", "days")}") == Interval { count, unit: :days }
  expect span("{count}{gap}{each("w", "week", "weeks")}")
    == Interval { count: count * 7, unit: :days }
  expect span("{count}{gap}{each("m", "month", "months")}") == Interval { count, unit: :months }
  expect span("{count}{gap}{each("y", "year", "years")}")
    == Interval { count: count * 12, unit: :months }
}

test "anything but a positive whole number and a calendar unit is refused" {
  text =
    each("", "30", "days", "0 days", "-1 days", "1.5 years", "2000 hours", "3é", "1 month or so")
  expect Interval.parse(text) is none
}

test "an interval has to fit in the calendar" {
  expect span("3652424 days").safe_days() == 3_652_424
  expect span("119999 months").safe_days() == 3_649_969
  expect Interval.parse(each("3652425d", "10000y", "9223372036854775807w")) is none
}

test "a month after the 31st is the end of a shorter month" {
  expect span("1 month").after(date("2027-01-31")) == date("2027-02-28")
  expect span("1 year").after(date("2028-02-29")) == date("2029-02-28")
  expect span("1 day").after(date("9999-12-31")) is none
}

test "months count as the fewest days that they ever last" {
  interval = span("{each(1..=84)} months")

  // 2100 is no leap year, so these years have the longest stretch without a leap day.
  lengths = date("2096-01-01").through(date("2099-12-31")).filter_map(done => {
    time.days_between(done, try done.plus_months(interval.count))
  })

  expect lengths.min() == interval.safe_days()
}

test "levels of 1, 3 and 12 months need 31, 92 and 366 days" {
  limits = [30, 31, 91, 92, 365, 366, 396, 397, 1463, 1464, 3_652_424].map(days => {
    span("{days}d").limit_in(:months)
  })

  expect limits == [0, 1, 2, 3, 11, 12, 12, 13, 47, 48, 119_751]
}

test "a level's months count as 366 days a year, and the longest run of the rest" {
  (years, months) = (each(0, 1, 5), each(1..12))
  lengths = date("2027-01-01")
    .through(date("2028-12-31"))
    .filter_map(done => { time.days_between(done, try done.plus_months(months)) })

  needed = years * 366 + (lengths.max() else panic("there are some dates"))
  expect span("{needed}d").limit_in(:months) == years * 12 + months
  expect span("{needed - 1}d").limit_in(:months) == years * 12 + months - 1
}
