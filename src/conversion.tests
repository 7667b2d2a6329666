import time { Date }
import ./helpers { date, given_levels, span }

// Converts a transmitter that has one task.
fn convert_on(list: Str, start: Str, interval: Str, due: Str) -> Conversion {
  task = Task { name: "Fan", interval: span(interval), due: Date.parse(due), minutes: 5 }
  terms = Terms { start: date(start), max_levels: 4, given: given_levels(list) }
  convert(Transmitter { name: "N", tasks: [task] }, terms)
}

test "given months can't start after the 28th if work is due by the end of that month" {
  (interval, due) = (each("1m", "31d"), each("", "2026-12-01", "2027-01-29", "2027-01-31"))
  expect convert_on("1m", "2027-01-29", interval, due) fails StartsTooLate { transmitter: "N" }
  expect convert_on("1m", "2027-01-28", interval, due).plan is not none
  expect convert_on("4w", "2027-01-29", interval, due).plan is not none
  expect convert_on("1m", "2027-01-29", interval, "2027-02-01").plan is not none
}

test "a task that fits no level is left out, and can't refuse the start" {
  converted = convert_on("1m", "2027-01-29", "30d", each("", "2027-01-31"))
  expect converted.plan is none and converted.too_frequent.map(task => task.name) == ["Fan"]
}
