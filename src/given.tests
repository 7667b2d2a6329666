fn read(list: Str) -> (Unit, List<Int>) {
  found = parse(list, 4, true)
  (found.unit, found.nested.intervals.map(count => Int(count)))
}

test "items are written as in the interval column, with any spaces around them" {
  expect read("1m,3m,1y,3y") == (:months, [1, 3, 12, 36])
  expect read("1 month, 3 Months ,\u{a0}1 year\t") == (:months, [1, 3, 12])
  expect read("1d,1w,28 days") == (:days, [1, 7, 28])
  expect read("119999m") == (:months, [119_999])
}

test "an item that's empty or isn't an interval is refused by its number" {
  expect read(each("", " ", ",1m")) fails :empty(1)
  expect read(each("1m,", "1m, ,3m")) fails :empty(2)
  expect read("1m,{each("3", "0m", "1.5y", "3m;1y", "3m 1y", "10000y")}") fails :not_an_interval(2)
}

test "days or weeks don't mix with months or years" {
  expect read(each("3d,12m", "1m,52w", "1w,2w,28y")) fails :mixed_units
}

test "each level is a longer, whole multiple of the one before" {
  expect read(each("12m,1y", "1y,1m", "1w,10d")) fails :not_nested(2)
  expect read("1m,4m,6m") fails :not_nested(3)
}

test "the levels have to be ones that the new system can have" {
  expect parse("1m,3m,1y", 3, true) succeeds
  expect parse("1m,3m,1y", 2, true) fails :too_many(2)
  expect parse("1w,4w", 2, false) succeeds
  expect parse("1y", 2, false) fails :needs_months
}
