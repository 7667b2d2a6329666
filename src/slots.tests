import ./helpers { date }

test "the end of a month lies between two slots of a plan in months" {
  late = date("2027-12-{each(29..=31)}")
  expect date_of(on_or_before(late, :months), :months) == date("2027-12-28")
  expect date_of(on_or_after(late, :months), :months) == date("2028-01-01")
  expect date_of(on_or_after(late, :days), :days) == late
}

test "a slot goes back to the visit day of its own month, or else of the month before" {
  slot = on_or_before(date("2028-01-10"), :months)
  expect date_of(back_to_day(slot, 1), :months) == date("2028-01-01")
  expect date_of(back_to_day(slot, 10), :months) == date("2028-01-10")
  expect date_of(back_to_day(slot, 11), :months) == date("2027-12-11")
  expect date_of(back_to_day(slot, 28), :months) == date("2027-12-28")
}
