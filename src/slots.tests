import ./helpers { date }

test "the end of a month lies between two slots of a plan in months" {
  late = date("2027-12-{each(29..=31)}")
  expect date_of(on_or_before(late, :months), :months) == date("2027-12-28")
  expect date_of(on_or_after(late, :months), :months) == date("2028-01-01")
  expect date_of(on_or_after(late, :days), :days) == late
}
