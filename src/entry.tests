import ./helpers { date, levels_of }
import ./interval { Count }

// Enters a cycle of 30, 90 and 360 days, from day 0 on.
fn entry_for(deadlines: [Slot], minutes: [F64] = [1.0, 1.0, 1.0]) -> Entry {
  needs = List.filled_by(3, level => Need { deadline: deadlines[level], minutes: minutes[level] })
  choose(levels_of([30, 90, 360]), :days, needs, 0)
}

test "tasks that are already in step keep their dates" {
  expect entry_for([10, 40, 220]) == Entry { visit: 5, slot: 10 }
}

test "after a full service the cycle starts from its beginning" {
  expect entry_for([30, 90, 360]) == Entry { visit: 1, slot: 30 }
}

test "a level that's due now is part of the first visit" {
  expect entry_for([10, 40, 0]) == Entry { visit: 12, slot: 0 }
  expect entry_for([10, 0, 220]) == Entry { visit: 6, slot: 0 }
}

test "the level with the most labor is the one that's spared" {
  expect entry_for([20, 90, 335], [1.0, 1.0, 500.0]) == Entry { visit: 1, slot: 5 }
  expect entry_for([20, 90, 335], [500.0, 1.0, 1.0]) == Entry { visit: 4, slot: 20 }
}

test "a tie goes to the lowest visit number" {
  // Visit 1 on day 20 makes level 0 early by 2/3 of its interval, and visit 2 on day 40 makes
  // level 1 early by 1/6 of its own. Either costs 2 minutes.
  needs = [Need { deadline: 40, minutes: 3.0 }, Need { deadline: 50, minutes: 12.0 }]
  expect choose(levels_of([30, 60]), :days, needs, 0) == Entry { visit: 1, slot: 20 }
}

fn month_slot(text: Str) -> Slot { slots.on_or_before(date(text), :months) }

// Enters a cycle in months, from 2027-02-01 on.
fn entry_on(day: VisitDay?, months: [Count], deadlines: [Str], minutes: [F64]) -> Text {
  needs = List.filled_by(months.size, level => {
    Need { deadline: month_slot(deadlines[level]), minutes: minutes[level] }
  })

  found = choose(levels_of(months), :months, needs, month_slot("2027-02-01"), day)
  "visit {found.visit} on {slots.date_of(found.slot, :months)}"
}

test "a visit day can make another visit of the cycle the best" {
  (deadlines, minutes) = (["2027-02-24", "2027-04-09"], [30.0, 90.0])
  expect entry_on(none, [1, 3], deadlines, minutes) == "visit 1 on 2027-02-09"
  expect entry_on(5, [1, 3], deadlines, minutes) == "visit 1 on 2027-02-05"
  expect entry_on(15, [1, 3], deadlines, minutes) == "visit 2 on 2027-02-15"
}

test "on a visit day too, a tie goes to the lowest visit number" {
  // Visit 2 makes the two smaller levels 28 days early, and visit 4 makes the largest 31 days
  // early. They cost the same, since 31 * 28 / 1 + 62 * 28 / 2 = 224 * 31 / 4.
  deadlines = ["2027-03-10", "2027-03-10", "2027-04-10"]
  expect entry_on(10, [1, 2, 4], deadlines, [31.0, 62.0, 224.0]) == "visit 2 on 2027-02-10"
  expect entry_on(10, [1, 2, 4], deadlines, [31.0, 62.0, 223.0]) == "visit 4 on 2027-03-10"
}
