// The levels that the user gives for the whole fleet, with --intervals.
import unicode
import ./interval { Interval, Unit }
import ./levels { LevelLimit, Levels }

pub data GivenLevels { unit: Unit, nested: Levels }
  where unit is :days or nested.intervals.all(count => count <= interval.max_months)

// There's a level for each item of the list, with that item's interval.
pub spec fn GivenLevels.are_read_from(self, list: Str) -> Bool {
  items = list.split(',').remaining()
  @nested.intervals.size == items.size and every i, count in @nested.intervals {
    Interval.parse(unicode.trim(items[i])) is some(item)
      and item.count == count
      and item.unit == @unit
  }
}

// Items are numbered from 1, as their levels are.
pub type BadList =
  | empty(item: Int)
  | not_an_interval(item: Int)
  | mixed_units
  | not_nested(item: Int)
  | too_many(allowed: Int)
  | needs_months

pub fn BadList.reason(self) -> Text {
  match self {
    :empty(item) => "item {item} is empty"
    :not_an_interval(item) =>
      "item {item} should be an interval like 30 days, 2 weeks, 6 months or 1 year"
    :mixed_units => "days or weeks can't be mixed with months or years"
    :not_nested(item) =>
      "level {item} should be longer than level {item - 1}, and a whole multiple of it"
    :too_many(allowed) => "there are more items than the {allowed} that --levels allows"
    :needs_months => "months or years can't be used with --days-only"
  }
}

// Reads a list such as "1m, 3m, 1y", if the new system can have those levels.
pub fn parse(list: Str, max_levels: LevelLimit, has_months: Bool) -> GivenLevels {
  claim if succeeds { result.are_read_from(list) }

  items = read_items(list)
  unit = items[0].unit
  if items.any(item => item.unit != unit) { fail BadList.mixed_units }

  var nested = Levels.new(items[0].count)
  for at in 1..items.size {
    invariant nested.intervals == items[..at].map(item => item.count)

    if not nested.add(items[at].count) { fail BadList.not_nested(at + 1) }
  }

  if items.size > max_levels { fail BadList.too_many(max_levels) }
  if unit is :months and not has_months { fail BadList.needs_months }
  GivenLevels { unit, nested }
}

fn read_items(list: Str) -> List<Interval> {
  spec parts = list.split(',').remaining()
  claim if succeeds {
    result.size == parts.size
      and every i, item in result { Interval.parse(unicode.trim(parts[i])) == item }
  }

  var items = List<Interval>()
  for at, typed in list.split(',').list() {
    written = unicode.trim(typed)
    if written.is_empty() { fail BadList.empty(at + 1) }
    item = Interval.parse(written) else fail BadList.not_an_interval(at + 1)
    items.push(item)
  }

  items
}
