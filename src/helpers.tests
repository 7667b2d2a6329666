// Short ways for tests to write their values.
import time { Date }
import ./interval { Count, Interval }
import ./levels { Levels, Work }

pub fn date(text: Str) -> Date { Date.parse(text) else panic("not a date") }

pub fn span(text: Str) -> Interval { Interval.parse(text) else panic("not an interval") }

// The intervals have to nest already.
pub fn levels_of(intervals: [Count]) -> Levels {
  levels.choose(intervals.map(count => Work { interval: count, minutes: 1 }), intervals.size)
}
