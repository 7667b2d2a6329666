// Short ways for tests to write their values.
import time { Date }
import ./given { GivenLevels }
import ./interval { Count, Interval }
import ./levels { Levels, Work }

pub const header = "transmitter,task,interval,last_done,minutes,condition\n"

pub fn date(text: Str) -> Date { Date.parse(text) else panic("not a date") }

pub fn span(text: Str) -> Interval { Interval.parse(text) else panic("not an interval") }

pub fn given_levels(list: Str) -> GivenLevels {
  given.parse(list, Int.max_value(), true) catch _ { panic("not a list of levels") }
}

// The intervals have to nest already.
pub fn levels_of(intervals: [Count]) -> Levels {
  levels.choose(intervals.map(count => Work { interval: count, minutes: 1 }), intervals.size)
}

// The characters that are ignored in a name.
pub const invisibles: [Char] = [
  '\u{ad}', '\u{200b}', '\u{200e}', '\u{200f}', '\u{2060}', '\u{feff}',
]

// All of Unicode's white space.
pub const spaces: [Char] = [
  ' ', '\t', '\n', '\u{b}', '\u{c}', '\r', '\u{85}', '\u{a0}', '\u{1680}', '\u{2000}', '\u{2001}',
  '\u{2002}', '\u{2003}', '\u{2004}', '\u{2005}', '\u{2006}', '\u{2007}', '\u{2008}', '\u{2009}',
  '\u{200a}', '\u{2028}', '\u{2029}', '\u{202f}', '\u{205f}', '\u{3000}',
]
