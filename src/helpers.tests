// Short ways for tests to write their values.
import time { Date }
import ./interval { Interval }

pub fn date(text: Str) -> Date { Date.parse(text) else panic("not a date") }

pub fn span(text: Str) -> Interval { Interval.parse(text) else panic("not an interval") }
