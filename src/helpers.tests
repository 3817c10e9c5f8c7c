import ./days { Day }

pub fn day(date: Str) -> Day { days.parse(date) else panic("a test has a bad date") }
