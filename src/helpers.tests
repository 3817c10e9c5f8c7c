import ./days { Day }

pub fn day(date: Str) -> Day { days.parse(date) else panic("a test has a bad date") }

// Returns the text with this line in place of each one that begins with `start`.
pub fn replace_line(text: Str, start: Str, replacement: Str) -> Text {
  text.lines().map(line => if line.starts_with(start) { replacement } else { line }).join("\n")
}
