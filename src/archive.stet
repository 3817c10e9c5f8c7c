// The record of what has been published, as a CSV file with a row for each update.
import csv
import time
import ./calendar { Content, Update }
import ./story { Count, Installment }

// A story update has the three numbers, and a special has only its title.
data Entry {
  date: time.Date,
  chapter: Count?,
  first_page: Count?,
  last_page: Count?,
  special: Text?,
}

Entry is csv.Csv { is_saved = true }

// An archive with nothing in it.
pub const blank = "date,chapter,first_page,last_page,special\n"

pub data Damaged { message: Text }

pub fn parse(text: Str) -> List<Update> {
  // New rows are written in this order of columns.
  if text.trim_prefix("\u{feff}").lines().first() != blank.trim() {
    fail Damaged { message: "its first line should be {blank.trim()}" }
  }

  entries = csv.decode<Entry>(text, ',') catch e { fail Damaged { message: "{e}" } }
  var updates = List<Update>()
  for entry in entries {
    day = entry.date.day_number()
    content = entry.content()
      else fail Damaged { message: "the row for {entry.date} isn't a page, a spread or a special" }
    if updates.last() is some(previous) and previous.day >= day {
      fail Damaged { message: "the row for {entry.date} isn't later than the one above it" }
    }

    updates.push(Update { day, content })
  }

  updates
}

fn Entry.content(self) -> Content? {
  match (@chapter, @first_page, @last_page, @special) {
    (none, none, none, some(title)) => :special(title)
    (some(chapter), some(first), some(last), none) if first <= last <= first + 1 =>
      :story(Installment { chapter, first, last })
    else => none
  }
}

// Returns the archive's text with these updates added.
pub fn extended(text: Str, updates: [Update]) -> Text {
  // Not a byte of what's already recorded is changed.
  claim result.starts_with(text)

  if updates.is_empty() { return text }

  var rows = csv.Writer.for_programs(',', line_ending: :lf)
  for update in updates {
    date = "{time.Date.from_day_number(update.day)}"
    match update.content {
      :story(part) => rows.write_row([date, "{part.chapter}", "{part.first}", "{part.last}", ""])
      :special(title) => rows.write_row([date, "", "", "", title])
    }
  }

  line_end = if text.ends_with("\n") { "" } else { "\n" }
  text + line_end + rows.take_text()
}
