// The record of what has been published, as a CSV file with a row for each update.
import csv
import time
import ./calendar { Content, History, Update }
import ./story { Count, Installment }

// A story update has the three numbers, and a special has only its title.
data Entry {
  date: time.Date,
  chapter: Count?,
  first_page: Count?,
  last_page: Count?,
  special: Text?,
}

Entry is csv.Csv { is_saved = true }

// An archive with nothing in it.
pub const blank = "date,chapter,first_page,last_page,special\n"

pub data Damaged { message: Text }

// The contents are none if there's no archive yet.
pub fn text_of(contents: [u8]?) -> Str {
  claim if succeeds { (contents else blank.bytes).utf8() == result }

  (contents else blank.bytes).utf8() else fail Damaged { message: "it isn't UTF-8" }
}

pub fn parse(text: Str) -> History {
  claim if succeeds { calendar.is_in_order(result.published) }

  // New rows are written in this order of columns.
  if text.trim_prefix("\u{feff}").lines().first() != blank.trim() {
    fail Damaged { message: "its first line should be {blank.trim()}" }
  }

  entries = csv.decode<Entry>(text, ',') catch e { fail Damaged { message: "{e}" } }
  var updates = List<Update>()
  for entry in entries {
    day = entry.date.day_number()
    content = entry.content()
      else fail Damaged { message: "the row for {entry.date} isn't a page, a spread or a special" }
    if updates.last() is some(previous) and previous.day >= day {
      fail Damaged { message: "the row for {entry.date} isn't later than the one above it" }
    }

    updates.push(Update { day, content })
  }

  latest = updates.last()?.day else return History {}
  History { published: updates, open_from: latest + 1 }
}

fn Entry.content(self) -> Content? {
  match (@chapter, @first_page, @last_page, @special) {
    (none, none, none, some(title)) => :special(title)
    (some(chapter), some(first), some(last), none) if first <= last <= first + 1 =>
      :story(Installment { chapter, first, last })
    else => none
  }
}

// An update's line in the archive.
pub spec fn line_for(update: Update) -> [u8] {
  date = "{time.Date.from_day_number(update.day)}"
  cells: List<Text> = match update.content {
    :story(part) => [date, "{part.chapter}", "{part.first}", "{part.last}", ""]
    :special(title) => [date, "", "", "", title]
  }

  csv.format_row(cells, 5, ',') + "\n"
}

// The text followed by a line for each of these updates. An editor may have left its last line
// open.
pub spec fn with_lines(text: [u8], updates: [Update]) -> [u8] {
  lines = updates.flat_map(update => line_for(update))
  if updates.is_empty() or text.last() == '\n' { text + lines } else { text + "\n" + lines }
}

// Returns the archive's text with these updates added.
pub fn extended(text: Str, updates: [Update]) -> Text {
  // Not a byte of what's already recorded is changed.
  claim result.starts_with(text)
  claim result == with_lines(text, updates)

  if updates.is_empty() { return text }

  var rows = csv.Writer.for_programs(',', line_ending: :lf)
  for at, update in updates {
    invariant rows.pending_text() == updates[..at].flat_map(each => line_for(each))
    invariant not rows.escapes_formulas()
      and rows.separator_byte() == ','
      and rows.row_ending() == :lf

    date = "{time.Date.from_day_number(update.day)}"
    match update.content {
      :story(part) => rows.write_row([date, "{part.chapter}", "{part.first}", "{part.last}", ""])
      :special(title) => rows.write_row([date, "", "", "", title])
    }
  }

  line_end = if text.ends_with("\n") { "" } else { "\n" }
  text + line_end + rows.take_text()
}
