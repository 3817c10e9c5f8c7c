// The record of what has been published, as a CSV file with a row for each update. Every day up to
// its last row is closed.
import csv
import time
import ./calendar { Content, History, RecordedTitle, Update }
import ./days { DateLimit, Day }
import ./story { Chapter, Count, Installment }

// A story update has the three numbers, and a special has only its title. A row with neither is
// an empty day. A story update has its chapter's title, if any, in `special` too, since a column
// can't be added to an archive without changing what's in it.
data Entry {
  date: time.Date,
  chapter: Count?,
  first_page: Count?,
  last_page: Count?,
  special: Text?,
}

Entry is csv.Csv { is_saved = true }

// An archive with nothing in it.
pub const blank = "date,chapter,first_page,last_page,special\n"

pub data Damaged { message: Text }

// The contents are none if there's no archive yet.
pub fn text_of(contents: [u8]?) -> Str {
  claim if succeeds { (contents else blank.bytes).utf8() == result }

  (contents else blank.bytes).utf8() else fail Damaged { message: "it isn't UTF-8" }
}

// No row can be dated after the limit.
pub fn parse(text: Str, limit: DateLimit) -> History {
  claim if succeeds { calendar.is_in_order(result.published) }
  claim if succeeds and result.published.is_empty() { result.open_from == days.earliest }
  claim if succeeds and limit is :real_today(now) { result.open_from <= now + 1 }

  // New rows are written in this order of columns.
  if text.trim_prefix("\u{feff}").lines().first() != blank.trim() {
    fail Damaged { message: "its first line should be {blank.trim()}" }
  }

  entries = csv.decode<Entry>(text, ',') catch e { fail Damaged { message: "{e}" } }
  var published = List<Update>(), titles = List<RecordedTitle>(), open_from = days.earliest
  for entry in entries {
    invariant every update in published { update.day < open_from }

    day = entry.date.day_number()
    if entry.checked_content(limit, published, open_from) is some(content) {
      published.push(Update { day, content })
      if content is :story(part) and entry.special is some(title) {
        titles.push(RecordedTitle { day, chapter: part.chapter, title })
      }
    }

    open_from = day + 1
  }

  History { published, titles, open_from }
}

// Returns what went out, or none for an empty day. It refuses a row that's damaged, or that can't
// follow the updates and closed days above it.
fn Entry.checked_content(self, limit: DateLimit, published: [Update], open_from: Int) -> Content? {
  day = @date.day_number()
  if not limit.allows(day) { fail @damage("is dated after today") }

  content = @content()
  if content is none {
    if not @is_empty_day() { fail @damage("isn't a page, a spread or a special") }
    if published.is_empty() { fail @damage("is empty, and no update is above it") }
  }

  if day < open_from { fail @damage("isn't later than the one above it") }
  content
}

fn Entry.damage(self, fault: Str) -> Damaged { Damaged { message: "the row for {@date} {fault}" } }

fn Entry.is_empty_day(self) -> Bool {
  (@chapter, @first_page, @last_page, @special) is (none, none, none, none)
}

fn Entry.content(self) -> Content? {
  match (@chapter, @first_page, @last_page, @special) {
    (none, none, none, some(title)) => :special(title)
    (some(chapter), some(first), some(last), _) if story.fits_one_update(first, last) =>
      :story(Installment { chapter, first, last })
    else => none
  }
}

// An update's line in the archive.
pub spec fn csv_line_for(chapters: [Chapter], update: Update) -> [u8] {
  date = "{time.Date.from_day_number(update.day)}"
  cells: List<Text> = match update.content {
    :story(part) => {
      title: Text = chapters.get(part.chapter - 1)?.title else ""
      [date, "{part.chapter}", "{part.first}", "{part.last}", title]
    }
    :special(title) => [date, "", "", "", title]
  }

  csv.format_row(cells, 5, ',') + "\n"
}

spec fn csv_line_for_empty(day: Day) -> [u8] {
  cells: List<Text> = ["{time.Date.from_day_number(day)}", "", "", "", ""]
  csv.format_row(cells, 5, ',') + "\n"
}

// The text followed by a line for each of these updates, and one for any empty day. An editor may
// have left its last line open.
pub spec fn with_csv_lines(
  text: [u8],
  chapters: [Chapter],
  updates: [Update],
  empty_day: Day?,
) -> [u8] {
  if updates.is_empty() and empty_day is none { return text }

  ended = if text.last() == '\n' { text } else { text + "\n" }
  lines = updates.flat_map(update => csv_line_for(chapters, update))
  if empty_day is some(day) { ended + (lines + csv_line_for_empty(day)) } else { ended + lines }
}

// Returns the archive's text with these updates added, and then any empty day.
pub fn extended(text: Str, chapters: [Chapter], updates: [Update], empty_day: Day? = none) -> Text {
  // Not a byte of what's already recorded is changed.
  claim result.starts_with(text)
  claim result == with_csv_lines(text, chapters, updates, empty_day)

  if updates.is_empty() and empty_day is none { return text }

  var rows = csv.Writer.for_programs(',', line_ending: :lf)
  for at, update in updates {
    invariant rows.pending_text() == updates[..at].flat_map(each => csv_line_for(chapters, each))
    invariant not rows.escapes_formulas()
      and rows.separator_byte() == ','
      and rows.row_ending() == :lf

    date = "{time.Date.from_day_number(update.day)}"
    match update.content {
      :story(part) => {
        title = story.title_of(chapters, part.chapter)
        rows.write_row([date, "{part.chapter}", "{part.first}", "{part.last}", title])
      }
      :special(title) => rows.write_row([date, "", "", "", title])
    }
  }

  if empty_day is some(day) {
    rows.write_row(["{time.Date.from_day_number(day)}", "", "", "", ""])
  }

  line_end = if text.ends_with("\n") { "" } else { "\n" }
  text + line_end + rows.take_text()
}
