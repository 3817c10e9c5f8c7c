// Words the calendar for the artist.
import unicode
import ./calendar { Content, Update }
import ./days { Day }
import ./story { Chapter }

pub fn describe(content: Content) -> Text {
  match content {
    :story(part) if part.pages() == 1 => "chapter {part.chapter}, page {part.first}"
    :story(part) => "chapter {part.chapter}, pages {part.first}-{part.last}"
    :special(title) => "special: {title}"
  }
}

// Lists the updates before today, and then the rest.
pub fn listing(chapters: [Chapter], updates: [Update], today: Day) -> Text {
  past = updates.partition_point(update => update.day < today)
  section("Archive", chapters, updates[..past]) + section("Coming up", chapters, updates[past..])
}

fn section(heading: Str, chapters: [Chapter], updates: [Update]) -> Text {
  if updates.is_empty() { return "" }

  var lines: List<List<Text>> = [[heading, "Update"]]
  for update in updates {
    lines.push([days.label(update.day), titled(chapters, update)])
  }

  unicode.format_table(lines, []) + "\n"
}

// A chapter's title is shown beside its first page.
fn titled(chapters: [Chapter], update: Update) -> Text {
  text = describe(update.content)
  part = update.installment() else return text
  title = chapters[part.chapter - 1].title
  if part.first == 1 and not title.is_empty() { "{text}: {title}" } else { text }
}
