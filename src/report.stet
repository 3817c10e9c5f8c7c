// Words the calendar, the forecast and the advice for the artist.
import time
import unicode
import ./advice { Purpose, RecoveryAdvice, Remedy, StatusAdvice }
import ./break_lines { BreakLine }
import ./breaks { ShortestBreak }
import ./calendar { Conflict, Content, RecordedTitle, Update }
import ./comic { Comic, Unfinished }
import ./days { Day, Span }
import ./drawing { Pace }
import ./forecast { Forecast, Row, Spare }
import ./recovery { Recovery }
import ./story { Chapter, max_count }

pub fn describe(content: Content) -> Text {
  match content {
    :story(part) if part.pages() == 1 => "chapter {part.chapter}, page {part.first}"
    :story(part) => "chapter {part.chapter}, pages {part.first}-{part.last}"
    :special(title) => "special: {title}"
  }
}

fn dated(update: Update) -> Text { "{days.label(update.day)} ({describe(update.content)})" }

pub fn listing(comic: Comic, outlook: Forecast, today: Day) -> Text {
  recorded = comic.history.published.size
  past = comic.past_updates(outlook, today)
  chapters = comic.plan.chapters
  section("Archive", outlook.rows[..recorded], chapters, outlook)
    + section("Not recorded", outlook.rows[recorded..past], chapters, outlook)
    + section("Coming up", outlook.rows[past..], chapters, outlook)
}

fn section(heading: Str, rows: [Row], chapters: [Chapter], outlook: Forecast) -> Text {
  if rows.is_empty() { return "" }

  var lines: List<List<Text>> = [[heading, "No.", "Buffer", "Update"]]
  for row in rows {
    buffer = outlook.buffer_on(row.update.day).map(pages => "{pages}") else "-"
    var cells: List<Text> = [
      days.label(row.update.day),
      page_numbers(row),
      buffer,
      titled(chapters, row.update),
    ]
    if row.is_late() { cells.push("LATE: {readiness(row)}") }
    lines.push(cells)
  }

  unicode.format_table(lines, [:left, :right, :right]) + "\n"
}

// These count through the whole story, as the plan's `finished` line does.
fn page_numbers(row: Row) -> Text {
  part = row.update.installment() else return ""
  first = row.pages_out - part.pages() + 1
  if part.pages() == 1 { "{first}" } else { "{first}-{row.pages_out}" }
}

// A chapter's title is shown beside its first page.
fn titled(chapters: [Chapter], update: Update) -> Text {
  text = describe(update.content)
  part = update.installment() else return text
  title = chapters[part.chapter - 1].title
  if part.first == 1 and not title.is_empty() { "{text}: {title}" } else { text }
}

fn readiness(row: Row) -> Text {
  if row.ready is some(day) { "ready on {days.label(day)}" } else { "finished" }
}

fn due_and_ready(row: Row) -> Text { "{dated(row.update)}, {readiness(row)}" }

pub fn summary(comic: Comic, outlook: Forecast, today: Day, advised: StatusAdvice?) -> Text {
  buffer = outlook.buffer_on(today).map(pages => pages.with_noun("page", "pages"))
    else "not known before {days.label(outlook.counted_on)}"
  lines: List<List<Text>> = [
    ["Today", days.label(today)],
    ["Archive", archive_status(comic, outlook, today)],
    ["Buffer", buffer],
    [
      "Runs out",
      outlook.runs_out(today).map(row => dated(row.update)) else "not in the updates to come",
    ],
    ["First miss", advised.map(first => due_and_ready(first.miss)) else "none"],
  ]

  facts = unicode.format_table(lines, [])
  if advised is some(first) { "{facts}\n{remedy_text(first.remedy)}" } else { facts }
}

fn archive_status(comic: Comic, outlook: Forecast, today: Day) -> Text {
  recorded = "{comic.history.published.size.with_noun("update", "updates")} recorded"
  waiting = comic.past_updates(outlook, today) - comic.history.published.size
  if waiting == 0 { recorded } else { "{recorded}, and {waiting} waiting for `buffer publish`" }
}

const past_miss_help = """
  That date has passed. If the update went out, bring the plan's `finished` line up to date.
  If it didn't, add a `break` line for that date, or move the special.

  """

const old_progress_help = "Bring the plan's `finished` line up to date to see the breaks.\n"

fn remedy_text(remedy: Remedy) -> Text {
  match remedy {
    :already_missed => past_miss_help
    :no_break_helps => "No break between chapters can prevent it. Try `buffer recover`.\n"
    :withheld => old_progress_help
    :offered(offers, out_of_reach) => break_table(offers, out_of_reach)
  }
}

fn break_table(offers: [(Purpose, ShortestBreak)], out_of_reach: Purpose?) -> Text {
  var lines: List<List<Text>> = [["Shortest break", "Skip", "After", "Back on", "Next miss"]]
  for (purpose, found) in offers {
    lines.push([
      purpose_label(purpose),
      as_in_plan(found.chapter_break.updates, "update"),
      "chapter {found.chapter_break.after_chapter}",
      days.label(found.resumes),
      found.next_miss.map(update => dated(update)) else "none",
    ])
  }

  if out_of_reach is some(purpose) { lines.push([purpose_label(purpose), "no break is enough"]) }

  unicode.format_table(lines, [])
    + "To take one, add a line such as `break 2 updates` below that chapter.\n"
}

fn purpose_label(purpose: Purpose) -> Text {
  match purpose {
    :make_update => "to make that update"
    :finish_chapter(chapter) => "to finish chapter {chapter}"
    :miss_nothing => "to miss nothing"
  }
}

pub fn ways_to_recover(outlook: Forecast, advised: RecoveryAdvice) -> Text {
  match advised {
    :nothing_tight => "Nothing is tight.\n"
    :already_missed(miss) => "First miss  {due_and_ready(miss)}\n\n{past_miss_help}"
    :tight(first, faster, by_breaks) =>
      "First tight  {due_and_ready(first)}\n\n{new_pace(outlook, faster)}\n\n"
        + breaks_instead(by_breaks)
  }
}

fn new_pace(outlook: Forecast, faster: Pace?) -> Text {
  pace = faster else return "No pace is enough."
  "Draw faster from {days.label(outlook.counted_on + 1)}: "
    + "draw {as_in_plan(pace.pages, "page")} every {as_in_plan(pace.days, "day")}"
}

fn breaks_instead(found: Recovery) -> Text {
  match found {
    :withheld => old_progress_help
    :lost_special(special) => "No breaks can save {dated(special)}.\n"
    :off_calendar => "No breaks are enough.\n"
    :offered(needed, story_ends) => {
      var lines: List<List<Text>> = [["Take breaks instead", "Where", "Back on"]]
      for each in needed {
        for text in plan_lines(each.line) {
          lines.push([text, place_of(each.line), days.label(each.resumes)])
        }
      }

      unicode.format_table(lines, []) + "The story then ends on {days.label(story_ends)}.\n"
    }
  }
}

// A break between chapters that's too long for one line of the plan takes several, which add up.
fn plan_lines(line: BreakLine) -> List<Text> {
  match line {
    :before_story(span) | :within(_, span) => [dated_break(span)]
    :between(chapter_break) => List.filled_by(chapter_break.updates.ceil_div(max_count), i => {
      "break {as_in_plan(min(chapter_break.updates - i * max_count, max_count), "update")}"
    })
  }
}

fn dated_break(span: Span) -> Text {
  (first, last) = (time.Date.from_day_number(span.first), time.Date.from_day_number(span.last))
  if first == last { "break {first}" } else { "break {first} to {last}" }
}

fn place_of(line: BreakLine) -> Text {
  match line {
    :before_story(_) => "before chapter 1"
    :within(chapter, _) => "in chapter {chapter}"
    :between(chapter_break) => "after chapter {chapter_break.after_chapter}"
  }
}

// The plan takes no commas in a number.
fn as_in_plan(count: Int, noun: Str) -> Text {
  if count == 1 { "1 {noun}" } else { "{count} {noun}s" }
}

pub fn conflict(clash: Conflict) -> Text {
  recorded = clash.recorded.map(content => describe(content)) else "nothing"
  planned = clash.planned.map(content => describe(content)) else "nothing"
  "the plan would change what's published: on {days.label(clash.day)} "
    + "the archive has {recorded}, but the plan has {planned}"
}

pub fn retitled(recorded: RecordedTitle) -> Text {
  "the plan would change what's published: on {days.label(recorded.day)} "
    + "the archive has chapter {recorded.chapter} titled `{recorded.title}`, but the plan doesn't. "
    + "If you've only renamed it, change its title in archive.csv too"
}

pub fn unfinished(problem: Unfinished) -> Text {
  row = match problem {
    :published(late) | :due(late) => late
  }

  // The `finished` line counts only story pages, and a break doesn't hold back a special.
  (also, put_off) = match row.update.content {
    :story(_) => ("", "add a `break`")
    :special(_) => (" and mark the special `finished`", "move it")
  }

  remedy = match problem {
    :published(_) => "It's published, so bring the `finished` line up to date{also}"
    :due(_) => "Bring the `finished` line up to date{also}, or {put_off} if it didn't go out"
  }

  "by the plan, the update for {dated(row.update)} is only {readiness(row)}. {remedy}"
}

pub fn receipt(added: [Update]) -> Text {
  if added.is_empty() { return "Nothing new has gone out.\n" }
  unicode.format_table(
    added.map(update => ["Recorded", days.label(update.day), describe(update.content)]),
    [],
  )
}
