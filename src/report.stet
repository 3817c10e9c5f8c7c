// Words the calendar and the forecast for the artist.
import time
import unicode
import ./break_lines { BreakLine }
import ./breaks { Goal }
import ./calendar { Conflict, Content, RecordedTitle, Update }
import ./comic { Comic, Unfinished }
import ./days { Day, Span }
import ./forecast { Forecast, Row, Spare }
import ./pace
import ./recovery { Recovery }
import ./story { Chapter, max_count }

pub fn describe(content: Content) -> Text {
  match content {
    :story(part) if part.pages() == 1 => "chapter {part.chapter}, page {part.first}"
    :story(part) => "chapter {part.chapter}, pages {part.first}-{part.last}"
    :special(title) => "special: {title}"
  }
}

fn dated(update: Update) -> Text { "{days.label(update.day)} ({describe(update.content)})" }

pub fn listing(comic: Comic, outlook: Forecast, today: Day) -> Text {
  recorded = comic.history.published.size
  past = comic.past_updates(outlook, today)
  chapters = comic.plan.chapters
  section("Archive", outlook.rows[..recorded], chapters, outlook)
    + section("Not recorded", outlook.rows[recorded..past], chapters, outlook)
    + section("Coming up", outlook.rows[past..], chapters, outlook)
}

fn section(heading: Str, rows: [Row], chapters: [Chapter], outlook: Forecast) -> Text {
  if rows.is_empty() { return "" }

  var lines: List<List<Text>> = [[heading, "No.", "Buffer", "Update"]]
  for row in rows {
    buffer = outlook.buffer_on(row.update.day).map(pages => "{pages}") else "-"
    var cells: List<Text> = [
      days.label(row.update.day),
      page_numbers(row),
      buffer,
      titled(chapters, row.update),
    ]
    if row.is_late() { cells.push("LATE: {readiness(row)}") }
    lines.push(cells)
  }

  unicode.format_table(lines, [:left, :right, :right]) + "\n"
}

// These count through the whole story, as the plan's `finished` line does.
fn page_numbers(row: Row) -> Text {
  part = row.update.installment() else return ""
  first = row.pages_out - part.pages() + 1
  if part.pages() == 1 { "{first}" } else { "{first}-{row.pages_out}" }
}

// A chapter's title is shown beside its first page.
fn titled(chapters: [Chapter], update: Update) -> Text {
  text = describe(update.content)
  part = update.installment() else return text
  title = chapters[part.chapter - 1].title
  if part.first == 1 and not title.is_empty() { "{text}: {title}" } else { text }
}

fn readiness(row: Row) -> Text {
  if row.ready is some(day) { "ready on {days.label(day)}" } else { "finished" }
}

fn due_and_ready(row: Row) -> Text { "{dated(row.update)}, {readiness(row)}" }

pub fn summary(comic: Comic, outlook: Forecast, today: Day) -> Text {
  proved require comic.has_forecast(outlook)

  buffer = outlook.buffer_on(today).map(pages => pages.with_noun("page", "pages"))
    else "not known before {days.label(outlook.counted_on)}"
  miss = outlook.first_miss()
  lines: List<List<Text>> = [
    ["Today", days.label(today)],
    ["Archive", archive_status(comic, outlook, today)],
    ["Buffer", buffer],
    [
      "Runs out",
      outlook.runs_out(today).map(row => dated(row.update)) else "not in the updates to come",
    ],
    ["First miss", miss.map(row => due_and_ready(row)) else "none"],
  ]

  var text = unicode.format_table(lines, [])
  if miss is some(row) {
    text.add("\n")
    text.add(
      if row.update.day < today { past_miss_help } else { break_table(comic, outlook, today, row) }
    )
  }

  text
}

fn archive_status(comic: Comic, outlook: Forecast, today: Day) -> Text {
  recorded = "{comic.history.published.size.with_noun("update", "updates")} recorded"
  waiting = comic.past_updates(outlook, today) - comic.history.published.size
  if waiting == 0 { recorded } else { "{recorded}, and {waiting} waiting for `buffer publish`" }
}

const past_miss_help = """
  That date has passed. If the update went out, bring the plan's `finished` line up to date.
  If it didn't, add a `break` line for that date, or move the special.

  """

const old_progress_help = "Bring the plan's `finished` line up to date to see the breaks.\n"

// The break that prevents the first miss may only put the trouble off, so two longer ones follow.
fn break_table(comic: Comic, outlook: Forecast, today: Day, miss: Row) -> Text {
  proved require comic.has_forecast(outlook)

  var goals: List<(Text, Goal)> = [("to make that update", breaks.goal_of_making(miss))]
  if miss.update.installment() is some(part) {
    last_page = comic.plan.chapters[..part.chapter].sum(chapter => chapter.pages)
    goals.push(("to finish chapter {part.chapter}", :page(last_page)))
  }

  goals.push(("to miss nothing", :everything))

  var lines: List<List<Text>> = [["Shortest break", "Skip", "After", "Back on", "Next miss"]]
  for (purpose, goal) in goals {
    // Each goal includes the one before it, so if one is out of reach, so are the rest.
    suggestion = breaks.shortest(comic, outlook, today, goal) else {
      if lines.size == 1 {
        return "No break between chapters can prevent it. Try `buffer recover`.\n"
      }

      lines.push([purpose, "no break is enough"])
      break
    }

    :offered(advice) = suggestion else return old_progress_help

    lines.push([
      purpose,
      as_in_plan(advice.chapter_break.updates, "update"),
      "chapter {advice.chapter_break.after_chapter}",
      days.label(advice.resumes),
      advice.next_miss.map(update => dated(update)) else "none",
    ])
    if advice.next_miss is none { break }
  }

  unicode.format_table(lines, [])
    + "To take one, add a line such as `break 2 updates` below that chapter.\n"
}

pub fn ways_to_recover(comic: Comic, outlook: Forecast, today: Day, spare: Spare) -> Text {
  proved require comic.has_forecast(outlook)
  proved require every i in 0..comic.history.published.size { not outlook.rows[i].is_late() }

  if outlook.first_miss() is some(miss) and miss.update.day < today {
    return "First miss  {due_and_ready(miss)}\n\n{past_miss_help}"
  }

  tight = comic.first_tight(outlook, today, spare) else return "Nothing is tight.\n"
  faster = pace.needed(comic, outlook, today, spare).map(found => {
    "Draw faster from {days.label(outlook.counted_on + 1)}: "
      + "draw {as_in_plan(found.pages, "page")} every {as_in_plan(found.days, "day")}"
  })

  "First tight  {due_and_ready(tight)}\n\n{faster else "No pace is enough."}\n\n"
    + breaks_instead(recovery.by_breaks(comic, outlook, today, spare))
}

fn breaks_instead(found: Recovery) -> Text {
  match found {
    :withheld => old_progress_help
    :lost_special(special) => "No breaks can save {dated(special)}.\n"
    :off_calendar => "No breaks are enough.\n"
    :offered(needed, story_ends) => {
      var lines: List<List<Text>> = [["Take breaks instead", "Where", "Back on"]]
      for each in needed {
        for text in plan_lines(each.line) {
          lines.push([text, place_of(each.line), days.label(each.resumes)])
        }
      }

      unicode.format_table(lines, []) + "The story then ends on {days.label(story_ends)}.\n"
    }
  }
}

// A break between chapters that's too long for one line of the plan takes several, which add up.
fn plan_lines(line: BreakLine) -> List<Text> {
  match line {
    :before_story(span) | :within(_, span) => [dated_break(span)]
    :between(chapter_break) => List.filled_by(chapter_break.updates.ceil_div(max_count), i => {
      "break {as_in_plan(min(chapter_break.updates - i * max_count, max_count), "update")}"
    })
  }
}

fn dated_break(span: Span) -> Text {
  (first, last) = (time.Date.from_day_number(span.first), time.Date.from_day_number(span.last))
  if first == last { "break {first}" } else { "break {first} to {last}" }
}

fn place_of(line: BreakLine) -> Text {
  match line {
    :before_story(_) => "before chapter 1"
    :within(chapter, _) => "in chapter {chapter}"
    :between(chapter_break) => "after chapter {chapter_break.after_chapter}"
  }
}

// The plan takes no commas in a number.
fn as_in_plan(count: Int, noun: Str) -> Text {
  if count == 1 { "1 {noun}" } else { "{count} {noun}s" }
}

pub fn conflict(clash: Conflict) -> Text {
  recorded = clash.recorded.map(content => describe(content)) else "nothing"
  planned = clash.planned.map(content => describe(content)) else "nothing"
  "the plan would change what's published: on {days.label(clash.day)} "
    + "the archive has {recorded}, but the plan has {planned}"
}

pub fn retitled(recorded: RecordedTitle) -> Text {
  "the plan would change what's published: on {days.label(recorded.day)} "
    + "the archive has chapter {recorded.chapter} titled `{recorded.title}`, but the plan doesn't. "
    + "If you've only renamed it, change its title in archive.csv too"
}

pub fn unfinished(problem: Unfinished) -> Text {
  row = match problem {
    :published(late) | :due(late) => late
  }

  // The `finished` line counts only story pages, and a break doesn't hold back a special.
  (also, put_off) = match row.update.content {
    :story(_) => ("", "add a `break`")
    :special(_) => (" and mark the special `finished`", "move it")
  }

  advice = match problem {
    :published(_) => "It's published, so bring the `finished` line up to date{also}"
    :due(_) => "Bring the `finished` line up to date{also}, or {put_off} if it didn't go out"
  }

  "by the plan, the update for {dated(row.update)} is only {readiness(row)}. {advice}"
}

pub fn receipt(added: [Update]) -> Text {
  if added.is_empty() { return "Nothing new has gone out.\n" }
  unicode.format_table(
    added.map(update => ["Recorded", days.label(update.day), describe(update.content)]),
    [],
  )
}
