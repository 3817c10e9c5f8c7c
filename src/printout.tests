// What the commands should print and save, by the model in model.tests. Columns aren't lined up.
import ./model { Archive, Change, Outcome, Post, Question, Sketch, Suggestion }

// Returns the lines that aren't blank, with one space between words.
pub fn squeezed(text: Str) -> List<Text> {
  text.lines().filter(line => not line.is_blank()).map(line => line.words().list().join(" "))
}

fn label(day: Int) -> Text {
  "{["Mon", "Tue", "Wed", "Thu", "Fri", "Sat", "Sun"][day.floor_mod(7)]} {model.date(day)}"
}

fn pages_in_chapter(sketch: Sketch, post: Post) -> List<Text> {
  post.pages.map(page => "{page - sketch.pages_through(post.chapter - 1)}")
}

fn range_of(pages: [Text]) -> Text {
  if pages.size <= 1 { pages.join("") } else { "{pages[0]}-{pages[pages.size - 1]}" }
}

fn describe(sketch: Sketch, post: Post) -> Text {
  if post.chapter == 0 { return "special: Card" }
  noun = if post.pages.size == 1 { "page" } else { "pages" }
  "chapter {post.chapter}, {noun} {range_of(pages_in_chapter(sketch, post))}"
}

pub fn dated(sketch: Sketch, post: Post?, otherwise: Str = "none") -> Text {
  if post is some(found) { "{label(found.day)} ({describe(sketch, found)})" } else { otherwise }
}

pub fn archive_rows(sketch: Sketch, added: [Post]) -> Text {
  var text = ""
  for post in added {
    pages = pages_in_chapter(sketch, post)
    cells = if pages.last() is some(last) { "{post.chapter},{pages[0]},{last}," } else { ",,,Card" }
    text.add("{model.date(post.day)},{cells}\n")
  }

  text
}

pub fn receipt(sketch: Sketch, added: [Post]) -> List<Text> {
  if added.is_empty() { return ["Nothing new has gone out."] }
  added.map(post => "Recorded {label(post.day)} {describe(sketch, post)}")
}

pub fn listing(sketch: Sketch, archive: Archive, outcome: Outcome, today: Int) -> List<Text> {
  var lines = List<Text>()
  for at, post in outcome.posts {
    unrecorded = if post.day < today { "Not recorded" } else { "Coming up" }
    heading = if at < archive.posts.size { "Archive" } else { unrecorded }
    lines.push_unique("{heading} No. Buffer Update")

    numbers = range_of(post.pages.map(page => "{page}"))
    buffer = outcome.buffers[post.day].map(pages => "{pages}") else "-"
    warning = if outcome.late[at] { "LATE: {readiness(outcome, at)}" } else { "" }
    lines.append(
      squeezed("{label(post.day)} {numbers} {buffer} {describe(sketch, post)} {warning}")
    )
  }

  lines
}

fn readiness(outcome: Outcome, at: Int) -> Text {
  "ready on {label(outcome.ready[at] else panic("a late post needs strokes"))}"
}

// Returns each row of the table of breaks, which ends when a break is enough for all, or none is.
pub fn suggestions(sketch: Sketch, archive: Archive, today: Int) -> List<(Text, Suggestion?)> {
  miss = sketch.play(archive).first_miss() else return []
  if miss.day < today { return [] }

  first = sketch.best_break(archive, today, post => {
    if miss.chapter == 0 { post == miss } else { post.pages == miss.pages }
  })

  var rows: List<(Text, Suggestion?)> = [("to make that update", first)]
  if miss.chapter > 0 {
    last_page = sketch.pages_through(miss.chapter)
    second = sketch.best_break(archive, today, post => post.pages.has(last_page))
    rows.push(("to finish chapter {miss.chapter}", second))
  }

  rows.push(("to miss nothing", sketch.best_break(archive, today, _ => false)))
  last = rows.find_where(row => row.1?.next_miss is none) else panic("the last row is such a one")
  rows.truncate(last + 1)
  rows
}

pub fn summary(sketch: Sketch, archive: Archive, today: Int) -> List<Text> {
  outcome = sketch.play(archive)
  waiting = outcome.posts[archive.posts.size..].count(post => post.day < today)
  reminder = if waiting > 0 { ", and {waiting} waiting for `buffer publish`" } else { "" }
  buffer: Int? = if today < outcome.buffers.size { outcome.buffers[today] } else { 0 }
  in_hand = if buffer is some(pages) {
    pages.with_noun("page", "pages")
  } else {
    "not known before {label(sketch.counted_on - 1)}"
  }

  ready = outcome.late.find(true).map(at => ", {readiness(outcome, at)}") else ""
  lines: List<Text> = [
    "Today {label(today)}",
    "Archive {archive.posts.size.with_noun("update", "updates")} recorded{reminder}",
    "Buffer {in_hand}",
    "Runs out {dated(sketch, outcome.runs_out(today), "not in the updates to come")}",
    "First miss {dated(sketch, outcome.first_miss())}{ready}",
  ]

  if outcome.first_miss() is none { lines } else { lines + advice(sketch, archive, today) }
}

const past_miss_advice: List<Text> = [
  "That date has passed. If the update went out, bring the plan's `finished` line up to date.",
  "If it didn't, add a `break` line for that date, or move the special.",
]

pub const progress_request = "Bring the plan's `finished` line up to date to see the breaks."

fn advice(sketch: Sketch, archive: Archive, today: Int) -> List<Text> {
  rows = suggestions(sketch, archive, today)
  (_, first) = rows.first() else return past_miss_advice
  if first is none {
    return ["No break between chapters can prevent it. Try `buffer recover`."]
  }

  for found in rows.filter_map(row => row.1) {
    change = model.break_after(found.after_chapter, found.extra)
    if sketch.is_set_back_by(archive, today, change) { return [progress_request] }
  }

  var lines: List<Text> = ["Shortest break Skip After Back on Next miss"]
  for (purpose, suggestion) in rows {
    cells = suggestion.map(found => {
      noun = if found.extra == 1 { "update" } else { "updates" }
      "{found.extra} {noun} chapter {found.after_chapter} "
        + "{label(found.resumes)} {dated(sketch, found.next_miss)}"
    })

    lines.push("{purpose} {cells else "no break is enough"}")
  }

  lines.push("To take one, add a line such as `break 2 updates` below that chapter.")
  lines
}

pub fn ways_to_recover(question: Question) -> List<Text> {
  (sketch, outcome) = (question.sketch, question.play())
  if outcome.late.find(true) is some(at) and outcome.posts[at].day < question.today {
    miss: List<Text> = ["First miss {dated(sketch, outcome.posts[at])}, {readiness(outcome, at)}"]
    return miss + past_miss_advice
  }

  tight = question.first_tight(outcome) else return ["Nothing is tight."]
  lines: List<Text> = [
    "First tight {dated(sketch, outcome.posts[tight])}, {readiness(outcome, tight)}",
    if question.best_pace() is some((pages, days)) {
      noun = if days == 1 { "day" } else { "days" }
      "Draw faster from {label(sketch.counted_on)}: draw {pages} pages every {days} {noun}"
    } else {
      "No pace is enough."
    },
  ]
  lines + breaks_instead(question)
}

fn breaks_instead(question: Question) -> List<Text> {
  if question.lost_special() is some(special) {
    return ["No breaks can save {dated(question.sketch, special)}."]
  }

  var lines: List<Text> = ["Take breaks instead Where Back on"], taken = Change {}
  for chapter in 1..=question.sketch.story().size {
    held = question.add_break(edit taken, chapter) else continue
    back = question.play(taken).posts.first_where(post => post.pages == held.pages)
      else panic("every page goes out")
    lines.push("{latest_break(taken, held)} {label(back.day)}")
  }

  if question.sketch.is_set_back_by(question.archive, question.today, taken) {
    return [progress_request]
  }

  finale =
    question.play(taken).posts.last_where(post => post.chapter > 0) else panic("a story has a page")
  lines + ["The story then ends on {label(finale.day)}."]
}

fn latest_break(taken: Change, held: Post) -> Text {
  if taken.extra.last() is some((chapter, updates)) {
    noun = if updates == 1 { "update" } else { "updates" }
    return "break {updates} {noun} after chapter {chapter}"
  }

  (first, more) = taken.dated else panic("a break has been taken")
  end = if more > 0 { " to {model.date(first + more)}" } else { "" }
  place = if held.pages.has(1) { "before" } else { "in" }
  "break {model.date(first)}{end} {place} chapter {held.chapter}"
}
