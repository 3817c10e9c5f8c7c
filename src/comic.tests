// These compare the program with the model in model.tests, on generated plans.
import random
import ./archive
import ./breaks { Goal }
import ./helpers { replace_line }
import ./model { Archive, Edit, Offset, Outcome, Post, Question, Sketch }
import ./plan
import ./printout
import ./report

fn day_of(offset: Int) -> Day { model.date(offset).day_number() }

fn Row.post(self) -> Post {
  day = @update.day - day_of(0)
  part = @update.installment() else return Post { day, chapter: 0, pages: [] }
  pages = List.filled_by(part.pages(), i => @pages_out - i).reversed()
  Post { day, chapter: part.chapter, pages }
}

fn post_of(sketch: Sketch, update: Update) -> Post {
  pages_out = update.installment().map(part => sketch.pages_through(part.chapter - 1) + part.last)
  Row { update, pages_out: pages_out else 0, ready: none }.post()
}

// A comic that's under way, as the program and the model each have it.
data Running { comic: Comic, sketch: Sketch, archive: Archive }

fn unpublished(sketch: Sketch) -> Running {
  Running {
    comic: Comic { plan: plan.parse(sketch.text(), :any_date) },
    sketch,
    archive: Archive {},
  }
}

// Publishes up to this day or the first miss, and then changes the plan.
fn running(original: Sketch, through: Int, sketch: Sketch) -> Running {
  outlook = Comic { plan: plan.parse(original.text(), :any_date) }.forecast()
  end = outlook.rows.find_where(row => row.is_late() or row.post().day > through)
  rows = outlook.rows[..end else outlook.rows.size]
  latest = rows.last() else return unpublished(sketch)
  last_day = if outlook.first_miss() is some(miss) {
    min(through, miss.post().day - 1)
  } else {
    through
  }

  history = History {
    published: rows.map(row => row.update),
    open_from: max(latest.update.day + 1, day_of(last_day)),
  }

  Running {
    comic: Comic { plan: plan.parse(sketch.text(), :any_date), history },
    sketch,
    archive: Archive { posts: rows.map(row => row.post()), through: last_day },
  }
}

fn compare_forecast(outlook: Forecast, expected: Outcome) {
  expect expected == Outcome {
    ..expected,
    posts: outlook.rows.map(row => row.post()),
    late: outlook.rows.map(row => row.is_late()),
    ready: outlook.rows.map(row => row.ready.map(day => day - day_of(0))),
    buffers: List.filled_by(expected.buffers.size, day => outlook.buffer_on(day_of(day))),
  }

  for today in 0..=expected.buffers.size {
    expect outlook.runs_out(day_of(today)).map(row => row.post()) == expected.runs_out(today)
  }
}

test "dates, misses, ready dates and each day's buffer match the model" (sketch: Sketch) {
  compare_forecast(Comic { plan: plan.parse(sketch.text(), :any_date) }.forecast(), sketch.play())
}

// Returns how many of the goals had a break.
fn compare_breaks(state: Running, today: Int, page: Int) -> Int {
  Running { comic, sketch, archive: recorded } = state
  outlook = comic.forecast()
  miss = outlook.first_miss() else return 0
  later_page = min(miss.pages_out + 1 + page, sketch.pages_through(sketch.story().size))

  var goals: List<Goal> = [breaks.goal_of_making(miss), :everything]
  if later_page > miss.pages_out { goals.push(:page(later_page)) }
  if outlook.rows.last_where(row => row.post().chapter == 0) is some(special)
      and special.update.day > miss.update.day {
    goals.push(:special(special.update.day))
  }

  var suggested = 0
  for goal in goals {
    expected = sketch.best_break(recorded, today, post => match goal {
      :page(number) => post.pages.has(number)
      :special(day) => day_of(post.day) == day
      :everything => false
    })

    found = breaks.shortest(comic, outlook, day_of(today), goal).map(answer => match answer {
      :offered(best) | :withheld(best) => best
    })

    expect expected == found.map(best => model.Suggestion {
      after_chapter: best.chapter_break.after_chapter,
      extra: best.chapter_break.updates,
      resumes: best.resumes - day_of(0),
      next_miss: best.next_miss.map(update => post_of(sketch, update)),
    })

    suggested += Int(found is not none)
  }

  suggested
}

test "the shortest break is the one that trying them all finds" (
  sketch: Sketch,
  today: Offset,
  page: Offset,
) {
  _ = compare_breaks(unpublished(sketch), today, page)
}

// Most generated plans miss nothing, or miss in chapter 1, where there's no break to search for.
test "the shortest break matches the model for plans that start well and then fall behind" {
  var rng = random.new(2027)
  for _ in 0..3000 {
    _ = compare_breaks(unpublished(model.falling_behind(edit rng)), rng.below(4), rng.below(20))
  }
}

test "publishing moves no date, and a new schedule moves no published one" (
  sketch: Sketch,
  other: Sketch,
  through: Offset,
) {
  draft = Comic { plan: plan.parse(sketch.text(), :any_date) }
  due = draft.unrecorded(day_of(through)) catch Unfinished(_) {
    outcome = sketch.play()
    expect outcome.late.find(true) is some(miss) and outcome.posts[miss].day <= through
    return
  }

  expect due.size == sketch.play().posts.count(post => post.day <= through)
  empty_day = draft.history.empty_day_to_close(due, day_of(through))
  history =
    archive.parse(archive.extended(archive.blank, draft.plan.chapters, due, empty_day), :any_date)
  expect Comic { ..draft, history }.forecast().rows == draft.forecast().rows

  edited = plan.parse(
    Sketch {
      ..sketch,
      posting: other.posting,
      changes: other.changes,
      dated_break: other.dated_break,
    }.text(),
    :any_date,
  )
  dated = calendar.updates(edited.chapters, edited.schedule, history)
  expect dated[..due.size] == due
}

type Verdict = accepted | conflict | unfinished

fn compare_running(state: Running) -> Verdict {
  if not state.sketch.keeps(state.archive) {
    expect state.comic.forecast() fails calendar.Conflict { .. }
    return :conflict
  }

  expected = state.sketch.play(state.archive)
  if expected.late[..state.archive.posts.size].has(true) {
    expect state.comic.forecast() fails Unfinished.published(_)
    return :unfinished
  }

  compare_forecast(state.comic.forecast(), expected)
  :accepted
}

test "a plan that's edited after publishing is dated or refused as in the model" (
  sketch: Sketch,
  through: Offset,
  part: Edit,
  other: Sketch,
) {
  _ = compare_running(running(sketch, through, sketch.edited(part, other)))
}

test "each kind of edit to a comic that starts well is dated or refused as in the model" {
  part = each(Edit.all)
  var rng = random.new(2027), verdicts = List<Verdict>()
  for _ in 0..300 {
    sketch = model.falling_behind(edit rng)
    state = running(sketch, rng.below(20), sketch.edited(part, model.falling_behind(edit rng)))
    if not state.archive.posts.is_empty() { verdicts.push(compare_running(state)) }
  }

  // The comparison would show little if these plans were all refused, or none were.
  expect verdicts.count(verdict => verdict == :accepted) >= 50
  if part is :first_chapter | :later_chapters | :specials { expect verdicts.has(:conflict) }
  if part is :drawing { expect verdicts.has(:unfinished) }
}

test "the shortest break beside an archive is the one that trying them all finds" (seed: u32) {
  var rng = random.new(seed), suggested = 0
  while suggested < 50 {
    sketch = model.falling_behind(edit rng)
    edited = sketch.randomly_edited(edit rng)
    through = 1 + rng.below(20)
    state = running(sketch, through, edited)
    if state.archive.posts.is_empty() or compare_running(state) is not :accepted { continue }

    // She may look from before the archive's end, from its last day or from after it.
    suggested += compare_breaks(state, through - 1 + rng.below(4), rng.below(20))
  }
}

test "the shortest break matches the model when she adds chapters after days off" (seed: u32) {
  var rng = random.new(seed), suggested = 0
  while suggested < 20 {
    sketch = model.falling_behind(edit rng)
    through = 10 + rng.below(20)
    state = running(Sketch { ..sketch, chapters: [none, none, none] }, through, sketch)
    expect compare_running(state) == :accepted
    suggested += compare_breaks(state, through, rng.below(20))
  }
}

// Returns the lines that `recover` prints.
fn compare_recovery(state: Running, today: Int, spare: Spare) -> List<Text> {
  Running { comic, sketch, archive: recorded } = state
  printed = report.printed_recovery(comic, day_of(today), spare)
  expect printed == printout.ways_to_recover(Question { sketch, archive: recorded, today, spare })
  printed
}

test "the ways to recover are the ones that trying them all finds" (
  sketch: Sketch,
  today: Offset,
  spare: Spare,
) {
  _ = compare_recovery(unpublished(sketch), today, spare)
}

// Returns a comic that's accepted, a day to look from, and the days to spare.
fn asking_to_recover(edit rng: random.Rng) -> (Running, Int, Spare) {
  loop {
    // Chapter 1 needs a break only if it isn't finished.
    var sketch = model.falling_behind(edit rng)
    if rng.below(3) == 0 { sketch.finished = rng.below(sketch.finished) }

    original = match rng.below(3) {
      0 => sketch
      1 => Sketch { ..sketch, chapters: [none, none, none] }
      else => sketch.randomly_edited(edit rng)
    }

    through = rng.below(20) - 2
    state = running(original, through, sketch)
    if compare_running(state) is :accepted {
      return (state, through - 1 + rng.below(4), rng.below(2) * rng.below(10))
    }
  }
}

test "each kind of answer from recover matches the model, with or without an archive and days off" (
  seed: u32,
) {
  var unseen: List<Text> = [
    "First miss", "Nothing is tight", "Draw faster", "No pace", "No breaks can save",
    "before chapter 1", "in chapter 1", "in chapter 2", "after chapter 1", "after chapter 3",
    "to see the breaks",
  ]
  var rng = random.new(seed)
  while not unseen.is_empty() {
    (state, today, spare) = asking_to_recover(edit rng)
    printed = compare_recovery(state, today, spare)
    unseen.retain(words => not printed.any(line => line.contains(words)))
  }
}

test "breaks are held back just when they'd take from what she has drawn of the story" (seed: u32) {
  var rng = random.new(seed), held_back = 0
  while held_back < 3 {
    sketch = model.falling_behind(edit rng)
    miss = sketch.play().first_miss() else continue
    (state, today) = (unpublished(sketch), rng.below(miss.day + 1))
    _ = compare_recovery(state, today, rng.below(3))

    printed = report.printed_status(state.comic, day_of(today))
    expect printed == printout.summary(sketch, state.archive, today)
    held_back += Int(printed.has(printout.progress_request))
  }
}

// Copies the line in each row of the table of breaks to where that row says.
fn with_breaks(plan_text: Str, rows: [Text]) -> Text {
  var text = "", chapter = 0
  for line in plan_text.lines() {
    text.add("{line}\n")
    if not line.starts_with("chapter") { continue }

    chapter += 1
    for row in rows {
      if row.cut_text(" chapter {chapter} ") is (start, some(_)) {
        text.add("{start.cut_last(' ').0}\n")
      }
    }
  }

  text
}

test "copying recover's lines leaves nothing tight or late, and moves nothing past" (seed: u32) {
  var rng = random.new(seed), taken = 0
  while taken < 100 {
    (Running { comic, sketch, .. }, offset, spare) = asking_to_recover(edit rng)
    (outlook, today) = (comic.forecast(), day_of(offset))
    printed = report.printed_recovery(comic, today, spare)

    var mended = printed.filter(line => line.starts_with("Draw faster")).map(line => {
      draw_line = line.cut(':').1 else panic("a pace follows")
      replace_line(sketch.text(), "draw", draw_line)
    })

    rows = printed.filter(line => line.starts_with("break"))
    if not rows.is_empty() { mended.push(with_breaks(sketch.text(), rows)) }

    past = comic.past_updates(outlook, today)
    for text in mended {
      after = Comic { ..comic, plan: plan.parse(text, :any_date) }.forecast()
      expect after.first_miss() is none and comic.first_tight(after, today, spare) is none
      expect after.rows[..comic.past_updates(after, today)].map(row => row.update)
        == outlook.rows[..past].map(row => row.update)
      taken += 1
    }
  }
}
