import random
import ./helpers { replace_line }
import ./model { Post, Sketch }
import ./plan
import ./printout

// Returns the lines that `status` prints, with one space between words.
pub fn printed_status(webcomic: Comic, today: Day) -> List<Text> {
  outlook = webcomic.forecast()
  printout.squeezed(summary(webcomic, outlook, today, advice.for_status(webcomic, outlook, today)))
}

// Returns the lines that `recover` prints, with one space between words.
pub fn printed_recovery(webcomic: Comic, today: Day, spare: Spare) -> List<Text> {
  outlook = webcomic.forecast()
  printout.squeezed(ways_to_recover(outlook, advice.for_recovery(webcomic, outlook, today, spare)))
}

// Returns what `publish` would say against recording the post, if that's the one that it refuses.
fn objection_to(post: Post, plan_text: Str) -> Text? {
  day = model.date(post.day).day_number()
  _ = Comic { plan: plan.parse(plan_text, :any_date) }.unrecorded(day) catch Unfinished(problem) {
    :due(Row { update, .. }) = problem else panic("nothing is published")
    is_post = update.day == day and (update.installment()?.chapter else 0) == post.chapter
    return if is_post { unfinished(problem) } else { none }
  }

  none
}

// The plan of an artist who did post it, and follows the advice that morning.
fn after_posting(sketch: Sketch, post: Post, objection: Str) -> Text {
  var text = sketch.text()
  if objection.contains("the `finished` line up to date") {
    pages = sketch.play().posts.filter(each => each.day <= post.day).sum(each => each.pages.size)
    text = replace_line(text, "finished", "finished {pages} pages by {model.date(post.day - 1)}")
  }

  if objection.contains("mark the special `finished`") {
    special = "special {model.date(post.day)}"
    text = replace_line(text, special, "{special} finished: Card")
  }

  text
}

// The plan of one who didn't.
fn after_missing(sketch: Sketch, post: Post, objection: Str) -> Text {
  var text = sketch.text()
  if objection.contains("add a `break`") { text.add("break {model.date(post.day)}\n") }
  if objection.contains("move it") {
    text = text.replace("special {model.date(post.day)}", "special 2030-01-01")
  }

  text
}

test "following the advice on an unfinished update lifts its refusal" (seed: u32) {
  (is_special, went_out) = (each(false, true), each(false, true))
  var rng = random.new(seed)
  loop {
    sketch = model.falling_behind(edit rng)
    miss = sketch.play().first_miss() else continue
    if (miss.chapter == 0) != is_special { continue }

    objection = objection_to(miss, sketch.text()) else panic("the first miss is refused")
    mended = if went_out {
      after_posting(sketch, miss, objection)
    } else {
      after_missing(sketch, miss, objection)
    }

    expect objection_to(miss, mended) is none
    return
  }
}

// She posts and draws every day from the year 2000, and has drawn the first of two one-page
// chapters.
fn daily_comic(lines: Str) -> Comic {
  text = """
    post mon tue wed thu fri sat sun from 2000-01-01
    work mon tue wed thu fri sat sun
    draw 1 page every 1 day
    finished 1 page by 1999-12-31
    chapter 1 page
    {lines}
    chapter 1 page
    """
  Comic { plan: plan.parse(text, :any_date) }
}

fn recovery_lines(lines: Str) -> List<Text> {
  printed_recovery(daily_comic(lines), helpers.day("2000-01-01"), 0)
}

fn status_lines(lines: Str) -> List<Text> {
  printed_status(daily_comic(lines), helpers.day("2000-01-01"))
}

test "copying a Skip of any length into the plan prevents the miss" (more_days: u16) {
  away = "away 2000-01-01 to {time.Date.from_day_number(helpers.day("2000-01-01") + more_days)}"
  skip = "{status_lines(away)[6].trim_prefix("to make that update").cut_text(" chapter").0}"
  expect status_lines("{away}\nbreak {skip}").last() == "First miss none"
}

test "a Skip that's too long for one line of the plan is still one number" {
  expect status_lines("away 2000-01-01 to 4737-11-28")[6]
    .starts_with("to make that update 1000001 updates chapter 1 ")
}

test "a pace is written as the plan takes it" {
  expect recovery_lines("special 2000-01-02 1500 pages: Book")[1]
    == "Draw faster from Sat 2000-01-01: draw 1500 pages every 1 day"
}

test "a break is written as the plan takes it, in several lines if it's too long for one" {
  (last_day_away, expected) = each(
    ("2000-01-01", "break 1 update"),
    ("4737-11-27", "break 1000000 updates"),
    ("4737-11-28", "break 1000000 updates\nbreak 1 update"),
  )
  away = "away 2000-01-01 to {last_day_away}"
  rows = recovery_lines(away).filter(line => line.starts_with("break"))
  expect rows.map(row => "{row.cut_text(" after chapter 1 ").0}").join("\n") == expected
  expect recovery_lines("{away}\n{expected}") == ["Nothing is tight."]
}

test "breaks may end the story on the last day of 9999, and no later" {
  away = "away 2000-01-01 to 9999-12-29"
  expect recovery_lines(away).last() == "The story then ends on Fri 9999-12-31."
  expect recovery_lines("{away}\nbreak 9999-12-31").last() == "No breaks are enough."
}

test "no breaks are enough if they push a later chapter past 9999, though it would be ready" {
  lines = "away 2000-01-01\nbreak 2000-01-05 to 9999-12-31\nchapter 1 page\nbreak 1 update"
  expect recovery_lines(lines).last() == "No breaks are enough."

  // A special that can't be saved comes first.
  expect recovery_lines("{lines}\nspecial 2000-02-01 31 pages: Book").last()
    == "No breaks can save Tue 2000-02-01 (special: Book)."
}
