import random
import ./model { Post, Sketch }
import ./plan

// Returns what `publish` would say against recording the post, if that's the one that it refuses.
fn objection_to(post: Post, plan_text: Str) -> Text? {
  day = model.date(post.day).day_number()
  _ = Comic { plan: plan.parse(plan_text) }.unrecorded(day) catch Unfinished(problem) {
    :due(Row { update, .. }) = problem else panic("nothing is published")
    is_post = update.day == day and (update.installment()?.chapter else 0) == post.chapter
    return if is_post { unfinished(problem) } else { none }
  }

  none
}

fn with_line(text: Str, start: Str, rest: Str) -> Text {
  text.lines()
    .map(line => if line.starts_with(start) { "{start} {rest}" } else { "{line}" })
    .join("\n")
}

// The plan of an artist who did post it, and follows the advice that morning.
fn after_posting(sketch: Sketch, post: Post, advice: Str) -> Text {
  var text = sketch.text()
  if advice.contains("the `finished` line up to date") {
    pages = sketch.play().posts.filter(each => each.day <= post.day).sum(each => each.pages.size)
    text = with_line(text, "finished", "{pages} pages by {model.date(post.day - 1)}")
  }

  if advice.contains("mark the special `finished`") {
    text = with_line(text, "special {model.date(post.day)}", "finished: Card")
  }

  text
}

// The plan of one who didn't.
fn after_missing(sketch: Sketch, post: Post, advice: Str) -> Text {
  var text = sketch.text()
  if advice.contains("add a `break`") { text.add("break {model.date(post.day)}\n") }
  if advice.contains("move it") {
    text = text.replace("special {model.date(post.day)}", "special 2030-01-01")
  }

  text
}

test "following the advice on an unfinished update lifts its refusal" (seed: u32) {
  (is_special, went_out) = (each(false, true), each(false, true))
  var rng = random.new(seed)
  loop {
    sketch = model.falling_behind(edit rng)
    miss = sketch.play().first_miss() else continue
    if (miss.chapter == 0) != is_special { continue }

    advice = objection_to(miss, sketch.text()) else panic("the first miss is refused")
    mended = if went_out {
      after_posting(sketch, miss, advice)
    } else {
      after_missing(sketch, miss, advice)
    }

    expect objection_to(miss, mended) is none
    return
  }
}
