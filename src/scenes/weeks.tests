// Follows a comic through weeks of commands and edits, and compares it with the model.
import random
import server/scenarios { move_clock, read_file, write_file }
import ../model { Archive, Question, Sketch }
import ../printout
import ./setup { check_refused, every_command, printed_by, with_comic }

// Runs `publish`, and adds what it should have recorded to the model's archive.
fn check_publish(sketch: Sketch, edit recorded: Archive, through: Int, options: Str) {
  outcome = sketch.play(recorded)
  due = outcome.posts[recorded.posts.size..].filter(post => post.day <= through)
  if outcome.first_miss() is some(miss) and due.has(miss) {
    return check_refused("publish {options}", "Bring the `finished` line up to date")
  }

  var expected = read_file("archive.csv") else "date,chapter,first_page,last_page,special\n"
  expected.add(printout.archive_rows(sketch, due))
  recorded.posts.append(due)
  if not recorded.posts.is_empty() and not recorded.is_closed(through - 1) {
    expected.add("{model.date(through - 1)},,,,\n")
    recorded.through = through
  }

  expect printed_by("publish {options}") == printout.receipt(sketch, due)
  expect read_file("archive.csv") == expected
}

fn is_counted_after(sketch: Sketch, today: Int) -> Bool { sketch.counted_on - 1 > today }

// Returns a command that only reads, with `--today` if the plan needs it.
fn viewing(command: Str, sketch: Sketch, today: Int) -> Text {
  if is_counted_after(sketch, today) { "{command} --today {model.date(today)}" } else { command }
}

// Saves the edited plan, and returns whether it fits the archive.
fn check_edit(edited: Sketch, recorded: Archive, today: Int) -> Bool {
  write_file("plan.txt", edited.text())
  if is_counted_after(edited, today) {
    for command in every_command {
      check_refused(command, "{model.date(edited.counted_on - 1)} hasn't come yet")
    }
  }

  reason = if not edited.keeps(recorded) {
    "the plan would change what's published"
  } else if edited.play(recorded).late[..recorded.posts.size].has(true) {
    "It's published, so bring the `finished` line up to date"
  } else {
    return true
  }

  for command in ["show", "status", "recover"] {
    check_refused(viewing(command, edited, today), reason)
  }

  if not is_counted_after(edited, today) { check_refused("publish", reason) }
  false
}

// Adds each suggested break to the plan, as the status says to, and looks at what comes of it.
fn check_suggestions(sketch: Sketch, recorded: Archive, today: Int) {
  for pause in printout.suggestions(sketch, recorded, today).filter_map(row => row.1) {
    change = model.break_after(pause.after_chapter, pause.extra)
    write_file("plan.txt", sketch.text(change))
    outcome = sketch.play(recorded, change)
    listing = printout.listing(sketch, recorded, outcome, today)
    lines = printed_by(viewing("show", sketch, today))
    expect lines.first_items(listing.size) == listing
    expect lines.any(
      line => line.starts_with("First miss {printout.dated(sketch, pause.next_miss)}")
    )
  }
}

test "through weeks of posting and replanning, all that's printed and saved matches the model" (
  seed: u32,
) with scenarios {
  with_comic(() => {
    var rng = random.new(seed), recorded = Archive {}, today = 0
    var sketch = model.falling_behind(edit rng)
    move_clock(24h * -6)  // Back to the model's day 0.
    for _ in 0..8 {
      edited = sketch.randomly_edited(edit rng)
      if check_edit(edited, recorded, today) { sketch = edited }
      check_suggestions(sketch, recorded, today)

      write_file("plan.txt", sketch.text())
      match rng.below(3) {
        _ if is_counted_after(sketch, today) => check_refused("publish", "hasn't come yet")
        0 => check_publish(sketch, edit recorded, today, "")
        1 => check_publish(sketch, edit recorded, today - 2, "--through {model.date(today - 2)}")
        else => {}
      }

      summary = printout.summary(sketch, recorded, today)
      listing = printout.listing(sketch, recorded, sketch.play(recorded), today)
      expect printed_by(viewing("status", sketch, today)) == summary
      expect printed_by(viewing("show", sketch, today)) == listing + summary

      question = Question { sketch, archive: recorded, today, spare: today % 3 }
      expect printed_by(viewing("recover --spare {question.spare}", sketch, today))
        == printout.ways_to_recover(question)

      days_passed = rng.below(7)
      today += days_passed
      move_clock(24h * days_passed)
    }
  })
}
