// These tests run the real main on a simulated machine.
import random
import server/scenarios {
  CommandResult, move_clock, read_file, run_command, start_command, write_file,
}
import ./archive
import ./model { Archive, Question, Sketch }
import ./printout
import ./scenes/setup {
  check_refused, every_command, first_week, printed_by, refusal, small_plan, with_comic, write_plan,
}

test "today is the date where she is" with scenarios {
  with_comic(() => {
    expect run_command("TZ=NZDT-13 status").stdout.starts_with("Today       Mon 2027-01-11\n")
  })
}

test "a special may have only part of a page left" with scenarios {
  start = """
    Today       Mon 2024-01-08
    Archive     0 updates recorded, and 2 waiting for `buffer publish`
    Buffer      3 pages
    Runs out    not in the updates to come

    """
  miss = """
    First miss  Sun 2024-01-14 (special: Badge), ready on Tue 2024-01-16

    No break between chapters can prevent it. Try `buffer recover`.

    """
  story = "chapter 6 pages\nfinished 6 pages by 2024-01-07\n"
  specials = """
    special 2024-01-10 1/3 page: Poster
    special 2024-01-13 1 1/6 pages: Card
    special 2024-01-14 1/12 page: Badge
    """
  with_comic(() => {
    write_plan(story + "special 2024-01-10 1/2 page: Poster")
    expect run_command("status --today 2024-01-08")
      == CommandResult { stdout: start + "First miss  none\n" }

    write_plan(story + specials)
    expect run_command("status --today 2024-01-08") == CommandResult { stdout: start + miss }
  })
}

test "a mistyped year in the `finished` line is a mistake" with scenarios {
  with_comic(() => {
    write_plan("chapter 6 pages\nfinished 2 pages by 2204-01-31")
    expect run_command("status") == refusal("plan.txt, line 4: Tue 2204-01-31 hasn't come yet")
  })
}

test "the `finished` line can be dated the real today, and later only with --today" with scenarios {
  commands = ["show", "status", "recover", "publish", "publish --through 2024-01-01"]
  with_comic(() => {
    write_plan("chapter 2 pages\nfinished 2 pages by 2027-01-11")
    for command in commands { check_refused(command, "2027-01-11") }
    for command in ["show --today 2024-01-01", "status --today 2027-01-10", "TZ=NZDT-13 status"] {
      expect printed_by(command).has("First miss none")
    }

    expect printed_by("recover --today 2027-01-10") == ["Nothing is tight."]

    write_plan("chapter 2 pages\nfinished 2 pages by 2027-01-10")
    for command in commands { expect run_command(command).exit_code == 0 }
  })
}

test "a mistyped year in any row of the archive is a mistake" with scenarios {
  rows = each(
    "2024-01-01,1,1,1,\n2204-01-31,,,,\n",
    "2024-01-01,1,1,1,\n2204-01-31,1,2,2,\n",
    "2024-01-01,1,1,1,\n2204-01-31,,,,Card\n",
    "2204-01-31,1,1,1,\n2024-01-04,1,2,2,\n",
  )
  with_comic(() => {
    write_plan("chapter 6 pages\nfinished 4 pages by 2023-12-31")
    write_file("archive.csv", archive.blank + rows)
    for command in every_command { check_refused(command, "2204-01-31") }
  })
}

test "a row can be dated the real today, and later only with --today" with scenarios {
  commands = every_command + ["publish --through 2027-01-04"]
  with_comic(() => {
    write_file("archive.csv", first_week + "2027-01-11,,,,\n")
    for command in commands { check_refused(command, "2027-01-11") }
    for command in ["show", "status", "recover"] {
      expect run_command("{command} --today 2027-01-05").exit_code == 0
      expect run_command("TZ=NZDT-13 {command}").exit_code == 0
    }

    write_file("archive.csv", first_week)
    for command in commands { expect run_command(command).exit_code == 0 }
  })
}

test "a mistake in the plan exits with 1" with scenarios {
  with_comic(() => {
    write_file("plan.txt", small_plan + "\nspread 3-4")
    expect run_command("show") == refusal("plan.txt, line 8: this chapter has only 3 pages")

    write_file("plan.txt", small_plan.replace("2027-01-04", "9999-12-30"))
    expect run_command("show") == refusal("the plan runs past the year 9999")
  })
}

test "a missing file or a wrong option exits with 2" with scenarios {
  with_comic(() => {
    expect run_command("show other") == CommandResult {
      exit_code: 2,
      stderr: "buffer: \"other/plan.txt\": no such file or folder\n",
    }

    expect run_command("show --today tomorrow").exit_code == 2
    expect run_command("--help").stdout.contains("usage")
  })
}

test "a reader that goes away ends the tool with 141" with scenarios {
  with_comic(() => {
    process = start_command("show")
    process.close_output()
    expect process.wait_for_exit(1m) == 141
  })
}

// Runs `publish`, and adds what it should have recorded to the model's archive.
fn check_publish(sketch: Sketch, edit recorded: Archive, through: Int, options: Str) {
  outcome = sketch.play(recorded)
  due = outcome.posts[recorded.posts.size..].filter(post => post.day <= through)
  if outcome.first_miss() is some(miss) and due.has(miss) {
    return check_refused("publish {options}", "Bring the `finished` line up to date")
  }

  var expected = read_file("archive.csv") else "date,chapter,first_page,last_page,special\n"
  expected.add(printout.archive_rows(sketch, due))
  recorded.posts.append(due)
  if not recorded.posts.is_empty() and not recorded.is_closed(through - 1) {
    expected.add("{model.date(through - 1)},,,,\n")
    recorded.through = through
  }

  expect printed_by("publish {options}") == printout.receipt(sketch, due)
  expect read_file("archive.csv") == expected
}

fn is_counted_after(sketch: Sketch, today: Int) -> Bool { sketch.counted_on - 1 > today }

// Returns a command that only reads, with `--today` if the plan needs it.
fn viewing(command: Str, sketch: Sketch, today: Int) -> Text {
  if is_counted_after(sketch, today) { "{command} --today {model.date(today)}" } else { command }
}

// Saves the edited plan, and returns whether it fits the archive.
fn check_edit(edited: Sketch, recorded: Archive, today: Int) -> Bool {
  write_file("plan.txt", edited.text())
  if is_counted_after(edited, today) {
    for command in every_command {
      check_refused(command, "{model.date(edited.counted_on - 1)} hasn't come yet")
    }
  }

  reason = if not edited.keeps(recorded) {
    "the plan would change what's published"
  } else if edited.play(recorded).late[..recorded.posts.size].has(true) {
    "It's published, so bring the `finished` line up to date"
  } else {
    return true
  }

  for command in ["show", "status", "recover"] {
    check_refused(viewing(command, edited, today), reason)
  }

  if not is_counted_after(edited, today) { check_refused("publish", reason) }
  false
}

// Adds each suggested break to the plan, as the status says to, and looks at what comes of it.
fn check_suggestions(sketch: Sketch, recorded: Archive, today: Int) {
  for pause in printout.suggestions(sketch, recorded, today).filter_map(row => row.1) {
    change = model.break_after(pause.after_chapter, pause.extra)
    write_file("plan.txt", sketch.text(change))
    outcome = sketch.play(recorded, change)
    listing = printout.listing(sketch, recorded, outcome, today)
    lines = printed_by(viewing("show", sketch, today))
    expect lines.first_items(listing.size) == listing
    expect lines.any(
      line => line.starts_with("First miss {printout.dated(sketch, pause.next_miss)}")
    )
  }
}

test "through weeks of posting and replanning, all that's printed and saved matches the model" (
  seed: u32,
) with scenarios {
  with_comic(() => {
    var rng = random.new(seed), recorded = Archive {}, today = 0
    var sketch = model.falling_behind(edit rng)
    move_clock(24h * -6)  // Back to the model's day 0.
    for _ in 0..8 {
      edited = sketch.randomly_edited(edit rng)
      if check_edit(edited, recorded, today) { sketch = edited }
      check_suggestions(sketch, recorded, today)

      write_file("plan.txt", sketch.text())
      match rng.below(3) {
        _ if is_counted_after(sketch, today) => check_refused("publish", "hasn't come yet")
        0 => check_publish(sketch, edit recorded, today, "")
        1 => check_publish(sketch, edit recorded, today - 2, "--through {model.date(today - 2)}")
        else => {}
      }

      summary = printout.summary(sketch, recorded, today)
      listing = printout.listing(sketch, recorded, sketch.play(recorded), today)
      expect printed_by(viewing("status", sketch, today)) == summary
      expect printed_by(viewing("show", sketch, today)) == listing + summary

      question = Question { sketch, archive: recorded, today, spare: today % 3 }
      expect printed_by(viewing("recover --spare {question.spare}", sketch, today))
        == printout.ways_to_recover(question)

      days_passed = rng.below(7)
      today += days_passed
      move_clock(24h * days_passed)
    }
  })
}
