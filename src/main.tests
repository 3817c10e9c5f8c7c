// These tests run the real main on a simulated machine.
import random
import server/scenarios {
  CommandResult, move_clock, read_file, run_command, start_command, write_file,
}
import ./archive
import ./model { Archive, Question, Sketch }
import ./printout
import ./scenes/setup {
  check_refused, every_command, first_week, printed_by, refusal, small_plan, with_comic, write_plan,
}

test "today is the date where she is" with scenarios {
  with_comic(() => {
    expect run_command("TZ=NZDT-13 status").stdout.starts_with("Today       Mon 2027-01-11\n")
  })
}

test "a special may have only part of a page left" with scenarios {
  start = """
    Today       Mon 2024-01-08
    Archive     0 updates recorded, and 2 waiting for `buffer publish`
    Buffer      3 pages
    Runs out    not in the updates to come

    """
  miss = """
    First miss  Sun 2024-01-14 (special: Badge), ready on Tue 2024-01-16

    No break between chapters can prevent it. Try `buffer recover`.

    """
  story = "chapter 6 pages\nfinished 6 pages by 2024-01-07\n"
  specials = """
    special 2024-01-10 1/3 page: Poster
    special 2024-01-13 1 1/6 pages: Card
    special 2024-01-14 1/12 page: Badge
    """
  with_comic(() => {
    write_plan(story + "special 2024-01-10 1/2 page: Poster")
    expect run_command("status --today 2024-01-08")
      == CommandResult { stdout: start + "First miss  none\n" }

    write_plan(story + specials)
    expect run_command("status --today 2024-01-08") == CommandResult { stdout: start + miss }
  })
}

test "an opening is published, recorded and listed as one update" with scenarios {
  lines = """
    chapter 6 pages: The Lighthouse
    open with 4 pages
    chapter 5 pages
    open with 4 pages
    finished 9 pages by 2023-12-31
    """
  receipt = """
    Recorded  Mon 2024-01-01  chapter 1, pages 1-4
    Recorded  Thu 2024-01-04  chapter 1, page 5

    """
  listing = """
    Archive         No.  Buffer  Update
    Mon 2024-01-01  1-4       5  chapter 1, pages 1-4: The Lighthouse
    Thu 2024-01-04    5       4  chapter 1, page 5

    Coming up        No.  Buffer  Update
    Mon 2024-01-08     6       4  chapter 1, page 6
    Thu 2024-01-11  7-10       1  chapter 2, pages 1-4
    Mon 2024-01-15    11       0  chapter 2, page 5

    Today       Fri 2024-01-05
    Archive     2 updates recorded
    Buffer      5 pages
    Runs out    not in the updates to come
    First miss  none

    """
  with_comic(() => {
    write_plan(lines)
    expect run_command("publish --through 2024-01-04") == CommandResult { stdout: receipt }
    expect read_file("archive.csv")
      == archive.blank + "2024-01-01,1,1,4,The Lighthouse\n2024-01-04,1,5,5,The Lighthouse\n"
    expect run_command("show --today 2024-01-05") == CommandResult { stdout: listing }
  })
}

test "status and recover allow for an opening" with scenarios {
  status = """
    Today       Mon 2024-01-01
    Archive     0 updates recorded
    Buffer      5 pages
    Runs out    Mon 2024-01-15 (chapter 2, pages 1-5)
    First miss  Thu 2024-01-18 (chapter 2, page 6), ready on Fri 2024-01-19

    Shortest break       Skip      After      Back on         Next miss
    to make that update  1 update  chapter 1  Thu 2024-01-18  none
    To take one, add a line such as `break 2 updates` below that chapter.

    """
  recovery = """
    First tight  Thu 2024-01-18 (chapter 2, page 6), ready on Fri 2024-01-19

    Draw faster from Mon 2024-01-01: draw 4 pages every 11 days

    Take breaks instead  Where            Back on
    break 1 update       after chapter 1  Thu 2024-01-18
    The story then ends on Mon 2024-01-22.

    """
  with_comic(() => {
    write_plan(
      "chapter 4 pages\nchapter 6 pages\nopen with 5 pages\nfinished 6 pages by 2023-12-31"
    )
    expect run_command("status --today 2024-01-01") == CommandResult { stdout: status }
    expect run_command("recover --today 2024-01-01 --spare 2") == CommandResult { stdout: recovery }
  })
}

test "an opening is late, and isn't published, if its last page is unfinished" with scenarios {
  lines = """
    chapter 3 pages
    open with 3 pages
    chapter 2 pages
    open with 1 page
    finished 2 1/2 pages by 2023-12-31
    """
  expected = """
    Coming up       No.  Buffer  Update
    Mon 2024-01-01  1-3       0  chapter 1, pages 1-3  LATE: ready on Wed 2024-01-03
    Thu 2024-01-04    4       0  chapter 2, page 1     LATE: ready on Sat 2024-01-06
    Mon 2024-01-08    5       0  chapter 2, page 2     LATE: ready on Fri 2024-01-12

    Today       Mon 2024-01-01
    Archive     0 updates recorded
    Buffer      0 pages
    Runs out    Mon 2024-01-01 (chapter 1, pages 1-3)
    First miss  Mon 2024-01-01 (chapter 1, pages 1-3), ready on Wed 2024-01-03

    No break between chapters can prevent it. Try `buffer recover`.

    """
  with_comic(() => {
    write_plan(lines)
    expect run_command("show --today 2024-01-01") == CommandResult { stdout: expected }
    check_refused("publish --through 2024-01-01", "(chapter 1, pages 1-3) is only ready on Wed")
  })
}

test "a mistaken opening exits with 1, and names its line" with scenarios {
  (lines, line) = each(
    ("chapter 3 pages\nopen with 4 pages", 4),
    ("chapter 6 pages\nopen with 3 pages\nopen with 3 pages", 5),
    ("open with 3 pages\nchapter 6 pages", 3),
  )
  with_comic(() => {
    write_plan("{lines}\nfinished 3 pages by 2023-12-31")
    check_refused("status --today 2024-01-01", "line {line}:")
  })
}

test "once page 1 is published, an opening can't be added, changed or dropped" with scenarios {
  (last_page, line, clash) = each(
    (1, "open with 3 pages", "page 1, but the plan has chapter 1, pages 1-3"),
    (3, "open with 4 pages", "pages 1-3, but the plan has chapter 1, pages 1-4"),
    (3, "", "pages 1-3, but the plan has chapter 1, page 1"),
  )
  with_comic(() => {
    write_file("archive.csv", archive.blank + "2024-01-01,1,1,{last_page},\n")
    write_plan("chapter 6 pages\n{line}\nfinished 6 pages by 2023-12-31")
    for command in every_command { check_refused(command, clash) }
  })
}

test "a published chapter can't be moved, deleted, pushed down or left untitled" with scenarios {
  finished = "finished 2 pages by 2023-12-31"
  chapters = each(
    "chapter 2 pages: Salt\nchapter 2 pages: Lighthouse",
    "chapter 2 pages: Salt",
    "chapter 2 pages: Prologue\nchapter 2 pages: Lighthouse\nchapter 2 pages: Salt",
    "chapter 2 pages\nchapter 2 pages: Salt",
  )
  with_comic(() => {
    write_plan("{finished}\nchapter 2 pages: Lighthouse\nchapter 2 pages: Salt")
    expect printed_by("publish --through 2024-01-04").size == 2

    write_plan("{finished}\n{chapters}")
    check_refused("show --today 2024-01-05", "Lighthouse")
    for command in every_command { check_refused(command, "Lighthouse") }
  })
}

test "an archive with no titles gains one with its chapter's next page" with scenarios {
  finished = "finished 4 pages by 2023-12-31"
  listing = """
    Archive         No.  Buffer  Update
    Mon 2024-01-01    1       3  chapter 1, page 1: Lighthouse
    Thu 2024-01-04    2       2  chapter 1, page 2

    Coming up       No.  Buffer  Update
    Mon 2024-01-08    3       1  chapter 2, page 1: Interlude
    Thu 2024-01-11    4       0  chapter 3, page 1: Sea Salt

    Today       Fri 2024-01-05
    Archive     2 updates recorded
    Buffer      2 pages
    Runs out    not in the updates to come
    First miss  none

    """
  with_comic(() => {
    write_file("archive.csv", archive.blank + "2024-01-01,1,1,1,\n")
    write_plan("{finished}\nchapter 2 pages: Lighthouse\nchapter 2 pages: Salt")
    expect run_command("publish --through 2024-01-04")
      == CommandResult { stdout: "Recorded  Thu 2024-01-04  chapter 1, page 2\n" }
    expect read_file("archive.csv")
      == archive.blank + "2024-01-01,1,1,1,\n2024-01-04,1,2,2,Lighthouse\n"

    write_plan("{finished}\nchapter 2 pages: Salt\nchapter 2 pages: Lighthouse")
    check_refused("show --today 2024-01-05", "Lighthouse")

    later = "chapter 1 page: Interlude\nchapter 1 page: Sea Salt"
    write_plan("{finished}\nchapter 2 pages: Lighthouse\n{later}")
    expect run_command("show --today 2024-01-05") == CommandResult { stdout: listing }
  })
}

test "a published chapter is renamed in the plan and in each row that has its title"
    with scenarios {
  with_comic(() => {
    write_file("plan.txt", small_plan.replace("The Lighthouse", "Beacon"))
    write_file("archive.csv", first_week.replace("1,The Lighthouse", "1,Beacon"))
    expect run_command("status") == refusal(
      "the plan would change what's published: on Thu 2027-01-07 the archive has chapter 1 titled "
        + "`The Lighthouse`, but the plan doesn't. If you've only renamed it, change its title in "
        + "archive.csv too"
    )

    // A chapter with no recorded title can have any.
    for recorded in ["Beacon", ""] {
      write_file("archive.csv", first_week.replace("The Lighthouse", recorded))
      expect printed_by("show")[1] == "Mon 2027-01-04 1 3 chapter 1, page 1: Beacon"
    }
  })
}

// Moves, deletes, adds or renames a chapter. An empty title stands for none.
fn rearranged(take titles: List<Text>, edit rng: random.Rng) -> List<Text> {
  title: Text = ["", "Salt", "salt", "Salt 2", "Lighthouse"][rng.below(5)]
  at = rng.below(titles.size)
  match rng.below(4) {
    0 => titles.swap(at, rng.below(titles.size))
    1 if titles.size > 1 => _ = titles.remove(at)
    2 => titles.insert(at, title)
    else => titles[at] = title
  }

  titles
}

test "a plan is accepted just if each page that went out under a title still has it" (seed: u32)
    with scenarios {
  with_comic(() => {
    var rng = random.new(seed), titles: List<Text> = ["Lighthouse", "", "Salt"]
    var went_out_as = List<Text>()  // For each published page. Every chapter has two.
    for week in 0..12 {
      edited = rearranged(titles, edit rng)
      chapters = edited.map(title => "chapter 2 pages: {title}").join("\n")
      write_plan(
        "finished 1 page by 2027-01-03\n{chapters}",
        post: "mon from 2027-01-04",
        draw: "1 page every 1 day",
      )

      lost = List
        .filled_by(went_out_as.size, page => (went_out_as[page], edited.get(page / 2)))
        .first_where(((recorded, planned)) => recorded != "" and planned != recorded)
      if went_out_as.size > 2 * edited.size {
        for command in every_command { check_refused(command, "would change what's published") }
      } else if lost is some((title, _)) {
        for command in every_command { check_refused(command, "titled `{title}`") }
      } else {
        titles = edited
        receipt = printed_by("publish --through {model.date(7 * week)}")
        for _ in receipt.filter(line => line.starts_with("Recorded")) {
          went_out_as.push(titles[went_out_as.size / 2])
        }
      }

      move_clock(24h * 7)
    }
  })
}

test "a mistyped year in the `finished` line is a mistake" with scenarios {
  with_comic(() => {
    write_plan("chapter 6 pages\nfinished 2 pages by 2204-01-31")
    expect run_command("status") == refusal("plan.txt, line 4: Tue 2204-01-31 hasn't come yet")
  })
}

test "the `finished` line can be dated the real today, and later only with --today" with scenarios {
  commands = ["show", "status", "recover", "publish", "publish --through 2024-01-01"]
  with_comic(() => {
    write_plan("chapter 2 pages\nfinished 2 pages by 2027-01-11")
    for command in commands { check_refused(command, "2027-01-11") }
    for command in ["show --today 2024-01-01", "status --today 2027-01-10", "TZ=NZDT-13 status"] {
      expect printed_by(command).has("First miss none")
    }

    expect printed_by("recover --today 2027-01-10") == ["Nothing is tight."]

    write_plan("chapter 2 pages\nfinished 2 pages by 2027-01-10")
    for command in commands { expect run_command(command).exit_code == 0 }
  })
}

test "a mistyped year in any row of the archive is a mistake" with scenarios {
  rows = each(
    "2024-01-01,1,1,1,\n2204-01-31,,,,\n",
    "2024-01-01,1,1,1,\n2204-01-31,1,2,2,\n",
    "2024-01-01,1,1,1,\n2204-01-31,,,,Card\n",
    "2204-01-31,1,1,1,\n2024-01-04,1,2,2,\n",
  )
  with_comic(() => {
    write_plan("chapter 6 pages\nfinished 4 pages by 2023-12-31")
    write_file("archive.csv", archive.blank + rows)
    for command in every_command { check_refused(command, "2204-01-31") }
  })
}

test "a row can be dated the real today, and later only with --today" with scenarios {
  commands = every_command + ["publish --through 2027-01-04"]
  with_comic(() => {
    write_file("archive.csv", first_week + "2027-01-11,,,,\n")
    for command in commands { check_refused(command, "2027-01-11") }
    for command in ["show", "status", "recover"] {
      expect run_command("{command} --today 2027-01-05").exit_code == 0
      expect run_command("TZ=NZDT-13 {command}").exit_code == 0
    }

    write_file("archive.csv", first_week)
    for command in commands { expect run_command(command).exit_code == 0 }
  })
}

// If a title read back differently, the plan would be refused from then on.
test "a special's or a chapter's title survives the archive, whatever is in it" with scenarios {
  title = each("Hi, \"you\"", "=1+1", "#1: a", "a\rb", "\u{feff}é", "\"\"", "none", "0")
  with_comic(() => {
    write_file("plan.txt", small_plan.replace("Birthday", title).replace("The Lighthouse", title))
    expect printed_by("publish").size == 3
    expect printed_by("publish") == ["Nothing new has gone out."]
    expect printed_by("status").has("Archive 3 updates recorded")
  })
}

test "a mistake in the plan exits with 1" with scenarios {
  with_comic(() => {
    write_file("plan.txt", small_plan + "\nspread 3-4")
    expect run_command("show") == refusal("plan.txt, line 8: this chapter has only 3 pages")

    write_file("plan.txt", small_plan.replace("2027-01-04", "9999-12-30"))
    expect run_command("show") == refusal("the plan runs past the year 9999")
  })
}

test "a missing file or a wrong option exits with 2" with scenarios {
  with_comic(() => {
    expect run_command("show other") == CommandResult {
      exit_code: 2,
      stderr: "buffer: \"other/plan.txt\": no such file or folder\n",
    }

    expect run_command("show --today tomorrow").exit_code == 2
    expect run_command("--help").stdout.contains("usage")
  })
}

test "a reader that goes away ends the tool with 141" with scenarios {
  with_comic(() => {
    process = start_command("show")
    process.close_output()
    expect process.wait_for_exit(1m) == 141
  })
}

// Runs `publish`, and adds what it should have recorded to the model's archive.
fn check_publish(sketch: Sketch, edit recorded: Archive, through: Int, options: Str) {
  outcome = sketch.play(recorded)
  due = outcome.posts[recorded.posts.size..].filter(post => post.day <= through)
  if outcome.first_miss() is some(miss) and due.has(miss) {
    return check_refused("publish {options}", "Bring the `finished` line up to date")
  }

  var expected = read_file("archive.csv") else "date,chapter,first_page,last_page,special\n"
  expected.add(printout.archive_rows(sketch, due))
  recorded.posts.append(due)
  if not recorded.posts.is_empty() and not recorded.is_closed(through - 1) {
    expected.add("{model.date(through - 1)},,,,\n")
    recorded.through = through
  }

  expect printed_by("publish {options}") == printout.receipt(sketch, due)
  expect read_file("archive.csv") == expected
}

fn is_counted_after(sketch: Sketch, today: Int) -> Bool { sketch.counted_on - 1 > today }

// Returns a command that only reads, with `--today` if the plan needs it.
fn viewing(command: Str, sketch: Sketch, today: Int) -> Text {
  if is_counted_after(sketch, today) { "{command} --today {model.date(today)}" } else { command }
}

// Saves the edited plan, and returns whether it fits the archive.
fn check_edit(edited: Sketch, recorded: Archive, today: Int) -> Bool {
  write_file("plan.txt", edited.text())
  if is_counted_after(edited, today) {
    for command in every_command {
      check_refused(command, "{model.date(edited.counted_on - 1)} hasn't come yet")
    }
  }

  reason = if not edited.keeps(recorded) {
    "the plan would change what's published"
  } else if edited.play(recorded).late[..recorded.posts.size].has(true) {
    "It's published, so bring the `finished` line up to date"
  } else {
    return true
  }

  for command in ["show", "status", "recover"] {
    check_refused(viewing(command, edited, today), reason)
  }

  if not is_counted_after(edited, today) { check_refused("publish", reason) }
  false
}

// Adds each suggested break to the plan, as the status says to, and looks at what comes of it.
fn check_suggestions(sketch: Sketch, recorded: Archive, today: Int) {
  for pause in printout.suggestions(sketch, recorded, today).filter_map(row => row.1) {
    change = model.break_after(pause.after_chapter, pause.extra)
    write_file("plan.txt", sketch.text(change))
    outcome = sketch.play(recorded, change)
    listing = printout.listing(sketch, recorded, outcome, today)
    lines = printed_by(viewing("show", sketch, today))
    expect lines.first_items(listing.size) == listing
    expect lines.any(
      line => line.starts_with("First miss {printout.dated(sketch, pause.next_miss)}")
    )
  }
}

test "through weeks of posting and replanning, all that's printed and saved matches the model" (
  seed: u32,
) with scenarios {
  with_comic(() => {
    var rng = random.new(seed), recorded = Archive {}, today = 0
    var sketch = model.falling_behind(edit rng)
    move_clock(24h * -6)  // Back to the model's day 0.
    for _ in 0..8 {
      edited = sketch.randomly_edited(edit rng)
      if check_edit(edited, recorded, today) { sketch = edited }
      check_suggestions(sketch, recorded, today)

      write_file("plan.txt", sketch.text())
      match rng.below(3) {
        _ if is_counted_after(sketch, today) => check_refused("publish", "hasn't come yet")
        0 => check_publish(sketch, edit recorded, today, "")
        1 => check_publish(sketch, edit recorded, today - 2, "--through {model.date(today - 2)}")
        else => {}
      }

      summary = printout.summary(sketch, recorded, today)
      listing = printout.listing(sketch, recorded, sketch.play(recorded), today)
      expect printed_by(viewing("status", sketch, today)) == summary
      expect printed_by(viewing("show", sketch, today)) == listing + summary

      question = Question { sketch, archive: recorded, today, spare: today % 3 }
      expect printed_by(viewing("recover --spare {question.spare}", sketch, today))
        == printout.ways_to_recover(question)

      days_passed = rng.below(7)
      today += days_passed
      move_clock(24h * days_passed)
    }
  })
}
