// Once `publish` has closed a day, nothing new can go out on it.
import random
import time
import server/scenarios { CommandResult, move_clock, read_file, run_command, write_file }
import ../model
import ../printout { squeezed }
import ./setup { after_weeks_off, check_refused, every_command, printed_by, with_comic, write_plan }

test "nothing is closed until a first update is recorded" with scenarios {
  with_comic(() => {
    expect printed_by("publish --through 2027-01-03") == ["Nothing new has gone out."]
    write_plan("chapter 1 page\nfinished 1 page by 2023-12-31")
    expect printed_by("publish") == ["Recorded Mon 2024-01-01 chapter 1, page 1"]
  })
}

test "publish closes days with nothing to record, and only deleting their rows reopens them"
    with scenarios {
  after_weeks_off(() => {
    for date in ["2024-02-06", "2024-02-06", "2024-01-10"] {
      expect printed_by("publish --through {date}") == ["Nothing new has gone out."]
    }

    saved = read_file("archive.csv") else panic("she has published")
    expect saved.ends_with("2024-01-04,1,2,2,\n2024-01-31,,,,\n2024-02-05,,,,\n")

    write_plan("chapter 3 pages\nfinished 3 pages by 2023-12-31")
    expect printed_by("show").has("Thu 2024-02-08 3 0 chapter 1, page 3")

    write_file("archive.csv", saved.trim_suffix("2024-02-05,,,,\n"))
    expect printed_by("show").has("Thu 2024-02-01 3 0 chapter 1, page 3")
  })
}

test "a chapter that's added after weeks off begins on the first open day" with scenarios {
  expected = """
    Archive         No.  Buffer  Update
    Mon 2024-01-01    1       -  chapter 1, page 1
    Thu 2024-01-04    2       -  chapter 1, page 2

    Coming up       No.  Buffer  Update
    Thu 2024-02-01    3       2  chapter 2, page 1
    Mon 2024-02-05    4       1  chapter 2, page 2
    Thu 2024-02-08    5       0  chapter 2, page 3

    Today       Thu 2024-02-01
    Archive     2 updates recorded
    Buffer      2 pages
    Runs out    not in the updates to come
    First miss  none

    """
  after_weeks_off(() => {
    write_plan("chapter 2 pages\nchapter 3 pages\nfinished 5 pages by 2024-01-31")
    expect run_command("show --today 2024-02-01") == CommandResult { stdout: expected }
  })
}

test "every command refuses a new special on a closed day" with scenarios {
  after_weeks_off(() => {
    write_plan(
      "chapter 2 pages\nspecial 2024-01-20 finished: Sketch\nfinished 2 pages by 2024-01-31"
    )
    for command in every_command + ["status --today 2024-02-01", "publish --through 2024-01-05"] {
      check_refused(command, "2024-01-20")
    }
  })
}

test "the break to add counts the closed posting days" with scenarios {
  expected = """
    Today       Thu 2024-02-01
    Archive     2 updates recorded
    Buffer      0 pages
    Runs out    Thu 2024-02-01 (chapter 2, page 1)
    First miss  Thu 2024-02-01 (chapter 2, page 1), ready on Wed 2024-02-07

    Shortest break       Skip       After      Back on         Next miss
    to make that update  9 updates  chapter 1  Thu 2024-02-08  none
    To take one, add a line such as `break 2 updates` below that chapter.

    """
  after_weeks_off(() => {
    write_plan("chapter 2 pages\nchapter 3 pages\nfinished 2 pages by 2024-01-31")
    expect run_command("status --today 2024-02-01") == CommandResult { stdout: expected }

    write_plan("chapter 2 pages\nbreak 8 updates\nchapter 3 pages\nfinished 5 pages by 2024-01-31")
    expect run_command("publish --through 2024-02-05")
      == CommandResult { stdout: "Recorded  Mon 2024-02-05  chapter 2, page 1\n" }
  })
}

// Returns the date and the name of each update that `show` lists, or none if it refuses the plan.
fn shown_updates() -> List<(time.Date, Text)>? {
  reply = run_command("show")
  if reply.exit_code == 1 { return none }
  expect reply.exit_code == 0
  squeezed(reply.stdout).filter_map(line => {
    date = try time.Date.parse(try line.words().get(1))
    start = try (line.find_bytes("chapter") else line.find_bytes("special"))
    (date, "{line[start..].cut_text(" LATE").0}")
  })
}

test "no edit changes a closed day, even an empty one, and publishing moves nothing" (seed: u32)
    with scenarios {
  with_comic(() => {
    var rng = random.new(seed), sketch = model.falling_behind(edit rng)
    var gone_out = List<(time.Date, Text)>(), open_from = 0
    move_clock(24h * 60)
    for _ in 0..8 {
      edited = sketch.randomly_edited(edit rng)
      write_file("plan.txt", edited.text())
      dated = shown_updates() else continue
      sketch = edited
      expect dated.first_items(gone_out.size) == gone_out
      expect dated[gone_out.size..].all(update => update.0 >= model.date(open_from))

      through = open_from - 3 + rng.below(10)
      reply = run_command("publish --through {model.date(through)}")
      expect shown_updates() == dated
      due = dated.filter(update => update.0 <= model.date(through))
      if reply.exit_code == 0 and not due.is_empty() and through >= open_from {
        (gone_out, open_from) = (due, through)
      }
    }
  })
}
