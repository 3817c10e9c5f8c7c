// What `show` and `status` print.
import server/scenarios { CommandResult, run_command, write_file }
import ../archive
import ./setup { small_plan, with_comic, write_plan }

test "show lists past and future updates" with scenarios {
  expected = """
    Archive         No.  Buffer  Update
    Mon 2027-01-04    1       3  chapter 1, page 1: The Lighthouse

    Not recorded    No.  Buffer  Update
    Thu 2027-01-07  2-3       1  chapter 1, pages 2-3

    Coming up       No.  Buffer  Update
    Sun 2027-01-10            1  special: Birthday
    Mon 2027-01-11    4       0  chapter 1, page 4
    Thu 2027-01-14    5       0  chapter 2, page 1
    Mon 2027-01-18    6       0  chapter 2, page 2
    Thu 2027-01-21    7       0  chapter 2, page 3  LATE: ready on Fri 2027-01-22

    Today       Sun 2027-01-10
    Archive     1 update recorded, and 1 waiting for `buffer publish`
    Buffer      1 page
    Runs out    Mon 2027-01-11 (chapter 1, page 4)
    First miss  Thu 2027-01-21 (chapter 2, page 3), ready on Fri 2027-01-22

    Shortest break       Skip      After      Back on         Next miss
    to make that update  1 update  chapter 1  Mon 2027-01-18  none
    To take one, add a line such as `break 2 updates` below that chapter.

    """
  with_comic(() => {
    expect run_command("publish --through 2027-01-04").exit_code == 0
    expect run_command("show") == CommandResult { stdout: expected }
  })
}

test "show follows new posting days, a dated break and her own working days" with scenarios {
  lines = """
    post wed from 2024-01-15
    work tue sat
    break 2024-01-08 to 2024-01-11
    special 2024-01-09 finished: Guest strip
    chapter 7 pages
    spread 3-4
    finished 5 pages by 2023-12-31
    """
  expected = """
    Not recorded    No.  Buffer  Update
    Mon 2024-01-01    1       4  chapter 1, page 1
    Thu 2024-01-04    2       3  chapter 1, page 2

    Coming up       No.  Buffer  Update
    Tue 2024-01-09            3  special: Guest strip
    Wed 2024-01-17  3-4       2  chapter 1, pages 3-4
    Wed 2024-01-24    5       2  chapter 1, page 5
    Wed 2024-01-31    6       1  chapter 1, page 6
    Wed 2024-02-07    7       0  chapter 1, page 7

    Today       Fri 2024-01-05
    Archive     0 updates recorded, and 2 waiting for `buffer publish`
    Buffer      3 pages
    Runs out    not in the updates to come
    First miss  none

    """
  with_comic(() => {
    write_plan(lines)
    expect run_command("show --today 2024-01-05") == CommandResult { stdout: expected }
  })
}

test "status says when nothing is missed" with scenarios {
  expected = """
    Today       Fri 2027-01-01
    Archive     0 updates recorded
    Buffer      not known before Sun 2027-01-03
    Runs out    not in the updates to come
    First miss  none

    """
  with_comic(() => {
    write_file("plan.txt", small_plan.replace("finished 4", "finished 7"))
    expect run_command("status --today 2027-01-01") == CommandResult { stdout: expected }
  })
}

test "the buffer isn't known before the date of the `finished` line" with scenarios {
  lines = """
    chapter 6 pages
    finished 6 pages by 2024-01-10
    """
  expected = """
    Today       Tue 2024-01-02
    Archive     0 updates recorded, and 1 waiting for `buffer publish`
    Buffer      not known before Wed 2024-01-10
    Runs out    not in the updates to come
    First miss  none

    """
  with_comic(() => {
    write_plan(lines)
    expect run_command("status --today 2024-01-02") == CommandResult { stdout: expected }
  })
}

test "status gives the break for that update, for its chapter and for the story" with scenarios {
  with_comic(() => {
    write_file(
      "plan.txt",
      small_plan.replace("chapter 3 pages", "chapter 9 pages\nchapter 9 pages"),
    )
    expect run_command("status").stdout.lines().last_items(5) == [
      "Shortest break       Skip       After      Back on         Next miss",
      "to make that update  1 update   chapter 1  Mon 2027-01-18  Thu 2027-02-04 (chapter 2, page 6)",
      "to finish chapter 2  3 updates  chapter 1  Mon 2027-01-25  Thu 2027-03-04 (chapter 3, page 3)",
      "to miss nothing      6 updates  chapter 1  Thu 2027-02-04  none",
      "To take one, add a line such as `break 2 updates` below that chapter.",
    ]
  })
}

test "the table of breaks ends at the first goal for which none is enough" with scenarios {
  lines = """
    chapter 2 pages
    chapter 3 pages
    special 2024-03-01 20 pages: Book
    finished 2 pages by 2024-01-07
    """
  expected = """
    Today       Mon 2024-01-08
    Archive     0 updates recorded, and 2 waiting for `buffer publish`
    Buffer      0 pages
    Runs out    Mon 2024-01-08 (chapter 2, page 1)
    First miss  Mon 2024-01-08 (chapter 2, page 1), ready on Fri 2024-01-12

    Shortest break       Skip                After      Back on         Next miss
    to make that update  2 updates           chapter 1  Mon 2024-01-15  Fri 2024-03-01 (special: Book)
    to finish chapter 2  2 updates           chapter 1  Mon 2024-01-15  Fri 2024-03-01 (special: Book)
    to miss nothing      no break is enough
    To take one, add a line such as `break 2 updates` below that chapter.

    """
  with_comic(() => {
    write_plan(lines)
    expect run_command("status --today 2024-01-08") == CommandResult { stdout: expected }
  })
}

test "taking the suggested break prevents the miss" with scenarios {
  with_comic(() => {
    write_file("plan.txt", small_plan.replace("chapter 3 pages", "break 1 update\nchapter 3 pages"))
    expect run_command("status").stdout.ends_with("First miss  none\n")
  })
}

test "status says when it's too late for a break" with scenarios {
  with_comic(() => {
    expect run_command("status --today 2027-01-15").stdout.lines().last()
      == "No break between chapters can prevent it. Try `buffer recover`."
  })
}

test "a miss in the past comes with advice" with scenarios {
  with_comic(() => {
    expect not run_command("status --today 2027-01-21").stdout.contains("That date has passed.")
    expect run_command("status --today 2027-01-22").stdout.contains("That date has passed.")
  })
}

test "a Skip has no comma" with scenarios {
  lines = """
    finished 1 page by 2024-01-07
    chapter 1 page
    chapter 1 page
    """
  expected = """
    Today       Mon 2024-01-08
    Archive     1 update recorded
    Buffer      0 pages
    Runs out    Mon 2024-01-08 (chapter 2, page 1)
    First miss  Mon 2024-01-08 (chapter 2, page 1), ready on Fri 2024-01-12

    Shortest break       Skip          After      Back on         Next miss
    to make that update  1105 updates  chapter 1  Fri 2024-01-12  none
    To take one, add a line such as `break 2 updates` below that chapter.

    """
  with_comic(() => {
    write_plan(lines, post: "mon tue wed thu fri sat sun from 2021-01-01")
    write_file("archive.csv", archive.blank + "2021-01-01,1,1,1,\n2024-01-07,,,,\n")
    expect run_command("status --today 2024-01-08") == CommandResult { stdout: expected }
  })
}

test "a special may have only part of a page left" with scenarios {
  start = """
    Today       Mon 2024-01-08
    Archive     0 updates recorded, and 2 waiting for `buffer publish`
    Buffer      3 pages
    Runs out    not in the updates to come

    """
  miss = """
    First miss  Sun 2024-01-14 (special: Badge), ready on Tue 2024-01-16

    No break between chapters can prevent it. Try `buffer recover`.

    """
  story = "chapter 6 pages\nfinished 6 pages by 2024-01-07\n"
  specials = """
    special 2024-01-10 1/3 page: Poster
    special 2024-01-13 1 1/6 pages: Card
    special 2024-01-14 1/12 page: Badge
    """
  with_comic(() => {
    write_plan(story + "special 2024-01-10 1/2 page: Poster")
    expect run_command("status --today 2024-01-08")
      == CommandResult { stdout: start + "First miss  none\n" }

    write_plan(story + specials)
    expect run_command("status --today 2024-01-08") == CommandResult { stdout: start + miss }
  })
}
