// The pages of an `open with` line go out as one update.
import server/scenarios { CommandResult, read_file, run_command, write_file }
import ../archive
import ./setup { check_refused, every_command, with_comic, write_plan }

test "an opening is published, recorded and listed as one update" with scenarios {
  lines = """
    chapter 6 pages: The Lighthouse
    open with 4 pages
    chapter 5 pages
    open with 4 pages
    finished 9 pages by 2023-12-31
    """
  receipt = """
    Recorded  Mon 2024-01-01  chapter 1, pages 1-4
    Recorded  Thu 2024-01-04  chapter 1, page 5

    """
  listing = """
    Archive         No.  Buffer  Update
    Mon 2024-01-01  1-4       5  chapter 1, pages 1-4: The Lighthouse
    Thu 2024-01-04    5       4  chapter 1, page 5

    Coming up        No.  Buffer  Update
    Mon 2024-01-08     6       4  chapter 1, page 6
    Thu 2024-01-11  7-10       1  chapter 2, pages 1-4
    Mon 2024-01-15    11       0  chapter 2, page 5

    Today       Fri 2024-01-05
    Archive     2 updates recorded
    Buffer      5 pages
    Runs out    not in the updates to come
    First miss  none

    """
  with_comic(() => {
    write_plan(lines)
    expect run_command("publish --through 2024-01-04") == CommandResult { stdout: receipt }
    expect read_file("archive.csv")
      == archive.blank + "2024-01-01,1,1,4,The Lighthouse\n2024-01-04,1,5,5,The Lighthouse\n"
    expect run_command("show --today 2024-01-05") == CommandResult { stdout: listing }
  })
}

test "status and recover allow for an opening" with scenarios {
  status = """
    Today       Mon 2024-01-01
    Archive     0 updates recorded
    Buffer      5 pages
    Runs out    Mon 2024-01-15 (chapter 2, pages 1-5)
    First miss  Thu 2024-01-18 (chapter 2, page 6), ready on Fri 2024-01-19

    Shortest break       Skip      After      Back on         Next miss
    to make that update  1 update  chapter 1  Thu 2024-01-18  none
    To take one, add a line such as `break 2 updates` below that chapter.

    """
  recovery = """
    First tight  Thu 2024-01-18 (chapter 2, page 6), ready on Fri 2024-01-19

    Draw faster from Mon 2024-01-01: draw 4 pages every 11 days

    Take breaks instead  Where            Back on
    break 1 update       after chapter 1  Thu 2024-01-18
    The story then ends on Mon 2024-01-22.

    """
  with_comic(() => {
    write_plan(
      "chapter 4 pages\nchapter 6 pages\nopen with 5 pages\nfinished 6 pages by 2023-12-31"
    )
    expect run_command("status --today 2024-01-01") == CommandResult { stdout: status }
    expect run_command("recover --today 2024-01-01 --spare 2") == CommandResult { stdout: recovery }
  })
}

test "an opening is late, and isn't published, if its last page is unfinished" with scenarios {
  lines = """
    chapter 3 pages
    open with 3 pages
    chapter 2 pages
    open with 1 page
    finished 2 1/2 pages by 2023-12-31
    """
  expected = """
    Coming up       No.  Buffer  Update
    Mon 2024-01-01  1-3       0  chapter 1, pages 1-3  LATE: ready on Wed 2024-01-03
    Thu 2024-01-04    4       0  chapter 2, page 1     LATE: ready on Sat 2024-01-06
    Mon 2024-01-08    5       0  chapter 2, page 2     LATE: ready on Fri 2024-01-12

    Today       Mon 2024-01-01
    Archive     0 updates recorded
    Buffer      0 pages
    Runs out    Mon 2024-01-01 (chapter 1, pages 1-3)
    First miss  Mon 2024-01-01 (chapter 1, pages 1-3), ready on Wed 2024-01-03

    No break between chapters can prevent it. Try `buffer recover`.

    """
  with_comic(() => {
    write_plan(lines)
    expect run_command("show --today 2024-01-01") == CommandResult { stdout: expected }
    check_refused("publish --through 2024-01-01", "(chapter 1, pages 1-3) is only ready on Wed")
  })
}

test "a mistaken opening exits with 1, and names its line" with scenarios {
  (lines, line) = each(
    ("chapter 3 pages\nopen with 4 pages", 4),
    ("chapter 6 pages\nopen with 3 pages\nopen with 3 pages", 5),
    ("open with 3 pages\nchapter 6 pages", 3),
  )
  with_comic(() => {
    write_plan("{lines}\nfinished 3 pages by 2023-12-31")
    check_refused("status --today 2024-01-01", "line {line}:")
  })
}

test "an opening that would split a spread exits with 1" with scenarios {
  with_comic(() => {
    write_plan("chapter 6 pages\nspread 4-5\nopen with 4 pages\nfinished 6 pages by 2023-12-31")
    check_refused("status --today 2024-01-01", "would split the spread 4-5")
  })
}

test "once page 1 is published, an opening can't be added, changed or dropped" with scenarios {
  (last_page, line, clash) = each(
    (1, "open with 3 pages", "page 1, but the plan has chapter 1, pages 1-3"),
    (3, "open with 4 pages", "pages 1-3, but the plan has chapter 1, pages 1-4"),
    (3, "", "pages 1-3, but the plan has chapter 1, page 1"),
  )
  with_comic(() => {
    write_file("archive.csv", archive.blank + "2024-01-01,1,1,{last_page},\n")
    write_plan("chapter 6 pages\n{line}\nfinished 6 pages by 2023-12-31")
    for command in every_command { check_refused(command, clash) }
  })
}
