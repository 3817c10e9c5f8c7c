// What `recover` prints.
import server/scenarios { CommandResult, run_command }
import ./setup { after_weeks_off, printed_by, with_comic, write_plan }

test "recover gives a pace, and a break for each chapter that needs one" with scenarios {
  lines = """
    chapter 24 pages
    chapter 30 pages
    chapter 28 pages
    chapter 12 pages
    finished 40 pages by 2027-01-07
    """
  expected = """
    First tight  Mon 2027-03-01 (chapter 2, page 27), ready on Tue 2027-03-02

    Draw faster from Fri 2027-01-08: draw 4 pages every 10 days

    Take breaks instead             Where            Back on
    break 2027-03-01 to 2027-03-04  in chapter 2     Mon 2027-03-08
    break 9 updates                 after chapter 2  Thu 2027-04-22
    break 4 updates                 after chapter 3  Thu 2027-08-12
    The story then ends on Mon 2027-09-20.

    """
  with_comic(() => {
    write_plan(lines, post: "mon thu from 2026-09-07")
    expect run_command("recover --today 2027-01-08") == CommandResult { stdout: expected }
  })
}

test "recover's break takes in closed days, and comes on top of one that's there" with scenarios {
  lines = """
    chapter 2 pages
    chapter 3 pages
    break 1 update
    chapter 4 pages
    spread 1-2
    finished 2 pages by 2024-01-31
    away 2024-02-19 to 2024-02-23
    """
  expected = """
    First tight  Thu 2024-02-01 (chapter 2, page 1), ready on Wed 2024-02-07

    No pace is enough.

    Take breaks instead  Where            Back on
    break 9 updates      after chapter 1  Thu 2024-02-08
    break 4 updates      after chapter 2  Thu 2024-03-07
    The story then ends on Thu 2024-03-14.

    """
  after_weeks_off(() => {
    write_plan(lines)
    expect run_command("recover --today 2024-02-01") == CommandResult { stdout: expected }
  })
}

test "a dated break makes room for a special, and doesn't count its day" with scenarios {
  lines = """
    chapter 6 pages
    chapter 2 pages
    special 2024-01-22 2 1/2 pages: Poster
    finished 4 1/2 pages by 2024-01-07
    """
  expected = """
    First tight  Mon 2024-01-22 (special: Poster), ready on Fri 2024-01-26

    Draw faster from Mon 2024-01-08: draw 4 pages every 10 days

    Take breaks instead             Where         Back on
    break 2024-01-18 to 2024-01-25  in chapter 1  Mon 2024-01-29
    The story then ends on Mon 2024-02-05.

    """
  with_comic(() => {
    write_plan(lines)
    expect run_command("recover --today 2024-01-08") == CommandResult { stdout: expected }
  })
}

test "recover names a special that no break can save" with scenarios {
  lines = """
    chapter 6 pages
    special 2024-01-14 1 1/2 pages: Card
    finished 6 pages by 2024-01-07
    """
  expected = """
    First tight  Sun 2024-01-14 (special: Card), ready on Tue 2024-01-16

    Draw faster from Mon 2024-01-08: draw 2 pages every 6 days

    No breaks can save Sun 2024-01-14 (special: Card).

    """
  with_comic(() => {
    write_plan(lines, draw: "1 page every 4 days")
    expect run_command("recover --today 2024-01-08") == CommandResult { stdout: expected }
  })
}

test "an update is tight once it's ready fewer days ahead than she asks for" with scenarios {
  with_comic(() => {
    write_plan("chapter 6 pages\nfinished 4 pages by 2023-12-31")
    expect run_command("recover --today 2024-01-01 --spare 8")
      == CommandResult { stdout: "Nothing is tight.\n" }

    expected = """
      First tight  Thu 2024-01-18 (chapter 1, page 6), ready on Wed 2024-01-10

      Draw faster from Mon 2024-01-01: draw 4 pages every 12 days

      Take breaks instead  Where             Back on
      break 2024-01-01     before chapter 1  Thu 2024-01-04
      The story then ends on Mon 2024-01-22.

      """
    expect run_command("recover --today 2024-01-01 --spare 9") == CommandResult { stdout: expected }
  })
}

test "an update that's past, recorded or finished isn't tight" with scenarios {
  with_comic(() => {
    write_plan("chapter 6 pages\nfinished 6 pages by 2023-12-31")
    expect printed_by("recover --today 2024-01-01 --spare 365") == ["Nothing is tight."]

    write_plan("chapter 6 pages\nfinished 4 pages by 2023-12-31")
    expect printed_by("recover --today 2024-01-18 --spare 365").first()
      == "First tight Thu 2024-01-18 (chapter 1, page 6), ready on Wed 2024-01-10"
    expect printed_by("recover --today 2024-01-19 --spare 365") == ["Nothing is tight."]

    expect printed_by("publish --through 2024-01-18").size == 6
    expect printed_by("recover --today 2024-01-18 --spare 365") == ["Nothing is tight."]
  })
}

test "recover gives the advice that status does for a miss in the past" with scenarios {
  expected = """
    First miss  Thu 2024-01-04 (chapter 1, page 2), ready on Fri 2024-01-05

    That date has passed. If the update went out, bring the plan's `finished` line up to date.
    If it didn't, add a `break` line for that date, or move the special.

    """
  with_comic(() => {
    write_plan("chapter 6 pages\nfinished 1 page by 2023-12-31")
    expect run_command("recover --today 2024-01-08") == CommandResult { stdout: expected }
  })
}

test "the days to spare are a whole number from 0 to 365" with scenarios {
  with_comic(() => {
    write_plan("chapter 6 pages\nfinished 4 pages by 2023-12-31")
    for spare in ["366", "-1", "1.5", "week"] {
      reply = run_command("recover --today 2024-01-01 --spare {spare}")
      expect reply.exit_code == 2 and reply.stdout == "" and reply.stderr.contains("spare")
    }
  })
}
