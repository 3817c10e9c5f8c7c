// A break isn't suggested if it would undo drawing that she's taken to have done.
import server/scenarios { CommandResult, run_command }
import ../printout { progress_request }
import ./setup { with_comic, write_plan }

test "no break saves a special with days that have gone" with scenarios {
  lines = "chapter 4 pages\nchapter 3 pages\nopen with 3 pages\nspecial 2024-01-16 3 pages: Poster"
  status = """
    Today       Sat 2024-01-13
    Archive     0 updates recorded, and 4 waiting for `buffer publish`
    Buffer      3 pages
    Runs out    not in the updates to come
    First miss  Tue 2024-01-16 (special: Poster), ready on Sat 2024-01-27


    """
  with_comic(() => {
    write_plan("{lines}\nfinished 4 pages by 2023-12-31")
    expect run_command("status --today 2024-01-13")
      == CommandResult { stdout: "{status}{progress_request}\n" }
    expect run_command("recover --today 2024-01-13").stdout.ends_with("\n\n{progress_request}\n")

    write_plan("{lines}\nfinished 7 pages by 2024-01-12")
    expect run_command("status --today 2024-01-13").stdout
      == status + "No break between chapters can prevent it. Try `buffer recover`.\n"
  })
}

test "a break is suggested until she has begun a page that it would put behind a special"
    with scenarios {
  status = """
    Today       Mon 2024-01-08
    Archive     0 updates recorded, and 2 waiting for `buffer publish`
    Buffer      0 pages
    Runs out    Mon 2024-01-08 (chapter 1, page 3)
    First miss  Tue 2024-01-16 (special: Poster), ready on Fri 2024-01-19

    Shortest break       Skip       After      Back on         Next miss
    to make that update  1 update   chapter 1  Thu 2024-01-18  Thu 2024-01-18 (chapter 2, page 1)
    to miss nothing      3 updates  chapter 1  Thu 2024-01-25  none
    To take one, add a line such as `break 2 updates` below that chapter.

    """
  recovery = """
    First tight  Tue 2024-01-16 (special: Poster), ready on Fri 2024-01-19

    Draw faster from Wed 2024-01-03: draw 5 pages every 11 days

    {progress_request}

    """
  story = "finished 3 pages by 2024-01-02\nchapter 4 pages\nchapter 3 pages"
  with_comic(() => {
    write_plan("{story}\nspecial 2024-01-16 1 1/2 pages: Poster")
    expect run_command("status --today 2024-01-08") == CommandResult { stdout: status }
    expect run_command("recover --today 2024-01-09") == CommandResult { stdout: recovery }
  })
}
