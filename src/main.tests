// These tests run the real main on a simulated machine.
import server/scenarios { CommandResult, run_command, start_command, write_file }

const small_plan = """
  post mon thu from 2027-01-04
  chapter 4 pages: The Lighthouse
  spread 2-3
  special 2027-01-10: Birthday
  chapter 3 pages
  draw 3 pages every 10 days
  finished 4 pages by 2027-01-03
  """

fn with_comic(scene: fn()) {
  scenarios.run(main, autostart: false, files: [("plan.txt", small_plan)], scene)
}

fn refusal(message: Str) -> CommandResult {
  CommandResult { exit_code: 1, stderr: "buffer: {message}\n" }
}

test "show lists past and future updates" with scenarios {
  expected = """
    Archive         No.  Buffer  Update
    Mon 2027-01-04    1       3  chapter 1, page 1: The Lighthouse
    Thu 2027-01-07  2-3       1  chapter 1, pages 2-3

    Coming up       No.  Buffer  Update
    Sun 2027-01-10            1  special: Birthday
    Mon 2027-01-11    4       0  chapter 1, page 4
    Thu 2027-01-14    5       0  chapter 2, page 1
    Mon 2027-01-18    6       0  chapter 2, page 2
    Thu 2027-01-21    7       0  chapter 2, page 3  LATE: ready on Fri 2027-01-22

    Today       Sun 2027-01-10
    Buffer      1 page
    Runs out    Mon 2027-01-11 (chapter 1, page 4)
    First miss  Thu 2027-01-21 (chapter 2, page 3), ready on Fri 2027-01-22

    """
  with_comic(() => {
    expect run_command("show --today 2027-01-10") == CommandResult { stdout: expected }
  })
}

test "status says when nothing is missed" with scenarios {
  expected = """
    Today       Fri 2027-01-01
    Buffer      not known before Sun 2027-01-03
    Runs out    not before the story ends
    First miss  none

    """
  with_comic(() => {
    write_file("plan.txt", small_plan.replace("finished 4", "finished 7"))
    expect run_command("status --today 2027-01-01") == CommandResult { stdout: expected }
  })
}

test "a miss in the past comes with advice" with scenarios {
  with_comic(() => {
    expect not run_command("status --today 2027-01-21").stdout.contains("That date has passed.")
    expect run_command("status --today 2027-01-22").stdout.contains("That date has passed.")
  })
}

test "a mistake in the plan exits with 1" with scenarios {
  with_comic(() => {
    write_file("plan.txt", small_plan + "\nspread 3-4")
    expect run_command("show") == refusal("plan.txt, line 8: this chapter has only 3 pages")

    write_file("plan.txt", small_plan.replace("2027-01-04", "9999-12-30"))
    expect run_command("show") == refusal("the plan runs past the year 9999")
  })
}

test "a missing file or a wrong option exits with 2" with scenarios {
  with_comic(() => {
    expect run_command("show other") == CommandResult {
      exit_code: 2,
      stderr: "buffer: \"other/plan.txt\": no such file or folder\n",
    }

    expect run_command("show --today tomorrow").exit_code == 2
    expect run_command("--help").stdout.contains("usage")
  })
}

test "a reader that goes away ends the tool with 141" with scenarios {
  with_comic(() => {
    process = start_command("show")
    process.close_output()
    expect process.wait_for_exit(1m) == 141
  })
}
