// The options and the exit codes. The rest of the tests that run main are in scenes/, by subject.
import server/scenarios { CommandResult, run_command, start_command, write_file }
import ./scenes/setup { refusal, small_plan, with_comic, write_plan }

test "a mistake in the plan exits with 1" with scenarios {
  with_comic(() => {
    write_file("plan.txt", small_plan + "\nspread 3-4")
    expect run_command("show") == refusal("plan.txt, line 8: this chapter has only 3 pages")

    write_file("plan.txt", small_plan.replace("2027-01-04", "9999-12-30"))
    expect run_command("show") == refusal("the plan runs past the year 9999")
  })
}

test "a missing file or a wrong option exits with 2" with scenarios {
  with_comic(() => {
    expect run_command("show other") == CommandResult {
      exit_code: 2,
      stderr: "buffer: \"other/plan.txt\": no such file or folder\n",
    }

    expect run_command("show --today tomorrow").exit_code == 2
    expect run_command("--help").stdout.contains("usage")
  })
}

test "a reader that goes away ends the tool with 141" with scenarios {
  with_comic(() => {
    process = start_command("show")
    process.close_output()
    expect process.wait_for_exit(1m) == 141
  })
}
