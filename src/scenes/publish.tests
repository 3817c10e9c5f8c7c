// What `publish` records and refuses, and what its record then holds the plan to.
import server/scenarios {
  CommandResult, check_all_or_nothing, check_concurrent, read_file, run_command, write_file,
}
import ./setup {
  check_refused, every_command, first_week, refusal, small_plan, with_comic, write_plan,
}

test "publish records each update up to today, once" with scenarios {
  receipt = """
    Recorded  Thu 2027-01-07  chapter 1, pages 2-3
    Recorded  Sun 2027-01-10  special: Birthday

    """
  with_comic(() => {
    expect run_command("publish --through 2027-01-06").exit_code == 0
    expect run_command("publish") == CommandResult { stdout: receipt }
    expect run_command("publish") == CommandResult { stdout: "Nothing new has gone out.\n" }

    // The first run closed the empty day after its update.
    expect read_file("archive.csv")
      == first_week.replace("2027-01-07", "2027-01-05,,,,\n2027-01-07")
  })
}

test "publish keeps the archive in the folder that it's given" with scenarios {
  receipt = """
    Recorded  Mon 2024-01-01  chapter 1, page 1
    Recorded  Thu 2024-01-04  chapter 1, page 2

    """
  with_comic(() => {
    write_plan(
      "chapter 3 pages: Salt, \"Sea\"\nfinished 3 pages by 2023-12-31",
      path: "comic/plan.txt",
    )
    expect run_command("publish comic --through 2024-01-05") == CommandResult { stdout: receipt }
    expect run_command("publish comic --through 2024-01-07")
      == CommandResult { stdout: "Nothing new has gone out.\n" }
    expect read_file("comic/archive.csv") is not none and read_file("archive.csv") is none
  })
}

test "publish names a mistyped year, and the day when a late page is ready" with scenarios {
  with_comic(() => {
    write_plan("chapter 2 pages\nfinished 2 pages by 2023-12-31")
    expect run_command("publish --through 2204-01-31") == CommandResult {
      exit_code: 2,
      stderr: "buffer: Tue 2204-01-31 hasn't come yet, so it can't be published\n",
    }

    write_plan("chapter 6 pages\nfinished 1 page by 2023-12-31")
    check_refused("publish --through 2024-01-04", "2024-01-05")
  })
}

test "publish refuses the future, and an update that wasn't finished" with scenarios {
  with_comic(() => {
    expect run_command("publish --through 2027-01-11") == CommandResult {
      exit_code: 2,
      stderr: "buffer: Mon 2027-01-11 hasn't come yet, so it can't be published\n",
    }

    write_file("plan.txt", small_plan.replace("finished 4", "finished 2"))
    expect run_command("publish") == refusal(
      "by the plan, the update for Thu 2027-01-07 (chapter 1, pages 2-3) is only ready on "
        + "Fri 2027-01-08. Bring the `finished` line up to date, or add a `break` if it didn't go out"
    )
    expect read_file("archive.csv") is none
  })
}

test "an unfinished special is refused with advice that fits a special" with scenarios {
  problem = "by the plan, the update for Sun 2027-01-10 (special: Birthday) is only ready on "
    + "Fri 2027-01-15."
  remedy = "the `finished` line up to date and mark the special `finished`"
  with_comic(() => {
    write_file("plan.txt", small_plan.replace("by 2027-01-03", "by 2027-01-09"))
    expect run_command("publish")
      == refusal("{problem} Bring {remedy}, or move it if it didn't go out")

    write_file("archive.csv", first_week)
    expect run_command("status") == refusal("{problem} It's published, so bring {remedy}")
  })
}

test "editing the schedule moves only what isn't published" with scenarios {
  with_comic(() => {
    write_file("archive.csv", first_week)
    write_file("plan.txt", small_plan.replace("mon thu", "tue"))
    listing = run_command("show").stdout
    expect listing.contains("Thu 2027-01-07  2-3") and listing.contains("Tue 2027-01-12    4")
  })
}

test "a plan that contradicts the archive is refused" with scenarios {
  command = each(every_command)
  with_comic(() => {
    write_file("archive.csv", first_week)
    write_file("plan.txt", small_plan.replace("spread 2-3", ""))
    expect run_command(command) == refusal(
      "the plan would change what's published: on Thu 2027-01-07 "
        + "the archive has chapter 1, pages 2-3, but the plan has chapter 1, page 2"
    )

    write_file("plan.txt", small_plan.replace("finished 4", "finished 0"))
    expect run_command(command) == refusal(
      "by the plan, the update for Mon 2027-01-04 (chapter 1, page 1) is only ready on "
        + "Fri 2027-01-08. It's published, so bring the `finished` line up to date"
    )
    expect read_file("archive.csv") == first_week
  })
}

table Concurrent | arguments: Str {
  read           | "show"
  publish_some   | "publish --through 2027-01-07"
  close_days     | "publish --through 2027-01-09"
  publish_all    | "publish"
}

test "two commands at once act as if one ran after the other" (
  first: Concurrent,
  second: Concurrent,
) with scenarios {
  with_comic(() => check_concurrent(first.arguments, second.arguments))
}

test "whatever fails, the archive is the old one or the new one" with scenarios {
  command = each("publish", "publish --through 2027-01-09")
  with_comic(() => {
    expect run_command("publish --through 2027-01-04").exit_code == 0
    check_all_or_nothing(command, reads: ["show"])
  })
}
