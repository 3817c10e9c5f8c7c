// Neither the `finished` line nor a row of the archive can be dated after the real today.
import server/scenarios { run_command, write_file }
import ../archive
import ./setup {
  check_refused, every_command, first_week, printed_by, refusal, with_comic, write_plan,
}

test "today is the date where she is" with scenarios {
  with_comic(() => {
    expect run_command("TZ=NZDT-13 status").stdout.starts_with("Today       Mon 2027-01-11\n")
  })
}

test "a mistyped year in the `finished` line is a mistake" with scenarios {
  with_comic(() => {
    write_plan("chapter 6 pages\nfinished 2 pages by 2204-01-31")
    expect run_command("status") == refusal("plan.txt, line 4: Tue 2204-01-31 hasn't come yet")
  })
}

test "the `finished` line can be dated the real today, and later only with --today" with scenarios {
  commands = ["show", "status", "recover", "publish", "publish --through 2024-01-01"]
  with_comic(() => {
    write_plan("chapter 2 pages\nfinished 2 pages by 2027-01-11")
    for command in commands { check_refused(command, "2027-01-11") }
    for command in ["show --today 2024-01-01", "status --today 2027-01-10", "TZ=NZDT-13 status"] {
      expect printed_by(command).has("First miss none")
    }

    expect printed_by("recover --today 2027-01-10") == ["Nothing is tight."]

    write_plan("chapter 2 pages\nfinished 2 pages by 2027-01-10")
    for command in commands { expect run_command(command).exit_code == 0 }
  })
}

test "a mistyped year in any row of the archive is a mistake" with scenarios {
  rows = each(
    "2024-01-01,1,1,1,\n2204-01-31,,,,\n",
    "2024-01-01,1,1,1,\n2204-01-31,1,2,2,\n",
    "2024-01-01,1,1,1,\n2204-01-31,,,,Card\n",
    "2204-01-31,1,1,1,\n2024-01-04,1,2,2,\n",
  )
  with_comic(() => {
    write_plan("chapter 6 pages\nfinished 4 pages by 2023-12-31")
    write_file("archive.csv", archive.blank + rows)
    for command in every_command { check_refused(command, "2204-01-31") }
  })
}

test "a row can be dated the real today, and later only with --today" with scenarios {
  commands = every_command + ["publish --through 2027-01-04"]
  with_comic(() => {
    write_file("archive.csv", first_week + "2027-01-11,,,,\n")
    for command in commands { check_refused(command, "2027-01-11") }
    for command in ["show", "status", "recover"] {
      expect run_command("{command} --today 2027-01-05").exit_code == 0
      expect run_command("TZ=NZDT-13 {command}").exit_code == 0
    }

    write_file("archive.csv", first_week)
    for command in commands { expect run_command(command).exit_code == 0 }
  })
}
