// The examples in README.md run as they're shown, on whatever day she tries them.
import server/scenarios { move_clock, run_command, write_file }
import ../helpers { replace_line }
import ./setup { with_comic }

const readme: [u8] = embed "../../README.md"
const example_plan: [u8] = embed "../../example/plan.txt"

// Expects README.md to have this text as an indented block, between blank lines.
fn check_shown(text: Str) {
  lines = text.lines().map(line => if line.is_empty() { "" } else { "    {line}" })
  expect readme.contains("\n\n{lines.join("\n")}\n\n")
}

fn check_shown_run(command: Str) {
  reply = run_command(command)
  expect reply.exit_code == 0 and reply.stderr == ""
  check_shown("$ out/buffer {command}\n{reply.stdout}")
}

test "the README's ordinary week runs as shown" with scenarios {
  days_later = each(0, 3, 10_000)
  first_plan = """
    post mon thu from 2024-01-01
    draw 3 pages every 10 days
    finished 4 pages by 2023-12-31

    chapter 6 pages: The Lighthouse
    spread 3-4
    chapter 12 pages: Salt
    """
  with_break = first_plan.replace("spread 3-4", "spread 3-4\nbreak 3 updates")
  progress = "finished 6 1/2 pages by 2024-01-05"
  with_comic(() => {
    move_clock(24h * days_later)
    check_shown(first_plan)
    write_file("comic/plan.txt", first_plan)
    check_shown_run("status comic --today 2024-01-01")

    check_shown(with_break.cut_text("\n\n").1 else panic("the chapters follow a blank line"))
    write_file("comic/plan.txt", with_break)
    check_shown_run("status comic --today 2024-01-01")
    check_shown_run("publish comic --through 2024-01-05")

    check_shown(progress)
    write_file("comic/plan.txt", replace_line(with_break, "finished", progress))
    check_shown_run("status comic --today 2024-01-05")
  })
}

test "the README's example of recovering runs as shown" with scenarios {
  days_later = each(-10, 0, 10_000)
  with_comic(() => {
    move_clock(24h * days_later)
    write_file("example/plan.txt", example_plan)
    check_shown_run("recover example --today 2027-01-08 --spare 3")
  })
}
