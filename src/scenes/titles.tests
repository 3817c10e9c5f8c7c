// A chapter's recorded title keeps other chapters from taking its dates.
import random
import server/scenarios { CommandResult, move_clock, read_file, run_command, write_file }
import ../archive
import ../model
import ./setup {
  check_refused, every_command, first_week, printed_by, refusal, small_plan, with_comic, write_plan,
}

test "a published chapter can't be moved, deleted, pushed down or left untitled" with scenarios {
  finished = "finished 2 pages by 2023-12-31"
  chapters = each(
    "chapter 2 pages: Salt\nchapter 2 pages: Lighthouse",
    "chapter 2 pages: Salt",
    "chapter 2 pages: Prologue\nchapter 2 pages: Lighthouse\nchapter 2 pages: Salt",
    "chapter 2 pages\nchapter 2 pages: Salt",
  )
  with_comic(() => {
    write_plan("{finished}\nchapter 2 pages: Lighthouse\nchapter 2 pages: Salt")
    expect printed_by("publish --through 2024-01-04").size == 2

    write_plan("{finished}\n{chapters}")
    check_refused("show --today 2024-01-05", "Lighthouse")
    for command in every_command { check_refused(command, "Lighthouse") }
  })
}

test "an archive with no titles gains one with its chapter's next page" with scenarios {
  finished = "finished 4 pages by 2023-12-31"
  listing = """
    Archive         No.  Buffer  Update
    Mon 2024-01-01    1       3  chapter 1, page 1: Lighthouse
    Thu 2024-01-04    2       2  chapter 1, page 2

    Coming up       No.  Buffer  Update
    Mon 2024-01-08    3       1  chapter 2, page 1: Interlude
    Thu 2024-01-11    4       0  chapter 3, page 1: Sea Salt

    Today       Fri 2024-01-05
    Archive     2 updates recorded
    Buffer      2 pages
    Runs out    not in the updates to come
    First miss  none

    """
  with_comic(() => {
    write_file("archive.csv", archive.blank + "2024-01-01,1,1,1,\n")
    write_plan("{finished}\nchapter 2 pages: Lighthouse\nchapter 2 pages: Salt")
    expect run_command("publish --through 2024-01-04")
      == CommandResult { stdout: "Recorded  Thu 2024-01-04  chapter 1, page 2\n" }
    expect read_file("archive.csv")
      == archive.blank + "2024-01-01,1,1,1,\n2024-01-04,1,2,2,Lighthouse\n"

    write_plan("{finished}\nchapter 2 pages: Salt\nchapter 2 pages: Lighthouse")
    check_refused("show --today 2024-01-05", "Lighthouse")

    later = "chapter 1 page: Interlude\nchapter 1 page: Sea Salt"
    write_plan("{finished}\nchapter 2 pages: Lighthouse\n{later}")
    expect run_command("show --today 2024-01-05") == CommandResult { stdout: listing }
  })
}

test "a published chapter is renamed in the plan and in each row that has its title"
    with scenarios {
  with_comic(() => {
    write_file("plan.txt", small_plan.replace("The Lighthouse", "Beacon"))
    write_file("archive.csv", first_week.replace("1,The Lighthouse", "1,Beacon"))
    expect run_command("status") == refusal(
      "the plan would change what's published: on Thu 2027-01-07 the archive has chapter 1 titled "
        + "`The Lighthouse`, but the plan doesn't. If you've only renamed it, change its title in "
        + "archive.csv too"
    )

    // A chapter with no recorded title can have any.
    for recorded in ["Beacon", ""] {
      write_file("archive.csv", first_week.replace("The Lighthouse", recorded))
      expect printed_by("show")[1] == "Mon 2027-01-04 1 3 chapter 1, page 1: Beacon"
    }
  })
}

// If a title read back differently, the plan would be refused from then on.
test "a special's or a chapter's title survives the archive, whatever is in it" with scenarios {
  title = each("Hi, \"you\"", "=1+1", "#1: a", "a\rb", "\u{feff}é", "\"\"", "none", "0")
  with_comic(() => {
    write_file("plan.txt", small_plan.replace("Birthday", title).replace("The Lighthouse", title))
    expect printed_by("publish").size == 3
    expect printed_by("publish") == ["Nothing new has gone out."]
    expect printed_by("status").has("Archive 3 updates recorded")
  })
}

// Moves, deletes, adds or renames a chapter. An empty title stands for none.
fn rearranged(take titles: List<Text>, edit rng: random.Rng) -> List<Text> {
  title: Text = ["", "Salt", "salt", "Salt 2", "Lighthouse"][rng.below(5)]
  at = rng.below(titles.size)
  match rng.below(4) {
    0 => titles.swap(at, rng.below(titles.size))
    1 if titles.size > 1 => _ = titles.remove(at)
    2 => titles.insert(at, title)
    else => titles[at] = title
  }

  titles
}

test "a plan is accepted just if each page that went out under a title still has it" (seed: u32)
    with scenarios {
  with_comic(() => {
    var rng = random.new(seed), titles: List<Text> = ["Lighthouse", "", "Salt"]
    var went_out_as = List<Text>()  // For each published page. Every chapter has two.
    for week in 0..12 {
      edited = rearranged(titles, edit rng)
      chapters = edited.map(title => "chapter 2 pages: {title}").join("\n")
      write_plan(
        "finished 1 page by 2027-01-03\n{chapters}",
        post: "mon from 2027-01-04",
        draw: "1 page every 1 day",
      )

      lost = List
        .filled_by(went_out_as.size, page => (went_out_as[page], edited.get(page / 2)))
        .first_where(((recorded, planned)) => recorded != "" and planned != recorded)
      if went_out_as.size > 2 * edited.size {
        for command in every_command { check_refused(command, "would change what's published") }
      } else if lost is some((title, _)) {
        for command in every_command { check_refused(command, "titled `{title}`") }
      } else {
        titles = edited
        receipt = printed_by("publish --through {model.date(7 * week)}")
        for _ in receipt.filter(line => line.starts_with("Recorded")) {
          went_out_as.push(titles[went_out_as.size / 2])
        }
      }

      move_clock(24h * 7)
    }
  })
}
