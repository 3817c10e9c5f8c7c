import ./helpers { day }

const every_line = """
  # A comment: with a colon
  post wed from 2027-06-01
  post Monday thu from 2027-01-04  # out of order

  chapter 6 pages: Issue #1: Salt
    spread 5-6
  break 2 updates
  break 1 update
  chapter 1 page
  break 2027-07-01 to 2027-07-14
  break 2027-08-02
  special 2027-02-14: Valentine
  special 2027-04-01 finished: Guest strip
  special 2027-10-31 3 pages: Halloween

  draw 3 pages every 10 days
  work tue sat
  away 2027-03-01 to 2027-03-05
  finished 2 1/3 pages by 2027-01-03
  """

test "every kind of line is read" {
  plan = parse(every_line, :any_date)
  expect plan.chapters == [
    Chapter { pages: 6, title: "Issue #1: Salt", spreads: Set.of([5]), break_after: 3 },
    Chapter { pages: 1 },
  ]
  expect plan.schedule.routines == [
    Routine { start: day("2027-01-04"), weekdays: [:mon, :thu] },
    Routine { start: day("2027-06-01"), weekdays: [:wed] },
  ]
  expect plan.schedule.breaks == [
    Span { first: day("2027-07-01"), last: day("2027-07-14") },
    Span { first: day("2027-08-02"), last: day("2027-08-02") },
  ]
  expect plan.schedule.specials == Map.of_pairs([
    (day("2027-02-14"), Special { title: "Valentine", size: SpecialSize { pages: 1 } }),
    (day("2027-04-01"), Special { title: "Guest strip", size: SpecialSize { pages: 0 } }),
    (day("2027-10-31"), Special { title: "Halloween", size: SpecialSize { pages: 3 } }),
  ])
  expect plan.artist == Artist {
    pace: Pace { pages: 3, days: 10 },
    workdays: [:tue, :sat],
    away: [Span { first: day("2027-03-01"), last: day("2027-03-05") }],
    progress: Progress {
      day: day("2027-01-03"),
      pages: 2,
      partial: Fraction { numerator: 1, denominator: 3 },
    },
  }
}

test "she works from Monday to Friday unless the plan says otherwise" {
  expect parse(every_line.replace("work tue sat", ""), :any_date).artist.workdays
    == [:mon, :tue, :wed, :thu, :fri]
}

test "a file from Windows reads the same" {
  expect parse("\u{feff}" + every_line.replace("\n", "\r\n"), :any_date)
    == parse(every_line, :any_date)
}

fn mistake_in(text: Str) -> Text {
  _ = parse(text, :any_date) catch e { return "{e.line else 0}: {e.message}" }
  "no mistake"
}

test "a line that makes no sense is refused" {
  expect mistake_in("\npsot mon").starts_with("2: expected post, ")
  expect mistake_in(": Title").starts_with("1: expected post, ")
  expect mistake_in("post mon") == "1: expected `post mon thu from 2027-01-04`"
  expect mistake_in("spread 1-2: Title") == "1: expected `spread 5-6`"
  expect mistake_in("special 2027-02-14").starts_with("1: expected `special ")
  expect mistake_in("break 2 weeks").starts_with("1: expected `break ")
  expect mistake_in("post from 2027-01-04") == "1: name at least one weekday"
  expect mistake_in("post mo from 2027-01-04") == "1: `mo` isn't a weekday, such as mon or monday"
  expect mistake_in("break 2027-02-29") == "1: `2027-02-29` isn't a date, such as 2027-01-04"

  count = each("0", "-1", "1000001", "99999999999999999999")
  expect mistake_in("chapter {count} pages")
    == "1: `{count}` isn't a whole number from 1 to 1,000,000"
}

test "a spread has to fit its chapter" {
  expect mistake_in("spread 1-2") == "1: a spread goes below its chapter"
  expect mistake_in("chapter 4 pages\nspread 4-5") == "2: this chapter has only 4 pages"
  expect mistake_in("chapter 4 pages\nspread 1-3")
    == "2: a spread is two pages in a row, such as 5-6"
  expect mistake_in("chapter 4 pages\nspread 2-3\nspread {each("1-2", "2-3", "3-4")}")
    == "3: this overlaps another spread"
}

test "an opening belongs to the chapter above it" {
  (count, noun) = (each(1..=4), each("page", "pages"))
  text = every_line.replace("chapter 1 page", "chapter 4 pages\nopen with {count} {noun}")
  expect parse(text, :any_date).chapters.map(chapter => chapter.opens_with) == [none, count]
}

test "an opening has to fit its chapter, which has only one" {
  expect mistake_in("open with 1 page") == "1: an `open with` line goes below its chapter"
  expect mistake_in("chapter 4 pages\nopen with 5 pages") == "2: this chapter has only 4 pages"
  for count in ["0", "-1", "1/2", "four", "1000001"] {
    expect mistake_in("chapter 4 pages\nopen with {count} pages").starts_with("2: `{count}` isn't ")
  }

  for line in ["open with 2", "open 2 pages", "open with 1 1/2 pages", "open with 2 pages: Hi"] {
    expect mistake_in("chapter 4 pages\n{line}") == "2: expected `open with 4 pages`"
  }

  expect mistake_in("chapter 4 pages\nopen with {each(1, 2)} pages\nopen with {each(1, 2)} pages")
    == "3: a chapter has only one `open with` line"
}

test "an opening can't split a spread, whichever line comes first" {
  (count, first) = (each(1..=4), each(1..=3))
  (opening, spread) = ("open with {count} pages", "spread {first}-{first + 1}")
  lines = each("{opening}\n{spread}", "{spread}\n{opening}")
  expect mistake_in("chapter 4 pages\n{lines}\n{every_line}")
    == if count == first {
      "3: opening with {count.with_noun("page", "pages")} would split the {spread}"
    } else {
      "no mistake"
    }
}

test "lines that contradict each other are refused" {
  expect mistake_in("post mon from 2027-01-04\npost tue from 2027-01-04")
    == "2: another `post` line begins on that day"
  expect mistake_in("special 2027-01-04: A\nspecial 2027-01-04: B")
    == "2: that day already has a special"
  expect mistake_in("break 2027-01-05 to 2027-01-04") == "1: this ends before it begins"
  expect mistake_in("break 1 update") == "1: this break goes below the chapter that it follows"
  expect mistake_in("chapter 1000000 pages\nchapter 1 page")
    == "2: the story has over 1,000,000 pages"
}

test "finished pages have to fit the story" {
  expect mistake_in(every_line.replace("2 1/3", each("0", "1/2", "6 1/2", "7"))) == "no mistake"
  expect mistake_in(every_line.replace("2 1/3", each("7 1/2", "8")))
    == "0: more pages are finished than the chapters have"
}

test "a special's fraction is between 0 and 1, and its bottom is at most 12" {
  (whole, pages) = each(("", 0), ("0 ", 0), ("1000000 ", max_count))
  noun = each("page", "pages")
  for numerator in 0..=14 {
    for denominator in 0..=14 {
      text = every_line.replace("3 pages:", "{whole}{numerator}/{denominator} {noun}:")
      if 0 < numerator < denominator <= 12 {
        expect parse(text, :any_date).schedule.specials[day("2027-10-31")].size
          == SpecialSize { pages, partial: Fraction { numerator, denominator } }
      } else {
        expect mistake_in(text).starts_with("14: ")
      }
    }
  }
}

test "a special's size that makes no sense is refused" {
  size = each("", "0", "1.5", "-1/2", "1/", "1/2/3", "1 2", "1/2 1/3", "1 1 1/2", "1000001 1/2")
  expect mistake_in("special 2027-02-14 {size} pages: Card").starts_with("1: ")
}

test "a pace or a count that makes no sense is refused" {
  expect mistake_in("draw 0 pages every 1 day") == "1: `0` isn't a whole number from 1 to 1,000,000"
  expect mistake_in("finished 1 3/3 pages by 2027-01-03") == "1: `3/3` isn't less than a page"
  expect mistake_in("finished 1.5 pages by 2027-01-03")
    == "1: write part of a page as a fraction, as in `8 1/2`"
  expect mistake_in("work mon\nwork tue") == "2: a plan has only one `work` line"
}

test "a plan needs a schedule, a story, a pace and a count of finished pages" {
  expect mistake_in("").starts_with("0: the plan needs a line such as `post ")
  expect mistake_in("post mon from 2027-01-04")
    .starts_with("0: the plan needs a line such as `chapter ")

  keyword = each("draw", "finished")
  expect mistake_in(every_line.replace("\n{keyword}", "\n#"))
    .starts_with("0: the plan needs a line such as `{keyword} ")
}

test "a damaged plan is read or refused, without a panic" (position: u16, new_byte: u8?) {
  var damaged = copy every_line.bytes
  index = Int(position) % damaged.size
  if new_byte is some(byte) { damaged[index] = byte } else { damaged.truncate(index) }
  _ = mistake_in(damaged.utf8_lossy())
}
