import ./helpers { day }

const every_line = """
  # A comment: with a colon
  post wed from 2027-06-01
  post Monday thu from 2027-01-04  # out of order

  chapter 6 pages: Issue #1: Salt
    spread 5-6
  break 2 updates
  break 1 update
  chapter 1 page
  break 2027-07-01 to 2027-07-14
  break 2027-08-02
  special 2027-02-14: Valentine
  special 2027-04-01 finished: Guest strip
  special 2027-10-31 3 pages: Halloween
  """

test "every kind of line is read" {
  plan = parse(every_line)
  expect plan.chapters == [
    Chapter { pages: 6, title: "Issue #1: Salt", spreads: Set.of([5]), break_after: 3 },
    Chapter { pages: 1 },
  ]
  expect plan.schedule.routines == [
    Routine { start: day("2027-01-04"), weekdays: [:mon, :thu] },
    Routine { start: day("2027-06-01"), weekdays: [:wed] },
  ]
  expect plan.schedule.breaks == [
    Span { first: day("2027-07-01"), last: day("2027-07-14") },
    Span { first: day("2027-08-02"), last: day("2027-08-02") },
  ]
  expect plan.schedule.specials == Map.of_pairs([
    (day("2027-02-14"), Special { title: "Valentine", pages_to_draw: 1 }),
    (day("2027-04-01"), Special { title: "Guest strip", pages_to_draw: 0 }),
    (day("2027-10-31"), Special { title: "Halloween", pages_to_draw: 3 }),
  ])
}

test "a file from Windows reads the same" {
  expect parse("\u{feff}" + every_line.replace("\n", "\r\n")) == parse(every_line)
}

fn mistake_in(text: Str) -> Text {
  _ = parse(text) catch e { return "{e.line else 0}: {e.message}" }
  "no mistake"
}

test "a line that makes no sense is refused" {
  expect mistake_in("\npsot mon").starts_with("2: expected post, ")
  expect mistake_in(": Title").starts_with("1: expected post, ")
  expect mistake_in("post mon") == "1: expected `post mon thu from 2027-01-04`"
  expect mistake_in("spread 1-2: Title") == "1: expected `spread 5-6`"
  expect mistake_in("special 2027-02-14").starts_with("1: expected `special ")
  expect mistake_in("break 2 weeks").starts_with("1: expected `break ")
  expect mistake_in("post from 2027-01-04") == "1: name at least one weekday"
  expect mistake_in("post mo from 2027-01-04") == "1: `mo` isn't a weekday, such as mon or monday"
  expect mistake_in("break 2027-02-29") == "1: `2027-02-29` isn't a date, such as 2027-01-04"

  count = each("0", "-1", "1000001", "99999999999999999999")
  expect mistake_in("chapter {count} pages")
    == "1: `{count}` isn't a whole number from 1 to 1,000,000"
}

test "a spread has to fit its chapter" {
  expect mistake_in("spread 1-2") == "1: a spread goes below its chapter"
  expect mistake_in("chapter 4 pages\nspread 4-5") == "2: this chapter has only 4 pages"
  expect mistake_in("chapter 4 pages\nspread 1-3")
    == "2: a spread is two pages in a row, such as 5-6"
  expect mistake_in("chapter 4 pages\nspread 2-3\nspread {each("1-2", "2-3", "3-4")}")
    == "3: this overlaps another spread"
}

test "lines that contradict each other are refused" {
  expect mistake_in("post mon from 2027-01-04\npost tue from 2027-01-04")
    == "2: another `post` line begins on that day"
  expect mistake_in("special 2027-01-04: A\nspecial 2027-01-04: B")
    == "2: that day already has a special"
  expect mistake_in("break 2027-01-05 to 2027-01-04") == "1: this ends before it begins"
  expect mistake_in("break 1 update") == "1: this break goes below the chapter that it follows"
  expect mistake_in("chapter 1000000 pages\nchapter 1 page")
    == "2: the story has over 1,000,000 pages"
}

test "a plan needs a schedule and a story" {
  expect mistake_in("").starts_with("0: the plan needs a line such as `post ")
  expect mistake_in("post mon from 2027-01-04")
    .starts_with("0: the plan needs a line such as `chapter ")
}

test "a damaged plan is read or refused, without a panic" (position: u16, new_byte: u8?) {
  var damaged = copy every_line.bytes
  index = Int(position) % damaged.size
  if new_byte is some(byte) { damaged[index] = byte } else { damaged.truncate(index) }
  _ = mistake_in(damaged.utf8_lossy())
}
