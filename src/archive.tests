import ./days { Day }
import ./helpers { day }

test "each update has a row" {
  updates = [
    Update {
      day: day("2027-01-04"),
      content: :story(Installment { chapter: 2, first: 5, last: 6 }),
    },
    Update { day: day("2027-01-05"), content: :special("Hi, \"you\"") },
  ]
  expect extended(blank, [], updates)
    == blank + "2027-01-04,2,5,6,\n2027-01-05,,,,\"Hi, \"\"you\"\"\"\n"
}

test "an opening has one row, however many pages it has" {
  last = each(3, 4, 1_000_000)
  opening = Update {
    day: day("2027-01-04"),
    content: :story(Installment { chapter: 2, first: 1, last }),
  }

  text = extended(blank, [], [opening])
  expect text == blank + "2027-01-04,2,1,{last},\n"
  expect parse(text, :any_date).published == [opening]
}

test "what's added reads back the same" (contents: Map<Day, Content>, batch: u8) {
  // A plan can't give a special an empty title.
  updates = contents
    .map((date, content) => Update { day: date, content })
    .filter(update => update.content != :special(""))
    .sorted_by(update => update.day)
  split = Int(batch) % (updates.size + 1)
  earlier = extended(blank, [], updates[..split])
  expect parse(extended(earlier, [], updates[split..]), :any_date).published == updates
}

test "a page's row keeps its chapter's title, if it has one" (title: Text) {
  chapters = [Chapter { pages: 1, title: "Prologue" }, Chapter { pages: 1, title }]
  page = Update {
    day: day("2027-01-04"),
    content: :story(Installment { chapter: 2, first: 1, last: 1 }),
  }

  history = parse(extended(blank, chapters, [page]), :any_date)
  expect history.published == [page]
  expect history.titles
    == List.filled(Int(title != ""), RecordedTitle { day: page.day, chapter: 2, title })
}

test "an empty cell is no title, even in quotes" {
  expect parse(blank + "2027-01-04,1,1,1," + each("", `""`), :any_date).titles.is_empty()
}

test "days are closed up to the last row, whether that's an update or an empty day" {
  text = blank + "2027-01-04,1,1,1,"
  expect parse(text, :any_date).open_from == day("2027-01-05")
  expect parse(extended(text, [], [], day("2027-01-20")), :any_date)
    == History { ..parse(text, :any_date), open_from: day("2027-01-21") }
}

test "an archive that an editor has saved can still be added to" {
  edited = "\u{feff}{blank.trim()}\r\n2027-01-04,1,1,1,"
  card = Update { day: day("2027-01-05"), content: :special("Card") }
  expect parse(extended(edited, [], [card]), :any_date).published
    == parse(edited, :any_date).published + [card]
}

test "a damaged archive is refused" {
  expect parse(each("", "chapter,date,first_page,last_page,special\n"), :any_date) fails Damaged {
    ..,
  }
}

test "a damaged row is refused" {
  rows = each(
    "2027-01-04,1,1",
    "2027-01-32,1,1,1,",
    "2027-01-04,0,1,1,",
    "2027-01-04,1,2,4,",
    "2027-01-04,1,2,1,",
    "2027-01-04,1,,,Card",
    "2027-01-04,,,,",
    "2027-01-04,1,1,1,\n2027-01-04,1,2,2,",
    "2027-01-04,1,1,1,\n2027-01-04,,,,",
    "2027-01-04,1,1,1,\n2027-01-08,,,,\n2027-01-07,1,2,2,",
  )
  expect parse(blank + rows, :any_date) fails Damaged { .. }
}

test "the first damaged row is named, with the first of its faults" {
  (rows, fault) = each(
    ("2027-02-01,1,2,4,", "2027-02-01 is dated after today"),
    ("2027-02-01,,,,", "2027-02-01 is dated after today"),
    ("2027-01-04,,,,\n2027-02-01,1,1,1,", "2027-01-04 is empty, and no update is above it"),
    ("2027-01-07,1,1,1,\n2027-01-04,1,2,4,", "2027-01-04 isn't a page, a spread or a special"),
    ("2027-01-07,1,1,1,\n2027-01-04,,,,", "2027-01-04 isn't later than the one above it"),
  )
  expect parse(blank + rows, :real_today(day("2027-01-31"))) fails Damaged {
    message: "the row for {fault}",
  }
}
