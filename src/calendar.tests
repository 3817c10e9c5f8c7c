import ./helpers { day }

fn twice_a_week() -> Schedule {
  Schedule { routines: [Routine { start: day("2027-01-04"), weekdays: [:mon, :thu] }] }
}

// Leaves out the year, as in "01-04 1:1, 01-07 Guest".
fn outline(dated: [Update]) -> Text {
  dated
    .map(update => {
      name = match update.content {
        :story(part) => "{part.chapter}:{part.first}"
        :special(title) => title
      }

      "{days.label(update.day).last_bytes(5)} {name}"
    })
    .join(", ")
}

test "a spread takes one update" {
  expect outline(updates([Chapter { pages: 4, spreads: Set.of([2]) }], twice_a_week()))
    == "01-04 1:1, 01-07 1:2, 01-11 1:4"
}

test "a new routine takes over on its first day" {
  var schedule = twice_a_week()
  schedule.routines.push(Routine { start: day("2027-01-11"), weekdays: [:wed] })
  expect outline(updates([Chapter { pages: 4 }], schedule))
    == "01-04 1:1, 01-07 1:2, 01-13 1:3, 01-20 1:4"
}

test "a dated break includes both of its ends" {
  var schedule = twice_a_week()
  schedule.breaks.push(Span { first: day("2027-01-07"), last: day("2027-01-11") })
  expect outline(updates([Chapter { pages: 2 }], schedule)) == "01-04 1:1, 01-14 1:2"
}

test "a special keeps its date, and moves the story only if that's a posting day" {
  var schedule = twice_a_week()
  for (date, title) in [("06-01", "Late"), ("01-07", "Thu"), ("01-05", "Tue"), ("01-01", "Early")] {
    schedule.specials[day("2027-{date}")] = Special { title, size: SpecialSize { pages: 1 } }
  }

  expect outline(updates([Chapter { pages: 2 }], schedule))
    == "01-01 Early, 01-04 1:1, 01-05 Tue, 01-07 Thu, 01-11 1:2, 06-01 Late"
}

test "a break between chapters skips only days that the story could have had" {
  chapters = [Chapter { pages: 1, break_after: 2 }, Chapter { pages: 1 }]
  var schedule = twice_a_week()
  expect outline(updates(chapters, schedule)) == "01-04 1:1, 01-14 2:1"

  schedule.specials[day("2027-01-07")] = Special { title: "Guest", size: SpecialSize { pages: 0 } }
  expect outline(updates(chapters, schedule)) == "01-04 1:1, 01-07 Guest, 01-18 2:1"
}

test "the story may end on the last day of 9999, and no later" {
  schedule = Schedule { routines: [Routine { start: day("9999-12-24"), weekdays: [:fri] }] }
  expect outline(updates([Chapter { pages: 2 }], schedule)) == "12-24 1:1, 12-31 1:2"
  expect updates([Chapter { pages: 3 }], schedule) fails OffCalendar {}
}

fn page(date: Str, number: story.Count) -> Update {
  Update {
    day: day(date),
    content: :story(Installment { chapter: 1, first: number, last: number }),
  }
}

// With no date, the days are closed up to the last of the updates.
fn closed(published: [Update], before: Str? = none) -> History {
  History {
    published,
    open_from: before.map(date => day(date)) else (published[published.size - 1].day + 1),
  }
}

test "published pages keep their dates under a new schedule" {
  published = [page("2026-12-30", 1), page("2027-01-05", 2)]
  var schedule = twice_a_week()
  schedule.breaks.push(Span { first: day("2027-01-05"), last: day("2027-01-05") })
  expect outline(updates([Chapter { pages: 3 }], schedule, closed(published)))
    == "12-30 1:1, 01-05 1:2, 01-07 1:3"
}

test "a break between chapters counts from the published date" {
  chapters = [Chapter { pages: 1, break_after: 1 }, Chapter { pages: 1 }]
  expect outline(updates(chapters, twice_a_week(), closed([page("2027-01-12", 1)])))
    == "01-12 1:1, 01-18 2:1"
}

test "a published page can't be cut, moved to another chapter or made half of a spread" {
  published = [page("2027-01-04", 1), page("2027-01-07", 2)]
  chapters: List<Chapter> = match each(0..3) {
    0 => [Chapter { pages: 1 }]
    1 => [Chapter { pages: 1 }, Chapter { pages: 2 }]
    else => [Chapter { pages: 3, spreads: Set.of([2]) }]
  }

  expect updates(chapters, twice_a_week(), closed(published)) fails Conflict {
    recorded: some(_),
    ..,
  }
}

test "a published special can't move" {
  published = [Update { day: day("2027-01-02"), content: :special("Card") }]
  var schedule = twice_a_week()
  schedule.specials[day(each("2027-01-01", "2027-01-03"))] = Special {
    title: "Card",
    size: SpecialSize { pages: 1 },
  }

  expect updates([Chapter { pages: 1 }], schedule, closed(published)) fails Conflict { .. }
}

test "nothing can be slipped in before the last published update" {
  var schedule = twice_a_week()
  schedule.specials[day("2027-01-10")] = Special { title: "Card", size: SpecialSize { pages: 1 } }
  published = [page("2027-01-04", 1), Update { day: day("2027-01-10"), content: :special("Card") }]
  expect outline(updates([Chapter { pages: 2 }], schedule, closed(published)))
    == "01-04 1:1, 01-10 Card, 01-11 1:2"

  schedule.breaks.push(Span { first: day("2027-01-07"), last: day("2027-01-07") })
  expect outline(updates([Chapter { pages: 2 }], schedule, closed(published)))
    == "01-04 1:1, 01-10 Card, 01-11 1:2"
}

test "a page waits for the first open story day, and the rest follow" {
  history = closed([page("2027-01-04", 1)], before: each("2027-01-12", "2027-01-14"))
  chapters = [Chapter { pages: 2, break_after: 1 }, Chapter { pages: 1 }]
  expect outline(updates(chapters, twice_a_week(), history)) == "01-04 1:1, 01-14 1:2, 01-21 2:1"
}

test "closed story days count toward a break between chapters" {
  (length, back_on) = each((0, "01-14"), (1, "01-14"), (2, "01-14"), (3, "01-18"))
  history = closed([page("2027-01-04", 1)], before: "2027-01-14")
  chapters = [Chapter { pages: 1, break_after: length }, Chapter { pages: 1 }]
  expect outline(updates(chapters, twice_a_week(), history)) == "01-04 1:1, {back_on} 2:1"
}

test "a new special can take the first open day, but not a closed one" {
  var schedule = twice_a_week()
  schedule.specials[day("2027-01-10")] = Special { title: "Card", size: SpecialSize { pages: 1 } }
  (chapters, published) = ([Chapter { pages: 1 }], [page("2027-01-04", 1)])
  expect outline(updates(chapters, schedule, closed(published, before: "2027-01-10")))
    == "01-04 1:1, 01-10 Card"
  expect updates(chapters, schedule, closed(published, before: "2027-01-11")) fails Conflict {
    recorded: none,
    ..,
  }
}
