import ./helpers { day }

// The artist in SPEC.md, who starts on Monday, January 4.
fn artist() -> Artist {
  Artist {
    pace: Pace { pages: 3, days: 10 },
    workdays: [:mon, :tue, :wed, :thu, :fri],
    progress: Progress { day: day("2027-01-03"), pages: 0 },
  }
}

fn ready_dates(who: Artist, pages: Int) -> List<Text> {
  var desk = Desk(who), dates = List<Text>()
  for page in 1..=pages {
    dates.push(desk.finish(who.work_left_on(page)).map(ready => days.label(ready)) else "finished")
  }

  dates
}

test "three pages take 4, 3 and 3 working days, since part of a day carries over" {
  expect ready_dates(artist(), 4)
    == ["Fri 2027-01-08", "Wed 2027-01-13", "Sat 2027-01-16", "Fri 2027-01-22"]
}

test "nothing drifts in 3,000 pages" {
  expect ready_dates(artist(), 3000).last() == days.label(day("2027-01-02") + 2000 * 7)
}

test "a partly drawn page needs exactly the rest of its work" {
  var who = artist()
  who.progress.pages = 1
  who.progress.partial = Fraction { numerator: 7, denominator: 10 }
  expect ready_dates(who, 2) == ["finished", "Tue 2027-01-05"]

  who.progress.partial = Fraction { numerator: 699_999, denominator: 1_000_000 }
  expect ready_dates(who, 2) == ["finished", "Wed 2027-01-06"]
}

test "she draws nothing while she's away" {
  var who = artist()
  who.away.push(Span { first: day("2027-01-07"), last: day("2027-01-11") })
  expect ready_dates(who, 1) == ["Wed 2027-01-13"]
}

test "a day can finish several pages" {
  who = Artist { ..artist(), pace: Pace { pages: 5, days: 2 } }
  expect ready_dates(who, 3) == ["Tue 2027-01-05", "Tue 2027-01-05", "Wed 2027-01-06"]
}

test "the largest job at the slowest pace runs off the calendar, and doesn't overflow" {
  var who = Artist { ..artist(), pace: Pace { pages: 1, days: max_count } }
  who.progress.partial = Fraction { numerator: 1, denominator: max_count }
  var desk = Desk(who)
  largest = SpecialSize { pages: max_count, partial: Fraction { numerator: 11, denominator: 12 } }
  expect desk.finish(who.work_on_special(largest)) fails OffCalendar {}
}
