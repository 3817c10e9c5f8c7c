import ./helpers { day }
import ./plan

// She posts on Mondays from January 11, so she has five working days for her first update.
fn pace_for(lines: Str, spare: Spare = 0) -> Pace? {
  comic = Comic { plan: plan.parse("post mon from 2027-01-11\n{lines}", :any_date) }
  (outlook, today) = (comic.forecast(), day("2027-01-04"))
  if comic.first_tight(outlook, today, spare) is none { panic("the test's plan isn't tight") }
  needed(comic, outlook, today, spare)
}

const one_page = "chapter 1 page\nfinished 0 pages by 2027-01-03"

test "the pace has the fewest pages and then the most days, and isn't reduced" {
  expect pace_for("{one_page}\ndraw 1 page every 10 days") == Pace { pages: 2, days: 10 }
  expect pace_for("{one_page}\ndraw 1 page every 11 days") == Pace { pages: 3, days: 15 }
}

test "no pace is enough once the days to spare leave no working day" {
  lines = "{one_page}\ndraw 1 page every 10 days"
  expect pace_for(lines, spare: 6) == Pace { pages: 10, days: 10 }
  expect pace_for(lines, spare: 7) is none
}

test "a pace has at most 1,000,000 pages" {
  lines = "{one_page}\ndraw 1 page every 1 day\nspecial 2027-01-05"
  expect pace_for("{lines} 1000000 pages: Book") == Pace { pages: 1_000_000, days: 1 }
  expect pace_for("{lines} 1000000 1/12 pages: Book") is none
}

test "a pace has at most 1,000,000 days, though more would work" {
  lines = "chapter 1 page\nfinished 999994/1000000 pages by 2027-01-03"
  expect pace_for("{lines}\ndraw 1 page every 900000 days") == Pace { pages: 2, days: 1_000_000 }
}
