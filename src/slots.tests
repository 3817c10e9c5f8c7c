import ./comic { Comic }
import ./helpers { day }
import ./plan

// She posts on Mondays from January 4, has two of five pages, and draws a page in two weeks.
fn waits(lines: Str = "", spare: Spare = 0) -> List<Int> {
  start = "post mon from 2027-01-04\ndraw 1 page every 10 days\nchapter 5 pages"
  comic = Comic { plan: plan.parse("{start}\nfinished 2 pages by 2027-01-03\n{lines}", :any_date) }
  slots = Slots(comic.plan, spare, day("2027-01-04"), 5)
  comic.forecast().rows
    .filter(row => row.update.content is :story(_))
    .map(row => Int(slots.wait_of(row)))
}

test "a page waits until it's ready with the days to spare, unless it's finished" {
  expect waits() == [0, 0, 0, 1, 2]

  // Each is ready on a Saturday.
  expect waits(spare: 2) == [0, 0, 0, 1, 2]
  expect waits(spare: 3) == [0, 0, 1, 2, 3]
  expect waits(spare: 10) == [0, 0, 2, 3, 4]
}

test "a page waits until after a special that it would make late, however far off" {
  // There's time for 26 pages before it.
  expect waits("special 2028-01-04 23 pages: Book") == [0, 0, 0, 1, 2]
  expect waits("special 2028-01-04 24 pages: Book") == [0, 0, 0, 1, 50]
}

test "there are no slots after 9999" {
  expect waits("break 2027-02-02 to 9999-12-31") fails OffCalendar {}
}
