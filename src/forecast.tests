import ./helpers { day }

// She posts twice a week from Monday, January 4, and draws a page in two working days.
fn forecast_of(lines: Str) -> Forecast {
  comic = plan.parse("post mon thu from 2027-01-04\ndraw 1 page every 2 days\n{lines}", :any_date)
  Forecast(comic, calendar.updates(comic.chapters, comic.schedule))
}

fn Forecast.missed_day(self) -> Day? { @first_miss()?.update.day }

test "a page that's finished on its posting day is too late" {
  expect forecast_of("chapter 2 pages\nfinished 1 page by 2027-01-04").missed_day() is none
  expect forecast_of("chapter 2 pages\nfinished 1 page by 2027-01-05").missed_day()
    == day("2027-01-07")
}

test "half a spread counts toward the buffer, but can't be posted" {
  outlook = forecast_of("chapter 3 pages\nspread 2-3\nfinished 1 page by 2027-01-03")
  expect outlook.buffer_on(day("2027-01-05")) == 0
  expect outlook.buffer_on(day("2027-01-06")) == 1
  expect outlook.missed_day() == day("2027-01-07")
  expect outlook.rows[1].ready == day("2027-01-08")
}

test "each finished page of an opening counts toward the buffer, until it goes out" {
  outlook = forecast_of(
    "chapter 2 pages\nchapter 5 pages\nopen with 4 pages\nfinished 4 pages by 2027-01-03"
  )
  expect outlook.buffer_on(day("2027-01-07")) == 3
  expect outlook.buffer_on(day("2027-01-08")) == 4
  expect outlook.buffer_on(day("2027-01-11")) == 0
  expect outlook.rows[2].ready == day("2027-01-08")
}

test "a page that's nearly finished isn't in the buffer" {
  outlook = forecast_of("chapter 9 pages\nfinished 3 999/1000 pages by 2027-01-01")
  expect outlook.buffer_on(day("2026-12-31")) is none
  expect outlook.buffer_on(day("2027-01-03")) == 3
  expect outlook.buffer_on(day("2027-01-04")) == 2
  expect outlook.buffer_on(day("2027-01-05")) == 3
}

test "work on the story can't stand in for a special" {
  lines = "chapter 9 pages\nfinished 8 1/2 pages by 2027-01-03\nspecial 2027-01-05"
  expect forecast_of("{lines}: Card").missed_day() == day("2027-01-05")
  expect forecast_of("{lines} finished: Card").missed_day() is none
}

test "a special takes time from the story" {
  lines = "chapter 2 pages\nfinished 1 page by 2027-01-03"
  expect forecast_of("{lines}\nspecial 2027-01-06: Card").missed_day() == day("2027-01-07")
  expect forecast_of("{lines}\nspecial 2027-01-03: Card").missed_day() is none
}

test "specials' fractions add up exactly with each other, and with the `finished` line's" {
  // One working day is half a page, and 1/7 + 1/11 + 41/154 is exactly that.
  lines = "chapter 2 pages\nspecial 2027-01-05 1/7 page: A\nspecial 2027-01-06 1/11 page: B"
  expect forecast_of("{lines}\nfinished 1 113/154 pages by 2027-01-03").rows[3].ready
    == day("2027-01-05")
  expect forecast_of("{lines}\nfinished 1 733766/1000000 pages by 2027-01-03").rows[3].ready
    == day("2027-01-06")
}

test "the buffer runs out when an update leaves nothing in hand, unless the story is over" {
  today = day("2027-01-04")
  lines = "chapter 3 pages\naway 2027-01-04 to 2027-01-08\nfinished"
  expect forecast_of("{lines} 2 pages by 2027-01-03").runs_out(today)?.update.day
    == day("2027-01-07")
  expect forecast_of("{lines} 3 pages by 2027-01-03").runs_out(today) is none
}

test "the buffer can run out before the date of the `finished` line" {
  outlook = forecast_of("chapter 4 pages\nfinished 2 pages by 2027-12-30")
  expect outlook.missed_day() == day("2027-01-11")
  expect outlook.runs_out(day("2027-01-04"))?.update.day == day("2027-01-07")
}

type UpToTwelve = Int where 1 <= it <= 12

// Returns a text such as "2 pages", "1/3 pages" or "2 1/3 pages".
fn pages_text(parts: Int, per_page: Int) -> Text {
  (whole, rest) = (parts / per_page, parts % per_page)
  if rest == 0 { return "{whole} pages" }
  if whole == 0 { "{rest}/{per_page} pages" } else { "{whole} {rest}/{per_page} pages" }
}

test "writing down what's left, on any day, moves no ready date" (
  pages: UpToTwelve,
  per_days: UpToTwelve,
  size: UpToTwelve,
) {
  // She draws every day: page 1, then the poster, and then pages 2 and 3.
  start = "post mon from 2028-01-03\nchapter 3 pages\nwork mon tue wed thu fri sat sun\n"
    + "draw {pages} pages every {per_days} days\n"
  var expected = List<Day?>()
  for worked in 0..=(size + 3) * per_days / pages {
    (today, drawn) = (day("2027-01-03") + worked, worked * pages)
    on_poster = (drawn - per_days).clamp(0, size * per_days)
    left = size * per_days - on_poster
    comic = plan.parse(
      start
        + "special 2028-01-04 {if left == 0 { "finished" } else { pages_text(left, per_days) }}: Poster\n"
        + "finished {pages_text(drawn - on_poster, per_days)} by {days.label(today).last_bytes(10)}",
      :any_date,
    )

    outlook = Forecast(comic, calendar.updates(comic.chapters, comic.schedule))
    ready = outlook.rows.map(row => row.ready)
    if worked == 0 { expected = copy ready }
    for edit date in expected {
      if date == today + 1 { date = none }
    }

    expect ready == expected
  }
}
