// Days, counted from 1970 so that they can be stepped through and compared.
import time

pub type Day = time.DayNumber

// January 1 of the year 0, and December 31 of the year 9999.
pub const earliest = -719_528
pub const latest = 2_932_896

claim every day: Int { (Day.of(day) is not none) == (earliest <= day <= latest) }

pub table Weekday | label: Str | full_name: Str {
  mon             | "Mon"      | "monday"
  tue             | "Tue"      | "tuesday"
  wed             | "Wed"      | "wednesday"
  thu             | "Thu"      | "thursday"
  fri             | "Fri"      | "friday"
  sat             | "Sat"      | "saturday"
  sun             | "Sun"      | "sunday"
}

pub type Weekdays = List<Weekday> where not it.is_empty()

// The days from `first` to `last`, including both.
pub data Span { first: Day, last: Day } where first <= last

// The work would run past the end of the year 9999.
pub data OffCalendar {}

// How late the `finished` line and the archive's rows may be dated. They tell of what has happened,
// so that's the real today, unless she has chosen another day to look from.
pub type DateLimit = real_today(Day) | any_date

pub fn DateLimit.allows(self, day: Day) -> Bool {
  match self {
    :real_today(real_today) => day <= real_today
    :any_date => true
  }
}

pub fn Span.has(self, day: Int) -> Bool { @first <= day <= @last }

// Day 0 was a Thursday.
pub fn weekday(day: Int) -> Weekday { Weekday.all[(day.floor_mod(7) + 3) % 7] }

pub fn parse(text: Str) -> Day? { (try time.Date.parse(text)).day_number() }

// Returns a text such as "Mon 2027-01-04".
pub fn label(day: Day) -> Text { "{weekday(day).label} {time.Date.from_day_number(day)}" }

expect parse("2027-01-04").map(day => label(day)) == "Mon 2027-01-04"
expect parse("2027-02-29") is none

test "weekdays agree with the library's" (day: Day) {
  expect Int(weekday(day)) + 1 == time.Date.from_day_number(day).weekday()
}
