// Reads the plan, which is the text file that the artist keeps. README.md describes its lines.
import unicode
import ./calendar { Routine, Schedule, Special }
import ./days { DateLimit, Day, Span, Weekday, Weekdays }
import ./drawing {
  Artist, Fraction, Pace, Progress, SpecialSize, max_special_denominator, no_fraction,
}
import ./story { Chapter, Count, max_count }

pub data Plan { chapters: List<Chapter>, schedule: Schedule, artist: Artist }

// `line` is none if no one line is at fault.
pub data Mistake { line: Int?, message: Text }

// What's wrong with the line that's being read.
type BadLine { message: Text }

const usual_workdays: Weekdays = [:mon, :tue, :wed, :thu, :fri]

// A Chapter checks all of its spreads whenever one is added, so they're gathered here first.
type ChapterDraft {
  pages: Count,
  title: Text,
  spreads: Set<Int> = Set(),
  opens_with: Count? = none,
  break_after: Size = 0,
}

// What the lines so far have said.
type Draft {
  chapters: List<ChapterDraft> = [],
  story_pages: Int = 0,
  routines: List<Routine> = [],
  breaks: List<Span> = [],
  specials: Map<Day, Special> = Map(),
  pace: Pace? = none,
  workdays: Weekdays? = none,
  away: List<Span> = [],
  progress: Progress? = none,
}

// The `finished` line can't be dated after the limit.
pub fn parse(text: Str, limit: DateLimit) -> Plan {
  claim if succeeds and limit is :real_today(now) { result.artist.progress.day <= now }

  var draft = Draft {}
  for index, line in text.trim_prefix("\u{feff}").lines() {
    draft.add_line(line, limit) catch e { fail Mistake { line: index + 1, message: e.message } }
  }

  draft.finish()
}

fn Draft.finish(take self) -> Plan {
  if @routines.is_empty() { fail missing("post") }
  if @chapters.is_empty() { fail missing("chapter") }
  pace = @pace else fail missing("draw")
  progress = @progress else fail missing("finished")
  if progress.pages + progress.partial.numerator.sign() > @story_pages {
    fail Mistake { line: none, message: "more pages are finished than the chapters have" }
  }

  @routines.sort_by(routine => routine.start)

  // allow(slow-guard): the order of the routines is checked just once.
  schedule = Schedule { routines: @routines, breaks: @breaks, specials: @specials }
  artist = Artist { pace, workdays: @workdays else usual_workdays, away: @away, progress }
  Plan { chapters: @chapters.map(chapter => chapter.finish()), schedule, artist }
}

fn ChapterDraft.finish(self) -> Chapter {
  // allow(slow-guard): each chapter's spreads are checked just once.
  Chapter {
    pages: @pages,
    title: @title,
    spreads: @spreads,
    opens_with: @opens_with,
    break_after: @break_after,
  }
}

fn Draft.add_line(edit self, line: Str, limit: DateLimit) {
  claim if succeeds and @progress is some(progress) {
    @progress == old @progress or limit.allows(progress.day)
  }

  (words, title) = split_line(line)
  match words {
    [] if title.is_empty() => {}
    ["chapter", count, "page" | "pages"] => @add_chapter(read_count(count), title)
    ["special", date, ..] if not title.is_empty() =>
      @add_special(read_day(date), Special { title, size: read_special_size(words[2..]) })
    _ if not title.is_empty() => fail malformed(words.first() else "")
    ["post", .., "from", date] => @add_routine(Routine {
      start: read_day(date),
      weekdays: read_weekdays(words[1..words.size - 2]),
    })
    ["spread", pages] => @add_spread(pages)
    ["open", "with", count, "page" | "pages"] => @add_opening(read_count(count))
    ["break", count, "update" | "updates"] => @add_chapter_break(read_count(count))
    ["break", ..] => @breaks.push(read_span("break", words[1..]))
    ["draw", pages, "page" | "pages", "every", count, "day" | "days"] =>
      set_once(edit @pace, "draw", Pace { pages: read_count(pages), days: read_count(count) })
    ["work", ..] => set_once(edit @workdays, "work", read_weekdays(words[1..]))
    ["away", ..] => @away.push(read_span("away", words[1..]))
    ["finished", .., "page" | "pages", "by", date] =>
      @set_progress(read_progress(words[1..words.size - 3], read_day(date)), limit)
    else => fail malformed(words.first() else "")
  }
}

// Returns a line's words and its title. A title follows a colon, and may have any character in it.
// Before that, # begins a comment.
fn split_line(line: Str) -> (List<Str>, Str) {
  (head, title) = line.cut(':')
  (before_comment, comment) = head.cut('#')
  (
    unicode.words(before_comment).list(),
    if comment is none { unicode.trim(title else "") } else { "" },
  )
}

fn Draft.add_routine(edit self, routine: Routine) {
  if @routines.any(other => other.start == routine.start) {
    fail bad("another `post` line begins on that day")
  }

  @routines.push(routine)
}

fn Draft.add_chapter(edit self, pages: Count, title: Str) {
  @story_pages += pages
  if @story_pages > max_count {
    fail bad("the story has over {max_count.with_commas()} pages")
  }

  @chapters.push(ChapterDraft { pages, title })
}

fn Draft.add_spread(edit self, pages: Str) {
  edit chapter = @chapters.last() else fail bad("a spread goes below its chapter")
  (left, some(right)) = pages.cut('-') else fail malformed("spread")
  first = read_count(left)
  last = read_count(right)
  if last != first + 1 { fail bad("a spread is two pages in a row, such as 5-6") }
  if last > chapter.pages { fail past_end_of(chapter) }
  if chapter.opens_with == first { fail split_spread(first) }

  if chapter.spreads.has(first - 1) or chapter.spreads.has(first) or chapter.spreads.has(last) {
    fail bad("this overlaps another spread")
  }

  chapter.spreads.add(first)
}

fn Draft.add_opening(edit self, pages: Count) {
  edit chapter = @chapters.last() else fail bad("an `open with` line goes below its chapter")
  if chapter.opens_with is not none { fail bad("a chapter has only one `open with` line") }
  if pages > chapter.pages { fail past_end_of(chapter) }
  if chapter.spreads.has(pages) { fail split_spread(pages) }
  chapter.opens_with = pages
}

fn Draft.add_chapter_break(edit self, updates: Count) {
  edit chapter = @chapters.last() else fail bad("this break goes below the chapter that it follows")
  chapter.break_after += updates
}

fn Draft.add_special(edit self, day: Day, special: Special) {
  if @specials.has(day) { fail bad("that day already has a special") }
  @specials[day] = special
}

fn Draft.set_progress(edit self, progress: Progress, limit: DateLimit) {
  set_once(edit @progress, "finished", progress)
  if not limit.allows(progress.day) { fail bad("{days.label(progress.day)} hasn't come yet") }
}

fn set_once<T>(edit slot: T?, keyword: Str, take value: T) {
  if slot is not none { fail bad("a plan has only one `{keyword}` line") }
  slot = value
}

fn read_progress(amount: [Str], day: Day) -> Progress {
  (pages, partial) = read_amount("finished", amount)
  Progress { day, pages, partial }
}

// Reads whole pages, a fraction of one, or both.
fn read_amount(keyword: Str, words: [Str]) -> (Size, Fraction) {
  match words {
    [partial] if partial.has('/') => (0, read_fraction(keyword, partial))
    [whole] => (read_whole_pages(whole), no_fraction)
    [whole, partial] => (read_whole_pages(whole), read_fraction(keyword, partial))
    else => fail malformed(keyword)
  }
}

fn read_whole_pages(word: Str) -> Size {
  if word.has('.') {
    fail bad("write part of a page as a fraction, as in `8 1/2`")
  }

  if word == "0" { 0 } else { read_count(word) }
}

fn read_fraction(keyword: Str, word: Str) -> Fraction {
  (top, some(bottom)) = word.cut('/') else fail malformed(keyword)
  numerator = read_count(top)
  denominator = read_count(bottom)
  if numerator >= denominator { fail bad("`{word}` isn't less than a page") }
  Fraction { numerator, denominator }
}

fn read_special_size(words: [Str]) -> SpecialSize {
  (pages, partial) = match words {
    [] => return SpecialSize { pages: 1 }
    ["finished"] => return SpecialSize { pages: 0 }
    [.., "page" | "pages"] => read_amount("special", words[..words.size - 1])
    else => fail malformed("special")
  }

  if pages == 0 and partial == no_fraction {
    fail bad("write `finished` if nothing is left to draw")
  }

  if partial.denominator > max_special_denominator {
    fail bad("the bottom of a special's fraction is at most {max_special_denominator}")
  }

  SpecialSize { pages, partial }
}

fn read_span(keyword: Str, words: [Str]) -> Span {
  (first, last) = match words {
    [date] => (read_day(date), read_day(date))
    [start, "to", end] => (read_day(start), read_day(end))
    else => fail malformed(keyword)
  }

  if last < first { fail bad("this ends before it begins") }
  Span { first, last }
}

fn read_weekdays(words: [Str]) -> Weekdays {
  weekdays = words.map(word => {
    name = word.lower_ascii()
    Weekday.all.first_where(weekday => name == weekday.name or name == weekday.full_name)
      else fail bad("`{word}` isn't a weekday, such as mon or monday")
  })

  Weekdays.of(weekdays) else fail bad("name at least one weekday")
}

fn read_day(word: Str) -> Day {
  days.parse(word) else fail bad("`{word}` isn't a date, such as 2027-01-04")
}

fn read_count(word: Str) -> Count {
  if word.parse_digits(10) is some(number) and Count.of(number) is some(count) { return count }
  fail bad("`{word}` isn't a whole number from 1 to {max_count.with_commas()}")
}

table usage(keyword: Str) -> Str {
  "post"     => "`post mon thu from 2027-01-04`"
  "chapter"  => "`chapter 12 pages` or `chapter 12 pages: Title`"
  "spread"   => "`spread 5-6`"
  "open"     => "`open with 4 pages`"
  "break"    => "`break 2 updates` or `break 2027-07-01 to 2027-07-14`"
  "special"  => "`special 2027-02-14: Title`, which may have `2 pages`, `1 1/2 pages` or `finished` before its colon"
  "draw"     => "`draw 3 pages every 10 days`"
  "work"     => "`work mon tue wed thu fri`"
  "away"     => "`away 2027-03-01 to 2027-03-05`"
  "finished" => "`finished 8 pages by 2027-01-03` or `finished 8 1/2 pages by 2027-01-03`"
  else       => "post, chapter, spread, open, break, special, draw, work, away or finished"
}

fn bad(message: Str) -> BadLine { BadLine { message } }
fn malformed(keyword: Str) -> BadLine { bad("expected {usage(keyword)}") }

fn past_end_of(chapter: ChapterDraft) -> BadLine {
  bad("this chapter has only {chapter.pages.with_noun("page", "pages")}")
}

fn split_spread(first: Count) -> BadLine {
  bad("opening with {first.with_noun("page", "pages")} would split the spread {first}-{first + 1}")
}

fn missing(keyword: Str) -> Mistake {
  Mistake { line: none, message: "the plan needs a line such as {usage(keyword)}" }
}
