// Gives every update its date.
part proofs/calendar, proofs/delays

import ./days { Day, OffCalendar, Span, Weekdays }
import ./drawing { SpecialSize }
import ./story { Chapter, Count, Installment }

// The weekdays on which she posts, from a day until the next routine begins.
pub data Routine { start: Day, weekdays: Weekdays }

pub data Special { title: Text, size: SpecialSize }

pub data Schedule {
  routines: List<Routine>,
  breaks: List<Span> = [],
  specials: Map<Day, Special> = Map(),
}
  where not routines.is_empty(),
    every i in 1..routines.size { routines[i - 1].start < routines[i].start }

pub type Content = story(Installment) | special(title: Text)
pub data Update { day: Day, content: Content }

// The title that a chapter had when its update for this day was recorded.
pub data RecordedTitle { day: Day, chapter: Count, title: Text }

// What has gone out. Every day before `open_from` is closed, whether it had an update or not.
pub data History {
  published: List<Update> = [],
  titles: List<RecordedTitle> = [],
  open_from: Int = days.earliest,
}
  where days.earliest <= open_from <= days.latest + 1,
    every update in published { update.day < open_from }

// The plan would change what was published on this day. None stands for no update.
pub data Conflict { day: Day, recorded: Content?, planned: Content? }

pub fn Update.installment(self) -> Installment? {
  if @content is :story(part) { part } else { none }
}

// The first open day, once `publish` has run through a day and added these updates.
pub spec fn History.open_after(self, added: [Update], through: Day) -> Int {
  if added.last() is some(latest) { return max(@open_from, max(through, latest.day + 1)) }
  if @published.is_empty() { @open_from } else { max(@open_from, through) }
}

// Returns the last day that such a run closes, unless it has an update or was closed already.
pub fn History.empty_day_to_close(self, added: [Update], through: Day) -> Day? {
  claim @open_after(added, through)
    == if (result else added.last()?.day) is some(day) {
      max(@open_from, day + 1)
    } else {
      @open_from
    }

  // Its row comes after all the others, and is never the first.
  claim if result is some(day) {
    day >= @open_from and (added.last() else @published.last()) is some(latest) and latest.day < day
  }

  latest = try (added.last() else @published.last())
  if through > max(@open_from, latest.day + 1) { through - 1 } else { none }
}

// Whether a routine has this weekday, and has begun by this day, while the next one hasn't.
spec fn Schedule.is_posting_day(self, day: Day) -> Bool {
  any i, routine in @routines {
    routine.start <= day
      and (i + 1 == @routines.size or day < @routines[i + 1].start)
      and routine.weekdays.has(days.weekday(day))
  }
}

// Whether the story can be updated on this day. A special takes its day for itself.
pub fn Schedule.is_story_day(self, day: Day) -> Bool {
  claim result
    == (@is_posting_day(day)
      and (every span in @breaks { day < span.first or day > span.last })
      and not @specials.has(day))

  @routines.last_where(routine => routine.start <= day) is some(current)
    and current.weekdays.has(days.weekday(day))
    and not @breaks.any(span => span.has(day))
    and not @specials.has(day)
}

// How many story days there have ever been, as this day begins.
pub spec fn Schedule.story_days_before(self, day: Int) -> Int {
  decreases day - days.earliest
  claim result >= 0

  if day <= days.earliest { return 0 }
  @story_days_before(day - 1) + Int(day - 1 <= days.latest and @is_story_day(day - 1))
}

pub spec fn Schedule.story_days_in(self, span: Span) -> Int {
  @story_days_before(span.last + 1) - @story_days_before(span.first)
}

// Returns how many story days are skipped after this installment.
fn break_after(chapters: [Chapter], part: Installment) -> Size {
  chapter = chapters[part.chapter - 1]
  if part.last == chapter.pages { chapter.break_after } else { 0 }
}

// How many closed story days follow this chapter, beyond those that its break skips. Only the
// chapter that ends with the last published page can have any.
pub spec fn days_off_after(
  chapters: [Chapter],
  schedule: Schedule,
  history: History,
  after: Int,
) -> Int {
  part = story_in(history.published).last() else return 0
  date = story_dates(history.published).last() else return 0
  chapter = chapters.get(part.chapter - 1) else return 0
  if part.chapter != after or part.last != chapter.pages { return 0 }

  closed = schedule.story_days_before(history.open_from) - schedule.story_days_before(date + 1)
  max(closed - chapter.break_after, 0)
}

pub fn count_days_off(
  chapters: [Chapter],
  schedule: Schedule,
  history: History,
  after: Int,
) -> Size {
  claim result == days_off_after(chapters, schedule, history, after)

  proof last_of_story(history.published)
  latest = history.published.last_where(update => update.content is :story(_))
  some(Update { day, content: :story(part) }) = latest else return 0
  chapter = chapters[part.chapter - 1]
  if part.chapter != after or part.last != chapter.pages { return 0 }

  var closed = 0
  for later in day + 1..history.open_from {
    invariant closed == schedule.story_days_before(later) - schedule.story_days_before(day + 1)

    if schedule.is_story_day(later) { closed += 1 }
  }

  max(closed - chapter.break_after, 0)
}

// Whether the updates are in order of date, with at most one a day.
pub spec fn is_in_order(dated: [Update]) -> Bool {
  every j in 0..dated.size {
    every i in 0..j { dated[i].day < dated[j].day }
  }
}

// What a reader gets who skips the specials.
pub spec fn story_in(dated: [Update]) -> [Installment] {
  dated.filter_map(update => update.installment())
}

pub spec fn story_dates(dated: [Update]) -> [Day] {
  dated.filter_map(update => if update.content is :story(_) { update.day } else { none })
}

// How many story days go by before an installment's turn comes. That's none for the first. For
// the rest it's all up to the one before it, and exactly as many as a break between them skips.
spec fn turn_of(
  chapters: [Chapter],
  schedule: Schedule,
  parts: [Installment],
  dates: [Day],
  at: Int,
) -> Int {
  if not (1 <= at < min(parts.size, dates.size)) { return 0 }

  ended = parts[at - 1].chapter
  skipped = if parts[at].chapter == ended { 0 } else { chapters.get(ended - 1)?.break_after else 0 }
  schedule.story_days_before(dates[at - 1] + 1) + skipped
}

// Whether an installment takes the first open story day, once its turn has come.
pub spec fn is_prompt(
  chapters: [Chapter],
  schedule: Schedule,
  open_from: Int,
  parts: [Installment],
  dates: [Day],
  at: Int,
) -> Bool {
  0 <= at < min(parts.size, dates.size)
    and schedule.is_story_day(dates[at])
    and schedule.story_days_before(dates[at])
      == max(turn_of(chapters, schedule, parts, dates, at), schedule.story_days_before(open_from))
}

// Whether the schedule has room for this update on its day.
spec fn is_scheduled(schedule: Schedule, update: Update) -> Bool {
  match update.content {
    :story(_) => schedule.is_story_day(update.day)
    :special(title) => schedule.specials.get(update.day)?.title == title
  }
}

pub spec fn has_special_on(dated: [Update], day: Int) -> Bool {
  any update in dated { update.day == day and update.content is :special(_) }
}

// Whether these updates keep every rule of the calendar.
pub spec fn is_calendar(
  chapters: [Chapter],
  schedule: Schedule,
  history: History,
  dated: [Update],
) -> Bool {
  published = history.published
  (parts, dates) = (story_in(dated), story_dates(dated))
  is_in_order(dated)
    // Story pages appear once and in order.
    and story.tells_in_order(chapters, parts)
    // An opening's pages appear together, as do both halves of a spread. Other pages appear alone.
    and (every part in parts { story.is_whole(chapters, part) })
    // Published dates never change.
    and dated.size >= published.size
    and (every i, update in published { dated[i] == update })
    // Nothing else goes out on a closed day.
    and (every i in published.size..dated.size { dated[i].day >= history.open_from })
    // The rest keep to the schedule, and no special is left out.
    and (every i in published.size..dated.size { is_scheduled(schedule, dated[i]) })
    and (every day, _ in schedule.specials { has_special_on(dated, day) })
    // No open story day is left empty, except by a break between chapters, and each is taken.
    and dates.size == parts.size
    and (every i in story_dates(published).size..dates.size {
      is_prompt(chapters, schedule, history.open_from, parts, dates, i)
    })
}

// Returns every update, in order of date. The published ones keep their dates, and the schedule
// takes over on the first open day.
pub fn updates(
  chapters: [Chapter],
  schedule: Schedule,
  history: History = History {},
) -> List<Update> {
  require every i in 1..history.published.size {
    history.published[i - 1].day < history.published[i].day
  }

  claim if succeeds { is_calendar(chapters, schedule, history, result) }

  // A plan is only refused over a closed day on which it differs from the archive, and never over a
  // page that could wait for an open one.
  claim if fails Conflict(clash) {
    clash.day < history.open_from
      and clash.recorded != clash.planned
      and (clash.recorded is not none or clash.planned is some(:special(_)))
  }

  published = history.published
  parts = story.installments(chapters)
  published_parts = published.count(update => update.content is :story(_))
  fixed = fixed_days(schedule, published)
  proof no_story_day_before_launch(schedule, fixed.first)
  prove published_parts == story_dates(published).size

  var dated = List<Update>(), told = 0, to_skip = 0, cursor: Int = fixed.first
  while told < parts.size or cursor <= fixed.last {
    invariant 0 <= told <= parts.size and story_in(dated) == parts[..told]
    invariant every update in dated { update.day < cursor }
    invariant is_in_order(dated)
    invariant every i in 0..min(dated.size, published.size) { dated[i] == published[i] }
    invariant dated.size >= published.size or published[dated.size].day >= cursor
    invariant every i in published.size..dated.size { is_scheduled(schedule, dated[i]) }
    invariant every i in published.size..dated.size { dated[i].day >= history.open_from }
    invariant every date, _ in schedule.specials { date >= cursor or has_special_on(dated, date) }

    spec dates = story_dates(dated)

    invariant dates.size == told and to_skip >= 0
    invariant every i in published_parts..told {
      is_prompt(chapters, schedule, history.open_from, parts, dates, i)
    }

    invariant if told >= published_parts and told < parts.size {
      schedule.story_days_before(cursor) + to_skip == max(
        schedule.story_days_before(min(cursor, history.open_from)),
        if told == 0 {
          0
        } else {
          schedule.story_days_before(dates[told - 1] + 1) + break_after(chapters, parts[told - 1])
        },
      )
    }

    day = Day.of(cursor) else fail OffCalendar {}
    is_closed = day < history.open_from
    recorded: Content? = if published.get(dated.size) is some(next) and next.day == day {
      next.content
    } else {
      none
    }

    var planned: Content? = none
    if schedule.specials.get(day) is some(special) {
      planned = :special(special.title)
    } else if parts.get(told) is some(part) {
      if told < published_parts {
        if recorded is some(:story(_)) { planned = :story(part) }
      } else if schedule.is_story_day(day) {
        if to_skip > 0 { to_skip -= 1 } else if not is_closed { planned = :story(part) }
      }
    }

    if is_closed and planned != recorded { fail Conflict { day, recorded, planned } }

    if planned is some(content) { dated.push(Update { day, content }) }
    if planned is some(:story(part)) {
      told += 1
      to_skip = break_after(chapters, part)
    }

    cursor += 1
  }

  dated
}

// Running `publish` moves no page, recorded or not, even in the middle of a break.
pub proof fn publishing_moves_no_page(
  chapters: [Chapter],
  schedule: Schedule,
  history: History,
  dated: [Update],
  through: Day,
  later: History,
  redated: [Update],
) {
  spec count = later.published.size

  require is_calendar(chapters, schedule, history, dated)
  require history.published.size <= count and later.published.is_prefix_of(dated)
  require every i in count..dated.size { dated[i].day > through }
  require later.open_from == history.open_after(dated[history.published.size..count], through)
  require is_calendar(chapters, schedule, later, redated)

  claim story_in(redated) == story_in(dated) and story_dates(redated) == story_dates(dated)

  story.told_one_way(chapters, chapters, story_in(dated), story_in(redated))
  story_of_prefix(dated[..count], history.published.size)
  story_of_prefix(dated, count)
  story_of_prefix(redated, count)
  rest_of_story_is_open(dated, count, later.open_from)
  (dates, new_dates) = (story_dates(dated), story_dates(redated))
  prove every i in 0..dates.size { new_dates[i] == dates[i] } by {
    date_survives_publishing(
      chapters,
      schedule,
      history.open_from,
      later.open_from,
      story_in(dated),
      dates,
      new_dates,
      i,
    )
  }
}

// Whether `later` is the story day that comes this many story days after `date`.
pub spec fn Schedule.delays(self, date: Day, later: Day, skipped: Int) -> Bool {
  @is_story_day(later) and @story_days_before(later) == @story_days_before(date) + skipped
}

// A break after all that's published puts each later page off by its length, less the days that
// she has already had off, and moves no other.
pub proof fn a_break_delays_the_rest(
  chapters: [Chapter],
  changed: [Chapter],
  schedule: Schedule,
  history: History,
  dated: [Update],
  redated: [Update],
  after: Int,
  length: Size,
) {
  spec skipped = max(length - days_off_after(chapters, schedule, history, after), 0)

  require after >= 1 and story.adds_break(chapters, changed, after, length)
  require every part in story_in(history.published) { part.chapter <= after }
  require is_calendar(chapters, schedule, history, dated)
  require is_calendar(changed, schedule, history, redated)

  claim story_in(redated) == story_in(dated)
  claim every i, part in story_in(dated) {
    if part.chapter > after {
      schedule.delays(story_dates(dated)[i], story_dates(redated)[i], skipped)
    } else {
      story_dates(redated)[i] == story_dates(dated)[i]
    }
  }

  (parts, dates, new_dates) = (story_in(dated), story_dates(dated), story_dates(redated))
  story.told_one_way(chapters, changed, parts, story_in(redated))
  story_of_prefix(history.published, 0)
  story_of_prefix(dated, history.published.size)
  story_of_prefix(redated, history.published.size)
  prove every i, part in parts {
    if part.chapter > after {
      schedule.delays(dates[i], new_dates[i], skipped)
    } else {
      new_dates[i] == dates[i]
    }
  } by {
    date_after_break(
      chapters, changed, schedule, history, parts, dates, new_dates, after, length, i,
    )
  }
}

// Returns the span that has the launch, the specials and the published updates in it.
fn fixed_days(schedule: Schedule, published: [Update]) -> Span {
  claim every day, _ in schedule.specials { result.has(day) }
  claim every update in published { result.has(update.day) }

  var first = schedule.routines[0].start, last = first
  for day, _ in schedule.specials { (first, last) = (min(first, day), max(last, day)) }
  for update in published {
    (first, last) = (min(first, update.day), max(last, update.day))
  }

  Span { first, last }
}
