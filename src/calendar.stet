// Gives every update its date.
import ./days { Day, OffCalendar, Span, Weekdays }
import ./story { Chapter, Installment }

// The weekdays on which she posts, from a day until the next routine begins.
pub data Routine { start: Day, weekdays: Weekdays }

// A special that's already finished has no pages to draw.
pub data Special { title: Text, pages_to_draw: Int } where 0 <= pages_to_draw <= story.max_count

pub data Schedule {
  routines: List<Routine>,
  breaks: List<Span> = [],
  specials: Map<Day, Special> = Map(),
}
  where not routines.is_empty(),
    every i in 1..routines.size { routines[i - 1].start < routines[i].start }

pub type Content = story(Installment) | special(title: Text)
pub data Update { day: Day, content: Content }

// The plan would change what was published on this day. None stands for no update.
pub data Conflict { day: Day, recorded: Content?, planned: Content? }

pub fn Update.installment(self) -> Installment? {
  if @content is :story(part) { part } else { none }
}

// Whether the story can be updated on this day. A special takes its day for itself.
pub fn Schedule.is_story_day(self, day: Day) -> Bool {
  @routines.last_where(routine => routine.start <= day) is some(current)
    and current.weekdays.has(days.weekday(day))
    and not @breaks.any(span => span.has(day))
    and not @specials.has(day)
}

// Returns how many story days are skipped after this installment.
fn break_after(chapters: [Chapter], part: Installment) -> Size {
  chapter = chapters[part.chapter - 1]
  if part.last == chapter.pages { chapter.break_after } else { 0 }
}

// What a reader gets who skips the specials.
pub spec fn story_in(dated: [Update]) -> [Installment] {
  dated.filter_map(update => update.installment())
}

// Whether the schedule has room for this update on its day.
spec fn is_scheduled(schedule: Schedule, update: Update) -> Bool {
  match update.content {
    :story(_) => schedule.is_story_day(update.day)
    :special(title) => schedule.specials.get(update.day)?.title == title
  }
}

spec fn has_special_on(dated: [Update], day: Int) -> Bool {
  any update in dated { update.day == day and update.content is :special(_) }
}

// Returns every update, in order of date. The published ones keep their dates, and the schedule
// takes over after the last page among them.
pub fn updates(chapters: [Chapter], schedule: Schedule, published: [Update] = []) -> List<Update> {
  require every i in 1..published.size { published[i - 1].day < published[i].day }

  // Story pages appear once and in order, and both halves of a spread appear together.
  claim if succeeds { story.tells_in_order(chapters, story_in(result)) }
  claim if succeeds {
    every part in story_in(result) { story.is_whole(chapters, part) }
  }

  claim if succeeds {
    every i in 1..result.size { result[i - 1].day < result[i].day }
  }

  // Published dates never change.
  claim if succeeds {
    result.size >= published.size and every i, update in published { result[i] == update }
  }

  // The rest keep to the schedule, and no special is left out.
  claim if succeeds {
    every i in published.size..result.size { is_scheduled(schedule, result[i]) }
  }

  claim if succeeds {
    every day, _ in schedule.specials { has_special_on(result, day) }
  }

  parts = story.installments(chapters)
  published_parts = published.count(update => update.content is :story(_))
  fixed = fixed_days(schedule, published)

  var dated = List<Update>(), told = 0, to_skip = 0, cursor: Int = fixed.first
  while told < parts.size or cursor <= fixed.last {
    invariant 0 <= told <= parts.size and story_in(dated) == parts[..told]
    invariant every update in dated { update.day < cursor }
    invariant every i in 1..dated.size { dated[i - 1].day < dated[i].day }
    invariant every i in 0..min(dated.size, published.size) { dated[i] == published[i] }
    invariant dated.size >= published.size or published[dated.size].day >= cursor
    invariant every i in published.size..dated.size { is_scheduled(schedule, dated[i]) }
    invariant every date, _ in schedule.specials { date >= cursor or has_special_on(dated, date) }

    day = Day.of(cursor) else fail OffCalendar {}
    recorded: Content? = if published.get(dated.size) is some(next) and next.day == day {
      next.content
    } else {
      none
    }

    var planned: Content? = none
    if schedule.specials.get(day) is some(special) {
      planned = :special(special.title)
    } else if parts.get(told) is some(part) {
      if told < published_parts {
        if recorded is some(:story(_)) { planned = :story(part) }
      } else if schedule.is_story_day(day) {
        if to_skip > 0 { to_skip -= 1 } else { planned = :story(part) }
      }
    }

    if dated.size < published.size and planned != recorded {
      fail Conflict { day, recorded, planned }
    }

    if planned is some(content) { dated.push(Update { day, content }) }
    if planned is some(:story(part)) {
      told += 1
      to_skip = break_after(chapters, part)
    }

    cursor += 1
  }

  dated
}

// Returns the span that has the launch, the specials and the published updates in it.
fn fixed_days(schedule: Schedule, published: [Update]) -> Span {
  claim every day, _ in schedule.specials { result.has(day) }
  claim every update in published { result.has(update.day) }

  var first = schedule.routines[0].start, last = first
  for day, _ in schedule.specials { (first, last) = (min(first, day), max(last, day)) }
  for update in published {
    (first, last) = (min(first, update.day), max(last, update.day))
  }

  Span { first, last }
}
