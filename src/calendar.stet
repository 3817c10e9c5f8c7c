// Gives every update its date.
import ./days { Day, OffCalendar, Span, Weekdays }
import ./story { Chapter, Installment }

// The weekdays on which she posts, from a day until the next routine begins.
pub data Routine { start: Day, weekdays: Weekdays }

// A special that's already finished has no pages to draw.
pub data Special { title: Text, pages_to_draw: Int } where 0 <= pages_to_draw <= story.max_count

pub data Schedule {
  routines: List<Routine>,
  breaks: List<Span> = [],
  specials: Map<Day, Special> = Map(),
}
  where not routines.is_empty(),
    every i in 1..routines.size { routines[i - 1].start < routines[i].start }

pub type Content = story(Installment) | special(title: Text)
pub data Update { day: Day, content: Content }

pub fn Update.installment(self) -> Installment? {
  if @content is :story(part) { part } else { none }
}

// Whether the story can be updated on this day. A special takes its day for itself.
pub fn Schedule.is_story_day(self, day: Day) -> Bool {
  @routines.last_where(routine => routine.start <= day) is some(current)
    and current.weekdays.has(days.weekday(day))
    and not @breaks.any(span => span.has(day))
    and not @specials.has(day)
}

// Returns how many story days are skipped after this installment.
fn break_after(chapters: [Chapter], part: Installment) -> Size {
  chapter = chapters[part.chapter - 1]
  if part.last == chapter.pages { chapter.break_after } else { 0 }
}

// Returns every update, in order of date.
pub fn updates(chapters: [Chapter], schedule: Schedule) -> List<Update> {
  parts = story.installments(chapters)
  special_days = schedule.specials.keys()
  launch = schedule.routines[0].start
  last_special = special_days.max() else launch

  var dated = List<Update>(), told = 0, to_skip = 0
  var cursor: Int = min(launch, special_days.min() else launch)
  while told < parts.size or cursor <= last_special {
    day = Day.of(cursor) else fail OffCalendar {}
    if schedule.specials.get(day) is some(special) {
      dated.push(Update { day, content: :special(special.title) })
    } else if parts.get(told) is some(part) and schedule.is_story_day(day) {
      if to_skip > 0 {
        to_skip -= 1
      } else {
        dated.push(Update { day, content: :story(part) })
        told += 1
        to_skip = break_after(chapters, part)
      }
    }

    cursor += 1
  }

  dated
}
