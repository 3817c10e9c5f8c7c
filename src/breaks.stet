// Finds the shortest break between chapters that would keep her from missing an update.
part proofs/breaks

import ./break_lines { ChapterBreak, add_break }
import ./calendar { Schedule, Update }
import ./comic { Comic }
import ./days { Day, OffCalendar }
import ./drawing
import ./forecast { Forecast, Row }
import ./story { Count, Installment }

// How far she wants to get without a miss. A page is numbered through the whole story.
pub type Goal = page(Count) | special(Day) | everything

// The shortest break that reaches a goal, and what comes of taking it.
pub data ShortestBreak { chapter_break: ChapterBreak, resumes: Day, next_miss: Update? }

// A break is withheld from her if it would undo any of her drawing.
pub type Suggestion = offered(ShortestBreak) | withheld(ShortestBreak)

// Whether the goal takes in this day, if that many story pages have gone out before it.
spec fn Goal.covers(self, day: Int, pages_before: Int) -> Bool {
  match self {
    :page(number) => pages_before < number
    :special(date) => day <= date
    :everything => true
  }
}

spec fn Goal.includes(self, outlook: Forecast, day: Int) -> Bool {
  @covers(day, forecast.pages_due(outlook.updates, day - 1))
}

// Whether nothing is late, up to and including the goal's update.
spec fn Goal.is_reached(self, outlook: Forecast) -> Bool {
  every row in outlook.rows { not (row.is_late() and @includes(outlook, row.update.day)) }
}

// Whether this is the forecast that she gets by adding the break to her plan, and nothing else.
spec fn comes_of(comic: Comic, chapter_break: ChapterBreak, trial: Forecast) -> Bool {
  story.adds_break(
    comic.plan.chapters, trial.plan.chapters, chapter_break.after_chapter, chapter_break.updates,
  )
    and identical(trial.plan.schedule, comic.plan.schedule)
    and trial.plan.artist == comic.plan.artist
    and calendar.is_calendar(trial.plan.chapters, comic.plan.schedule, comic.history, trial.updates)
}

pub spec fn days_off(comic: Comic, after_chapter: Int) -> Int {
  calendar.days_off_after(comic.plan.chapters, comic.plan.schedule, comic.history, after_chapter)
}

// By how many story days a break puts the story off. Those that she has had off count toward it.
pub spec fn delay_of(comic: Comic, chapter_break: ChapterBreak) -> Int {
  max(chapter_break.updates - days_off(comic, chapter_break.after_chapter), 0)
}

// Returns the shortest break that puts the story off by this many story days.
pub fn break_for(comic: Comic, after_chapter: Int, delay: Size) -> ChapterBreak {
  claim result.after_chapter == after_chapter
  claim result.updates == if delay == 0 { 0 } else { days_off(comic, after_chapter) + delay }

  if delay == 0 { return ChapterBreak { after_chapter, updates: 0 } }

  taken =
    calendar.count_days_off(comic.plan.chapters, comic.plan.schedule, comic.history, after_chapter)
  ChapterBreak { after_chapter, updates: taken + delay }
}

// Whether the chapter after this one begins on this row.
spec fn follows(row: Row, chapter: Int) -> Bool {
  chapter >= 1
    and row.update.content is :story(part)
    and part.chapter == chapter + 1
    and part.first == 1
}

// Whether a chapter follows this one, and hasn't begun.
spec fn is_open(comic: Comic, outlook: Forecast, today: Day, chapter: Int) -> Bool {
  any i, row in outlook.rows {
    follows(row, chapter) and i >= comic.history.published.size and row.update.day >= today
  }
}

// Whether she can still take this break, and it gives her this forecast, which reaches the goal.
spec fn would_do(
  comic: Comic,
  outlook: Forecast,
  today: Day,
  goal: Goal,
  chapter_break: ChapterBreak,
  trial: Forecast,
) -> Bool {
  is_open(comic, outlook, today, chapter_break.after_chapter)
    and comes_of(comic, chapter_break, trial)
    and goal.is_reached(trial)
}

pub fn goal_of_making(row: Row) -> Goal {
  if row.update.content is :story(_) { :page(row.pages_out) } else { :special(row.update.day) }
}

// That goal takes in the update itself and all before it, and nothing later.
pub proof fn making_an_update_ends_at_it(outlook: Forecast, at: Size) {
  require at < outlook.rows.size and outlook.rows[at].pages_out <= story.max_count
  claim every i, row in outlook.rows {
    goal_of_making(outlook.rows[at]).includes(outlook, row.update.day) == (i <= at)
  }

  pages_before_each_row(outlook)
}

// Returns the updates up to the goal, including its own.
fn Goal.rows(self, outlook: Forecast) -> [Row] {
  claim result.is_prefix_of(outlook.rows)
  claim every i, row in outlook.rows { (i < result.size) == @includes(outlook, row.update.day) }

  proof pages_before_each_row(outlook)
  last = match self {
    :page(number) => outlook.rows.find_where(row => row.pages_out >= number)
    :special(day) => outlook.rows.find_where(row => row.update.day == day)
    :everything => return outlook.rows[..]
  }

  outlook.rows[..(last else panic("a goal is one of the updates")) + 1]
}

fn Goal.is_met(self, outlook: Forecast) -> Bool {
  claim result == @is_reached(outlook)

  not @rows(outlook).any(row => row.is_late())
}

// Returns none if the break would push the story off the calendar.
fn forecast_with(comic: Comic, chapter_break: ChapterBreak) -> Forecast? {
  claim if result is some(trial) { comes_of(comic, chapter_break, trial) }

  var changed = copy comic.plan
  add_break(edit changed, :between(chapter_break))
  updates = calendar.updates(changed.chapters, changed.schedule, comic.history) catch e {
    match e {
      OffCalendar(_) => return none
      calendar.Conflict(_) => panic("a break comes after all that's published")
    }
  }

  Forecast(changed, updates) catch _ { return none }
}

// Whether some break with at most this delay leaves the story with no forecast.
spec fn runs_off_within(comic: Comic, delay: Int) -> Bool {
  any chapter_break: ChapterBreak {
    1 <= chapter_break.after_chapter <= comic.plan.chapters.size
      and delay_of(comic, chapter_break) <= delay
      and forecast_with(comic, chapter_break) is none
  }
}

spec fn is_enough(comic: Comic, chapter_break: ChapterBreak, goal: Goal) -> Bool {
  forecast_with(comic, chapter_break) is some(trial) and goal.is_reached(trial)
}

// Whether her first miss would come once she's back from the break, and no later than this day.
fn misses_by(comic: Comic, chapter_break: ChapterBreak, day: Day) -> Bool {
  forecast_with(comic, chapter_break) is some(trial)
    and trial.first_miss() is some(miss)
    and resumption(trial, chapter_break.after_chapter) <= miss.update.day <= day
}

// Returns the chapter that ends just before this update, if one does.
fn chapter_before(row: Row) -> Int? {
  part = try row.update.installment()
  if part.first == 1 and part.chapter > 1 { part.chapter - 1 } else { none }
}

// Returns the chapters after which she can still take a break.
fn open_places(comic: Comic, outlook: Forecast, today: Day) -> List<Int> {
  proved require comic.has_forecast(outlook)
  claim every chapter in result { is_open(comic, outlook, today, chapter) }
  claim every chapter: Int {
    if is_open(comic, outlook, today, chapter) { result.has(chapter) }
  }

  claim every j in 0..result.size {
    every i in 0..j { result[i] < result[j] }
  }

  proof chapters_begin_in_order(comic, outlook)
  outlook.rows[comic.past_updates(outlook, today)..].filter_map(row => chapter_before(row))
}

fn resumption(outlook: Forecast, after_chapter: Int) -> Day {
  claim any row in outlook.rows { follows(row, after_chapter) and row.update.day == result }

  row = outlook.rows.first_where(row => chapter_before(row) == after_chapter)
    else panic("a chapter follows the break")
  row.update.day
}

// Returns the shortest break that meets the goal, in the latest place where one that short does.
// Returns none if no break can, and for a goal that's met without one.
pub fn shortest(comic: Comic, outlook: Forecast, today: Day, goal: Goal) -> Suggestion? {
  proved require comic.has_forecast(outlook)

  // The break can still be taken.
  claim if result is some(:offered(found) | :withheld(found)) {
    is_open(comic, outlook, today, found.chapter_break.after_chapter)
  }

  // With it she reaches the goal, is back on the day that it says, and next misses what it says.
  claim if result is some(:offered(found) | :withheld(found)) {
    forecast_with(comic, found.chapter_break) is some(after)
      and comes_of(comic, found.chapter_break, after)
      and goal.is_reached(after)
      and (any row in after.rows {
        follows(row, found.chapter_break.after_chapter) and row.update.day == found.resumes
      })
      and found.next_miss == after.first_miss()?.update
      and (result is some(:withheld(_))) == (after.story_drawn(today) != outlook.story_drawn(today))
  }

  // No shorter break would do, in any place. And one that's needed and would do isn't overlooked,
  // unless one that puts the story off no further runs off the calendar.
  claim every other: ChapterBreak {
    every after: Forecast {
      if would_do(comic, outlook, today, goal, other, after) {
        if result is some(:offered(found) | :withheld(found)) {
          found.chapter_break.updates <= other.updates
        } else {
          goal.is_reached(outlook) or runs_off_within(comic, delay_of(comic, other))
        }
      }
    }
  }

  if goal.is_met(outlook) { return none }

  // An earlier break puts off all that a later one would, so the first place needs the least
  // delay, and the places where that's enough all come before those where none is.
  places = open_places(comic, outlook, today)
  soonest = try places.first()
  proof open_is_past_archive(comic, outlook, today, soonest)
  proof soonest_place_is_best(comic, outlook, today, goal, soonest)
  delay = try shortest_after(comic, outlook, soonest, goal)
  var enough = 0, too_late = places.size
  while too_late - enough > 1 {
    // The place that the search has settled on so far has been tried, and works.
    invariant is_enough(comic, break_for(comic, places[enough], delay), goal)
    invariant 0 <= enough < too_late <= places.size
    invariant too_late == places.size or falls_short(outlook, goal, places[too_late], delay)

    middle = (enough + too_late) / 2
    later = break_for(comic, places[middle], delay)
    attempt = forecast_with(comic, later)
      else panic("a delay ends the story on the same day, wherever it comes")
    proof trial_settles_it(comic, outlook, goal, later, attempt)
    if goal.is_met(attempt) { enough = middle } else { too_late = middle }
  }

  chapter_break = break_for(comic, places[enough], delay)
  trial = forecast_with(comic, chapter_break) else panic("that break was just tried")

  // Days off lengthen only the first place's break, and that's chosen only if no other would do.
  prove if enough > 0 { days_off(comic, places[enough]) == 0 }
  if enough == 0 and places.size > 1 {
    proof trial_settles_it(comic, outlook, goal, chapter_break, trial)
    proof only_the_soonest_helps(comic, outlook, goal, soonest, places[1], delay)
  }

  best = ShortestBreak {
    chapter_break,
    resumes: resumption(trial, chapter_break.after_chapter),
    next_miss: trial.first_miss()?.update,
  }

  if comic.undoes_drawing(outlook, trial, today) { :withheld(best) } else { :offered(best) }
}

// Returns the least delay after this chapter that meets the goal. A longer one isn't always better,
// since it can move a page behind a special that then has to be drawn first. So this counts upward,
// and passes over only the lengths that are sure to fail.
fn shortest_after(comic: Comic, outlook: Forecast, after_chapter: Int, goal: Goal) -> Size? {
  proved require comic.has_forecast(outlook) and is_past_archive(comic, after_chapter)
  proved require not goal.is_reached(outlook)
  claim every length: Size {
    falls_short(outlook, goal, after_chapter, length)
      or if result is some(found) { found <= length } else { runs_off_within(comic, length) }
  }

  claim if result is some(length) {
    is_enough(comic, break_for(comic, after_chapter, length), goal)
  }

  var delay: Size = 0, trial = outlook
  loop {
    invariant identical(trial, outlook)
      or (forecast_with(comic, break_for(comic, after_chapter, delay)) is some(same)
        and identical(same, trial))

    spec chapter_break = break_for(comic, after_chapter, delay)

    // The trial is of this length, and every shorter one has been ruled out.
    invariant comes_of(comic, chapter_break, trial)
    invariant every length in 0..delay { falls_short(outlook, goal, after_chapter, length) }

    late = goal.rows(trial).filter(row => row.is_late())
    prove every row in late {
      trial.rows.has(row) and row.is_late() and goal.includes(trial, row.update.day)
    }

    first = late.first() else return delay
    resumes = resumption(trial, after_chapter)
    prove every row in late {
      every longer: Size {
        if longer >= delay
            and (row.update.day < resumes
              or longer - delay < max(wait_of(comic.plan.schedule, row, goal), 1)) {
          falls_short(outlook, goal, after_chapter, longer)
        }
      }
    } by {
      late_row_rules_out(comic, outlook, goal, chapter_break, trial, row, resumes, longer)
    }

    if first.update.day < resumes { return none }

    // A break only takes work away from any one day. So if she's still behind by the last of these
    // days after a longer break, she is after every one in between.
    last_day = late[late.size - 1].update.day
    var stride = least_delay(comic.plan.schedule, late, goal)
    while misses_by(comic, break_for(comic, after_chapter, delay + 2 * stride), last_day) {
      // The stride passes over no length that would do.
      invariant every length: Size {
        length >= delay + stride or falls_short(outlook, goal, after_chapter, length)
      }

      proof lasting_miss_rules_out(
        comic,
        outlook,
        goal,
        chapter_break,
        trial,
        last_day,
        delay + 2 * stride,
      )
      stride *= 2
    }

    delay += stride
    trial = try forecast_with(comic, break_for(comic, after_chapter, delay))
  }
}

// A late page has to wait until it's ready, or until the goal's special is out.
fn Goal.end_of_wait(self, ready: Day) -> Day {
  if self is :special(day) { min(ready, day) } else { ready }
}

// How many story days that is.
spec fn wait_of(schedule: Schedule, row: Row, goal: Goal) -> Int {
  ready = row.ready else return 0
  schedule.story_days_before(goal.end_of_wait(ready)) - schedule.story_days_before(row.update.day)
}

// Returns how much longer the break has to be, at least, for none of these late updates to count
// against the goal.
fn least_delay(schedule: Schedule, late: [Row], goal: Goal) -> Size {
  claim result == 1 or (result > 1 and any row in late { result <= wait_of(schedule, row, goal) })

  var waits = List<(Day, Day)>()
  for row in late {
    invariant every wait in waits {
      any each in late {
        wait_of(schedule, each, goal)
          == schedule.story_days_before(wait.1) - schedule.story_days_before(wait.0)
      }
    }

    if row.update.content is :story(_) and row.ready is some(ready) {
      waits.push((row.update.day, goal.end_of_wait(ready)))
    }
  }

  (start, _) = waits.first() else return 1
  end = waits[waits.size - 1].1
  var story_days = List<Int>()
  for day in start..end {
    invariant schedule.story_days_before(day) == schedule.story_days_before(start) + story_days.size
    invariant every i, each in story_days { schedule.delays(start, each, i) }

    if schedule.is_story_day(day) { story_days.push(day) }
  }

  var delay = 1
  for (due, until) in waits {
    from = story_days.partition_point(day => day < due)
    to = story_days.partition_point(day => day < until)
    prove if from < to {
      to - from <= schedule.story_days_before(until) - schedule.story_days_before(due)
    } by {
      calendar.story_days_only_grow(schedule, due, story_days[from])
      calendar.story_days_only_grow(schedule, story_days[to - 1] + 1, until)
    }

    delay = max(delay, to - from)
  }

  delay
}
