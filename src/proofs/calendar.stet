// Lemmas about story days, and about the story's dates in a calendar.
part of calendar

proof fn no_story_day_before_launch(schedule: Schedule, day: Int) {
  require day <= schedule.routines[0].start
  decreases day - days.earliest
  claim schedule.story_days_before(day) == 0

  if day > days.earliest { no_story_day_before_launch(schedule, day - 1) }
}

pub proof fn story_of_prefix(dated: [Update], count: Int) {
  require 0 <= count <= dated.size
  decreases dated.size
  claim story_dates(dated).size == story_in(dated).size
  claim story_in(dated[..count]).is_prefix_of(story_in(dated))
  claim story_dates(dated[..count]).is_prefix_of(story_dates(dated))

  if dated.size > 0 {
    story_of_prefix(dated[..dated.size - 1], min(count, dated.size - 1))
  }
}

proof fn last_of_story(dated: [Update]) {
  decreases dated.size

  spec latest = dated.last_where(update => update.content is :story(_))
  claim story_dates(dated).last() == latest?.day
  claim story_in(dated).last() == if latest is some(update) { update.installment() } else { none }

  if dated.size > 0 { last_of_story(dated[..dated.size - 1]) }
}

proof fn rest_of_story_is_open(dated: [Update], count: Int, open_from: Int) {
  require 0 <= count <= dated.size and every i in count..dated.size { dated[i].day >= open_from }
  decreases dated.size
  claim every i in story_dates(dated[..count]).size..story_dates(dated).size {
    story_dates(dated)[i] >= open_from
  }

  if count < dated.size {
    rest_of_story_is_open(dated[..dated.size - 1], count, open_from)
  }
}

// A story update's place in the story is the number of them before it.
pub proof fn place_in_story(dated: [Update], at: Int) {
  require 0 <= at < dated.size
  claim if dated[at].content is :story(part) {
    story_in(dated).get(story_dates(dated[..at]).size) == part
      and story_dates(dated).get(story_dates(dated[..at]).size) == dated[at].day
  }

  story_of_prefix(dated, at + 1)
  story_of_prefix(dated[..at], at)
}

pub proof fn story_dates_rise(dated: [Update]) {
  require is_in_order(dated)
  decreases dated.size
  claim every j in 0..story_dates(dated).size {
    every i in 0..j { story_dates(dated)[i] < story_dates(dated)[j] }
  }

  claim every date in story_dates(dated) { dated.last() is some(latest) and date <= latest.day }

  if dated.size > 0 { story_dates_rise(dated[..dated.size - 1]) }
}

pub proof fn story_days_only_grow(schedule: Schedule, earlier: Int, later: Int) {
  decreases later - earlier
  claim if earlier <= later {
    schedule.story_days_before(earlier) <= schedule.story_days_before(later)
  }

  if earlier < later { story_days_only_grow(schedule, earlier, later - 1) }
}

proof fn count_fixes_story_day(schedule: Schedule, day: Day, other: Day) {
  require schedule.is_story_day(day) and schedule.is_story_day(other)
  claim (schedule.story_days_before(day) == schedule.story_days_before(other)) == (day == other)
}

proof fn date_survives_publishing(
  chapters: [Chapter],
  schedule: Schedule,
  open_from: Int,
  later: Int,
  parts: [Installment],
  dates: [Day],
  redated: [Day],
  at: Int,
) {
  require 0 <= at < dates.size and redated.size == dates.size and open_from <= later
  require every i in 0..dates.size {
    redated[i] == dates[i]
      or (dates[i] >= later
        and is_prompt(chapters, schedule, open_from, parts, dates, i)
        and is_prompt(chapters, schedule, later, parts, redated, i))
  }

  decreases at
  claim redated[at] == dates[at]

  // The newly closed days come after the old ones.
  story_days_only_grow(schedule, open_from, later)

  // And they come before this page, so they don't hold it back.
  story_days_only_grow(schedule, later, dates[at])
  if at > 0 {
    date_survives_publishing(chapters, schedule, open_from, later, parts, dates, redated, at - 1)
  }
}

proof fn date_after_break(
  chapters: [Chapter],
  changed: [Chapter],
  schedule: Schedule,
  history: History,
  parts: [Installment],
  dates: [Day],
  redated: [Day],
  after: Int,
  length: Size,
  at: Int,
) {
  spec told = story_in(history.published).size
  spec skipped = max(length - days_off_after(chapters, schedule, history, after), 0)

  require after >= 1 and story.adds_break(chapters, changed, after, length)
  require story.tells_in_order(chapters, parts)
  require 0 <= at < parts.size and dates.size == parts.size and redated.size == parts.size
  require story_in(history.published).is_prefix_of(parts)
    and story_dates(history.published) == dates[..told]
  require every i in 0..told { parts[i].chapter <= after and redated[i] == dates[i] }
  require every i in told..parts.size {
    is_prompt(chapters, schedule, history.open_from, parts, dates, i)
      and is_prompt(changed, schedule, history.open_from, parts, redated, i)
  }

  decreases at

  claim if parts[at].chapter > after {
    schedule.delays(dates[at], redated[at], skipped)
  } else {
    redated[at] == dates[at]
  }

  if at > 0 {
    date_after_break(
      chapters,
      changed,
      schedule,
      history,
      parts,
      dates,
      redated,
      after,
      length,
      at - 1,
    )
  }

  if at >= told and at > 0 and parts[at].chapter > after {
    prove is_prompt(chapters, schedule, history.open_from, parts, dates, at)
    prove is_prompt(changed, schedule, history.open_from, parts, redated, at)
    if at > told {
      // The page before is on an open day, so no closed one is left to count.
      prove is_prompt(chapters, schedule, history.open_from, parts, dates, at - 1)
      prove if parts[at - 1].chapter == after { skipped == length } by {
        story.never_turns_back(chapters, parts)
      }
    }
  }

  if redated[at] != dates[at] { count_fixes_story_day(schedule, dates[at], redated[at]) }
}
