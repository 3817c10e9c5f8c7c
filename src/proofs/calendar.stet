// Lemmas about story days, and about the story's dates in a calendar.
part of calendar

proof fn no_story_day_before_launch(schedule: Schedule, day: Int) {
  require day <= schedule.routines[0].start
  decreases day - days.earliest
  claim schedule.story_days_before(day) == 0

  if day > days.earliest { no_story_day_before_launch(schedule, day - 1) }
}

pub proof fn story_of_prefix(dated: [Update], count: Int) {
  require 0 <= count <= dated.size
  decreases dated.size
  claim story_dates(dated).size == story_in(dated).size
  claim story_in(dated[..count]).is_prefix_of(story_in(dated))
  claim story_dates(dated[..count]).is_prefix_of(story_dates(dated))

  if dated.size > 0 {
    story_of_prefix(dated[..dated.size - 1], min(count, dated.size - 1))
  }
}

// A story update's place in the story is the number of them before it.
pub proof fn place_in_story(dated: [Update], at: Int) {
  require 0 <= at < dated.size
  claim if dated[at].content is :story(part) {
    story_in(dated).get(story_dates(dated[..at]).size) == part
      and story_dates(dated).get(story_dates(dated[..at]).size) == dated[at].day
  }

  story_of_prefix(dated, at + 1)
  story_of_prefix(dated[..at], at)
}

pub proof fn story_dates_rise(dated: [Update]) {
  require is_in_order(dated)
  decreases dated.size
  claim every j in 0..story_dates(dated).size {
    every i in 0..j { story_dates(dated)[i] < story_dates(dated)[j] }
  }

  claim every date in story_dates(dated) { dated.last() is some(latest) and date <= latest.day }

  if dated.size > 0 { story_dates_rise(dated[..dated.size - 1]) }
}

pub proof fn story_days_only_grow(schedule: Schedule, earlier: Int, later: Int) {
  decreases later - earlier
  claim if earlier <= later {
    schedule.story_days_before(earlier) <= schedule.story_days_before(later)
  }

  if earlier < later { story_days_only_grow(schedule, earlier, later - 1) }
}

proof fn count_fixes_story_day(schedule: Schedule, day: Day, other: Day) {
  require schedule.is_story_day(day) and schedule.is_story_day(other)
  claim (schedule.story_days_before(day) == schedule.story_days_before(other)) == (day == other)
}

proof fn date_survives_publishing(
  chapters: [Chapter],
  schedule: Schedule,
  parts: [Installment],
  dates: [Day],
  redated: [Day],
  at: Int,
) {
  require 0 <= at < dates.size and redated.size == dates.size
  require every i in 0..dates.size {
    redated[i] == dates[i]
      or (is_prompt(chapters, schedule, parts, dates, i)
        and is_prompt(chapters, schedule, parts, redated, i))
  }

  decreases at
  claim redated[at] == dates[at]

  if at > 0 {
    date_survives_publishing(chapters, schedule, parts, dates, redated, at - 1)
  }
}

proof fn date_after_break(
  chapters: [Chapter],
  changed: [Chapter],
  schedule: Schedule,
  parts: [Installment],
  dates: [Day],
  redated: [Day],
  after: Int,
  skipped: Int,
  at: Int,
) {
  require after >= 1 and story.adds_break(chapters, changed, after, skipped)
  require story.tells_in_order(chapters, parts)
  require 0 <= at < parts.size and dates.size == parts.size and redated.size == parts.size
  require every i, part in parts {
    (part.chapter <= after and redated[i] == dates[i])
      or (is_prompt(chapters, schedule, parts, dates, i)
        and is_prompt(changed, schedule, parts, redated, i))
  }

  decreases at
  claim if parts[at].chapter > after {
    schedule.delays(dates[at], redated[at], skipped)
  } else {
    redated[at] == dates[at]
  }

  if at > 0 {
    date_after_break(chapters, changed, schedule, parts, dates, redated, after, skipped, at - 1)
  }

  if redated[at] != dates[at] { count_fixes_story_day(schedule, dates[at], redated[at]) }
}
