// Lemmas for the search for a break.
part of breaks

proof fn pages_before_each_row(outlook: Forecast) {
  claim every i, row in outlook.rows {
    forecast.pages_due(outlook.updates, row.update.day - 1)
      == if i == 0 { 0 } else { outlook.rows[i - 1].pages_out }
  } by {
    forecast.due_up_to(outlook.updates, i, row.update.day - 1)
  }

  claim every j in 0..outlook.rows.size {
    every i in 0..j { outlook.rows[i].pages_out <= outlook.rows[j].pages_out }
  }
}

// The search tries only a few breaks. So the proof works out what any break would do from the
// present calendar alone, shows that real trials agree, and then compares one break with another.

// Whether the story's installment at this index would be out by the end of a day.
spec fn is_out(outlook: Forecast, after: Int, skipped: Int, at: Int, day: Int) -> Bool {
  part = calendar.story_in(outlook.updates).get(at) else return false
  date = calendar.story_dates(outlook.updates).get(at) else return false
  if part.chapter <= after { return date <= day }

  schedule = outlook.plan.schedule
  schedule.story_days_before(date) + skipped < schedule.story_days_before(day + 1)
}

spec fn pages_where(parts: [Installment], counts: fn(Int) -> Bool) -> Int {
  range_list(0, parts.size).sum(i => if counts(i) { parts[i].pages() } else { 0 })
}

spec fn pages_by(outlook: Forecast, after: Int, skipped: Int, day: Int) -> Int {
  pages_where(calendar.story_in(outlook.updates), i => is_out(outlook, after, skipped, i, day))
}

// Whether she'd be behind on this day, before she's past the goal.
spec fn slips_on(outlook: Forecast, goal: Goal, after: Int, skipped: Int, day: Int) -> Bool {
  goal.covers(day, pages_by(outlook, after, skipped, day - 1))
    and outlook.plan.artist.work_before(day)
      < forecast.work_due(outlook.plan, pages_by(outlook, after, skipped, day), day)
}

spec fn falls_short(outlook: Forecast, goal: Goal, after: Int, skipped: Int) -> Bool {
  any day: Day { slips_on(outlook, goal, after, skipped, day) }
}

spec fn is_past_archive(comic: Comic, after: Int) -> Bool {
  after >= 1 and every part in calendar.story_in(comic.history.published) { part.chapter <= after }
}

spec fn is_trial(
  comic: Comic,
  outlook: Forecast,
  chapter_break: ChapterBreak,
  trial: Forecast,
) -> Bool {
  comic.has_forecast(outlook)
    and is_past_archive(comic, chapter_break.after_chapter)
    and comes_of(comic, chapter_break, trial)
}

proof fn trial_has_those_dates(
  comic: Comic,
  outlook: Forecast,
  chapter_break: ChapterBreak,
  trial: Forecast,
  day: Int,
) {
  require is_trial(comic, outlook, chapter_break, trial)
  claim calendar.story_in(trial.updates) == calendar.story_in(outlook.updates)
  claim every i, date in calendar.story_dates(trial.updates) {
    (date <= day)
      == is_out(outlook, chapter_break.after_chapter, delay_of(comic, chapter_break), i, day)
  }

  schedule = comic.plan.schedule
  calendar.a_break_delays_the_rest(
    comic.plan.chapters, trial.plan.chapters, schedule, comic.history, outlook.updates,
    trial.updates, chapter_break.after_chapter, chapter_break.updates,
  )
  prove every i, date in calendar.story_dates(trial.updates) {
    (date <= day)
      == is_out(outlook, chapter_break.after_chapter, delay_of(comic, chapter_break), i, day)
  } by {
    calendar.story_days_only_grow(schedule, date + 1, day + 1)
  }
}

proof fn trial_has_that_work(
  comic: Comic,
  outlook: Forecast,
  chapter_break: ChapterBreak,
  trial: Forecast,
  day: Int,
) {
  require is_trial(comic, outlook, chapter_break, trial)

  spec pages = pages_by(outlook, chapter_break.after_chapter, delay_of(comic, chapter_break), day)
  claim forecast.pages_due(trial.updates, day) == pages
  claim forecast.work_due(trial.plan, pages, day) == forecast.work_due(outlook.plan, pages, day)

  trial_has_those_dates(comic, outlook, chapter_break, trial, day)
  forecast.pages_due_in_story(trial.updates, day)
}

proof fn late_row_slips(
  comic: Comic,
  outlook: Forecast,
  goal: Goal,
  chapter_break: ChapterBreak,
  trial: Forecast,
  row: Row,
) {
  require is_trial(comic, outlook, chapter_break, trial)
  require trial.rows.has(row) and row.is_late() and goal.includes(trial, row.update.day)

  spec day = row.update.day
  claim slips_on(outlook, goal, chapter_break.after_chapter, delay_of(comic, chapter_break), day)
  claim row.ready is some(ready)
    and outlook.plan.artist.work_before(ready - 1) < forecast.work_due(
      outlook.plan,
      pages_by(outlook, chapter_break.after_chapter, delay_of(comic, chapter_break), day),
      day,
    )

  trial_has_that_work(comic, outlook, chapter_break, trial, day - 1)
  trial_has_that_work(comic, outlook, chapter_break, trial, day)
  forecast.late_means_behind(trial, row)
  if row.ready is some(ready) { drawing.work_only_grows(outlook.plan.artist, day, ready - 1) }
}

proof fn slip_spoils_trial(
  comic: Comic,
  outlook: Forecast,
  goal: Goal,
  chapter_break: ChapterBreak,
  trial: Forecast,
  day: Day,
) {
  require is_trial(comic, outlook, chapter_break, trial)
  require slips_on(outlook, goal, chapter_break.after_chapter, delay_of(comic, chapter_break), day)
  claim not goal.is_reached(trial)

  trial_has_that_work(comic, outlook, chapter_break, trial, day - 1)
  trial_has_that_work(comic, outlook, chapter_break, trial, day)
  forecast.behind_means_late(trial, day)
}

proof fn trial_settles_it(
  comic: Comic,
  outlook: Forecast,
  goal: Goal,
  chapter_break: ChapterBreak,
  trial: Forecast,
) {
  spec delay = delay_of(comic, chapter_break)

  require is_trial(comic, outlook, chapter_break, trial)

  claim goal.is_reached(trial) == not falls_short(outlook, goal, chapter_break.after_chapter, delay)

  if trial.rows.first_where(row => row.is_late() and goal.includes(trial, row.update.day))
      is some(miss) {
    late_row_slips(comic, outlook, goal, chapter_break, trial, miss)
  }

  prove every day: Day {
    if slips_on(outlook, goal, chapter_break.after_chapter, delay, day) {
      not goal.is_reached(trial)
    }
  } by {
    slip_spoils_trial(comic, outlook, goal, chapter_break, trial, day)
  }
}

// The story is back when the next chapter begins.
proof fn resumption_splits_story(
  comic: Comic,
  outlook: Forecast,
  chapter_break: ChapterBreak,
  trial: Forecast,
  resumes: Day,
) {
  require is_trial(comic, outlook, chapter_break, trial)
  require any row in trial.rows {
    follows(row, chapter_break.after_chapter) and row.update.day == resumes
  }

  claim every i, part in calendar.story_in(trial.updates) {
    (part.chapter > chapter_break.after_chapter)
      == (calendar.story_dates(trial.updates)[i] >= resumes)
  }

  if trial.rows.find_where(
    row => follows(row, chapter_break.after_chapter) and row.update.day == resumes
  ) is some(at) {
    calendar.place_in_story(trial.updates, at)
    calendar.story_dates_rise(trial.updates)
    story.never_turns_back(trial.plan.chapters, calendar.story_in(trial.updates))
  }
}

// A slip before the story is back is still there after a longer break.
proof fn slip_stays(
  outlook: Forecast,
  goal: Goal,
  after: Int,
  skipped: Int,
  longer: Int,
  day: Day,
) {
  require skipped <= longer and slips_on(outlook, goal, after, skipped, day)
  require every i, part in calendar.story_in(outlook.updates) {
    part.chapter <= after or not is_out(outlook, after, skipped, i, day)
  }

  claim slips_on(outlook, goal, after, longer, day)

  prove pages_by(outlook, after, longer, day - 1) <= pages_by(outlook, after, skipped, day - 1)
  prove pages_by(outlook, after, longer, day) == pages_by(outlook, after, skipped, day)
}

proof fn story_day_numbered(schedule: Schedule, from: Day, until: Int, number: Int) {
  require from <= until
    and schedule.story_days_before(from) <= number < schedule.story_days_before(until)
  decreases until - from
  claim any day: Day {
    from <= day < until and schedule.story_days_before(day) == number and schedule.is_story_day(day)
  }

  if number < schedule.story_days_before(until - 1) {
    story_day_numbered(schedule, from, until - 1, number)
  }
}

// Once the story is back, more skipped updates bring the same pages due as many story days later.
proof fn slip_moves(
  outlook: Forecast,
  goal: Goal,
  after: Int,
  skipped: Int,
  longer: Int,
  day: Day,
  later: Day,
) {
  spec schedule = outlook.plan.schedule

  require slips_on(outlook, goal, after, skipped, day)
  require every i, part in calendar.story_in(outlook.updates) {
    part.chapter > after or is_out(outlook, after, skipped, i, day - 1)
  }

  require day <= later and schedule.delays(day, later, longer - skipped)
  require if goal is :special(date) { later <= date }
  require outlook.plan.artist.work_before(later)
    < forecast.work_due(outlook.plan, pages_by(outlook, after, skipped, day), day)

  claim slips_on(outlook, goal, after, longer, later)

  prove pages_by(outlook, after, longer, later - 1) <= pages_by(outlook, after, skipped, day - 1)
  (pages, more) = (pages_by(outlook, after, skipped, day), pages_by(outlook, after, longer, later))
  prove pages <= more
  forecast.work_due_only_grows(outlook.plan, pages, day, more, later)
}

// A late row rules out every longer break if it comes before the story is back, and otherwise
// those that put it off by less than it has to wait.
proof fn late_row_rules_out(
  comic: Comic,
  outlook: Forecast,
  goal: Goal,
  chapter_break: ChapterBreak,
  trial: Forecast,
  row: Row,
  resumes: Day,
  longer: Int,
) {
  spec schedule = comic.plan.schedule

  require is_trial(comic, outlook, chapter_break, trial)
  require trial.rows.has(row) and row.is_late() and goal.includes(trial, row.update.day)
  require any chapter_start in trial.rows {
    follows(chapter_start, chapter_break.after_chapter) and chapter_start.update.day == resumes
  }

  require longer >= delay_of(comic, chapter_break)
  require row.update.day < resumes
    or longer - delay_of(comic, chapter_break) < max(wait_of(schedule, row, goal), 1)

  claim falls_short(outlook, goal, chapter_break.after_chapter, longer)

  (after, skipped, day) =
    (chapter_break.after_chapter, delay_of(comic, chapter_break), row.update.day)
  late_row_slips(comic, outlook, goal, chapter_break, trial, row)
  resumption_splits_story(comic, outlook, chapter_break, trial, resumes)
  if day < resumes {
    trial_has_those_dates(comic, outlook, chapter_break, trial, day)
    slip_stays(outlook, goal, after, skipped, longer, day)
  } else if longer > skipped and row.ready is some(ready) {
    trial_has_those_dates(comic, outlook, chapter_break, trial, day - 1)
    until = goal.end_of_wait(ready)
    story_day_numbered(schedule, day, until, schedule.story_days_before(day) + longer - skipped)
    prove every later: Day {
      if day <= later < until and schedule.delays(day, later, longer - skipped) {
        slips_on(outlook, goal, after, longer, later)
      }
    } by {
      drawing.work_only_grows(outlook.plan.artist, later, ready - 1)
      slip_moves(outlook, goal, after, skipped, longer, day, later)
    }
  }
}

// A shorter break, or a later day, has at least as many pages out.
proof fn pages_by_only_grows(
  outlook: Forecast,
  after: Int,
  skipped: Int,
  day: Int,
  shorter: Int,
  later: Int,
) {
  require shorter <= skipped and day <= later
  claim pages_by(outlook, after, skipped, day) <= pages_by(outlook, after, shorter, later)

  calendar.story_days_only_grow(outlook.plan.schedule, day + 1, later + 1)
}

// If a longer break still has a miss by a day that the goal takes in, those in between do too.
proof fn lasting_miss_rules_out(
  comic: Comic,
  outlook: Forecast,
  goal: Goal,
  chapter_break: ChapterBreak,
  trial: Forecast,
  last_day: Day,
  longer: Size,
) {
  require is_trial(comic, outlook, chapter_break, trial) and goal.includes(trial, last_day)
  require misses_by(comic, break_for(comic, chapter_break.after_chapter, longer), last_day)
  claim every length in delay_of(comic, chapter_break)..longer {
    falls_short(outlook, goal, chapter_break.after_chapter, length)
  }

  (after, far) =
    (chapter_break.after_chapter, break_for(comic, chapter_break.after_chapter, longer))
  if forecast_with(comic, far) is some(far_trial) and far_trial.first_miss() is some(miss) {
    day = miss.update.day
    late_row_slips(comic, outlook, :everything, far, far_trial, miss)
    trial_has_that_work(comic, outlook, chapter_break, trial, last_day - 1)
    prove every length in delay_of(comic, chapter_break)..longer {
      slips_on(outlook, goal, after, length, day)
    } by {
      pages_by_only_grows(
        outlook,
        after,
        length,
        day - 1,
        delay_of(comic, chapter_break),
        last_day - 1,
      )
      pages_by_only_grows(outlook, after, longer, day, length, day)
      (pages, more) = (pages_by(outlook, after, longer, day), pages_by(outlook, after, length, day))
      forecast.work_due_only_grows(outlook.plan, pages, day, more, day)
    }
  }
}

// Nothing after a break goes out until the day after all that's before it has. It's enough that a
// break of the same length, there or earlier, would still be holding one of those back.
proof fn rest_waits(
  comic: Comic,
  outlook: Forecast,
  earlier: Int,
  after: Int,
  skipped: Int,
  day: Int,
) {
  spec parts = calendar.story_in(outlook.updates)

  require comic.has_forecast(outlook) and earlier <= after and skipped >= 0

  claim (every i, part in parts {
    part.chapter > after or is_out(outlook, earlier, skipped, i, day)
  })
    or every i, part in parts {
      part.chapter <= after or not is_out(outlook, after, skipped, i, day)
    }

  dates = calendar.story_dates(outlook.updates)
  calendar.story_dates_rise(outlook.updates)
  story.never_turns_back(comic.plan.chapters, parts)
  held = range_list(0, parts.size)
    .first_where(i => parts[i].chapter <= after and not is_out(outlook, earlier, skipped, i, day))
  if held is some(at) {
    prove every i, part in parts {
      if part.chapter > after { not is_out(outlook, after, skipped, i, day) }
    } by {
      calendar.story_days_only_grow(comic.plan.schedule, dates[at], dates[i])
      calendar.story_days_only_grow(comic.plan.schedule, day + 1, dates[i])
    }
  }
}

// A break after the goal's page is too late to help.
proof fn too_late_to_help(
  comic: Comic,
  outlook: Forecast,
  page: Count,
  after: Int,
  skipped: Int,
  day: Day,
) {
  spec parts = calendar.story_in(outlook.updates)

  require comic.has_forecast(outlook)
    and skipped >= 0
    and slips_on(outlook, :page(page), after, 0, day)
  require page <= pages_through(parts, after)

  claim slips_on(outlook, :page(page), after, skipped, day)

  dates = calendar.story_dates(outlook.updates)
  calendar.story_dates_rise(outlook.updates)
  story.never_turns_back(comic.plan.chapters, parts)
  if every i, part in parts { part.chapter > after or dates[i] < day } {
    prove pages_through(parts, after) <= pages_by(outlook, after, 0, day - 1)
  }

  prove every i, part in parts {
    if part.chapter > after { not is_out(outlook, after, 0, i, day) }
  } by {
    calendar.story_days_only_grow(comic.plan.schedule, day + 1, dates[i])
  }

  slip_stays(outlook, :page(page), after, 0, skipped, day)
}

spec fn pages_through(parts: [Installment], chapter: Int) -> Int {
  pages_where(parts, i => parts.get(i) is some(part) and part.chapter <= chapter)
}

// An earlier break puts off all that a later one would.
proof fn slip_survives_later_place(
  comic: Comic,
  outlook: Forecast,
  goal: Goal,
  earlier: Int,
  after: Int,
  skipped: Int,
  day: Day,
) {
  spec parts = calendar.story_in(outlook.updates)

  require comic.has_forecast(outlook) and earlier <= after and skipped >= 0
  require slips_on(outlook, goal, earlier, skipped, day)
  require if goal is :page(page) { page > pages_through(parts, after) }

  claim slips_on(outlook, goal, after, skipped, day)

  prove every i, date in calendar.story_dates(outlook.updates) {
    if is_out(outlook, earlier, skipped, i, day) { is_out(outlook, after, skipped, i, day) }
  } by {
    calendar.story_days_only_grow(comic.plan.schedule, day + 1, date)
  }

  (pages, more) = (pages_by(outlook, earlier, skipped, day), pages_by(outlook, after, skipped, day))
  forecast.work_due_only_grows(outlook.plan, pages, day, more, day)

  rest_waits(comic, outlook, earlier, after, skipped, day - 1)
}

// So a length that falls short in one place fails a real trial there, and in every later place.
proof fn later_place_is_no_better(
  comic: Comic,
  outlook: Forecast,
  goal: Goal,
  earlier: Int,
  chapter_break: ChapterBreak,
  trial: Forecast,
) {
  require is_trial(comic, outlook, chapter_break, trial) and not goal.is_reached(outlook)
  require earlier <= chapter_break.after_chapter
    and falls_short(outlook, goal, earlier, delay_of(comic, chapter_break))
  claim not goal.is_reached(trial)

  (after, skipped) = (chapter_break.after_chapter, delay_of(comic, chapter_break))
  if goal is :page(page) and page <= pages_through(calendar.story_in(outlook.updates), after) {
    if outlook.rows.first_where(row => row.is_late() and goal.includes(outlook, row.update.day))
        is some(miss) {
      late_row_slips(
        comic,
        outlook,
        goal,
        ChapterBreak { ..chapter_break, updates: 0 },
        outlook,
        miss,
      )
      too_late_to_help(comic, outlook, page, after, skipped, miss.update.day)
      slip_spoils_trial(comic, outlook, goal, chapter_break, trial, miss.update.day)
    }
  } else {
    prove every day: Day {
      if slips_on(outlook, goal, earlier, skipped, day) { not goal.is_reached(trial) }
    } by {
      slip_survives_later_place(comic, outlook, goal, earlier, after, skipped, day)
      slip_spoils_trial(comic, outlook, goal, chapter_break, trial, day)
    }
  }
}

proof fn open_is_past_archive(comic: Comic, outlook: Forecast, today: Day, after: Int) {
  require comic.has_forecast(outlook) and is_open(comic, outlook, today, after)
  claim is_past_archive(comic, after)

  recorded = comic.history.published.size
  if outlook.rows[recorded..].find_where(row => follows(row, after)) is some(ahead) {
    at = recorded + ahead
    prove outlook.updates[..at][..recorded] == comic.history.published
    calendar.story_of_prefix(outlook.updates[..at], recorded)
    calendar.place_in_story(outlook.updates, at)
    story.never_turns_back(comic.plan.chapters, calendar.story_in(outlook.updates))
  }
}

proof fn chapters_begin_in_order(comic: Comic, outlook: Forecast) {
  require comic.has_forecast(outlook)
  claim every j in 0..outlook.rows.size {
    every i in 0..j {
      if chapter_before(outlook.rows[i]) is some(first)
          and chapter_before(outlook.rows[j]) is some(second) {
        first < second
      }
    }
  } by {
    calendar.place_in_story(outlook.updates, i)
    calendar.place_in_story(outlook.updates, j)
    story.never_turns_back(comic.plan.chapters, calendar.story_in(outlook.updates))
  }
}

proof fn soonest_place_is_best(
  comic: Comic,
  outlook: Forecast,
  today: Day,
  goal: Goal,
  soonest: Int,
) {
  require comic.has_forecast(outlook) and not goal.is_reached(outlook)
  require every chapter: Int {
    if is_open(comic, outlook, today, chapter) { soonest <= chapter }
  }

  claim every other: ChapterBreak {
    every after: Forecast {
      if would_do(comic, outlook, today, goal, other, after) {
        not falls_short(outlook, goal, soonest, delay_of(comic, other))
      }
    }
  } by {
    open_is_past_archive(comic, outlook, today, other.after_chapter)
    if falls_short(outlook, goal, soonest, delay_of(comic, other)) {
      later_place_is_no_better(comic, outlook, goal, soonest, other, after)
    }
  }
}

// If a delay is enough in one place and not in a later one, the slip comes before the story is back
// from that one, so no longer delay there mends it.
proof fn slip_outlasts_later_break(
  comic: Comic,
  outlook: Forecast,
  goal: Goal,
  earlier: Int,
  after: Int,
  skipped: Int,
  longer: Int,
  day: Day,
) {
  require comic.has_forecast(outlook) and earlier <= after and 0 <= skipped <= longer
  require slips_on(outlook, goal, after, skipped, day)
  require not slips_on(outlook, goal, earlier, skipped, day)
  claim slips_on(outlook, goal, after, longer, day)

  rest_waits(comic, outlook, earlier, after, skipped, day)
  if every i, part in calendar.story_in(outlook.updates) {
    part.chapter > after or is_out(outlook, earlier, skipped, i, day)
  } {
    prove every i, date in calendar.story_dates(outlook.updates) {
      if is_out(outlook, earlier, skipped, i, day - 1) {
        is_out(outlook, after, skipped, i, day - 1)
      }
    }

    prove pages_by(outlook, earlier, skipped, day - 1) <= pages_by(outlook, after, skipped, day - 1)
    (pages, more) =
      (pages_by(outlook, after, skipped, day), pages_by(outlook, earlier, skipped, day))
    forecast.work_due_only_grows(outlook.plan, pages, day, more, day)
  } else {
    slip_stays(outlook, goal, after, skipped, longer, day)
  }
}

// So no longer delay helps in any place from that one on.
proof fn only_the_soonest_helps(
  comic: Comic,
  outlook: Forecast,
  goal: Goal,
  soonest: Int,
  next: Int,
  delay: Size,
) {
  require comic.has_forecast(outlook) and not goal.is_reached(outlook)
  require soonest < next and is_past_archive(comic, soonest)
  require falls_short(outlook, goal, next, delay) and not falls_short(outlook, goal, soonest, delay)
  claim every other: ChapterBreak {
    every after: Forecast {
      if other.after_chapter >= next
          and delay_of(comic, other) >= delay
          and comes_of(comic, other, after) {
        not goal.is_reached(after)
      }
    }
  } by {
    longer = delay_of(comic, other)
    prove every day: Day {
      if slips_on(outlook, goal, next, delay, day) { slips_on(outlook, goal, next, longer, day) }
    } by {
      slip_outlasts_later_break(comic, outlook, goal, soonest, next, delay, longer, day)
    }

    later_place_is_no_better(comic, outlook, goal, next, other, after)
  }
}
