// Lemmas that no break could be shorter. Each break's chapter has a page that has to wait for all
// that's skipped up to there. Breaks that skip less would post that page too soon, and leave
// something tight.
part of recovery

// The chapter that the story has got to after these updates, or 0 if it hasn't begun.
spec fn chapter_after(updates: [Update]) -> Int {
  calendar.story_in(updates).last()?.chapter else 0
}

proof fn chapters_begin_at_page_one(comic: Comic, outlook: Forecast, at: Int) {
  spec before = chapter_after(outlook.updates[..at])

  require comic.has_forecast(outlook) and 0 <= at < outlook.rows.size

  claim chapter_after(outlook.updates[..at + 1])
    == (outlook.updates[at].installment()?.chapter else before)
  claim if outlook.updates[at].content is :story(part) {
    part.chapter == before + Int(part.first == 1)
  }

  calendar.story_of_prefix(outlook.updates, at)
  calendar.story_of_prefix(outlook.updates[..at], at)
  calendar.place_in_story(outlook.updates, at)
}

// Whether each wait is in a later chapter than the last, and all but the first are at its page 1.
spec fn are_placed(outlook: Forecast, waits: [ChapterWait]) -> Bool {
  every j, wait in waits {
    outlook.rows.get(wait.row) is some(row)
      and row.update.content is :story(part)
      and part.chapter == wait.chapter
      and (j == 0 or part.first == 1)
      and every i in 0..j { waits[i].chapter < wait.chapter }
  }
}

// Whether this row is in the chapter, and has to be put off by that many story days.
spec fn row_waits(outlook: Forecast, spare: Spare, at: Int, chapter: Int, delay: Int) -> Bool {
  outlook.rows.get(at) is some(row)
    and row.update.installment()?.chapter == chapter
    and slots.has_to_wait(outlook.plan, spare, row, delay)
}

// Whether each wait's chapter has a page that needs all of the delay up to there.
spec fn are_needed(outlook: Forecast, spare: Spare, past: Int, waits: [ChapterWait]) -> Bool {
  latest = waits.last() else return true
  are_needed(outlook, spare, past, waits[..waits.size - 1]) and any at in past..outlook.rows.size {
    row_waits(outlook, spare, at, latest.chapter, waits.sum(wait => wait.delay))
  }
}

spec fn is_break_line_for(comic: Comic, held: Row, delay: Int, line: BreakLine) -> Bool {
  held.update.content is :story(part)
    and line.chapter() == part.chapter
    and skips(comic, line) == delay
    and if line is :before_story(span) | :within(_, span) {
      span.first == held.update.day and (part.first > 1 or part.chapter == 1)
    }
}

spec fn delay_between(comic: Comic, lines: [BreakLine], chapter: Int) -> Int {
  lines.sum(line => if line is :between(chapter_break) and chapter_break.after_chapter < chapter {
    breaks.delay_of(comic, chapter_break)
  } else {
    0
  })
}

proof fn skips_add_up(comic: Comic, lines: [BreakLine], chapter: Int) {
  decreases lines.size
  claim skipped_through(comic, lines, chapter)
    == spans_in(lines).sum(span => comic.plan.schedule.story_days_in(span))
      + delay_between(comic, lines, chapter)

  if lines.size > 0 { skips_add_up(comic, lines[..lines.size - 1], chapter) }
}

proof fn delay_grows_by_its_break(comic: Comic, lines: [BreakLine], count: Int, chapter: Int) {
  spec added = updates_after(lines[..count], chapter)

  require can_add(comic, lines) and 0 <= count <= lines.size
  decreases count

  claim added >= 0 and delay_between(comic, lines[..count], chapter) >= 0
  claim added == 0 or any i in 0..count {
    lines[i] is :between(_) and lines[i].chapter() == chapter + 1
  }

  claim delay_between(comic, lines[..count], chapter + 1)
    == delay_between(comic, lines[..count], chapter)
      + max(added - breaks.days_off(comic, chapter), 0)

  if count > 0 { delay_grows_by_its_break(comic, lines, count - 1, chapter) }
}

// Breaks bring no page forward, and put none off by more than they skip up to its chapter.
proof fn date_after_lines(
  comic: Comic,
  outlook: Forecast,
  lines: [BreakLine],
  after: Forecast,
  index: Int,
) {
  spec schedule = comic.plan.schedule
  spec parts = calendar.story_in(outlook.updates)
  spec dates = calendar.story_dates(outlook.updates)
  spec redated = calendar.story_dates(after.updates)

  require comic.has_forecast(outlook) and can_add(comic, lines) and comes_of(comic, lines, after)
  require calendar.story_dates(comic.history.published).size <= index < parts.size

  claim calendar.story_in(after.updates) == parts
  claim dates[index] <= redated[index]
  claim schedule.story_days_before(redated[index])
    <= schedule.story_days_before(dates[index])
      + skipped_through(comic, lines, parts[index].chapter)

  (chapters, changed, thinned, history) =
    (comic.plan.chapters, after.plan.chapters, after.plan.schedule, comic.history)
  story.told_one_way(chapters, changed, parts, calendar.story_in(after.updates))
  calendar.story_of_prefix(history.published, 0)
  calendar.story_of_prefix(outlook.updates, history.published.size)
  calendar.story_of_prefix(after.updates, history.published.size)
  prove every day: Int {
    if day <= history.open_from {
      thinned.story_days_before(day) == schedule.story_days_before(day)
    }
  } by {
    calendar.story_days_lost(schedule, spans_in(lines), thinned, day)
  }

  prove every i, chapter in chapters {
    added = changed[i].break_after - chapter.break_after
    added >= 0
      and delay_between(comic, lines, i + 1) >= 0
      and delay_between(comic, lines, i + 2)
        >= delay_between(comic, lines, i + 1) + max(added - breaks.days_off(comic, i + 1), 0)
  } by {
    delay_grows_by_its_break(comic, lines, lines.size, i + 1)
  }

  calendar.turn_after_breaks(
    chapters,
    changed,
    schedule,
    thinned,
    history,
    parts,
    dates,
    redated,
    chapter => delay_between(comic, lines, chapter),
    index,
  )
  calendar.story_days_lost(schedule, spans_in(lines), thinned, redated[index])
  skips_add_up(comic, lines, parts[index].chapter)

  // The new date was a story day before too, so it can't be earlier without having an earlier turn.
  prove schedule.is_story_day(redated[index])
  calendar.story_days_only_grow(schedule, redated[index] + 1, dates[index])
}

proof fn too_soon_is_tight(
  comic: Comic,
  after: Forecast,
  today: Day,
  spare: Spare,
  row: Row,
  delay: Int,
  at: Int,
) {
  spec schedule = comic.plan.schedule

  require after.plan.artist == comic.plan.artist
    and identical(after.plan.schedule.specials, schedule.specials)
    and after.has_every_special()
  require slots.has_to_wait(comic.plan, spare, row, delay)
  require comic.history.published.size <= at < after.rows.size
  require after.rows[at].pages_out == row.pages_out
    and after.rows[at].ready is not none
    and after.rows[at].update.day >= today
  require schedule.story_days_before(after.rows[at].update.day)
    < schedule.story_days_before(row.update.day) + delay

  claim comic.has_tight(after, today, spare)

  prove every day: Day {
    if schedule.story_days_before(day + 1) >= schedule.story_days_before(row.update.day) + delay
        and slots.room_on(comic.plan, spare, day) < forecast.story_work(comic.plan, row.pages_out) {
      any i in at..after.rows.size { after.rows[i].lacks(spare) }
    }
  } by {
    prove forecast.work_due(after.plan, row.pages_out, day)
      == forecast.work_due(comic.plan, row.pages_out, day)
    forecast.no_room_means_lacking(after, spare, at, day)
  }
}

proof fn fewer_skips_are_tight(
  comic: Comic,
  outlook: Forecast,
  today: Day,
  spare: Spare,
  at: Int,
  chapter: Int,
  delay: Int,
  others: [BreakLine],
  after: Forecast,
) {
  require comic.has_forecast(outlook) and row_waits(outlook, spare, at, chapter, delay)
  require at >= comic.history.published.size and outlook.rows[at].update.day >= today
  require can_add(comic, others)
    and comes_of(comic, others, after)
    and skipped_through(comic, others, chapter) < delay
  claim comic.has_tight(after, today, spare)

  recorded = comic.history.published.size
  index = calendar.story_dates(outlook.updates[..at]).size
  forecast.row_has_installment(outlook, at)
  prove outlook.updates[..at][..recorded] == comic.history.published
  calendar.story_of_prefix(outlook.updates[..at], recorded)
  date_after_lines(comic, outlook, others, after, index)
  forecast.installment_has_row(after, after.rows.size, index)
  prove every moved in 0..after.rows.size {
    if after.tells(moved, index) { comic.has_tight(after, today, spare) }
  } by {
    too_soon_is_tight(comic, after, today, spare, outlook.rows[at], delay, moved)
  }
}

proof fn wait_has_to_be_skipped(
  comic: Comic,
  outlook: Forecast,
  today: Day,
  spare: Spare,
  at: Int,
  chapter: Int,
  delay: Int,
) {
  require comic.has_forecast(outlook) and row_waits(outlook, spare, at, chapter, delay)
  require at >= comic.history.published.size and outlook.rows[at].update.day >= today
  claim has_to_skip(comic, today, spare, chapter, delay)

  prove every others: List<BreakLine> {
    every after: Forecast {
      if can_add(comic, others)
          and comes_of(comic, others, after)
          and skipped_through(comic, others, chapter) < delay {
        comic.has_tight(after, today, spare)
      }
    }
  } by {
    fewer_skips_are_tight(comic, outlook, today, spare, at, chapter, delay, others, after)
  }
}

proof fn each_wait_is_needed(
  outlook: Forecast,
  spare: Spare,
  past: Int,
  waits: [ChapterWait],
  index: Int,
) {
  require are_needed(outlook, spare, past, waits) and 0 <= index < waits.size
  decreases waits.size
  claim any at in past..outlook.rows.size {
    row_waits(outlook, spare, at, waits[index].chapter, waits[..index + 1].sum(wait => wait.delay))
  }

  if index < waits.size - 1 {
    each_wait_is_needed(outlook, spare, past, waits[..waits.size - 1], index)
  }
}

spec fn lines_match(comic: Comic, waits: [ChapterWait], lines: [BreakLine]) -> Bool {
  lines.size == waits.size and every j, line in lines {
    line.chapter() == waits[j].chapter
      and skips(comic, line) == waits[j].delay
      and (j == 0 or line is :between(_))
      and every i in 0..j { waits[i].chapter < waits[j].chapter }
  }
}

proof fn lines_skip_their_waits(
  comic: Comic,
  waits: [ChapterWait],
  lines: [BreakLine],
  count: Int,
  index: Int,
) {
  require lines_match(comic, waits, lines) and 0 <= count <= lines.size and 0 <= index < lines.size
  decreases count
  claim skipped_through(comic, lines[..count], waits[index].chapter)
    == waits[..min(count, index + 1)].sum(wait => wait.delay)

  if count > 0 {
    lines_skip_their_waits(comic, waits, lines, count - 1, index)
  }
}

proof fn needed_waits_are_shortest(
  comic: Comic,
  outlook: Forecast,
  today: Day,
  spare: Spare,
  past: Int,
  waits: [ChapterWait],
  lines: [BreakLine],
) {
  require comic.has_forecast(outlook) and past >= comic.history.published.size
  require every at in past..outlook.rows.size { outlook.rows[at].update.day >= today }
  require every wait in waits { past <= wait.row < outlook.rows.size and wait.delay > 0 }
  require are_placed(outlook, waits) and are_needed(outlook, spare, past, waits)
  require lines.size == waits.size and every i, wait in waits {
    is_break_line_for(comic, outlook.rows[wait.row], wait.delay, lines[i])
  }

  claim are_shortest(comic, today, spare, lines)

  prove every j, wait in waits { j == 0 or wait.chapter > waits[0].chapter >= 1 }
  prove every line in lines {
    if line is :before_story(span) | :within(_, span) { span.first >= comic.history.open_from }
  }

  prove every i, line in lines {
    has_to_skip(comic, today, spare, line.chapter(), skipped_through(comic, lines, line.chapter()))
  } by {
    delay = waits[..i + 1].sum(wait => wait.delay)
    lines_skip_their_waits(comic, waits, lines, lines.size, i)
    each_wait_is_needed(outlook, spare, past, waits, i)
    prove every at in past..outlook.rows.size {
      if row_waits(outlook, spare, at, line.chapter(), delay) {
        has_to_skip(comic, today, spare, line.chapter(), delay)
      }
    } by {
      wait_has_to_be_skipped(comic, outlook, today, spare, at, line.chapter(), delay)
    }
  }
}
