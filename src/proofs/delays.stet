// Lemmas about how far several breaks at once, dated or not, put the story off.
part of calendar

// Whether the second schedule has the first one's days, with these dated breaks added.
pub spec fn adds_spans(schedule: Schedule, spans: [Span], thinned: Schedule) -> Bool {
  thinned.routines == schedule.routines
    and identical(thinned.specials, schedule.specials)
    and thinned.breaks == schedule.breaks + spans
}

// How many story days the spans have before this day. One that's in two of them counts twice.
spec fn covered_before(schedule: Schedule, spans: [Span], day: Int) -> Int {
  spans.sum(
    span => schedule.story_days_before(min(day, span.last + 1))
      - schedule.story_days_before(min(day, span.first))
  )
}

proof fn spans_cover_their_days(schedule: Schedule, spans: [Span], day: Int) {
  decreases spans.size
  claim covered_before(schedule, spans, day) <= spans.sum(span => schedule.story_days_in(span))
  claim if every span in spans { day <= span.first } { covered_before(schedule, spans, day) == 0 }
  claim covered_before(schedule, spans, day) - covered_before(schedule, spans, day - 1) >= 0
  claim if any span in spans { span.first < day <= span.last + 1 } {
    covered_before(schedule, spans, day) - covered_before(schedule, spans, day - 1)
      >= schedule.story_days_before(day) - schedule.story_days_before(day - 1)
  }

  if spans.last() is some(span) {
    spans_cover_their_days(schedule, spans[..spans.size - 1], day)
    story_days_only_grow(schedule, max(day, span.first), span.last + 1)
  }
}

proof fn spans_take_only_their_days(
  schedule: Schedule,
  spans: [Span],
  thinned: Schedule,
  day: Int,
) {
  require adds_spans(schedule, spans, thinned)
  decreases day - days.earliest
  claim 0
    <= schedule.story_days_before(day) - thinned.story_days_before(day)
    <= covered_before(schedule, spans, day)

  spans_cover_their_days(schedule, spans, day)
  if day > days.earliest {
    spans_take_only_their_days(schedule, spans, thinned, day - 1)
  }
}

// Dated breaks take away no more story days than they have in them, and none before they begin.
pub proof fn story_days_lost(schedule: Schedule, spans: [Span], thinned: Schedule, day: Int) {
  spec lost = schedule.story_days_before(day) - thinned.story_days_before(day)

  require adds_spans(schedule, spans, thinned)

  claim 0 <= lost <= spans.sum(span => schedule.story_days_in(span))
  claim if every span in spans { day <= span.first } { lost == 0 }

  spans_cover_their_days(schedule, spans, day)
  spans_take_only_their_days(schedule, spans, thinned, day)
}

// Whether the second story's breaks are no shorter, and put no chapter off by more than its
// `delay`.
pub spec fn adds_at_most(
  chapters: [Chapter],
  changed: [Chapter],
  schedule: Schedule,
  history: History,
  delay: fn(Int) -> Int,
) -> Bool {
  changed.size == chapters.size and every i, chapter in chapters {
    added = changed[i].break_after - chapter.break_after
    added >= 0
      and delay(i + 1) >= 0
      and delay(i + 2)
        >= delay(i + 1) + max(added - days_off_after(chapters, schedule, history, i + 1), 0)
  }
}

// Counted in the story days that are left, only the breaks between chapters put a page off.
pub proof fn turn_after_breaks(
  chapters: [Chapter],
  changed: [Chapter],
  schedule: Schedule,
  thinned: Schedule,
  history: History,
  parts: [Installment],
  dates: [Day],
  redated: [Day],
  delay: fn(Int) -> Int,
  at: Int,
) {
  spec told = story_in(history.published).size

  require adds_at_most(chapters, changed, schedule, history, delay)
  require every day: Int {
    if day <= history.open_from {
      thinned.story_days_before(day) == schedule.story_days_before(day)
    }
  }

  require story.tells_in_order(chapters, parts)
    and every part in parts { part.chapter <= chapters.size }
  require told <= at < parts.size and dates.size == parts.size and redated.size == parts.size
  require story_in(history.published).is_prefix_of(parts)
  require story_dates(history.published) == dates[..told] and redated[..told] == dates[..told]
  require every i in told..parts.size {
    is_prompt(chapters, schedule, history.open_from, parts, dates, i)
      and is_prompt(changed, thinned, history.open_from, parts, redated, i)
  }

  decreases at

  claim 0
    <= thinned.story_days_before(redated[at]) - schedule.story_days_before(dates[at])
    <= delay(parts[at].chapter)

  prove is_prompt(chapters, schedule, history.open_from, parts, dates, at)
  prove is_prompt(changed, thinned, history.open_from, parts, redated, at)
  if at > 0 and parts[at].chapter != parts[at - 1].chapter {
    ended = parts[at - 1].chapter
    off = days_off_after(chapters, schedule, history, ended)

    // Only the last published page has closed days after it.
    prove if at > told { off == 0 } by { story.never_turns_back(chapters, parts) }
  }

  if at > told {
    turn_after_breaks(
      chapters,
      changed,
      schedule,
      thinned,
      history,
      parts,
      dates,
      redated,
      delay,
      at - 1,
    )
  } else if at > 0 {
    prove dates[at - 1] < history.open_from
  }
}
