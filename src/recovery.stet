// Finds the breaks, at most one for each chapter, with which no update is tight.
part proofs/recovery

import ./break_lines { BreakLine, adds_lines, spans_in, updates_after, with_breaks }
import ./breaks
import ./calendar { Update }
import ./comic { Comic }
import ./days { Day, OffCalendar, Span }
import ./forecast { Forecast, Row, Spare }
import ./plan { Plan }
import ./slots { Slots }
import ./story { Installment }

// One of the breaks that she has to take together. `resumes` is when the first page that it holds
// back goes out.
pub data RecoveryBreak { line: BreakLine, resumes: Day }

// The breaks are withheld from her if they would undo any of her drawing.
pub type Recovery =
  | offered(List<RecoveryBreak>, story_ends: Day)
  | withheld
  | lost_special(Update)
  | off_calendar

// What a chapter needs, before it's written as a break: the update in this row of the forecast, and
// the rest of the story, have to be put off by so many story days.
data ChapterWait { row: Size, chapter: Int, delay: Size }

// Whether this is the forecast that she gets by adding the lines to her plan.
spec fn comes_of(comic: Comic, lines: [BreakLine], trial: Forecast) -> Bool {
  adds_lines(comic.plan, lines, trial.plan)
    and calendar.is_calendar(trial.plan.chapters, trial.plan.schedule, comic.history, trial.updates)
}

spec fn would_do(
  comic: Comic,
  outlook: Forecast,
  today: Day,
  spare: Spare,
  lines: [BreakLine],
) -> Bool {
  any after: Forecast {
    comes_of(comic, lines, after)
      and comic.recovers(outlook, after, today, spare)
      and after.story_drawn(today) == outlook.story_drawn(today)
  }
}

// How many open story days a break skips.
spec fn skips(comic: Comic, line: BreakLine) -> Int {
  match line {
    :before_story(span) | :within(_, span) => comic.plan.schedule.story_days_in(span)
    :between(chapter_break) => breaks.delay_of(comic, chapter_break)
  }
}

// How many are skipped by the dated breaks, and by those between chapters up to this one.
spec fn skipped_through(comic: Comic, lines: [BreakLine], chapter: Int) -> Int {
  lines.sum(line => if line is :between(_) and line.chapter() > chapter {
    0
  } else {
    skips(comic, line)
  })
}

// Whether no dated break has a closed day, and no chapter is followed by two of the others.
spec fn can_add(comic: Comic, lines: [BreakLine]) -> Bool {
  (every span in spans_in(lines) { span.first >= comic.history.open_from })
    and every j in 0..lines.size {
      every i in 0..j {
        if lines[i] is :between(_) and lines[j] is :between(_) {
          lines[i].chapter() != lines[j].chapter()
        }
      }
    }
}

// Whether each break skips something, and any breaks that leave nothing tight skip at least as much
// up to its chapter. So none of these could be shorter, or be left out.
spec fn are_shortest(comic: Comic, today: Day, spare: Spare, lines: [BreakLine]) -> Bool {
  can_add(comic, lines) and every line in lines {
    skips(comic, line) > 0
      and has_to_skip(
        comic,
        today,
        spare,
        line.chapter(),
        skipped_through(comic, lines, line.chapter()),
      )
  }
}

// Whether any breaks that skip fewer story days up to this chapter leave something tight.
spec fn has_to_skip(comic: Comic, today: Day, spare: Spare, chapter: Int, count: Int) -> Bool {
  every others: List<BreakLine> {
    every after: Forecast {
      if can_add(comic, others)
          and comes_of(comic, others, after)
          and skipped_through(comic, others, chapter) < count {
        comic.has_tight(after, today, spare)
      }
    }
  }
}

// Returns the shortest break for each chapter that needs one, or else why no breaks would do.
pub fn by_breaks(comic: Comic, outlook: Forecast, today: Day, spare: Spare) -> Recovery {
  proved require comic.has_to_recover(outlook, today, spare)
  claim if result is :offered(found, _) {
    lines = found.map(each => each.line)
    would_do(comic, outlook, today, spare, lines) and are_shortest(comic, today, spare, lines)
  }

  if first_lost_special(comic, outlook, today, spare) is some(special) {
    return :lost_special(special)
  }

  shortest_breaks(comic, outlook, today, spare) catch OffCalendar(_) { :off_calendar }
}

// Returns the first special that's tight even if no more of the story goes out.
fn first_lost_special(comic: Comic, outlook: Forecast, today: Day, spare: Spare) -> Update? {
  past = comic.past_updates(outlook, today)
  var kept = List<Update>()
  for at, row in outlook.rows {
    if at < past or row.update.content is :special(_) { kept.push(row.update) }
  }

  trial = Forecast(comic.plan, kept) catch _ { panic("less drawing ends no later") }
  comic.first_tight(trial, today, spare)?.update
}

fn shortest_breaks(comic: Comic, outlook: Forecast, today: Day, spare: Spare) -> Recovery {
  proved require comic.has_to_recover(outlook, today, spare)
  claim if succeeds and result is :offered(found, _) {
    lines = found.map(each => each.line)
    would_do(comic, outlook, today, spare, lines) and are_shortest(comic, today, spare, lines)
  }

  past = comic.past_updates(outlook, today)
  last_page = outlook.rows[outlook.rows.size - 1].pages_out
  open_slots = Slots(comic.plan, spare, outlook.rows[past].update.day, last_page)
  waits = waits_needed(proof_only(comic), outlook, past, open_slots)
  lines = waits.map(wait => break_line_for(comic, outlook.rows[wait.row], wait.delay, open_slots))
  proof needed_waits_are_shortest(comic, outlook, today, spare, past, waits, lines)

  // The dates come from the plan with those lines in it, which also shows that they work.
  trial = Comic { ..comic, plan: with_breaks(comic.plan, lines) }.forecast() catch e {
    match e {
      OffCalendar(off) => fail off
      else => panic("a break comes after all that's published")
    }
  }

  if trial.rows[..comic.past_updates(trial, today)] != outlook.rows[..past] {
    panic("the breaks move no past update")
  }

  if comic.first_tight(trial, today, spare) is not none { panic("the breaks leave nothing tight") }
  if comic.undoes_drawing(outlook, trial, today) { return :withheld }

  found = List.filled_by(lines.size, i => {
    RecoveryBreak { line: lines[i], resumes: date_of(trial, outlook.rows[waits[i].row].pages_out) }
  })

  prove found.map(each => each.line) == lines
  prove every i, row in trial.rows { not row.is_late() } by {
    prove not comic.is_tight(trial, today, spare, i)
    if i < past { prove row == outlook.rows[i] }
  }

  prove comes_of(comic, lines, trial) and comic.recovers(outlook, trial, today, spare)
  :offered(found, date_of(trial, last_page))
}

// Putting a page off never makes anything tight. So each chapter is put off by the longest wait of
// any of its pages, less what the earlier chapters' breaks have done for it.
fn waits_needed(
  comic: ProofOnly<Comic>,
  outlook: Forecast,
  past: Size,
  open_slots: Slots,
) -> List<ChapterWait> {
  proved require outlook.rows.get(past)?.update.day == open_slots.start
  proved require comic.has_forecast(outlook) and identical(open_slots.plan, outlook.plan)
  claim every wait in result { past <= wait.row < outlook.rows.size and wait.delay > 0 }
  claim are_placed(outlook, result) and are_needed(outlook, open_slots.spare, past, result)

  rows = outlook.rows
  var waits = List<ChapterWait>(), total_delay = 0, chapter_start: Size? = none
  for at in past..rows.size {
    spec running = chapter_after(outlook.updates[..at])

    invariant every wait in waits {
      past <= wait.row < outlook.rows.size and wait.delay > 0 and wait.chapter <= running
    }

    invariant are_needed(outlook, open_slots.spare, past, waits)
    invariant total_delay == waits.sum(wait => wait.delay) and total_delay >= 0
    invariant if chapter_start is some(first) {
      past <= first < at
        and rows[first].update.content is :story(first_part)
        and first_part.chapter == running
        and first_part.first == 1
    } else {
      every wait in waits { wait.chapter == running }
    }

    proof chapters_begin_at_page_one(comic, outlook, at)
    part = rows[at].update.installment() else continue
    if part.first == 1 { chapter_start = at }

    delay = open_slots.wait_of(rows[at]) - total_delay
    if delay <= 0 { continue }

    total_delay += delay
    prove row_waits(outlook, open_slots.spare, at, part.chapter, total_delay)
    if edit waits.last() is some(wait) and wait.chapter == part.chapter {
      wait.delay += delay
    } else {
      // The chapter that has begun runs on until a page has to wait.
      waits.push(ChapterWait { row: chapter_start else at, chapter: part.chapter, delay })
    }
  }

  waits
}

fn break_line_for(comic: Comic, held: Row, delay: Size, open_slots: Slots) -> BreakLine {
  proved require held.update.day >= open_slots.start and delay > 0
  proved require identical(open_slots.plan, comic.plan)
  claim is_break_line_for(comic, held, delay, result)

  part = held.update.installment() else panic("a break holds back only the story")
  if part.first == 1 and part.chapter > 1 {
    return :between(breaks.break_for(comic, part.chapter - 1, delay))
  }

  span = open_slots.span_of(held.update.day, delay)
  if part.first == 1 { :before_story(span) } else { :within(part.chapter, span) }
}

// Returns the day on which this page of the story goes out.
fn date_of(outlook: Forecast, page: Int) -> Day {
  outlook.rows[outlook.rows.partition_point(row => row.pages_out < page)].update.day
}
