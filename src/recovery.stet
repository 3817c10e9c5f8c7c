// Finds the breaks, at most one for each chapter, with which no update is tight.
import ./breaks { Break }
import ./calendar { Update }
import ./comic { Comic }
import ./days { Day, OffCalendar, Span }
import ./forecast { Forecast, Row, Spare }
import ./plan { Plan }
import ./slots { Slots }
import ./story { Installment }

// A `break` line for her to add to the plan.
pub type Line = before_story(Span) | within(chapter: Int, Span) | between(Break)

// `resumes` is when the first page that the break holds back goes out.
pub data Pause { line: Line, resumes: Day }

pub type Recovery = enough(List<Pause>, story_ends: Day) | lost_special(Update) | off_calendar

// Puts off the update in one row of the forecast, and the rest of the story, by so many story days.
data Hold { row: Size, chapter: Int, delay: Size }

pub fn by_breaks(comic: Comic, outlook: Forecast, today: Day, spare: Spare) -> Recovery {
  proved require comic.has_forecast(outlook)
  proved require comic.first_tight(outlook, today, spare) is not none

  if first_lost_special(comic, outlook, today, spare) is some(special) {
    return :lost_special(special)
  }

  shortest_breaks(comic, outlook, today, spare) catch OffCalendar(_) { :off_calendar }
}

// Returns the first special that's tight even if no more of the story goes out.
fn first_lost_special(comic: Comic, outlook: Forecast, today: Day, spare: Spare) -> Update? {
  past = comic.past_updates(outlook, today)
  var kept = List<Update>()
  for at, row in outlook.rows {
    if at < past or row.update.content is :special(_) { kept.push(row.update) }
  }

  trial = Forecast(comic.plan, kept) catch _ { panic("less drawing ends no later") }
  comic.first_tight(trial, today, spare)?.update
}

fn shortest_breaks(comic: Comic, outlook: Forecast, today: Day, spare: Spare) -> Recovery {
  past = comic.past_updates(outlook, today)
  last_page = outlook.rows[outlook.rows.size - 1].pages_out
  open_slots = Slots(comic.plan, spare, outlook.rows[past].update.day, last_page)
  holds = holds_needed(outlook, past, open_slots)
  lines = holds.map(hold => line_for(comic, outlook.rows[hold.row], hold.delay, open_slots))

  // The dates come from the plan with those lines in it, which also shows that they work.
  trial = Comic { ..comic, plan: with_lines(comic.plan, lines) }.forecast() catch e {
    match e {
      OffCalendar(off) => fail off
      else => panic("a break comes after all that's published")
    }
  }

  if trial.rows[..past] != outlook.rows[..past] { panic("the breaks move no past update") }
  if comic.first_tight(trial, today, spare) is not none { panic("the breaks leave nothing tight") }

  pauses = List.filled_by(lines.size, i => {
    Pause { line: lines[i], resumes: date_of(trial, outlook.rows[holds[i].row].pages_out) }
  })

  :enough(pauses, date_of(trial, last_page))
}

// Putting a page off never makes anything tight. So each chapter is put off by the longest wait of
// any of its pages, less what the earlier chapters' breaks have done for it.
fn holds_needed(outlook: Forecast, past: Size, open_slots: Slots) -> List<Hold> {
  proved require outlook.rows.get(past)?.update.day == open_slots.start
  claim every hold in result { past <= hold.row < outlook.rows.size and hold.delay > 0 }

  rows = outlook.rows
  var holds = List<Hold>(), total_delay = 0, opening: Size? = none
  for at in past..rows.size {
    part = rows[at].update.installment() else continue
    if part.first == 1 { opening = at }

    delay = open_slots.wait_of(rows[at]) - total_delay
    if delay <= 0 { continue }

    total_delay += delay
    if edit holds.last() is some(hold) and hold.chapter == part.chapter {
      hold.delay += delay
    } else {
      // The chapter that has begun runs on until a page has to wait.
      holds.push(Hold { row: opening else at, chapter: part.chapter, delay })
    }
  }

  holds
}

fn line_for(comic: Comic, held: Row, delay: Size, open_slots: Slots) -> Line {
  proved require held.update.day >= open_slots.start and delay > 0

  part = held.update.installment() else panic("a break holds back only the story")
  if part.first == 1 and part.chapter > 1 {
    return :between(breaks.break_for(comic, part.chapter - 1, delay))
  }

  span = open_slots.span_of(held.update.day, delay)
  if part.first == 1 { :before_story(span) } else { :within(part.chapter, span) }
}

fn with_lines(take plan: Plan, lines: [Line]) -> Plan {
  for line in lines {
    match line {
      :before_story(span) | :within(_, span) => plan.schedule.breaks.push(span)
      :between(pause) => plan.chapters[pause.after_chapter - 1].break_after += pause.updates
    }
  }

  plan
}

// Returns the day on which this page of the story goes out.
fn date_of(outlook: Forecast, page: Int) -> Day {
  outlook.rows[outlook.rows.partition_point(row => row.pages_out < page)].update.day
}
