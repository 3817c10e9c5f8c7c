// The `break` lines that she may be advised to add, and what they do to her plan.
import ./calendar
import ./days { Span }
import ./plan { Plan }

// A line such as `break 2 updates`, which comes on top of any break that's already there.
pub data ChapterBreak { after_chapter: Int, updates: Size }

// Any `break` line. One that doesn't come between two chapters has to be dated.
pub type BreakLine = before_story(Span) | within(chapter: Int, Span) | between(ChapterBreak)

// The chapter that a break is for.
pub spec fn BreakLine.chapter(self) -> Int {
  match self {
    :before_story(_) => 1
    :within(chapter, _) => chapter
    :between(chapter_break) => chapter_break.after_chapter + 1
  }
}

pub spec fn spans_in(lines: [BreakLine]) -> [Span] {
  lines.filter_map(line => if line is :before_story(span) | :within(_, span) { span } else { none })
}

pub spec fn updates_after(lines: [BreakLine], chapter: Int) -> Int {
  lines.sum(line => if line is :between(chapter_break) and chapter_break.after_chapter == chapter {
    chapter_break.updates
  } else {
    0
  })
}

// Whether the second plan is the first with these lines added, and nothing else changed.
pub spec fn adds_lines(plan: Plan, lines: [BreakLine], changed: Plan) -> Bool {
  changed.artist == plan.artist
    and calendar.adds_spans(plan.schedule, spans_in(lines), changed.schedule)
    and changed.chapters.size == plan.chapters.size
    and every i, chapter in plan.chapters {
      chapter.gains_break(updates_after(lines, i + 1), changed.chapters[i])
    }
}

pub fn add_break(edit plan: Plan, line: BreakLine) {
  match line {
    :before_story(span) | :within(_, span) => plan.schedule.breaks.push(span)
    :between(ChapterBreak { after_chapter, updates }) =>
      plan.chapters[after_chapter - 1].break_after += updates
  }
}

pub fn with_breaks(take plan: Plan, lines: [BreakLine]) -> Plan {
  claim adds_lines(old plan, lines, result)

  for line in lines { add_break(edit plan, line) }
  plan
}
