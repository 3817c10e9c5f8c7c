// A plan together with its archive.
import ./calendar { History, RecordedTitle, Update }
import ./days { Day }
import ./forecast { Forecast, Row, Spare }
import ./plan { Plan }
import ./story

pub data Comic { plan: Plan, history: History = History {} }

// An update has gone out, or is about to be recorded, though the plan says that it wasn't ready.
pub type Unfinished = published(Row) | due(Row)

// The plan doesn't give a chapter the title that the archive has for it.
pub data Retitled { recorded: RecordedTitle }

// Whether this is the forecast for the comic's plan, on the calendar that follows from its archive.
pub spec fn Comic.has_forecast(self, outlook: Forecast) -> Bool {
  identical(outlook.plan, @plan)
    and calendar.is_calendar(@plan.chapters, @plan.schedule, @history, outlook.updates)
}

pub fn Comic.forecast(self) -> Forecast {
  claim if succeeds { @has_forecast(result) }
  claim if succeeds {
    every i in 0..@history.published.size { not result.rows[i].is_late() }
  }

  // No chapter gets the dates that were recorded under another title.
  claim if succeeds {
    every recorded in @history.titles {
      (@plan.chapters.get(recorded.chapter - 1)?.title else "") == recorded.title
    }
  }

  for recorded in @history.titles {
    if story.title_of(@plan.chapters, recorded.chapter) != recorded.title {
      fail Retitled { recorded }
    }
  }

  outlook = Forecast(@plan, calendar.updates(@plan.chapters, @plan.schedule, @history))

  // She must have drawn faster than the plan says, so nothing that follows could be trusted.
  if outlook.rows[..@history.published.size].first_where(row => row.is_late()) is some(row) {
    fail Unfinished.published(row)
  }

  outlook
}

// Returns how many updates are behind her: the published ones, and any others before today.
pub fn Comic.past_updates(self, outlook: Forecast, today: Day) -> Int {
  claim every i, row in outlook.rows {
    (i < result) == (i < @history.published.size or row.update.day < today)
  }

  max(@history.published.size, outlook.rows.partition_point(row => row.update.day < today))
}

// Whether the update at this index is still to come, has work left, and is late or has too few days
// to spare.
pub spec fn Comic.is_tight(self, outlook: Forecast, today: Day, spare: Spare, at: Int) -> Bool {
  at >= @history.published.size
    and outlook.rows.get(at) is some(row)
    and row.update.day >= today
    and row.ready is some(ready)
    and (row.is_late() or ready + spare > row.update.day)
}

pub spec fn Comic.has_tight(self, outlook: Forecast, today: Day, spare: Spare) -> Bool {
  any i in 0..outlook.rows.size { @is_tight(outlook, today, spare, i) }
}

// Whether a changed plan's forecast has nothing tight or late, and moves no recorded or past
// update.
pub spec fn Comic.recovers(
  self,
  outlook: Forecast,
  after: Forecast,
  today: Day,
  spare: Spare,
) -> Bool {
  not @has_tight(after, today, spare)
    and (every row in after.rows { not row.is_late() })
    and every i, update in outlook.updates {
      if i < @history.published.size or update.day < today { after.updates.get(i) == update }
    }
}

// Whether something is tight, and she hasn't missed anything yet.
pub spec fn Comic.has_to_recover(self, outlook: Forecast, today: Day, spare: Spare) -> Bool {
  @has_forecast(outlook) and @has_tight(outlook, today, spare) and every i, row in outlook.rows {
    if row.is_late() { i >= @history.published.size and row.update.day >= today }
  }
}

pub fn Comic.first_tight(self, outlook: Forecast, today: Day, spare: Spare) -> Row? {
  claim (result is not none) == @has_tight(outlook, today, spare)
  claim if result is some(first) {
    any i, row in outlook.rows { row == first and @is_tight(outlook, today, spare, i) }
  }

  claim every i, row in outlook.rows {
    if @is_tight(outlook, today, spare, i) {
      result is some(first) and first.update.day <= row.update.day
    }
  }

  outlook.rows[@past_updates(outlook, today)..].first_where(row => row.lacks(spare))
}

// Whether the breaks that gave this trial would change how much of the story she's taken to have
// drawn before today. One that puts a page behind a special hands that page's days to the special.
pub fn Comic.undoes_drawing(self, outlook: Forecast, trial: Forecast, today: Day) -> Bool {
  proved require identical(outlook.plan, @plan) and trial.plan.artist == @plan.artist
  proved require identical(trial.plan.schedule.specials, @plan.schedule.specials)
  claim result == (trial.story_drawn(today) != outlook.story_drawn(today))

  trial.count_story_drawn(@plan, today) != outlook.count_story_drawn(@plan, today)
}

// Returns the updates up to this day that aren't in the archive yet.
pub fn Comic.unrecorded(self, through: Day) -> List<Update> {
  // They're exactly the ones that are due, with the dates that `show` gives them.
  claim if succeeds {
    result == @forecast().updates[@history.published.size..].filter(update => update.day <= through)
  }

  // If `show` takes the plan, only an update that's due and wasn't ready is refused.
  claim if @forecast() returns outlook {
    fails == any row in outlook.rows { row.update.day <= through and row.is_late() }
  }

  outlook = @forecast()
  due = outlook.rows[@history.published.size..].filter(row => row.update.day <= through)
  if due.first_where(row => row.is_late()) is some(row) { fail Unfinished.due(row) }
  proof same_updates_are_due(
    outlook.rows[@history.published.size..],
    outlook.updates[@history.published.size..],
    through,
  )
  due.map(row => row.update)
}

proof fn same_updates_are_due(rows: [Row], updates: [Update], through: Day) {
  require rows.size == updates.size and every i, row in rows { row.update == updates[i] }
  decreases rows.size
  claim rows.filter(row => row.update.day <= through).map(row => row.update)
    == updates.filter(update => update.day <= through)

  if rows.size > 0 {
    same_updates_are_due(rows[..rows.size - 1], updates[..rows.size - 1], through)
  }
}
