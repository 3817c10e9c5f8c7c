// A plan together with its archive.
import ./calendar { Update }
import ./days { Day }
import ./forecast { Forecast, Row }
import ./plan { Plan }

pub data Comic { plan: Plan, published: List<Update> = [] }

// An update has gone out, or is about to be recorded, though the plan says that it wasn't ready.
pub type Unfinished = published(Row) | due(Row)

pub fn Comic.forecast(self) -> Forecast {
  outlook = Forecast(@plan, calendar.updates(@plan.chapters, @plan.schedule, @published))

  // She must have drawn faster than the plan says, so nothing that follows could be trusted.
  if outlook.rows[..@published.size].first_where(row => row.is_late()) is some(row) {
    fail Unfinished.published(row)
  }

  outlook
}

// Returns how many updates are behind her: the published ones, and any others before today.
pub fn Comic.past_updates(self, outlook: Forecast, today: Day) -> Int {
  max(@published.size, outlook.rows.partition_point(row => row.update.day < today))
}

// Returns the updates up to this day that aren't in the archive yet.
pub fn Comic.unrecorded(self, through: Day) -> List<Update> {
  outlook = @forecast()
  due = outlook.rows[@published.size..].filter(row => row.update.day <= through)
  if due.first_where(row => row.is_late()) is some(row) { fail Unfinished.due(row) }
  due.map(row => row.update)
}
