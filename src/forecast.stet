// Compares the release dates with the drawing. She draws things in the order that they're due.
import ./calendar { Update }
import ./days { Day }
import ./drawing { Desk, Work }
import ./plan { Plan }

pub data Row {
  update: Update,
  pages_out: Int,  // How many story pages this update and the earlier ones have.
  ready: Day?,     // The first day that it can be posted, or none if it's already finished.
}

pub fn Row.is_late(self) -> Bool { @ready is some(ready) and ready > @update.day }

pub type Forecast {
  pub readonly rows: List<Row>,
  pub readonly counted_on: Day,
  counted_pages: Int,
  later_pages: List<Day>,  // When each story page after the counted ones is ready.
}

// A special from before her pages were counted is taken to be finished.
fn special_work(plan: Plan, day: Day) -> Work {
  special = plan.schedule.specials.get(day) else return 0
  if day <= plan.artist.progress.day {
    0
  } else {
    special.pages_to_draw * plan.artist.work_per_page()
  }
}

pub fn Forecast.new(plan: Plan, updates: [Update]) -> Forecast {
  var desk = Desk(plan.artist), rows = List<Row>(), later_pages = List<Day>(), pages_out = 0
  for update in updates {
    var ready: Day? = none
    if update.installment() is some(part) {
      for _ in 0..part.pages() {
        pages_out += 1
        ready = desk.finish(plan.artist.work_left_on(pages_out))
        if ready is some(day) { later_pages.push(day) }
      }
    } else {
      ready = desk.finish(special_work(plan, update.day))
    }

    rows.push(Row { update, pages_out, ready })
  }

  progress = plan.artist.progress
  Forecast { rows, counted_on: progress.day, counted_pages: progress.pages, later_pages }
}

// Returns the first update that wouldn't be finished in time.
pub fn Forecast.first_miss(self) -> read Row? { @rows.first_where(row => row.is_late()) }

// Returns how many story pages are wholly finished as this day begins, and are due after it.
// That isn't known for a day before her pages were counted.
pub fn Forecast.buffer_on(self, day: Day) -> Int? {
  if day < @counted_on { return none }

  finished = @counted_pages + @later_pages.partition_point(ready => ready <= day)
  due = @rows[..@rows.partition_point(row => row.update.day <= day)].last()?.pages_out else 0
  max(finished - due, 0)
}

// Returns the first story update from today on that leaves her with nothing in hand. The story's
// last update always does, so that counts only if it's late.
pub fn Forecast.runs_out(self, today: Day) -> read Row? {
  story_pages = @rows.last()?.pages_out
  @rows.first_where(row => {
    row.update.day >= today
      and row.update.content is :story(_)
      and @buffer_on(row.update.day) == 0
      and (row.pages_out != story_pages or row.is_late())
  })
}
