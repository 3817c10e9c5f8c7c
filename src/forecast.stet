// Compares the release dates with the drawing. She draws things in the order that they're due.
import ./calendar { Update }
import ./days { Day }
import ./drawing { Desk, Work }
import ./plan { Plan }

pub data Row {
  update: Update,
  pages_out: Int,  // How many story pages this update and the earlier ones have.
  ready: Day?,     // The first day that it can be posted, or none if it's already finished.
}

pub fn Row.is_late(self) -> Bool { @ready is some(ready) and ready > @update.day }

pub type Forecast {
  pub readonly rows: List<Row>,
  pub readonly counted_on: Day,
  counted_pages: Int,
  later_pages: List<Day>,  // When each story page after the counted ones is ready.
}

// A special from before her pages were counted is taken to be finished.
fn special_work(plan: Plan, day: Day) -> Work {
  special = plan.schedule.specials.get(day) else return 0
  if day <= plan.artist.progress.day {
    0
  } else {
    special.pages_to_draw * plan.artist.work_per_page()
  }
}

spec fn pages_in(updates: [Update]) -> Int {
  claim result >= 0

  updates.sum(update => if update.content is :story(part) { part.pages() } else { 0 })
}

// The work that's left on the story's first so many pages.
spec fn story_work(plan: Plan, pages: Int) -> Int {
  if pages <= 0 or pages > Int.max_value() { return 0 }
  story_work(plan, pages - 1) + plan.artist.work_left_on(pages)
}

// The work that's left on all of these updates.
spec fn work_in(plan: Plan, updates: [Update]) -> Int {
  story_work(plan, pages_in(updates)) + updates.sum(update => if update.content is :special(_) {
    special_work(plan, update.day)
  } else {
    0
  })
}

// Whether the last of these has work left, and the days before it are too few for all of them.
spec fn ends_in_a_miss(plan: Plan, updates: [Update]) -> Bool {
  updates.last() is some(update)
    and (match update.content {
      :story(_) => pages_in(updates) > plan.artist.progress.pages
      :special(_) => special_work(plan, update.day) > 0
    })
    and plan.artist.work_before(update.day) < work_in(plan, updates)
}

pub fn Forecast.new(plan: Plan, updates: [Update]) -> Forecast {
  claim if succeeds {
    result.rows.size == updates.size and every i, row in result.rows {
      row.update == updates[i] and row.is_late() == ends_in_a_miss(plan, updates[..i + 1])
    }
  }

  var desk = Desk(plan.artist), rows = List<Row>(), later_pages = List<Day>(), pages_out = 0
  for at, update in updates {
    invariant desk.artist == plan.artist and desk.assigned == work_in(plan, updates[..at])
    invariant rows.size == at and pages_out == pages_in(updates[..at])

    var ready: Day? = none
    if update.installment() is some(part) {
      spec other_work = desk.assigned - story_work(plan, pages_out)
      for done in 0..part.pages() {
        invariant desk.assigned == other_work + story_work(plan, pages_out)
        invariant done == 0 or (ready is none) == (pages_out <= plan.artist.progress.pages)
        invariant if ready is some(day) {
          plan.artist.work_before(day - 1) < desk.assigned <= plan.artist.work_before(day)
        }

        pages_out += 1
        ready = desk.finish(plan.artist.work_left_on(pages_out))
        if ready is some(day) { later_pages.push(day) }
      }
    } else {
      ready = desk.finish(special_work(plan, update.day))
    }

    prove if ready is some(day) {
      (day > update.day) == (plan.artist.work_before(update.day) < desk.assigned)
    } by {
      if ready is some(day) {
        if day > update.day {
          drawing.work_only_grows(plan.artist, update.day, day - 1)
        } else {
          drawing.work_only_grows(plan.artist, day, update.day)
        }
      }
    }

    rows.push(Row { update, pages_out, ready })
  }

  progress = plan.artist.progress
  Forecast { rows, counted_on: progress.day, counted_pages: progress.pages, later_pages }
}

// Returns the first update that wouldn't be finished in time.
pub fn Forecast.first_miss(self) -> read Row? { @rows.first_where(row => row.is_late()) }

// Returns how many story pages are wholly finished as this day begins, and are due after it.
// That isn't known for a day before her pages were counted.
pub fn Forecast.buffer_on(self, day: Day) -> Int? {
  if day < @counted_on { return none }

  finished = @counted_pages + @later_pages.partition_point(ready => ready <= day)
  due = @rows[..@rows.partition_point(row => row.update.day <= day)].last()?.pages_out else 0
  max(finished - due, 0)
}

// Returns the first story update from today on that leaves her with nothing in hand. The story's
// last update always does, so that counts only if it's late.
pub fn Forecast.runs_out(self, today: Day) -> read Row? {
  story_pages = @rows.last()?.pages_out
  @rows.first_where(row => {
    row.update.day >= today
      and row.update.content is :story(_)
      and @buffer_on(row.update.day) == 0
      and (row.pages_out != story_pages or row.is_late())
  })
}
