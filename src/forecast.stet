// Compares the release dates with the drawing. She draws things in the order that they're due.
part proofs/forecast, proofs/deadlines

import ./calendar { Update }
import ./days { Day }
import ./drawing { Desk, Work }
import ./plan { Plan }

pub data Row {
  update: Update,
  pages_out: Int,  // How many story pages this update and the earlier ones have.
  ready: Day?,     // The first day that it can be posted, or none if it's already finished.
}

pub fn Row.is_late(self) -> Bool { @ready is some(ready) and ready > @update.day }

// How many calendar days ahead of its date she wants each update to be ready.
pub type Spare = Int where 0 <= it <= 365

pub fn Row.lacks(self, spare: Spare) -> Bool {
  @ready is some(ready) and @update.day - ready < spare
}

pub type Forecast {
  pub readonly plan: ProofOnly<Plan>,
  pub readonly updates: ProofOnly<List<Update>>,
  pub readonly rows: List<Row>,
  pub readonly counted_on: Day,
  counted_pages: Int,
  later_pages: List<Day>,  // When each story page after the counted ones is ready.
}
  claim calendar.is_in_order(@updates) and @rows.size == @updates.size
  // Each row has its update's page number, and says exactly when it's ready and whether it's late.
  claim every i, row in @rows { row.update == @updates[i] }
  claim every i, row in @rows { row.pages_out == pages_in(@updates[..i + 1]) }
  claim every i, row in @rows { row.is_late() == ends_in_a_miss(@plan, @updates[..i + 1]) }
  claim every i, row in @rows {
    (row.ready is not none) == ends_in_work(@plan, @updates[..i + 1])
  }
  claim every i, row in @rows {
    if row.ready is some(day) {
      @plan.artist.first_has(work_in(@plan, @updates[..i + 1]), day)
    }
  }
  claim @counted_on == @plan.artist.progress.day and @counted_pages == @plan.artist.progress.pages
  claim @later_pages.size == max(pages_in(@updates) - @counted_pages, 0)
  claim are_ready_on(@plan, @updates, @later_pages)

// A special from before her pages were counted is taken to be finished.
pub fn special_work(plan: Plan, day: Day) -> Work {
  special = plan.schedule.specials.get(day) else return 0
  if day <= plan.artist.progress.day { 0 } else { plan.artist.work_on_special(special.size) }
}

pub spec fn pages_in(updates: [Update]) -> Int {
  claim result >= 0

  updates.sum(update => if update.content is :story(part) { part.pages() } else { 0 })
}

// How many story pages have gone out by the end of this day.
pub spec fn pages_due(updates: [Update], day: Int) -> Int {
  updates.sum(update => if update.day <= day and update.content is :story(part) {
    part.pages()
  } else {
    0
  })
}

// The work that's left on the story's first so many pages.
pub spec fn story_work(plan: Plan, pages: Int) -> Int {
  claim result >= 0 and (result == 0 or pages > plan.artist.progress.pages)

  if pages <= 0 { return 0 }
  story_work(plan, pages - 1) + plan.artist.work_left_on(min(pages, Int.max_value()))
}

pub fn work_on_story(plan: Plan, pages: Int) -> Work {
  claim result == story_work(plan, pages)

  next = plan.artist.progress.pages + 1
  if pages < next { return 0 }
  proof later_pages_are_whole(plan, pages)
  plan.artist.work_left_on(next) + (pages - next) * plan.artist.work_per_page()
}

// The work that's left on the specials among these updates.
pub spec fn specials_in(plan: Plan, updates: [Update]) -> Int {
  updates.sum(update => if update.content is :special(_) {
    special_work(plan, update.day)
  } else {
    0
  })
}

// The work that's left on all of these updates.
pub spec fn work_in(plan: Plan, updates: [Update]) -> Int {
  story_work(plan, pages_in(updates)) + specials_in(plan, updates)
}

// Whether the last of these has work left.
spec fn ends_in_work(plan: Plan, updates: [Update]) -> Bool {
  updates.last() is some(update) and match update.content {
    :story(_) => pages_in(updates) > plan.artist.progress.pages
    :special(_) => special_work(plan, update.day) > 0
  }
}

// Whether the last of these has work left, and the days before it are too few for all of them.
spec fn ends_in_a_miss(plan: Plan, updates: [Update]) -> Bool {
  updates.last() is some(update)
    and ends_in_work(plan, updates)
    and plan.artist.work_before(update.day) < work_in(plan, updates)
}

// The work that's left on the specials that are due before this story page.
spec fn specials_ahead_of(plan: Plan, updates: [Update], page: Int) -> Int {
  if updates.is_empty() or pages_in(updates) < page { return specials_in(plan, updates) }
  specials_ahead_of(plan, updates[..updates.size - 1], page)
}

// All that she has to draw to get to the very end of this story page.
spec fn work_through(plan: Plan, updates: [Update], page: Int) -> Int {
  story_work(plan, page) + specials_ahead_of(plan, updates, page)
}

// Whether the story pages after the counted ones are first ready on these days.
spec fn are_ready_on(plan: Plan, updates: [Update], dates: [Day]) -> Bool {
  every i, day in dates {
    plan.artist.first_has(work_through(plan, updates, plan.artist.progress.pages + i + 1), day)
  }
}

// Whether this story page is wholly finished as the day begins.
spec fn is_finished(plan: Plan, updates: [Update], page: Int, day: Int) -> Bool {
  page <= plan.artist.progress.pages
    or work_through(plan, updates, page) <= plan.artist.work_before(day)
}

// How many story pages are wholly finished as this day begins, and are due after it. That takes the
// `finished` line at its word, since the parser refuses one with more pages than the story has.
spec fn buffer(plan: Plan, updates: [Update], day: Int) -> Int {
  last = max(pages_in(updates), plan.artist.progress.pages)
  range_list(pages_due(updates, day) + 1, last + 1)
    .count(page => is_finished(plan, updates, page, day))
}

// The work that she has done on the story's first so many pages as this day begins, beyond her
// counted progress.
spec fn drawn_of(plan: Plan, updates: [Update], pages: Int, day: Int) -> Int {
  if pages <= 0 { return 0 }

  work = story_work(plan, pages) - story_work(plan, pages - 1)
  to_go = max(work_through(plan, updates, pages) - plan.artist.work_before(day), 0)
  drawn_of(plan, updates, pages - 1, day) + max(work - to_go, 0)
}

// How much of the story she's taken to have drawn before this day, with any part of a page.
pub spec fn Forecast.story_drawn(self, day: Day) -> Int {
  drawn_of(@plan, @updates, pages_in(@updates), day)
}

pub fn Forecast.new(plan: Plan, updates: [Update]) -> Forecast {
  proved require calendar.is_in_order(updates)
  claim if succeeds { identical(result.plan, plan) and result.updates == updates }

  var desk = Desk(plan.artist), rows = List<Row>(), later_pages = List<Day>(), pages_out = 0
  for at, update in updates {
    invariant desk.artist == plan.artist and desk.assigned == work_in(plan, updates[..at])
    invariant rows.size == at and pages_out == pages_in(updates[..at])
    invariant later_pages.size == max(pages_out - plan.artist.progress.pages, 0)
    invariant are_ready_on(plan, updates, later_pages)

    var ready: Day? = none
    if update.installment() is some(part) {
      spec other_work = desk.assigned - story_work(plan, pages_out)
      for done in 0..part.pages() {
        invariant desk.assigned == other_work + story_work(plan, pages_out)
        invariant done == 0 or (ready is none) == (pages_out <= plan.artist.progress.pages)
        invariant if ready is some(day) { plan.artist.first_has(desk.assigned, day) }
        invariant pages_out == pages_in(updates[..at]) + done
        invariant are_ready_on(plan, updates, later_pages)

        pages_out += 1
        proof specials_ahead_of_update(plan, updates, at, pages_out)
        ready = desk.finish(plan.artist.work_left_on(pages_out))
        if ready is some(day) { later_pages.push(day) }
      }
    } else {
      ready = desk.finish(special_work(plan, update.day))
    }

    prove if ready is some(day) {
      (day > update.day) == (plan.artist.work_before(update.day) < desk.assigned)
    } by {
      if ready is some(day) {
        if day > update.day {
          drawing.work_only_grows(plan.artist, update.day, day - 1)
        } else {
          drawing.work_only_grows(plan.artist, day, update.day)
        }
      }
    }

    rows.push(Row { update, pages_out, ready })
  }

  progress = plan.artist.progress
  Forecast {
    plan: proof_only(plan),
    updates: proof_only(updates),
    rows,
    counted_on: progress.day,
    counted_pages: progress.pages,
    later_pages,
  }
}

// Returns the first update that wouldn't be finished in time.
pub fn Forecast.first_miss(self) -> read Row? {
  claim if result is some(miss) { @rows.has(miss) and miss.is_late() }
  claim every row in @rows {
    if row.is_late() { result is some(miss) and miss.update.day <= row.update.day }
  }

  @rows.first_where(row => row.is_late())
}

// Returns how many story pages are wholly finished as this day begins, and are due after it.
// Before her pages were counted, that's only known once all of them have gone out.
pub fn Forecast.buffer_on(self, day: Day) -> Int? {
  claim (result is none) == (day < @plan.artist.progress.day and buffer(@plan, @updates, day) > 0)
  claim if result is some(pages) { pages == buffer(@plan, @updates, day) }

  drawn = @later_pages.partition_point(ready => ready <= day)
  posted = @rows.partition_point(row => row.update.day <= day)
  proof buffer_by_search(self, day, drawn, posted)
  in_hand = max(@counted_pages + drawn - (@rows[..posted].last()?.pages_out else 0), 0)
  if day < @counted_on and in_hand > 0 { none } else { in_hand }
}

// Returns the work that she's taken to have done on the story after her progress was counted, and
// before this day. A forecast keeps its plan only for proofs, so her pace, her working days and the
// specials' sizes come from `plan`. That may differ from the forecast's own in its breaks.
pub fn Forecast.count_story_drawn(self, plan: Plan, day: Day) -> Work {
  proved require plan.artist == @plan.artist
  proved require identical(plan.schedule.specials, @plan.schedule.specials)
  claim result == @story_drawn(day)

  // All that she has done, less the specials so far.
  var for_story: i128 = 0
  for earlier in plan.artist.progress.day + 1..day {
    invariant for_story == plan.artist.work_before(earlier)

    for_story += plan.artist.work_on(earlier)
  }

  var drawn: Work = 0
  for at, row in @rows {
    spec pages = pages_in(@updates[..at])

    invariant for_story == plan.artist.work_before(day) - specials_in(@plan, @updates[..at])
    invariant drawn == drawn_of(@plan, @updates, pages, day)
    invariant min(for_story, story_work(@plan, pages)) <= drawn <= story_work(@plan, pages)

    proof drawn_of_update(@plan, @updates, at, row.pages_out, day)
    match row.update.content {
      :story(_) => drawn = max(drawn, min(for_story, work_on_story(plan, row.pages_out)))
      :special(_) => for_story -= special_work(plan, row.update.day)
    }
  }

  drawn
}

// Whether this is a story update that leaves no buffer, and isn't an ending that's on time.
spec fn Forecast.is_emptied_by(self, row: Row) -> Bool {
  row.update.content is :story(_)
    and buffer(@plan, @updates, row.update.day) == 0
    and (row.pages_out != pages_in(@updates) or row.is_late())
}

// Returns the first story update from today on that leaves her with nothing in hand. The story's
// last update always does, so that counts only if it's late.
pub fn Forecast.runs_out(self, today: Day) -> read Row? {
  claim if result is some(end) {
    @rows.has(end) and end.update.day >= today and @is_emptied_by(end)
  }

  claim every row in @rows {
    if row.update.day >= today and @is_emptied_by(row) {
      result is some(end) and end.update.day <= row.update.day
    }
  }

  // She's never told that her buffer outlasts a page that she'd miss.
  claim every i, row in @rows {
    if row.update.day >= today and row.update.content is :story(_) and row.is_late() {
      result is some(end) and end.update.day <= row.update.day
    }
  } by {
    a_missed_page_leaves_no_buffer(self, i)
  }

  story_pages = @rows.last()?.pages_out
  @rows.first_where(row => {
    row.update.day >= today
      and row.update.content is :story(_)
      and @buffer_on(row.update.day) == 0
      and (row.pages_out != story_pages or row.is_late())
  })
}

// An update is on time only if every one of its pages is wholly finished as its day begins.
pub proof fn on_time_means_finished(outlook: Forecast, at: Size, page: Int) {
  require outlook.rows.get(at) is some(row)
    and row.update.content is :story(part)
    and row.pages_out - part.pages() < page <= row.pages_out
    and not row.is_late()
  claim is_finished(outlook.plan, outlook.updates, page, outlook.rows[at].update.day)

  (plan, updates) = (outlook.plan, outlook.updates)
  last = pages_in(updates[..at + 1])
  specials_ahead_of_update(plan, updates, at, last)
  finished_in_order(plan, updates, page, last, updates[at].day)
}

// She's never told that she has pages in hand on a day when the story's own update is late.
pub proof fn a_missed_page_leaves_no_buffer(outlook: Forecast, at: Size) {
  require outlook.rows.get(at) is some(row) and row.update.content is :story(_) and row.is_late()
  claim buffer(outlook.plan, outlook.updates, outlook.rows[at].update.day) == 0

  (plan, updates) = (outlook.plan, outlook.updates)
  (day, page) = (updates[at].day, pages_in(updates[..at + 1]))
  due_up_to(updates, at + 1, day)
  specials_ahead_of_update(plan, updates, at, page)
  prove every later in range_list(page + 1, pages_in(updates) + 1) {
    not is_finished(plan, updates, later, day)
  } by {
    finished_in_order(plan, updates, page, later, day)
  }
}
