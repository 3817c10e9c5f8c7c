// Restates a miss in terms of days, and not of rows, so that two calendars can be compared.
part of forecast

// The work that's left on the plan's specials, up to and including this day's.
pub spec fn specials_by(plan: Plan, day: Int) -> Int {
  decreases day - days.earliest + 1

  if day < days.earliest { return 0 }
  specials_by(plan, day - 1) + (if day <= days.latest { special_work(plan, day) } else { 0 })
}

// The work that's due by this day, if that many story pages are.
pub spec fn work_due(plan: Plan, pages: Int, day: Int) -> Int {
  story_work(plan, pages) + specials_by(plan, day)
}

pub spec fn Forecast.has_every_special(self) -> Bool {
  every day, _ in @plan.schedule.specials { calendar.has_special_on(@updates, day) }
}

pub proof fn work_due_only_grows(plan: Plan, pages: Int, day: Int, more: Int, later: Int) {
  require pages <= more and day <= later
  claim work_due(plan, pages, day) <= work_due(plan, more, later)
}

proof fn specials_up_to(plan: Plan, updates: [Update], count: Int, day: Int) {
  require calendar.is_in_order(updates) and 0 <= count <= updates.size
  require every date, _ in plan.schedule.specials { calendar.has_special_on(updates, date) }
  require every i, update in updates { (update.day <= day) == (i < count) }
  decreases day - days.earliest + 1
  claim specials_in(plan, updates[..count]) == specials_by(plan, day)

  if count > 0 and updates[count - 1].day == day {
    specials_up_to(plan, updates, count - 1, day - 1)
  } else if day >= days.earliest {
    specials_up_to(plan, updates, count, day - 1)
  }
}

// She's behind on a late update's day, and stays so until it's ready.
pub proof fn late_means_behind(outlook: Forecast, row: Row) {
  require outlook.has_every_special() and outlook.rows.has(row) and row.is_late()
  claim row.ready is some(ready)
    and outlook.plan.artist.work_before(ready - 1)
      < work_due(outlook.plan, pages_due(outlook.updates, row.update.day), row.update.day)

  if outlook.rows.find_where(each => each == row) is some(at) {
    due_up_to(outlook.updates, at + 1, row.update.day)
    specials_up_to(outlook.plan, outlook.updates, at + 1, row.update.day)
  }
}

proof fn work_fits_until_a_miss(outlook: Forecast, count: Int, day: Int) {
  require 0 <= count <= outlook.rows.size
  require every i in 0..count {
    outlook.updates[i].day <= day and not outlook.rows[i].is_late()
  }

  decreases count
  claim work_in(outlook.plan, outlook.updates[..count]) <= outlook.plan.artist.work_before(day)

  if count > 0 {
    work_fits_until_a_miss(outlook, count - 1, day)
    drawing.work_only_grows(outlook.plan.artist, outlook.updates[count - 1].day, day)
  }
}

// If she's behind on a day, an update has been late by then.
pub proof fn behind_means_late(outlook: Forecast, day: Int) {
  require outlook.has_every_special()
  require outlook.plan.artist.work_before(day)
    < work_due(outlook.plan, pages_due(outlook.updates, day), day)
  claim any row in outlook.rows { row.update.day <= day and row.is_late() }

  count = outlook.updates.find_where(update => update.day > day) else outlook.updates.size
  due_up_to(outlook.updates, count, day)
  specials_up_to(outlook.plan, outlook.updates, count, day)
  if every i in 0..count { not outlook.rows[i].is_late() } {
    work_fits_until_a_miss(outlook, count, day)
  }
}

pub proof fn pages_due_in_story(updates: [Update], day: Int) {
  decreases updates.size

  spec parts = calendar.story_in(updates)
  spec dates = calendar.story_dates(updates)
  claim dates.size == parts.size
    and pages_due(updates, day)
      == range_list(0, parts.size).sum(i => if dates[i] <= day { parts[i].pages() } else { 0 })

  if updates.size > 0 { pages_due_in_story(updates[..updates.size - 1], day) }
}

// Whether this row has the story's installment at that index.
pub spec fn Forecast.tells(self, at: Int, index: Int) -> Bool {
  parts = calendar.story_in(@updates)
  0 <= index < parts.size
    and @rows.get(at) is some(row)
    and row.update.installment() == parts[index]
    and calendar.story_dates(@updates).get(index) == row.update.day
    and row.pages_out == parts[..index + 1].sum(part => part.pages())
}

proof fn pages_in_story(updates: [Update]) {
  claim pages_in(updates) == calendar.story_in(updates).sum(part => part.pages())
}

pub proof fn row_has_installment(outlook: Forecast, at: Int) {
  require outlook.rows.get(at) is some(row) and row.update.content is :story(_)
  claim outlook.tells(at, calendar.story_dates(outlook.updates[..at]).size)

  calendar.story_of_prefix(outlook.updates, at + 1)
  calendar.story_of_prefix(outlook.updates[..at], at)
  pages_in_story(outlook.updates[..at + 1])
}

pub proof fn installment_has_row(outlook: Forecast, count: Int, index: Int) {
  require 0 <= count <= outlook.rows.size
    and 0 <= index < calendar.story_dates(outlook.updates[..count]).size
  decreases count
  claim any at in 0..count { outlook.tells(at, index) }

  if index < calendar.story_dates(outlook.updates[..count - 1]).size {
    installment_has_row(outlook, count - 1, index)
  } else {
    row_has_installment(outlook, count - 1)
  }
}

proof fn work_fits_with_spare(outlook: Forecast, spare: Spare, at: Int, count: Int, day: Int) {
  require 0 <= at < count <= outlook.rows.size and outlook.rows[at].ready is not none
  require every i in at..count {
    outlook.updates[i].day <= day and not outlook.rows[i].lacks(spare)
  }

  decreases count
  claim work_in(outlook.plan, outlook.updates[..count])
    <= outlook.plan.artist.work_before(day - spare)
  claim outlook.rows[at].pages_out <= pages_in(outlook.updates[..count])

  if count - 1 > at { work_fits_with_spare(outlook, spare, at, count - 1, day) }
  if outlook.rows[count - 1].ready is some(ready) {
    drawing.work_only_grows(outlook.plan.artist, ready, day - spare)
  }
}

// If an update with work left is due by a day that has no room for it, then it or a later one lacks
// the days to spare.
pub proof fn no_room_means_lacking(outlook: Forecast, spare: Spare, at: Int, day: Int) {
  require outlook.has_every_special() and 0 <= at < outlook.rows.size
  require outlook.rows[at].ready is not none and outlook.rows[at].update.day <= day
  require outlook.plan.artist.work_before(day - spare)
    < work_due(outlook.plan, outlook.rows[at].pages_out, day)
  claim any i in at..outlook.rows.size { outlook.rows[i].lacks(spare) }

  count = outlook.updates.find_where(update => update.day > day) else outlook.updates.size
  specials_up_to(outlook.plan, outlook.updates, count, day)
  if every i in at..count { not outlook.rows[i].lacks(spare) } {
    work_fits_with_spare(outlook, spare, at, count, day)
    work_due_only_grows(
      outlook.plan,
      outlook.rows[at].pages_out,
      day,
      pages_in(outlook.updates[..count]),
      day,
    )
  }
}
