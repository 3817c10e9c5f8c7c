// Restates a miss in terms of days, and not of rows, so that two calendars can be compared.
part of forecast

// The work that's left on the plan's specials, up to and including this day's.
pub spec fn specials_by(plan: Plan, day: Int) -> Int {
  decreases day - days.earliest + 1

  if day < days.earliest { return 0 }
  specials_by(plan, day - 1) + (if day <= days.latest { special_work(plan, day) } else { 0 })
}

pub proof fn no_special_work_by(plan: Plan, day: Int) {
  require day <= plan.artist.progress.day
  claim specials_by(plan, day) == 0
}

// The work that's due by this day, if that many story pages are.
pub spec fn work_due(plan: Plan, pages: Int, day: Int) -> Int {
  story_work(plan, pages) + specials_by(plan, day)
}

pub spec fn Forecast.has_every_special(self) -> Bool {
  every day, _ in @plan.schedule.specials { calendar.has_special_on(@updates, day) }
}

pub proof fn work_due_only_grows(plan: Plan, pages: Int, day: Int, more: Int, later: Int) {
  require pages <= more and day <= later
  claim work_due(plan, pages, day) <= work_due(plan, more, later)
}

proof fn specials_up_to(plan: Plan, updates: [Update], count: Int, day: Int) {
  require calendar.is_in_order(updates) and 0 <= count <= updates.size
  require every date, _ in plan.schedule.specials { calendar.has_special_on(updates, date) }
  require every i, update in updates { (update.day <= day) == (i < count) }
  decreases day - days.earliest + 1
  claim specials_in(plan, updates[..count]) == specials_by(plan, day)

  if count > 0 and updates[count - 1].day == day {
    specials_up_to(plan, updates, count - 1, day - 1)
  } else if day >= days.earliest {
    specials_up_to(plan, updates, count, day - 1)
  }
}

// She's behind on a late update's day, and stays so until it's ready.
pub proof fn late_means_behind(outlook: Forecast, row: Row) {
  require outlook.has_every_special() and outlook.rows.has(row) and row.is_late()
  claim row.ready is some(ready)
    and outlook.plan.artist.work_before(ready - 1)
      < work_due(outlook.plan, pages_due(outlook.updates, row.update.day), row.update.day)

  if outlook.rows.find_where(each => each == row) is some(at) {
    due_up_to(outlook.updates, at + 1, row.update.day)
    specials_up_to(outlook.plan, outlook.updates, at + 1, row.update.day)
  }
}

proof fn work_fits_until_a_miss(outlook: Forecast, count: Int, day: Int) {
  require 0 <= count <= outlook.rows.size
  require every i in 0..count {
    outlook.updates[i].day <= day and not outlook.rows[i].is_late()
  }

  decreases count
  claim work_in(outlook.plan, outlook.updates[..count]) <= outlook.plan.artist.work_before(day)

  if count > 0 {
    work_fits_until_a_miss(outlook, count - 1, day)
    drawing.work_only_grows(outlook.plan.artist, outlook.updates[count - 1].day, day)
  }
}

// If she's behind on a day, an update has been late by then.
pub proof fn behind_means_late(outlook: Forecast, day: Int) {
  require outlook.has_every_special()
  require outlook.plan.artist.work_before(day)
    < work_due(outlook.plan, pages_due(outlook.updates, day), day)
  claim any row in outlook.rows { row.update.day <= day and row.is_late() }

  count = outlook.updates.find_where(update => update.day > day) else outlook.updates.size
  due_up_to(outlook.updates, count, day)
  specials_up_to(outlook.plan, outlook.updates, count, day)
  if every i in 0..count { not outlook.rows[i].is_late() } {
    work_fits_until_a_miss(outlook, count, day)
  }
}

pub proof fn pages_due_in_story(updates: [Update], day: Int) {
  decreases updates.size

  spec parts = calendar.story_in(updates)
  spec dates = calendar.story_dates(updates)
  claim dates.size == parts.size
    and pages_due(updates, day)
      == range_list(0, parts.size).sum(i => if dates[i] <= day { parts[i].pages() } else { 0 })

  if updates.size > 0 { pages_due_in_story(updates[..updates.size - 1], day) }
}
